// Cuts a line into clauses, and finds whole words in them.
import unicode
import ./characters { is_letter_or_digit, with_plain_punctuation }
import ./names { must_be_name }
import ./phrases { Kind }
import ./site { Site }

// A clause holds the words between two punctuation marks. They're in lower case as far as ASCII
// goes, and hyphens, other marks and links are gone. It may also hold the stand-ins below.
//
// Every word has one space on each side, so that a search of the text finds whole words. Only this
// module relies on that.
pub type Clause {
  padded: Text,
  initials: u64,  // This has at least the `initial_bit` of each word, to skip hopeless searches.
}

// A stand-in counts as one word. Each has a %, which no word of a mail can have.

// Stands for the "no" in "string no 2", which isn't a denial.
pub const number_sign = "%no"

// Stands where words were taken out, so that their neighbors don't meet.
pub const left_out = "%gap"

// Stands for any of a site's wordings of this kind.
pub table stand_in_for(kind: Kind) -> Str {
  :restart    => "%restart"
  :self_test  => "%test"
  :on_battery => "%battery"
  :on_mains   => "%mains"
}

const clause_ends = ascii_set(".,:;!?()[]|\"")
const word_ends = ascii_set(" \t-_*/\\<>\{}+&#$%^`~")

pub fn clauses_of(line: Str, site: Site) -> List<Clause> {
  var spelled = with_plain_punctuation(line).lower_ascii()
  if not spelled.is_ascii() { spelled = with_hyphens_for_marks(spelled) }
  if spelled.contains("://") {
    spelled = spelled.words().map(word => word.cut_text("://").0).join(" ")
  }

  for joint in [" - ", " -- ", "="] {
    if spelled.contains(joint) { spelled = spelled.replace(joint, ",") }
  }

  spelled.split_in(clause_ends).map(text => {
    var words = text.split_in(word_ends).map(word => word.trim_chars("'"))
    words.retain(word => not word.is_empty())
    for at in 1..words.size {
      if starts_with_number(words[at..]) and site.labels.is_noun(words[at - 1]) {
        words[at] = number_sign
      }
    }

    clause = Clause.of(words)
    if not words.has("re") { return clause }

    Clause.of_padded(clause.padded.replace(" re start", " restart").replace(" re boot", " reboot"))
  })
}

// Replaces each character outside ASCII that isn't part of a word. An accent that's typed apart
// from its letter is part of one.
fn with_hyphens_for_marks(line: Str) -> Text {
  var plain = "", is_in_word = false
  for char in line.chars {
    is_in_word =
      is_letter_or_digit(char) or (is_in_word and unicode.category(char) == :nonspacing_mark)
    plain.push_char(if is_in_word or Int(char) < 128 { char } else { '-' })
  }

  plain
}

// Whether the first word is a "no" that means "number", as in "no 2".
pub fn starts_with_number(words: [Str]) -> Bool { words is ["no", next, ..] and must_be_name(next) }

// The words have to come from clauses.
pub fn Clause.of(words: [Str]) -> Clause { Clause.of_padded(" {words.join(" ")} ") }

fn Clause.of_padded(take padded: Text) -> Clause {
  var initials: u64 = 0
  for at in 1..padded.size {
    if padded[at - 1] == ' ' { initials |= initial_bit(padded[at]) }
  }

  Clause { padded, initials }
}

fn initial_bit(first_byte: u8) -> u64 { u64(1) << (first_byte % 64) }

// The range has to begin and end with a space.
fn Clause.part(self, start: Size, end: Size) -> Clause {
  Clause { padded: @padded[start..end], initials: @initials }
}

pub fn Clause.words(self) -> List<Str> { @padded.words().list() }
pub fn Clause.first_word(self) -> Str? { @padded.words().first() }
pub fn Clause.text(self) -> Str { @padded.trim() }
pub fn Clause.is_blank(self) -> Bool { @padded.is_blank() }

// Here and below, a phrase is one or more words, with single spaces between them.
pub fn Clause.has(self, phrase: Str) -> Bool { @find(phrase) is not none }

pub fn Clause.has_any(self, phrases: [Text]) -> Bool { phrases.any(phrase => @has(phrase)) }

pub fn Clause.starts_with(self, phrase: Str) -> Bool {
  @padded[1..].starts_with(phrase) and @padded.get(phrase.size + 1) == ' '
}

pub fn Clause.starts_with_any(self, phrases: [Text]) -> Bool {
  phrases.any(phrase => @starts_with(phrase))
}

pub fn Clause.is_just(self, phrase: Str) -> Bool {
  @padded.size == phrase.size + 2 and @starts_with(phrase)
}

// Returns the words before the phrase's first place, if it has one.
pub fn Clause.before(self, phrase: Str) -> Clause? { @part(0, (try @find(phrase)) + 1) }

// Like `before`, but also returns the words after it.
pub fn Clause.around(self, phrase: Str) -> (Clause, Clause)? {
  at = try @find(phrase)
  (@part(0, at + 1), @part(at + phrase.size + 1, @padded.size))
}

// Returns the position of the space before the phrase.
fn Clause.find(self, phrase: Str) -> Size? {
  if (@initials & initial_bit(phrase[0])) == 0 { return none }

  // This usually saves building the padded phrase.
  if @padded.size < phrase.size + 2 or not @padded.contains(phrase) { return none }

  @padded.find_bytes(" {phrase} ")
}

// Drops this word, if the clause begins with it.
pub fn Clause.past(take self, word: Str) -> Clause {
  if @starts_with(word) { @part(word.size + 1, @padded.size) } else { self }
}

// Two places in a row share a space, so this may leave the second.
pub fn Clause.replace(self, phrase: Str, replacement: Str) -> Clause {
  Clause.of_padded(@padded.replace(" {phrase} ", " {replacement} "))
}

// Puts `left_out` in every place of each of the phrases.
pub fn Clause.without(take self, phrases: [Text]) -> Clause {
  var rest = self
  for phrase in phrases {
    while rest.has(phrase) { rest = rest.replace(phrase, left_out) }
  }

  rest
}

// Ends a clause after each of the phrases.
pub fn Clause.split_after(self, phrases: [Text]) -> List<Clause> {
  var padded = @padded
  for phrase in phrases {
    if @has(phrase) {
      padded = padded.replace(" {phrase} ", " {phrase} {clause_break} ")
    }
  }

  split_at_breaks(padded)
}

// In a list of a whole line's words, this one stands between two clauses.
pub const clause_break = ","

pub fn words_across(clauses: [Clause]) -> List<Text> {
  clauses.map(clause => clause.padded[..]).join(clause_break).words().map(word => copy word)
}

// Undoes `words_across`.
pub fn clauses_from(words: [Text]) -> List<Clause> { split_at_breaks(" {words.join(" ")} ") }

fn split_at_breaks(padded: Str) -> List<Clause> {
  padded.split_text(clause_break).map(part => Clause.of_padded(part))
}
