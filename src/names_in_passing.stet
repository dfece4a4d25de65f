// Finds the names that a sentence gives in passing, as in "UPS 2 string B on battery".
import unicode
import ./characters { has_only_marks, is_letter_or_digit, with_plain_punctuation }
import ./names { around_names, must_be_name, number_signs }
import ./site { Site }
import ./site_wordings
import ./wording

// A name in passing. It isn't certain if it may be an ordinary word, or if a name line may spell it
// differently, as "String: No. 2" does.
pub data Mention { name: Text, is_certain: Bool }

// These may follow the word "string" without being its name.
const not_names: List<Text> = [
  "is", "are", "has", "have", "was", "were", "on", "no", "now", "back", "alert", "notice",
  "controller", "self", "self-test", "selftest", "test", "passed", "failed", "transferred",
  "switched", "returned", "restarted",
]

// Returns each name that follows the word "string", as in "battery string 2 is on battery", or a
// site's own word for it.
pub fn strings_in(line: Str, site: Site) -> List<Mention> {
  if site.labels.string_nouns.is_empty() and not line.lower_ascii().contains("string") { return [] }

  plain = with_plain_punctuation(line)
  words = plain.words().list().flat_map(word => with_string_apart(word, site))
  names_after(
    noun => means_string(noun, site),
    words,
    site,
    (name, rest) => must_be_name(name)
      or (starts_with_name(rest, site) and not is_second_noun(name, site)),
  ) + lists_after(noun => means_strings(noun, site), words, site)
}

fn means_string(word: Str, site: Site) -> Bool {
  word.equals_no_case_ascii("string") or site.labels.has_string_noun(word)
}

fn means_strings(word: Str, site: Site) -> Bool {
  (word.strip_suffix("s") else word.strip_suffix("S")) is some(noun) and means_string(noun, site)
}

// Where a site calls its strings "battery", "battery string 2" still names just one.
fn is_second_noun(word: Str, site: Site) -> Bool {
  not site.labels.string_nouns.is_empty()
    and (means_string(word, site) or means_strings(word, site))
}

// "UPS" is followed by all kinds of words, so only "UPS 2", "UPS east@host" or "UPS-2" names one.
pub fn upses_in(line: Str, site: Site) -> List<Mention> {
  if not line.lower_ascii().contains("ups") { return [] }

  plain = with_plain_punctuation(line)
  words = plain.words().list().flat_map(word => with_string_apart(word, site))
  var mentions = names_after(
    noun => noun.equals_no_case_ascii("ups"),
    words,
    site,
    (name, _) => must_be_name(name) or must_be_names(name),
  ) + lists_after(noun => noun.equals_no_case_ascii("upses"), words, site)
  for word in words {
    name = word.trim_chars(around_names)
    if name.lower_ascii().starts_with("ups") and must_be_name(name) {
      mentions.push(Mention { name, is_certain: true })
    }
  }

  mentions
}

const name_joints = ascii_set("-_#:=")

// Splits "UPS2/String" into "UPS2/" and "String", and "String-2" into "String", "#" and "2".
fn with_string_apart(word: Str, site: Site) -> List<Str> {
  if word.lower_ascii().find_bytes("string") is some(start)
      and with_noun_apart(word, start, 6) is some(words) {
    return words
  }

  for noun in site.labels.string_nouns {
    // Folding keeps a word's count of characters, but not its size.
    (before, some(_)) = unicode.fold_simple(word).cut_text(noun) else continue
    start = word.first_chars(before.char_count()).size
    size = word[start..].first_chars(noun.char_count()).size
    if with_noun_apart(word, start, size) is some(words) { return words }
  }

  [word]
}

fn with_noun_apart(word: Str, start: Size, size: Size) -> List<Str>? {
  (before, noun, after) = (word[..start], word[start..start + size], word[start + size..])
  if before.chars.last().map(char => is_letter_or_digit(char)) == true { return none }

  var words: List<Str> = if before.is_empty() { [noun] } else { [before, noun] }
  if after is not "" | ":" { words.extend(["#", try joined_name(after)]) }
  words
}

// Returns the name at the start of text such as "-A-1," or "_2_ON_BATTERY".
fn joined_name(text: Str) -> Str? {
  start = text.bytes.skip(0, name_joints)
  if start == 0 and text.bytes.skip(0, digits) == 0 { return none }

  var end = start
  for part in text[start..].split_in(name_joints) {
    if not must_be_name(part.trim_chars(around_names)) { break }
    end += part.size + 1
  }

  if end == start { none } else { text[start..end - 1] }
}

const list_marks = ascii_set(",&")

fn must_be_names(word: Str) -> Bool { word.split_in(list_marks).all(part => must_be_name(part)) }

// Whether the first word may be a name, and isn't the rest of the sentence, as in "battery string
// transfer to battery".
fn starts_with_name(words: [Str], site: Site) -> Bool {
  name = (words.first() else return false).trim_chars(around_names)
  if has_only_marks(name) or not_names.has(name.lower_ascii()) { return false }
  if site_wordings.place_in_wording(words, 0, site) == 0 { return false }

  not wording.starts_with_event(words.first_items(4).join(" "), site)
}

// `is_name` gets a word that follows the noun, and the line's words from that one on.
fn names_after(
  is_its_noun: fn(Str) -> Bool,
  words: [Str],
  site: Site,
  is_name: fn(Str, [Str]) -> Bool,
) -> List<Mention> {
  var mentions = List<Mention>()
  for next in 1..words.size {
    if not is_its_noun(noun_in(words[next - 1])) { continue }

    // "No" is also a word, as in "string no longer on battery".
    sign = words[next].trim_suffix(":").trim_suffix(".").lower_ascii()
    has_sign = number_signs.has(sign)
      and words.get(next + 1)?.trim_chars(around_names) is some(following)
      and is_name(following, words[next + 1..])
      and (sign != "no" or must_be_name(following))
    rest = words[if has_sign { next + 1 } else { next }..]
    name = rest[0].trim_chars(around_names)
    if not is_name(name, rest) { continue }

    // A site's wording may hold the noun, as "string discharging" and "string 2 on bypass" do.
    if site_wordings.place_in_wording(words, next, site) is some(place)
        and (place == 0 or not must_be_name(name)) {
      continue
    }

    may_be_list = rest is [_, "-" | "–" | "/", other, ..] and are_alike(name, other)
    (whole, size) = long_name_at(rest, site) else (name, 1)
    mentions.push(Mention {
      name: whole,
      is_certain: must_be_name(name) and not has_sign and not may_be_list,
    })

    if second_name(rest[size - 1..], site) is some(second) {
      mentions.push(Mention { name: second, is_certain: true })
    }
  }

  mentions
}

// Returns the site's longest name or filler of several words that these begin with, and its count
// of words.
fn long_name_at(words: [Str], site: Site) -> (Text, Int)? {
  for size in reverse 2..min(words.size, site.most_name_words) + 1 {
    if site.long_names.get(names.bare_name(words[..size].join(" "))) is some(name) {
      return (name, size)
    }
  }

  none
}

// A plural never names just one, as "strings 1-4" would.
fn lists_after(is_plural: fn(Str) -> Bool, words: [Str], site: Site) -> List<Mention> {
  names_after(
    is_plural,
    words,
    site,
    (name, rest) => must_be_name(name) and second_name(rest, site) is not none,
  )
}

// A hyphen isn't among these, since "Smart-UPS 1500" is a model.
const before_nouns = ascii_set("([<\{|\"'*/,:;=")

fn noun_in(word: Str) -> Str { word.trim_suffix(":").split_in(before_nouns).last() else "" }

// Returns the second name if the words begin with a list of them, such as "A and B", "1 to 4" or
// "1, 2 and 3".
fn second_name(words: [Str], site: Site) -> Str? {
  [first, second, ..] = words else return none
  if is_and(second) {
    name = (try words.get(2)).trim_chars(around_names)
    return if must_be_name(name) { name } else { none }
  }

  if second.lower_ascii() is "or" | "to" | "through" | "+" {
    last = try words.get(2)
    return if are_alike(first, last) { last.trim_chars(around_names) } else { none }
  }

  name = second.trim_chars(around_names)
  if not first.ends_with(",") { return none }

  // A comma may also begin something else, as in "string A, 230V" or "string 2, 5 minutes ago".
  is_whole = name != second
    or words.get(2).map(word => is_and(word)) == true
    or not starts_with_name(words[2..], site)
  if are_alike(first, second) and is_whole { name } else { none }
}

fn is_and(word: Str) -> Bool { word == "&" or word.equals_no_case_ascii("and") }

// Whether the second word is a name of the same form as the first.
fn are_alike(first: Str, second: Str) -> Bool {
  name = second.trim_chars(around_names)
  must_be_name(name) and form_of(name) == form_of(first.trim_chars(around_names))
}

const digits = ascii_set("0123456789")

// Whether a name is in capitals, whether it begins with a digit, and how long it is without the
// digits at its ends.
fn form_of(name: Str) -> (Bool, Bool, Int) {
  (name == name.upper_ascii(), name.bytes.skip(0, digits) > 0, name.trim_chars(digits).char_count())
}
