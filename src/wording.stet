// Recognizes what one line of a notice says. Case, hyphens and spacing don't matter.
part result_wording, site_wording

import unicode
import ./characters { has_only_marks, is_letter_or_digit, with_plain_punctuation }
import ./names { around_names, must_be_name, number_signs }
import ./notice { Event, TestResult }
import ./phrases { Kind, Phrases }
import ./site { Site }

const restart_phrases: List<Text> = [
  "restart",
  "restarted",
  "restarting",
  "reboot",
  "rebooted",
  "rebooting",
  "cold start",
  "coldstart",
  "warm start",
  "warmstart",
  Kind.restart.mark,
]

// These tell of a restart that's past or still to come, and state none.
const other_restarts: List<Text> = ["restart", "reboot"].flat_map(word => [
  "{word} required",
  "{word} is required",
  "last {word}",
  "will {word} when",
])

const test_phrases: List<Text> = ["self test", "selftest", "battery test", Kind.self_test.mark]

const battery_phrases: List<Text> = [
  "on battery",
  "transfer to battery",
  "transferred to battery",
  "switched to battery",
  Kind.on_battery.mark,
]

const mains_phrases: List<Text> = [
  "on mains",
  "on line power",
  "on utility power",
  "no longer on battery",
  "return to mains",
  "returned to mains",
  "back to mains",
  "transfer to mains",
  "transferred to mains",
  "switched to mains",
  "mains restored",
  "power restored",
  Kind.on_mains.mark,
]

const passed_words: List<Text> = ["passed", "pass", "ok", "successful", "successfully"]
const failed_words: List<Text> = ["failed", "fail", "failure"]
const aborted_words: List<Text> = ["aborted", "canceled", "cancelled"]

const result_words: List<(TestResult, List<Text>)> = [
  (:passed, passed_words),
  (:failed, failed_words),
  (:aborted, aborted_words),
]

// Beside one of these, a test hasn't plainly passed.
const trouble_words: List<Text> = ["unsuccessful", "incomplete", "error", "errors"]

const earlier_tests: List<Text> =
  test_phrases.flat_map(phrase => ["last {phrase}", "previous {phrase}"])

// These may come before a result in a clause that doesn't name the test.
const test_subjects: List<Text> = [
  "the", "all", "test", "tests", "result", "status", "battery", "batteries", "string", "ups", "has",
  "is", "was", "completed", "finished",
]

const event_phrases: List<Text> = restart_phrases
  + test_phrases
  + battery_phrases
  + mains_phrases
  + passed_words
  + failed_words
  + aborted_words

// After one of these, a phrase tells of something that didn't happen.
const negations: List<Text> = [
  "no", "not", "never", "cannot", "can't", "didn't", "couldn't", "hasn't", "failed to", "unable to",
]

// A denial doesn't reach a restart past one of these, as in "not on mains after restart".
const denial_ends: List<Text> = [
  "no longer on battery",
  "after",
  "before",
  "following",
  "because",
  "due to",
  "since",
  "during",
  "when",
  "until",
  "and",
  "but",
  "so",
  "then",
]

// After one of these, a transfer is only mentioned, as in "low battery while on battery".
const asides: List<Text> = [
  "still", "while", "after", "if", "will", "last", "time", "runtime", "voltage", "fault",
]

// As the next clause, one of these takes back a result.
const setbacks: List<Text> = ["failed", "unsuccessful", "not possible", "not successful", "pending"]

// At the start of a Result line, one of these says that its mail's transfer didn't happen.
const transfer_denials: List<Text> = [
  "failed", "not", "never", "aborted", "canceled", "cancelled", "inhibited", "delayed", "lost",
]

// Right after a transfer, or as the next clause, one of these says that it didn't happen.
const transfer_setbacks: List<Text> = setbacks + transfer_denials

// "On battery" is a state only at the end of a clause or before one of these words. That tells it
// from "alarm on battery string 2".
const state_followers: List<Text> = [
  "power", "at", "after", "again", "because", "due", "since", "for", "now", "backup", "with", "and",
]

const clause_ends = ascii_set(".,:;!?()[]|\"")
const word_ends = ascii_set(" \t-_*/\\<>\{}+&#$%^`~")

// Returns the event that the line states, or both transfers, or a restart and then a self-test.
//
// A restart outranks a transfer, since missing one could count a false outage. So does a self-test,
// since going on battery for a test isn't an outage. A self-test has its `apparent_result`.
pub fn events_in(line: Str, site: Site) -> List<Event> {
  events_among(clauses_of(line, site), line, site)
}

// Whether the value of a line such as "UPS: On battery" is a sentence, and so not a name.
pub fn is_sentence(value: Str, site: Site) -> Bool {
  clauses = clauses_of(value, site)
  not events_among(clauses, value, site).is_empty()
    or clauses.any(clause => mentions(clause, other_restarts))
}

// Here and below, `worded` is `clauses` with the site's wordings marked.
fn events_among(clauses: [Text], line: Str, site: Site) -> List<Event> {
  marked = with_wordings_marked(clauses, site)
  worded = marked else clauses
  var events = List<Event>()
  if has_restart(clauses, line, site) { events.push(:restart) }
  if states_test(clauses, worded) {
    events.push(:self_test(result_among(clauses, site) else :other(line)))
  }

  if events.is_empty() { transfers_in(clauses, worded) } else { events }
}

fn has_restart(clauses: [Text], line: Str, site: Site) -> Bool {
  if not any_reading(clauses, site, clause => mentions(clause, restart_phrases)) { return false }

  any_reading(clauses, site, clause => states_restart(clause))
    or (any_reading(
      clauses,
      site,
      clause => mentions(without(other_restarts, clause), restart_phrases),
    )
      and any_reading(
        clauses_of(with_quotations_closed(line), site),
        site,
        clause => states_restart(clause),
      ))
}

// The clauses are also read as they are, so that no site's wording can hide a restart.
fn any_reading(clauses: [Text], site: Site, holds: fn(Str) -> Bool) -> Bool {
  clauses.any(clause => holds(clause))
    or (with_restarts_marked(clauses, site) is some(marked) and marked.any(clause => holds(clause)))
}

// Beside a transfer, "last self-test passed" is only background.
fn states_test(clauses: [Text], worded: [Text]) -> Bool {
  worded.any(clause => mentions(clause, test_phrases))
    and (worded.any(clause => mentions(without(earlier_tests, clause), test_phrases))
      or transfers_in(clauses, worded).is_empty())
}

fn transfers_in(clauses: [Text], worded: [Text]) -> List<Event> {
  if clears_on_battery(clauses, worded) { return [:on_mains] }

  var events = List<Event>()
  if not clauses.any(clause => is_clearing(clause)) and has_transfer(worded, battery_phrases) {
    events.push(:on_battery)
  }

  if has_transfer(worded, mains_phrases) { events.push(:on_mains) }
  events
}

// Tells "Cleared: On battery" from the other lines that state on mains.
pub fn is_cleared_on_battery(line: Str, site: Site) -> Bool {
  clauses = clauses_of(line, site)
  clears_on_battery(clauses, with_wordings_marked(clauses, site) else clauses)
}

fn clears_on_battery(clauses: [Text], worded: [Text]) -> Bool {
  any_upheld(clauses, transfer_setbacks, clause => is_clearing(clause))
    and has_transfer(worded, battery_phrases)
}

// The word has to stand alone, since "overload cleared" is about something else.
fn is_clearing(clause: Str) -> Bool { clause is " cleared " | " resolved " }

fn has_transfer(clauses: [Text], phrases: [Text]) -> Bool {
  any_upheld(clauses, transfer_setbacks, clause => states_transfer(clause, phrases))
}

// Whether a clause states something that the next one doesn't take back, as in "on mains: no".
fn any_upheld(clauses: [Text], denials: [Text], states: fn(Str) -> Bool) -> Bool {
  for at, clause in clauses {
    if states(clause) and not takes_back(clauses[at + 1..], denials) { return true }
  }

  false
}

fn takes_back(later: [Text], denials: [Text]) -> Bool {
  answer_in(later) is some(answer) and (answer is "no" | "false" or denials.has(answer))
}

// Returns the first clause's words, unless they only begin a number, as in "No. 2" or "0.5".
fn answer_in(later: [Text]) -> Str? {
  answer = (try later.first()).trim()
  is_number =
    answer is "no" | "0" and later.get(1)?.words().first().map(word => must_be_name(word)) == true
  if is_number { none } else { answer }
}

// A result that is negated, mixed, unknown or about something else is kept in the line's own words.
// Any other still has to pass `is_linked` before it's shown.
pub fn apparent_result(line: Str, site: Site) -> TestResult {
  result_among(clauses_of(line, site), site) else :other(line)
}

fn result_among(written: [Text], site: Site) -> TestResult? {
  marked = with_wordings_marked(written, site, keeps_results: true)
  clauses = marked else written
  var results = List<(TestResult, Bool)>()
  for (result, words) in result_words {
    if clauses.any(clause => affirms(clause, words)) {
      results.push(
        (result, any_upheld(clauses, setbacks, clause => is_said_of_the_test(clause, words, site)))
      )
    }
  }

  [(only, true)] = results else return none
  if only == :passed and clauses.any(clause => doubts_a_pass(clause)) { none } else { only }
}

fn doubts_a_pass(clause: Str) -> Bool {
  affirms(clause, bad_endings)
    or (mentions(clause, passed_words) and not affirms(clause, passed_words))
    or mentions(clause, earlier_tests)
    or (not mentions(clause, passed_words)
      and mentions(clause, test_phrases)
      and tells_of_failure([clause]))
}

// Whether the line says how a test ended, even unclearly, and isn't just a heading.
pub fn tells_a_result(line: Str, site: Site) -> Bool {
  clauses_for_result(line, site).any(clause => has_result(clause))
}

fn clauses_for_result(line: Str, site: Site) -> List<Text> {
  clauses = clauses_of(line, site)
  with_wordings_marked(clauses, site, keeps_results: true) else clauses
}

fn has_result(clause: Str) -> Bool {
  mentions(clause, trouble_words) or result_words.any(each => mentions(clause, each.1))
}

fn is_said_of_the_test(clause: Str, phrases: [Text], site: Site) -> Bool {
  phrases.any(phrase => {
    (before, after) = around(clause, phrase) else return false
    words = before.words().list()
    if denies(before) or words.last_items(2).has("without") { return false }
    if words.last() is some("non" | "un") { return false }

    // "Self-test started OK" doesn't say how it ended.
    neighbors = [words.last(), after.words().first()]
    if neighbors.any(word => word is some("started" | "began" | "initiated")) { return false }

    mentions(clause, test_phrases) or is_subject_of_a_test(words, site)
  })
}

// Whether the words are like "the battery" or "string north has", and not like "mains".
fn is_subject_of_a_test(words: [Str], site: Site) -> Bool {
  for at, word in words {
    is_name = at > 0 and (is_noun(words[at - 1], site) or words[at - 1] == "#")
    if not is_name and not is_noun(word, site) and not test_subjects.has(word) { return false }
  }

  true
}

// Whether a name may follow this word of a clause.
fn is_noun(word: Str, site: Site) -> Bool {
  word is "string" | "ups" or site.labels.has_string_noun(word)
}

// Each clause is in lower case with one space around every word, so a search finds whole words.
fn clauses_of(line: Str, site: Site) -> List<Text> {
  var spelled = with_plain_punctuation(line).lower_ascii()
  if not spelled.is_ascii() { spelled = with_hyphens_for_marks(spelled) }
  if spelled.contains("://") {
    spelled = spelled.words().map(word => word.cut_text("://").0).join(" ")
  }

  for joint in [" - ", " -- ", "="] {
    if spelled.contains(joint) { spelled = spelled.replace(joint, ",") }
  }

  spelled.split_in(clause_ends).map(clause => {
    var words = clause.split_in(word_ends).map(word => word.trim_chars("'"))
    words.retain(word => not word.is_empty())
    for at in 1..words.size {
      if starts_with_number(words[at..]) and is_noun(words[at - 1], site) { words[at] = "#" }
    }

    spaced = " {words.join(" ")} "
    if not words.has("re") { return spaced }

    spaced.replace(" re start", " restart").replace(" re boot", " reboot")
  })
}

// Whether the first word is a "no" that stands for "number", as in "no 2".
fn starts_with_number(words: [Str]) -> Bool { words is ["no", next, ..] and must_be_name(next) }

// Replaces each character outside ASCII that isn't part of a word. An accent that's typed apart
// from its letter is part of one.
fn with_hyphens_for_marks(line: Str) -> Text {
  var plain = "", is_in_word = false
  for char in line.chars {
    is_in_word =
      is_letter_or_digit(char) or (is_in_word and unicode.category(char) == :nonspacing_mark)
    plain.push_char(if is_in_word or Int(char) < 128 { char } else { '-' })
  }

  plain
}

// Returns the clause's words before and after the phrase, if it has the phrase.
fn around(clause: Str, phrase: Str) -> (Str, Str)? {
  // This usually saves building the padded text.
  if clause.size < phrase.size + 2 or not clause.contains(phrase) { return none }

  at = try clause.find_bytes(" {phrase} ")
  (clause[..at + 1], clause[at + phrase.size + 2..])
}

fn mentions(clause: Str, phrases: [Text]) -> Bool {
  phrases.any(phrase => around(clause, phrase) is not none)
}

// Puts a # in place of each of the phrases.
fn without(phrases: [Text], clause: Str) -> Text {
  var rest: Text = clause
  for phrase in phrases {
    // Two in a row share a space, so one pass may leave some.
    while around(rest, phrase) is not none { rest = rest.replace(" {phrase} ", " # ") }
  }

  rest
}

// Takes the words before a phrase. Other words that end in "n't" have to be close to it, since
// "mains isn't available so the UPS is on battery" is no denial.
fn denies(before: Str) -> Bool {
  mentions(before, negations)
    or before.words().list().last_items(2).any(word => word.ends_with("n't"))
}

fn affirms(clause: Str, phrases: [Text]) -> Bool {
  phrases.any(phrase => around(clause, phrase) is some((before, _)) and not denies(before))
}

fn states_restart(clause: Str) -> Bool {
  if not mentions(clause, restart_phrases) { return false }

  // Missing a restart could count a false outage, so here any noun may have a number.
  var words = clause.words().list()
  for at in 0..words.size {
    if starts_with_number(words[at..]) { words[at] = "#" }
  }

  var statements = " {words.join(" ")} "
  for end in denial_ends { statements = statements.replace(" {end} ", " {end} , ") }
  statements.split(',')
    .any(statement => affirms(without(other_restarts, statement), restart_phrases))
}

// Ends a clause after several words in marks, so that the denial in "'No input' restart" stays
// there.
fn with_quotations_closed(line: Str) -> Text {
  var closed = "", is_open = false
  for word in line.words() {
    ends_in_mark = word.chars.last().map(char => is_letter_or_digit(char)) == false
    closed.add(if is_open and ends_in_mark { "{word}, " } else { "{word} " })
    starts_with_mark = word.chars.first().map(char => is_letter_or_digit(char)) == false
    is_open = (is_open or starts_with_mark) and not ends_in_mark
  }

  closed
}

fn states_transfer(clause: Str, phrases: [Text]) -> Bool {
  phrases.any(phrase => {
    (before, after) = around(clause, phrase) else return false
    if denies(before) or mentions(before, asides) { return false }

    // These are part of a state, so "on battery backup failed" is denied too.
    is_state = phrase is "on battery" | "on mains"
    rest = if is_state { after.trim_prefix("backup ").trim_prefix("now ") } else { after }
    outcome = rest.trim_prefix("has ").trim_prefix("is ").trim_prefix("was ")
    if starts_with_any(outcome, transfer_setbacks) { return false }
    if phrase.starts_with("%") { return not starts_with_denial(outcome) }
    if not is_state { return true }

    next_word = after.words().first() else return true
    state_followers.has(next_word)
  })
}

// Whether the value of a Result line says that its mail's transfer didn't happen.
pub fn denies_transfer(value: Str, site: Site) -> Bool {
  clauses_of(value, site).first_where(clause => not clause.is_blank()) is some(clause)
    and starts_with_any(clause[1..], transfer_denials)
}

// Takes the rest of a clause, from a word on. A "did" may come before the phrase.
fn starts_with_any(words: Str, phrases: [Text]) -> Bool {
  rest = words.trim_prefix("did ")
  phrases.any(phrase => rest.starts_with(phrase) and rest.get(phrase.size) == ' ')
}

// These may follow the word "string" without being its name.
const not_names: List<Text> = [
  "is", "are", "has", "have", "was", "were", "on", "no", "now", "back", "alert", "notice",
  "controller", "self", "self-test", "selftest", "test", "passed", "failed", "transferred",
  "switched", "returned", "restarted",
]

// A name in passing. It isn't certain if it may be an ordinary word, or if a name line may spell it
// differently, as "String: No. 2" does.
pub data Mention { name: Text, is_certain: Bool }

// Returns each name that follows the word "string", as in "battery string 2 is on battery", or a
// site's own word for it.
pub fn strings_in(line: Str, site: Site) -> List<Mention> {
  if site.labels.string_nouns.is_empty() and not line.lower_ascii().contains("string") { return [] }

  plain = with_plain_punctuation(line)
  words = plain.words().list().flat_map(word => with_string_apart(word, site))
  names_after(
    noun => means_string(noun, site),
    words,
    site,
    (name, rest) => must_be_name(name)
      or (starts_with_name(rest, site) and not is_second_noun(name, site)),
  ) + lists_after(noun => means_strings(noun, site), words, site)
}

fn means_string(word: Str, site: Site) -> Bool {
  word.equals_no_case_ascii("string") or site.labels.has_string_noun(word)
}

fn means_strings(word: Str, site: Site) -> Bool {
  (word.strip_suffix("s") else word.strip_suffix("S")) is some(noun) and means_string(noun, site)
}

// Where a site calls its strings "battery", "battery string 2" still names just one.
fn is_second_noun(word: Str, site: Site) -> Bool {
  not site.labels.string_nouns.is_empty()
    and (means_string(word, site) or means_strings(word, site))
}

// "UPS" is followed by all kinds of words, so only "UPS 2", "UPS east@host" or "UPS-2" names one.
pub fn upses_in(line: Str, site: Site) -> List<Mention> {
  if not line.lower_ascii().contains("ups") { return [] }

  plain = with_plain_punctuation(line)
  words = plain.words().list().flat_map(word => with_string_apart(word, site))
  var mentions = names_after(
    noun => noun.equals_no_case_ascii("ups"),
    words,
    site,
    (name, _) => must_be_name(name) or must_be_names(name),
  ) + lists_after(noun => noun.equals_no_case_ascii("upses"), words, site)
  for word in words {
    name = word.trim_chars(around_names)
    if name.lower_ascii().starts_with("ups") and must_be_name(name) {
      mentions.push(Mention { name, is_certain: true })
    }
  }

  mentions
}

const name_joints = ascii_set("-_#:=")

// Splits "UPS2/String" into "UPS2/" and "String", and "String-2" into "String", "#" and "2".
fn with_string_apart(word: Str, site: Site) -> List<Str> {
  if word.lower_ascii().find_bytes("string") is some(start)
      and with_noun_apart(word, start, 6) is some(words) {
    return words
  }

  for noun in site.labels.string_nouns {
    // Folding keeps a word's count of characters, but not its size.
    (before, some(_)) = unicode.fold_simple(word).cut_text(noun) else continue
    start = word.first_chars(before.char_count()).size
    size = word[start..].first_chars(noun.char_count()).size
    if with_noun_apart(word, start, size) is some(words) { return words }
  }

  [word]
}

fn with_noun_apart(word: Str, start: Size, size: Size) -> List<Str>? {
  (before, noun, after) = (word[..start], word[start..start + size], word[start + size..])
  if before.chars.last().map(char => is_letter_or_digit(char)) == true { return none }

  var words: List<Str> = if before.is_empty() { [noun] } else { [before, noun] }
  if after is not "" | ":" { words.extend(["#", try joined_name(after)]) }
  words
}

// Returns the name at the start of text such as "-A-1," or "_2_ON_BATTERY".
fn joined_name(text: Str) -> Str? {
  start = text.bytes.skip(0, name_joints)
  if start == 0 and text.bytes.skip(0, digits) == 0 { return none }

  var end = start
  for part in text[start..].split_in(name_joints) {
    if not must_be_name(part.trim_chars(around_names)) { break }
    end += part.size + 1
  }

  if end == start { none } else { text[start..end - 1] }
}

const list_marks = ascii_set(",&")

fn must_be_names(word: Str) -> Bool { word.split_in(list_marks).all(part => must_be_name(part)) }

// Whether the first word may be a name, and isn't the rest of the sentence, as in "battery string
// transfer to battery".
fn starts_with_name(words: [Str], site: Site) -> Bool {
  name = (words.first() else return false).trim_chars(around_names)
  if has_only_marks(name) or not_names.has(name.lower_ascii()) { return false }
  if place_in_wording(words, 0, site) == 0 { return false }

  clause = clauses_of(words.first_items(4).join(" "), site)[0]
  not event_phrases.any(phrase => around(clause, phrase) is some((" ", _)))
}

// `is_name` gets a word that follows the noun, and the line's words from that one on.
fn names_after(
  is_its_noun: fn(Str) -> Bool,
  words: [Str],
  site: Site,
  is_name: fn(Str, [Str]) -> Bool,
) -> List<Mention> {
  var mentions = List<Mention>()
  for next in 1..words.size {
    if not is_its_noun(noun_in(words[next - 1])) { continue }

    // "No" is also a word, as in "string no longer on battery".
    sign = words[next].trim_suffix(":").trim_suffix(".").lower_ascii()
    has_sign = number_signs.has(sign)
      and words.get(next + 1)?.trim_chars(around_names) is some(following)
      and is_name(following, words[next + 1..])
      and (sign != "no" or must_be_name(following))
    rest = words[if has_sign { next + 1 } else { next }..]
    name = rest[0].trim_chars(around_names)
    if not is_name(name, rest) { continue }

    // A site's wording may hold the noun, as "string discharging" and "string 2 on bypass" do.
    if place_in_wording(words, next, site) is some(place)
        and (place == 0 or not must_be_name(name)) {
      continue
    }

    may_be_list = rest is [_, "-" | "–" | "/", other, ..] and are_alike(name, other)
    (whole, size) = long_name_at(rest, site) else (name, 1)
    mentions.push(Mention {
      name: whole,
      is_certain: must_be_name(name) and not has_sign and not may_be_list,
    })

    if second_name(rest[size - 1..], site) is some(second) {
      mentions.push(Mention { name: second, is_certain: true })
    }
  }

  mentions
}

// Returns the site's longest name or filler of several words that these begin with, and its count
// of words.
fn long_name_at(words: [Str], site: Site) -> (Text, Int)? {
  for size in reverse 2..min(words.size, site.most_name_words) + 1 {
    if site.long_names.get(names.bare_name(words[..size].join(" "))) is some(name) {
      return (name, size)
    }
  }

  none
}

// A plural never names just one, as "strings 1-4" would.
fn lists_after(is_plural: fn(Str) -> Bool, words: [Str], site: Site) -> List<Mention> {
  names_after(
    is_plural,
    words,
    site,
    (name, rest) => must_be_name(name) and second_name(rest, site) is not none,
  )
}

// A hyphen isn't among these, since "Smart-UPS 1500" is a model.
const before_nouns = ascii_set("([<\{|\"'*/,:;=")

fn noun_in(word: Str) -> Str { word.trim_suffix(":").split_in(before_nouns).last() else "" }

// Returns the second name if the words begin with a list of them, such as "A and B", "1 to 4" or
// "1, 2 and 3".
fn second_name(words: [Str], site: Site) -> Str? {
  [first, second, ..] = words else return none
  if is_and(second) {
    name = (try words.get(2)).trim_chars(around_names)
    return if must_be_name(name) { name } else { none }
  }

  if second.lower_ascii() is "or" | "to" | "through" | "+" {
    last = try words.get(2)
    return if are_alike(first, last) { last.trim_chars(around_names) } else { none }
  }

  name = second.trim_chars(around_names)
  if not first.ends_with(",") { return none }

  // A comma may also begin something else, as in "string A, 230V" or "string 2, 5 minutes ago".
  is_whole = name != second
    or words.get(2).map(word => is_and(word)) == true
    or not starts_with_name(words[2..], site)
  if are_alike(first, second) and is_whole { name } else { none }
}

fn is_and(word: Str) -> Bool { word == "&" or word.equals_no_case_ascii("and") }

// Whether the second word is a name of the same form as the first.
fn are_alike(first: Str, second: Str) -> Bool {
  name = second.trim_chars(around_names)
  must_be_name(name) and form_of(name) == form_of(first.trim_chars(around_names))
}

const digits = ascii_set("0123456789")

// Whether a name is in capitals, whether it begins with a digit, and how long it is without the
// digits at its ends.
fn form_of(name: Str) -> (Bool, Bool, Int) {
  (name == name.upper_ascii(), name.bytes.skip(0, digits) > 0, name.trim_chars(digits).char_count())
}
