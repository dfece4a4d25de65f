// Recognizes what one line of a notice says. Case, hyphens and spacing don't matter.
part result_wording, site_wording

import unicode
import ./characters { is_letter_or_digit, with_plain_punctuation }
import ./names { must_be_name, number_signs }
import ./notice { Event, TestResult }
import ./phrases { Kind, Phrases }
import ./site { Site }

const restart_phrases: List<Text> = [
  "restart",
  "restarted",
  "restarting",
  "reboot",
  "rebooted",
  "rebooting",
  "cold start",
  "coldstart",
  "warm start",
  "warmstart",
  Kind.restart.mark,
]

// These tell of a restart that's past or still to come, and state none.
const other_restarts: List<Text> = ["restart", "reboot"].flat_map(word => [
  "{word} required",
  "{word} is required",
  "last {word}",
  "will {word} when",
])

const test_phrases: List<Text> = ["self test", "selftest", "battery test", Kind.self_test.mark]

const battery_phrases: List<Text> = [
  "on battery",
  "transfer to battery",
  "transferred to battery",
  "switched to battery",
  Kind.on_battery.mark,
]

const mains_phrases: List<Text> = [
  "on mains",
  "on line power",
  "on utility power",
  "no longer on battery",
  "return to mains",
  "returned to mains",
  "back to mains",
  "transfer to mains",
  "transferred to mains",
  "switched to mains",
  "mains restored",
  "power restored",
  Kind.on_mains.mark,
]

const passed_words: List<Text> = ["passed", "pass", "ok", "successful", "successfully"]
const failed_words: List<Text> = ["failed", "fail", "failure"]
const aborted_words: List<Text> = ["aborted", "canceled", "cancelled"]

const result_words: List<(TestResult, List<Text>)> = [
  (:passed, passed_words),
  (:failed, failed_words),
  (:aborted, aborted_words),
]

// Beside one of these, a test hasn't plainly passed.
const trouble_words: List<Text> = ["unsuccessful", "incomplete", "error", "errors"]

const earlier_tests: List<Text> =
  test_phrases.flat_map(phrase => ["last {phrase}", "previous {phrase}"])

// These may come before a result in a clause that doesn't name the test.
const test_subjects: List<Text> = [
  "the", "all", "test", "tests", "result", "status", "battery", "batteries", "string", "ups", "has",
  "is", "was", "completed", "finished",
]

const event_phrases: List<Text> = restart_phrases
  + test_phrases
  + battery_phrases
  + mains_phrases
  + passed_words
  + failed_words
  + aborted_words

// After one of these, a phrase tells of something that didn't happen.
const negations: List<Text> = [
  "no", "not", "never", "cannot", "can't", "didn't", "couldn't", "hasn't", "failed to", "unable to",
]

// A denial doesn't reach a restart past one of these, as in "not on mains after restart".
const denial_ends: List<Text> = [
  "no longer on battery",
  "after",
  "before",
  "following",
  "because",
  "due to",
  "since",
  "during",
  "when",
  "until",
  "and",
  "but",
  "so",
  "then",
]

// After one of these, a transfer is only mentioned, as in "low battery while on battery".
const asides: List<Text> = [
  "still", "while", "after", "if", "will", "last", "time", "runtime", "voltage", "fault",
]

// As the next clause, one of these takes back a result.
const setbacks: List<Text> = ["failed", "unsuccessful", "not possible", "not successful", "pending"]

// At the start of a Result line, one of these says that its mail's transfer didn't happen.
const transfer_denials: List<Text> = [
  "failed", "not", "never", "aborted", "canceled", "cancelled", "inhibited", "delayed", "lost",
]

// Right after a transfer, or as the next clause, one of these says that it didn't happen.
const transfer_setbacks: List<Text> = setbacks + transfer_denials

// "On battery" is a state only at the end of a clause or before one of these words. That tells it
// from "alarm on battery string 2".
const state_followers: List<Text> = [
  "power", "at", "after", "again", "because", "due", "since", "for", "now", "backup", "with", "and",
]

const clause_ends = ascii_set(".,:;!?()[]|\"")
const word_ends = ascii_set(" \t-_*/\\<>\{}+&#$%^`~")

// Returns the event that the line states, or both transfers, or a restart and then a self-test.
//
// A restart outranks a transfer, since missing one could count a false outage. So does a self-test,
// since going on battery for a test isn't an outage. A self-test has its `apparent_result`.
pub fn events_in(line: Str, site: Site) -> List<Event> {
  events_among(clauses_of(line, site), line, site)
}

// Whether the value of a line such as "UPS: On battery" is a sentence, and so not a name.
pub fn is_sentence(value: Str, site: Site) -> Bool {
  clauses = clauses_of(value, site)
  not events_among(clauses, value, site).is_empty()
    or clauses.any(clause => mentions(clause, other_restarts))
}

// Here and below, `worded` is `clauses` with the site's wordings marked.
fn events_among(clauses: [Text], line: Str, site: Site) -> List<Event> {
  marked = with_wordings_marked(clauses, site)
  worded = marked else clauses
  var events = List<Event>()
  if has_restart(clauses, line, site) { events.push(:restart) }
  if states_test(clauses, worded) {
    events.push(:self_test(result_among(clauses, site) else :other(line)))
  }

  if events.is_empty() { transfers_in(clauses, worded) } else { events }
}

fn has_restart(clauses: [Text], line: Str, site: Site) -> Bool {
  if not any_reading(clauses, site, clause => mentions(clause, restart_phrases)) { return false }

  any_reading(clauses, site, clause => states_restart(clause))
    or (any_reading(
      clauses,
      site,
      clause => mentions(without(other_restarts, clause), restart_phrases),
    )
      and any_reading(
        clauses_of(with_quotations_closed(line), site),
        site,
        clause => states_restart(clause),
      ))
}

// The clauses are also read as they are, so that no site's wording can hide a restart.
fn any_reading(clauses: [Text], site: Site, holds: fn(Str) -> Bool) -> Bool {
  clauses.any(clause => holds(clause))
    or (with_restarts_marked(clauses, site) is some(marked) and marked.any(clause => holds(clause)))
}

// Beside a transfer, "last self-test passed" is only background.
fn states_test(clauses: [Text], worded: [Text]) -> Bool {
  worded.any(clause => mentions(clause, test_phrases))
    and (worded.any(clause => mentions(without(earlier_tests, clause), test_phrases))
      or transfers_in(clauses, worded).is_empty())
}

fn transfers_in(clauses: [Text], worded: [Text]) -> List<Event> {
  if clears_on_battery(clauses, worded) { return [:on_mains] }

  var events = List<Event>()
  if not clauses.any(clause => is_clearing(clause)) and has_transfer(worded, battery_phrases) {
    events.push(:on_battery)
  }

  if has_transfer(worded, mains_phrases) { events.push(:on_mains) }
  events
}

// Tells "Cleared: On battery" from the other lines that state on mains.
pub fn is_cleared_on_battery(line: Str, site: Site) -> Bool {
  clauses = clauses_of(line, site)
  clears_on_battery(clauses, with_wordings_marked(clauses, site) else clauses)
}

fn clears_on_battery(clauses: [Text], worded: [Text]) -> Bool {
  any_upheld(clauses, transfer_setbacks, clause => is_clearing(clause))
    and has_transfer(worded, battery_phrases)
}

// The word has to stand alone, since "overload cleared" is about something else.
fn is_clearing(clause: Str) -> Bool { clause is " cleared " | " resolved " }

fn has_transfer(clauses: [Text], phrases: [Text]) -> Bool {
  any_upheld(clauses, transfer_setbacks, clause => states_transfer(clause, phrases))
}

// Whether a clause states something that the next one doesn't take back, as in "on mains: no".
fn any_upheld(clauses: [Text], denials: [Text], states: fn(Str) -> Bool) -> Bool {
  for at, clause in clauses {
    if states(clause) and not takes_back(clauses[at + 1..], denials) { return true }
  }

  false
}

fn takes_back(later: [Text], denials: [Text]) -> Bool {
  answer_in(later) is some(answer) and (answer is "no" | "false" or denials.has(answer))
}

// Returns the first clause's words, unless they only begin a number, as in "No. 2" or "0.5".
fn answer_in(later: [Text]) -> Str? {
  answer = (try later.first()).trim()
  is_number =
    answer is "no" | "0" and later.get(1)?.words().first().map(word => must_be_name(word)) == true
  if is_number { none } else { answer }
}

// A result that is negated, mixed, unknown or about something else is kept in the line's own words.
// Any other still has to pass `is_linked` before it's shown.
pub fn apparent_result(line: Str, site: Site) -> TestResult {
  result_among(clauses_of(line, site), site) else :other(line)
}

fn result_among(written: [Text], site: Site) -> TestResult? {
  marked = with_wordings_marked(written, site, keeps_results: true)
  clauses = marked else written
  var results = List<(TestResult, Bool)>()
  for (result, words) in result_words {
    if clauses.any(clause => affirms(clause, words)) {
      results.push(
        (result, any_upheld(clauses, setbacks, clause => is_said_of_the_test(clause, words, site)))
      )
    }
  }

  [(only, true)] = results else return none
  if only == :passed and clauses.any(clause => doubts_a_pass(clause)) { none } else { only }
}

fn doubts_a_pass(clause: Str) -> Bool {
  affirms(clause, bad_endings)
    or (mentions(clause, passed_words) and not affirms(clause, passed_words))
    or mentions(clause, earlier_tests)
    or (not mentions(clause, passed_words)
      and mentions(clause, test_phrases)
      and tells_of_failure([clause]))
}

// Whether the line says how a test ended, even unclearly, and isn't just a heading.
pub fn tells_a_result(line: Str, site: Site) -> Bool {
  clauses_for_result(line, site).any(clause => has_result(clause))
}

fn clauses_for_result(line: Str, site: Site) -> List<Text> {
  clauses = clauses_of(line, site)
  with_wordings_marked(clauses, site, keeps_results: true) else clauses
}

fn has_result(clause: Str) -> Bool {
  mentions(clause, trouble_words) or result_words.any(each => mentions(clause, each.1))
}

fn is_said_of_the_test(clause: Str, phrases: [Text], site: Site) -> Bool {
  phrases.any(phrase => {
    (before, after) = around(clause, phrase) else return false
    words = before.words().list()
    if denies(before) or words.last_items(2).has("without") { return false }
    if words.last() is some("non" | "un") { return false }

    // "Self-test started OK" doesn't say how it ended.
    neighbors = [words.last(), after.words().first()]
    if neighbors.any(word => word is some("started" | "began" | "initiated")) { return false }

    mentions(clause, test_phrases) or is_subject_of_a_test(words, site)
  })
}

// Whether the words are like "the battery" or "string north has", and not like "mains".
fn is_subject_of_a_test(words: [Str], site: Site) -> Bool {
  for at, word in words {
    is_name = at > 0 and (is_noun(words[at - 1], site) or words[at - 1] == "#")
    if not is_name and not is_noun(word, site) and not test_subjects.has(word) { return false }
  }

  true
}

// Whether a name may follow this word of a clause.
fn is_noun(word: Str, site: Site) -> Bool {
  word is "string" | "ups" or site.labels.has_string_noun(word)
}

// Each clause is in lower case with one space around every word, so a search finds whole words.
fn clauses_of(line: Str, site: Site) -> List<Text> {
  var spelled = with_plain_punctuation(line).lower_ascii()
  if not spelled.is_ascii() { spelled = with_hyphens_for_marks(spelled) }
  if spelled.contains("://") {
    spelled = spelled.words().map(word => word.cut_text("://").0).join(" ")
  }

  for joint in [" - ", " -- ", "="] {
    if spelled.contains(joint) { spelled = spelled.replace(joint, ",") }
  }

  spelled.split_in(clause_ends).map(clause => {
    var words = clause.split_in(word_ends).map(word => word.trim_chars("'"))
    words.retain(word => not word.is_empty())
    for at in 1..words.size {
      if starts_with_number(words[at..]) and is_noun(words[at - 1], site) { words[at] = "#" }
    }

    spaced = " {words.join(" ")} "
    if not words.has("re") { return spaced }

    spaced.replace(" re start", " restart").replace(" re boot", " reboot")
  })
}

// Whether the first word is a "no" that stands for "number", as in "no 2".
fn starts_with_number(words: [Str]) -> Bool { words is ["no", next, ..] and must_be_name(next) }

// Replaces each character outside ASCII that isn't part of a word. An accent that's typed apart
// from its letter is part of one.
fn with_hyphens_for_marks(line: Str) -> Text {
  var plain = "", is_in_word = false
  for char in line.chars {
    is_in_word =
      is_letter_or_digit(char) or (is_in_word and unicode.category(char) == :nonspacing_mark)
    plain.push_char(if is_in_word or Int(char) < 128 { char } else { '-' })
  }

  plain
}

// Returns the clause's words before and after the phrase, if it has the phrase.
fn around(clause: Str, phrase: Str) -> (Str, Str)? {
  // This usually saves building the padded text.
  if clause.size < phrase.size + 2 or not clause.contains(phrase) { return none }

  at = try clause.find_bytes(" {phrase} ")
  (clause[..at + 1], clause[at + phrase.size + 2..])
}

fn mentions(clause: Str, phrases: [Text]) -> Bool {
  phrases.any(phrase => around(clause, phrase) is not none)
}

// Puts a # in place of each of the phrases.
fn without(phrases: [Text], clause: Str) -> Text {
  var rest: Text = clause
  for phrase in phrases {
    // Two in a row share a space, so one pass may leave some.
    while around(rest, phrase) is not none { rest = rest.replace(" {phrase} ", " # ") }
  }

  rest
}

// Takes the words before a phrase. Other words that end in "n't" have to be close to it, since
// "mains isn't available so the UPS is on battery" is no denial.
fn denies(before: Str) -> Bool {
  mentions(before, negations)
    or before.words().list().last_items(2).any(word => word.ends_with("n't"))
}

fn affirms(clause: Str, phrases: [Text]) -> Bool {
  phrases.any(phrase => around(clause, phrase) is some((before, _)) and not denies(before))
}

fn states_restart(clause: Str) -> Bool {
  if not mentions(clause, restart_phrases) { return false }

  // Missing a restart could count a false outage, so here any noun may have a number.
  var words = clause.words().list()
  for at in 0..words.size {
    if starts_with_number(words[at..]) { words[at] = "#" }
  }

  var statements = " {words.join(" ")} "
  for end in denial_ends { statements = statements.replace(" {end} ", " {end} , ") }
  statements.split(',')
    .any(statement => affirms(without(other_restarts, statement), restart_phrases))
}

// Ends a clause after several words in marks, so that the denial in "'No input' restart" stays
// there.
fn with_quotations_closed(line: Str) -> Text {
  var closed = "", is_open = false
  for word in line.words() {
    ends_in_mark = word.chars.last().map(char => is_letter_or_digit(char)) == false
    closed.add(if is_open and ends_in_mark { "{word}, " } else { "{word} " })
    starts_with_mark = word.chars.first().map(char => is_letter_or_digit(char)) == false
    is_open = (is_open or starts_with_mark) and not ends_in_mark
  }

  closed
}

fn states_transfer(clause: Str, phrases: [Text]) -> Bool {
  phrases.any(phrase => {
    (before, after) = around(clause, phrase) else return false
    if denies(before) or mentions(before, asides) { return false }

    // These are part of a state, so "on battery backup failed" is denied too.
    is_state = phrase is "on battery" | "on mains"
    rest = if is_state { after.trim_prefix("backup ").trim_prefix("now ") } else { after }
    outcome = rest.trim_prefix("has ").trim_prefix("is ").trim_prefix("was ")
    if starts_with_any(outcome, transfer_setbacks) { return false }
    if phrase.starts_with("%") { return not starts_with_denial(outcome) }
    if not is_state { return true }

    next_word = after.words().first() else return true
    state_followers.has(next_word)
  })
}

// Whether the value of a Result line says that its mail's transfer didn't happen.
pub fn denies_transfer(value: Str, site: Site) -> Bool {
  clauses_of(value, site).first_where(clause => not clause.is_blank()) is some(clause)
    and starts_with_any(clause[1..], transfer_denials)
}

// Takes the rest of a clause, from a word on. A "did" may come before the phrase.
fn starts_with_any(words: Str, phrases: [Text]) -> Bool {
  rest = words.trim_prefix("did ")
  phrases.any(phrase => rest.starts_with(phrase) and rest.get(phrase.size) == ' ')
}

// Whether the text begins with the built-in wording of an event or of a result.
pub fn starts_with_event(text: Str, site: Site) -> Bool {
  clause = clauses_of(text, site)[0]
  event_phrases.any(phrase => around(clause, phrase) is some((" ", _)))
}

// A line that may state an event, and the events that it does.
pub data Sentence { text: Text = "", events: List<Event> = [] }

pub fn Sentence.of(text: Str, site: Site) -> Sentence {
  Sentence { text, events: events_in(text, site) }
}

pub fn Sentence.states_restart(self) -> Bool { @events.has(:restart) }

pub fn Sentence.states_test(self) -> Bool { @events.any(event => event is :self_test(_)) }
