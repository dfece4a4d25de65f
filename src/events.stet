// Recognizes which events one line of a mail states. Case, hyphens and spacing don't matter.
import ./characters { is_letter_or_digit }
import ./clauses { Clause, clauses_of, number_sign, stand_in_for, starts_with_number }
import ./denials { affirms, any_upheld, denies }
import ./phrases { Kind }
import ./site { Site }
import ./site_wordings { Line }
import ./wording { battery_phrases, earlier_tests, mains_phrases, restart_phrases, test_phrases }

// A line that may state an event, and the events that it does.
pub data Sentence { text: Text = "", events: List<Kind> = [] }

pub fn Sentence.of(text: Str, site: Site) -> Sentence {
  Sentence { text, events: events_in(text, site) }
}

pub fn Sentence.states_restart(self) -> Bool { @events.has(:restart) }
pub fn Sentence.states_test(self) -> Bool { @events.has(:self_test) }

// Returns the event that the line states, or both transfers, or a restart and then a self-test.
//
// A restart outranks a transfer, since missing one could count a false outage. So does a self-test,
// since going on battery for a test isn't an outage.
pub fn events_in(text: Str, site: Site) -> List<Kind> {
  events_among(Line.of(text, site), text, site)
}

// Whether the value of a line such as "UPS: On battery" is a sentence, and so not a name.
pub fn is_sentence(value: Str, site: Site) -> Bool {
  line = Line.of(value, site)
  not events_among(line, value, site).is_empty()
    or line.written.any(clause => clause.has_any(other_restarts))
}

fn events_among(line: Line, text: Str, site: Site) -> List<Kind> {
  var events = List<Kind>()
  if has_restart(line.written, text, site) { events.push(:restart) }
  if states_test(line) { events.push(:self_test) }

  if events.is_empty() { transfers_in(line) } else { events }
}

// ---- Restarts

// These tell of a restart that's past or still to come, and state none.
const other_restarts: List<Text> = ["restart", "reboot"].flat_map(word => [
  "{word} required",
  "{word} is required",
  "last {word}",
  "will {word} when",
])

// A denial doesn't reach a restart past one of these, as in "not on mains after restart".
const denial_ends: List<Text> = [
  "no longer on battery",
  "after",
  "before",
  "following",
  "because",
  "due to",
  "since",
  "during",
  "when",
  "until",
  "and",
  "but",
  "so",
  "then",
]

fn has_restart(clauses: [Clause], text: Str, site: Site) -> Bool {
  if not any_reading(clauses, site, clause => clause.has_any(restart_phrases)) { return false }

  any_reading(clauses, site, clause => states_restart(clause))
    or (any_reading(
      clauses,
      site,
      clause => clause.without(other_restarts).has_any(restart_phrases),
    )
      and any_reading(
        clauses_of(with_quotations_closed(text), site),
        site,
        clause => states_restart(clause),
      ))
}

// The clauses are also read as they are, so that no site's wording can hide a restart.
fn any_reading(clauses: [Clause], site: Site, holds: fn(Clause) -> Bool) -> Bool {
  clauses.any(clause => holds(clause))
    or (site_wordings.with_restarts_marked(clauses, site) is some(marked)
      and marked.any(clause => holds(clause)))
}

fn states_restart(clause: Clause) -> Bool {
  if not clause.has_any(restart_phrases) { return false }

  // Missing a restart could count a false outage, so here any noun may have a number.
  var words = clause.words()
  for at in 0..words.size {
    if starts_with_number(words[at..]) { words[at] = number_sign }
  }

  Clause.of(words)
    .split_after(denial_ends)
    .any(statement => affirms(statement.without(other_restarts), restart_phrases))
}

// Ends a clause after several words in marks, so that the denial in "'No input' restart" stays
// there.
fn with_quotations_closed(text: Str) -> Text {
  var closed = "", is_open = false
  for word in text.words() {
    ends_in_mark = word.chars.last().map(char => is_letter_or_digit(char)) == false
    closed.add(if is_open and ends_in_mark { "{word}, " } else { "{word} " })
    starts_with_mark = word.chars.first().map(char => is_letter_or_digit(char)) == false
    is_open = (is_open or starts_with_mark) and not ends_in_mark
  }

  closed
}

// ---- Self-tests

// Beside a transfer, "last self-test passed" is only background.
fn states_test(line: Line) -> Bool {
  line.worded().any(clause => clause.has_any(test_phrases))
    and (line.worded().any(clause => clause.without(earlier_tests).has_any(test_phrases))
      or transfers_in(line).is_empty())
}

// ---- Transfers

// After one of these, a transfer is only mentioned, as in "low battery while on battery".
const asides: List<Text> = [
  "still", "while", "after", "if", "will", "last", "time", "runtime", "voltage", "fault",
]

// "On battery" is a state only at the end of a clause or before one of these words. That tells it
// from "alarm on battery string 2".
const state_followers: List<Text> = [
  "power", "at", "after", "again", "because", "due", "since", "for", "now", "backup", "with", "and",
]

fn transfers_in(line: Line) -> List<Kind> {
  if clears_on_battery(line) { return [:on_mains] }

  var events = List<Kind>()
  if not line.written.any(clause => is_clearing(clause)) and has_transfer(line, battery_phrases) {
    events.push(:on_battery)
  }

  if has_transfer(line, mains_phrases) { events.push(:on_mains) }
  events
}

fn has_transfer(line: Line, phrases: [Text]) -> Bool {
  any_upheld(line.worded(), denials.after_transfer, clause => states_transfer(clause, phrases))
}

fn states_transfer(clause: Clause, phrases: [Text]) -> Bool {
  phrases.any(phrase => {
    (before, after) = clause.around(phrase) else return false
    if denies(before) or before.has_any(asides) { return false }

    is_state = phrase is "on battery" | "on mains"
    if is_state and after.first_word() is some(next) and not state_followers.has(next) {
      return false
    }

    // These are part of a state, so "on battery backup failed" is denied too.
    rest = if is_state { after.past("backup").past("now") } else { after }
    outcome = rest.past("has").past("is").past("was").past("did")
    if outcome.starts_with_any(denials.after_transfer) { return false }

    is_sites_own = phrase == stand_in_for(:on_battery) or phrase == stand_in_for(:on_mains)
    not (is_sites_own and denials.starts_with_denial(outcome))
  })
}

// Tells "Cleared: On battery" from the other lines that state on mains.
pub fn is_cleared_on_battery(text: Str, site: Site) -> Bool {
  clears_on_battery(Line.of(text, site))
}

fn clears_on_battery(line: Line) -> Bool {
  any_upheld(line.written, denials.after_transfer, clause => is_clearing(clause))
    and has_transfer(line, battery_phrases)
}

// The word has to stand alone, since "overload cleared" is about something else.
fn is_clearing(clause: Clause) -> Bool { clause.is_just("cleared") or clause.is_just("resolved") }
