// Finds the words that say that something didn't happen. Which ones count depends on the place, and
// each list is named for its place.
import ./clauses { Clause, clauses_of, starts_with_number }
import ./names { must_be_name }
import ./site { Site }

// Anywhere before an event or a result in its clause, one of these denies it.
const before_phrase: List<Text> = [
  "no", "not", "never", "cannot", "can't", "didn't", "couldn't", "hasn't", "failed to", "unable to",
]

// As the whole next clause, one of these takes back a self-test's result. A word such as "delayed"
// doesn't, since "Self-test failed (delayed)" has still failed.
pub const after_result: List<Text> = [
  "failed", "unsuccessful", "not possible", "not successful", "pending",
]

// At the start of a Result line, one of these says that its mail's transfer didn't happen. That
// line may be about something else, so "pending" and "unsuccessful" don't count there.
const in_result_line: List<Text> = [
  "failed", "not", "never", "aborted", "canceled", "cancelled", "inhibited", "delayed", "lost",
]

// Right after a transfer, or as the whole next clause, a word of either list is about the transfer.
pub const after_transfer: List<Text> = after_result + in_result_line

// These are left out of a site's wording, so that "no input power" denies nothing. Each begins a
// denial, of an event or of a result.
pub const inside_site_wording: List<Text> =
  before_phrase.map(denial => copy denial.cut(' ').0) + ["without", "non", "un"]

// Takes the words before a phrase. Other words that end in "n't" have to be close to it, since
// "mains isn't available so the UPS is on battery" is no denial.
pub fn denies(before: Clause) -> Bool {
  before.has_any(before_phrase) or before.words().last_items(2).any(word => word.ends_with("n't"))
}

// Whether the clause has one of the phrases, with no denial before it.
pub fn affirms(clause: Clause, phrases: [Text]) -> Bool {
  phrases.any(phrase => clause.before(phrase) is some(before) and not denies(before))
}

// Whether a clause states something that the next one doesn't take back, as in "on mains: no".
pub fn any_upheld(clauses: [Clause], denials: [Text], states: fn(Clause) -> Bool) -> Bool {
  for at, clause in clauses {
    if states(clause) and not takes_back(clauses[at + 1..], denials) { return true }
  }

  false
}

fn takes_back(later: [Clause], denials: [Text]) -> Bool {
  answer_in(later) is some(answer) and (answer is "no" | "false" or denials.has(answer))
}

// Returns the first clause's words, unless they only begin a number, as in "No. 2" or "0.5".
pub fn answer_in(later: [Clause]) -> Str? {
  answer = (try later.first()).text()
  is_number =
    answer is "no" | "0" and later.get(1)?.first_word().map(word => must_be_name(word)) == true
  if is_number { none } else { answer }
}

// Takes the words after a site's transfer, as in "power failure isn't detected".
pub fn starts_with_denial(after: Clause) -> Bool {
  words = after.words()
  denies(Clause.of(words.first_items(1))) and not starts_with_number(words)
}

// Whether the value of a Result line says that its mail's transfer didn't happen.
pub fn denies_transfer(value: Str, site: Site) -> Bool {
  clauses_of(value, site).first_where(clause => not clause.is_blank()) is some(clause)
    and clause.past("did").starts_with_any(in_result_line)
}
