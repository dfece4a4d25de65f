// Checks that a self-test is shown only with a result that its mail gives the test.
import extra/mbox
import ./mail
import ./notice { TestResult }
import ./samples
import ./site_file

fn result_in(subject: Str, body: Str = "", rules: Str = "") -> TestResult {
  site = site_file.parse(rules) catch _ { panic("the rules are good") }
  text = "From: ups@example.com\nDate: 1 Jan 1970 00:01 +0000\nSubject: {subject}\n\n{body}"
  notices = mail.read_notices(1, mbox.Message { bytes: text.into_bytes() }, site)
  some(:self_test(result)) = notices.last()?.event else panic("the mail states a self-test")
  result
}

// These come from README.md, and mustn't be taken from the program's own lists.
const linking_words: List<Text> = [
  "a", "the", "its", "all", "of", "on", "for", "at", "with", "and", "has", "been", "is", "was",
  "battery", "batteries", "string", "UPS", "test", "tests", "result", "results", "report", "status",
  "complete", "completed", "done", "ended", "finished",
]

const names_and_numbers: List<Text> = [
  "string north-east",
  "string B2",
  "string No. 2",
  "string ID 2",
  "UPS east@host.example.com",
  "UPS-2",
  "12",
  "10:30",
]

const other_words: List<Text> = [
  "bad", "skipped", "postponed", "interrupted", "scheduled", "due to", "mains", "fan", "after",
  "übersprungen", "no battery", "string skipped", "UPS overloaded", "north",
]

const verdicts: List<(Text, TestResult)> = [
  ("passed", :passed),
  ("OK", :passed),
  ("successfully", :passed),
  ("failed", :failed),
  ("failure", :failed),
  ("aborted", :aborted),
  ("cancelled", :aborted),
]

const wordings: List<Text> = ["Self-test", "selftest", "Battery test", "Power failure drill"]
const joints: List<Text> = [" ", ", ", ": ", " - ", " (", "; ", " * "]

type Form = test_first | result_first | result_line
type Place = subject | first_line | event_line

// The words between a test's wording and a result, each with the joint that follows it.
data Gap { links: List<(u8, u8)>, other: u8?, other_at: u8 }

fn Gap.text(self) -> Text {
  var pieces = @links.map(
    ((word, joint)) => samples.pick(linking_words + names_and_numbers, word)
      + samples.pick(joints, joint)
  )
  if @other is some(word) {
    pieces.insert(Int(@other_at) % (pieces.size + 1), "{samples.pick(other_words, word)}, ")
  }

  pieces.join("")
}

test "a result counts just if only names, numbers and linking words part it from its test" (
  gap: Gap,
  picks: (u8, u8),
  form: Form,
  place: Place,
) {
  (word, result) = samples.pick(verdicts, picks.0)
  wording = samples.pick(wordings, picks.1)
  line = match form {
    :test_first => "{wording}: {gap.text()}; battery {word}"
    :result_first => "Battery {word}: {gap.text()}; {wording}"
    :result_line => "{gap.text()}; battery {word}"
  }

  (subject, body) = match (form, place) {
    (:result_line, _) => (wording, "Result: {line}")
    (_, :subject) => (line, "")
    (_, :first_line) => ("Alert", line)
    (_, :event_line) => ("Alert", "Event: {line}")
  }

  names = "UPS: east@host.example.com\nString: North-east"
  expect result_in(subject, "{body}\n{names}", "self-test: power failure drill")
    == if gap.other is none { result } else { :other(line) }
}

test "each linking word, name and number may stand before a result, and no other word may" {
  (word, result) = each(verdicts)
  for between in linking_words + names_and_numbers + other_words {
    line = "Self-test {between}: {word}"
    expect result_in(line, "String: North-east")
      == if other_words.has(between) { :other(line) } else { result }
  }
}

test "a word is a name only if its mail gives that name" {
  for (line, body, rules) in [
    ("Self-test of string north passed", "", ""),
    ("Self-test of north passed", "String north is ready.", ""),
    ("Self-test of UPS East Wing passed", "Device: east wing", ""),
    ("Self-test of bank north passed", "", "string label: Bank"),
    ("Self-test of string north passed", "String: A", "same string: north = A"),
    ("Self-test of string A (rack 4): passed", "", "same string: A (rack 4) = A"),
  ] {
    expect result_in(line, body, rules) == :passed
  }

  for (line, body) in [
    ("Self-test of UPS East passed", ""),
    ("Self-test of battery string skipped, UPS OK", "String: A"),
    ("Self-test: battery bad, UPS OK", "UPS: Bad Homburg"),
    ("Self-test skipped, battery OK", "UPS: OK"),
  ] {
    expect result_in(line, body) == :other(line)
  }
}

test "a result that's next to its test but doesn't count can't vouch for one further off" {
  line = each("Self-test: 0 passed, battery OK", "Self-test passed: no, battery OK")
  expect result_in(line) == :other(line)
}

test result_in {
  "Self-test", "Result: done and dusted\nTest result: OK", "" => :passed
  "Self-test", "Result: passed\nResult: no", ""               => :other("passed; no")
  "Self-test of the east wing passed", "Result: OK", ""       => :passed
  "Self-test of the east wing passed", "Result: failed", ""   => :failed
  "Self-test of the east wing failed", "Result: failed", ""   => :failed
  "Self-test passed", "Result: cell bad, UPS OK", ""          => :other("cell bad, UPS OK")
  "Self-test failed", "Result: fan bad, UPS failure", ""      => :other("Self-test failed; fan bad, UPS failure")
  "Restarted successfully after self-test", "", ""            => :other("Restarted successfully after self-test")
  "Restarted", "Self-test skipped, battery OK", ""            => :other("Self-test skipped, battery OK")
}
