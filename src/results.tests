// Checks that a self-test is shown only with a result that its mail gives the test.
import ./drafts { Place }
import ./mails { result_in }
import ./notice { TestResult }
import ./samples { pick, verdicts }

// These come from README.md, and mustn't be taken from the program's own lists.
const linking_words: List<Text> = [
  "a", "the", "its", "all", "of", "on", "for", "at", "with", "and", "has", "been", "is", "was",
  "battery", "batteries", "string", "UPS", "test", "tests", "result", "results", "report", "status",
  "complete", "completed", "done", "ended", "finished",
]

const names_and_numbers: List<Text> = [
  "string north-east",
  "string B2",
  "string No. 2",
  "string ID 2",
  "UPS east@host.example.com",
  "UPS-2",
  "12",
  "10:30",
]

const other_words: List<Text> = [
  "bad", "skipped", "postponed", "interrupted", "scheduled", "due to", "mains", "fan", "after",
  "übersprungen", "no battery", "string skipped", "UPS overloaded", "north",
]

const test_wordings: List<Text> = ["Self-test", "selftest", "Battery test", "Power failure drill"]
const joints: List<Text> = [" ", ", ", ": ", " - ", " (", "; ", " * "]

type Form = test_first | result_first | result_line

// The words between a test's wording and a result, each with the joint that follows it.
data Between { links: List<(u8, u8)>, other: u8?, other_at: u8 }

// Returns the text before the other word, that word, and the text after it.
fn Between.parts(self) -> [Text; 3] {
  pieces = @links.map(
    ((word, joint)) => samples.pick(linking_words + names_and_numbers, word)
      + samples.pick(joints, joint)
  )
  at = Int(@other_at) % (pieces.size + 1)
  other = @other.map(word => "{samples.pick(other_words, word)}, ") else ""
  [pieces[..at].join(""), other, pieces[at..].join("")]
}

test "a result counts just if only names, numbers and linking words part it from its test" (
  gap: Between,
  picks: (u8, u8),
  form: Form,
  place: Place,
) {
  (word, result) = samples.pick(verdicts, picks.0)
  wording = samples.pick(test_wordings, picks.1)
  [before, other, after] = gap.parts()
  between = "{before}{other}{after}"
  line = match form {
    :test_first => "{wording}: {between}; battery {word}"
    :result_first => "Battery {word}: {between}; {wording}"
    :result_line => "{between}; battery {word}"
  }

  (subject, body) = match (form, place) {
    (:result_line, _) => (wording, "Result: {line}")
    (_, :subject) => (line, "")
    (_, :first_line) => ("Alert", line)
    (_, :event_line) => ("Alert", "Event: {line}")
  }

  // Two linking words may spell another wording of the test, beside the result.
  beside = if form == :result_first { before } else { after }
  is_linked =
    other == "" or beside.replace(" * ", " ").replace("tests", "#").contains("battery test")
  names = "UPS: east@host.example.com\nString: North-east"
  expect result_in(subject, "{body}\n{names}", "self-test: power failure drill")
    == if is_linked { result } else { :other(line) }
}

test "each linking word, name and number may stand before a result, and no other word may" {
  (word, result) = each(verdicts)
  for between in linking_words + names_and_numbers + other_words {
    line = "Self-test {between}: {word}"
    expect result_in(line, "String: North-east")
      == if other_words.has(between) { :other(line) } else { result }
  }
}

test "a word is a name only if its mail gives that name" {
  for (line, body, rules) in [
    ("Self-test of string north passed", "", ""),
    ("Self-test of north passed", "String north is ready.", ""),
    ("Self-test of UPS East Wing passed", "Device: east wing", ""),
    ("Self-test of bank north passed", "", "string label: Bank"),
    ("Self-test of string north passed", "String: A", "same string: north = A"),
    ("Self-test of string A (rack 4): passed", "", "same string: A (rack 4) = A"),
  ] {
    expect result_in(line, body, rules) == :passed
  }

  for (line, body) in [
    ("Self-test of UPS East passed", ""),
    ("Self-test of battery string skipped, UPS OK", "String: A"),
    ("Self-test: battery bad, UPS OK", "UPS: Bad Homburg"),
    ("Self-test skipped, battery OK", "UPS: OK"),
  ] {
    expect result_in(line, body) == :other(line)
  }
}

test "a result that's next to its test but doesn't count can't vouch for one further off" {
  line = each("Self-test: 0 passed, battery OK", "Self-test passed: no, battery OK")
  expect result_in(line) == :other(line)
}

test result_in {
  "Self-test", "Result: done and dusted\nTest result: OK", "" => :passed
  "Self-test", "Result: passed\nResult: no", ""               => :other("passed; no")
  "Self-test of the east wing passed", "Result: OK", ""       => :passed
  "Self-test of the east wing passed", "Result: failed", ""   => :failed
  "Self-test of the east wing failed", "Result: failed", ""   => :failed
  "Self-test passed", "Result: cell bad, UPS OK", ""          => :other("cell bad, UPS OK")
  "Self-test failed", "Result: fan bad, UPS failure", ""      => :other("Self-test failed; fan bad, UPS failure")
  "Restarted successfully after self-test", "", ""            => :other("Restarted successfully after self-test")
  "Restarted", "Self-test skipped, battery OK", ""            => :other("Self-test skipped, battery OK")
}

const failures: List<Text> = [
  "Self-test failed",
  "Self-test result: FAILED",
  "Self-test aborted by user",
  "UPS fails self-test",
  "Self-test of the east wing failed",
  "Self-test at 10:00 failed",
  "Self-test: cell 3 failure",
  "Self-test failed, battery OK",
  "Self-test: 3 passed, 1 failed",
  "Self-test did not pass",
  "Self-test hasn't been successful",
  "Self-test passed: no",
  "Self-test unsuccessful",
  "Self-test with no load failed",
  "Self-test with no load failed, battery OK",
  "Battery OK, self-test fails",
  "Battery OK, no-load self-test failed",
  "Self-test did not complete and was canceled",
  "Self-test of string 0 failed",
  "Self-test failed: 0",
  "Power failure drill failed",
  "The test has failed",
  "Status: FAILED",
]

const other_lines: List<Text> = [
  "Self-test passed",
  "Self-test OK, no cells failed",
  "Self-test skipped, battery OK",
  "Self-test report",
  "Self-test",
  "Power failure drill",
  "Self-test completed without any errors",
  "Self-test: 4 passed, 0 failed",
  "Self-test has not been aborted",
  "Self-test failed: no",
  "Self-test complete, errors: 0",
  "Self-test with no load passed",
  "Fan failed",
  "Mains failure",
  "Battery string has failed",
  "Failed login",
  "Controller restarted",
  "Alert",
]

// The lines are a mail's subject, first line and Event lines. Returns none if it shows no
// self-test.
fn result_of_lines(lines: [Text], written: Str) -> TestResult? {
  body = [lines[1], "Result: {written}"] + lines[2..].map(line => "Event: {line}")
  result_in(lines[0], body.join("\n"), "self-test: power failure drill")
}

test "no mail is shown as passed if one of its lines says that the test failed" (
  picks: List<u8>,
  failure: u8,
  place: u8,
) {
  var lines = picks.first_items(3).map(pick => samples.pick(other_lines, pick))
  lines.grow_to(1, "Self-test passed")
  lines.insert(Int(place) % (lines.size + 1), samples.pick(failures, failure))
  expect result_of_lines(lines, each("", "OK")) != :passed
}

test "a failure is quoted before the pass that outranks it, and no other line is" {
  line = each(failures + other_lines)
  for pass in ["Self-test passed", "Self-test of the east wing passed"] {
    for lines in [[line, "Hello", pass], ["Alert", line, pass]] {
      plain = result_of_lines(["Alert", "Hello", pass], "")
      expect result_of_lines(lines, "")
        == if failures.has(line) { :other("{line}; {pass}") } else { plain }
      expect result_of_lines(lines, "OK")
        == if failures.has(line) { :other("{line}; OK") } else { :passed }
    }
  }
}

test "of several lines that say that a test failed, the subject is quoted, or else the first line" {
  subject = each("Self-test aborted", "Alert")
  expect result_of_lines([subject, "Test failed", "self-test OK", "aborted"], "")
    == :other("{if subject == "Alert" { "Test failed" } else { subject }}; self-test OK")
  expect result_of_lines(["Alert", "Hello", "self-test OK", "aborted"], "")
    == :other("aborted; self-test OK")
}
