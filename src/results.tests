// Checks that a self-test is shown only with a result that its mail gives the test.
import server/scenarios
import ./drafts { Place }
import ./mails { events_of, one, outcome_of, read, result_in }
import ./samples { verdicts }
import ./tool { alert, expect_report }

test "self-tests and their results" {
  expect events_of("UPS: Passed a self-test.") == [:self_test(:passed)]
  expect events_of("Self test on battery string B FAILED") == [:self_test(:failed)]
  expect events_of("Selftest passed, no failure found") == [:self_test(:passed)]
  expect events_of("Battery test cancelled") == [:self_test(:aborted)]
}

test "an unclear result is never taken for a pass" {
  line = each("Self-test did not pass", "Self-test: 3 passed, 1 failed", "On battery for self-test")
  expect events_of(line) == [:self_test(:other(line))]
}

test "a self-test's result may be in the body" {
  expect read("Self-test", "Test result: OK").event == :self_test(:passed)
  expect read("Self-test", "Result: FAIL").event == :self_test(:failed)
  expect read("Self-test report", "The self-test passed.").event == :self_test(:passed)
  for line in ["The self-test found a weak cell.", "The last self-test passed on 3 May."] {
    expect read("Self-test postponed", line).event == :self_test(:other(line))
  }

  expect read("Self-test", "Result: weak cell").event == :self_test(:other("weak cell"))
}

test "a result counts only if it's plainly the test's" {
  (word, result) = each(verdicts)
  for form in [
    "Self-test *",
    "Scheduled self-test of the battery *",
    "Self-test: *",
    "*: self-test",
    "Self-test: string north *",
    "Self-test (string A): battery *",
    "Self-test *, no errors",
    "Self-test completed, result *",
    "Self-test: UPS 2 has *",
    "Self-test *: yes",
  ] {
    expect read(form.replace("*", word)).event == :self_test(result)
  }

  for form in [
    "Scheduled self-test of the east wing *",
    "Self-test postponed, mains *",
    "Self-test: fan *",
    "Self-test non-*",
    "Self-test un-*",
    "Self-test ended without *",
    "Self-test ended without any *",
    "Self-test *: no",
    "Self-test *=false",
    "Self-test: 0 *",
  ] {
    line = form.replace("*", word)
    expect read(line).event == :self_test(:other(line))
  }
}

test "a test that has only begun hasn't passed" {
  for line in [
    "Self-test started successfully",
    "Successfully began self-test",
    "Self-test started OK",
  ] {
    expect read(line).event == :self_test(:other(line))
  }

  for line in ["Self-test completed successfully", "Successfully finished self-test"] {
    expect read(line).event == :self_test(:passed)
  }
}

test "a self-test isn't given a result that's about something else" {
  line = each(
    "Self-test unsuccessful, mains OK",
    "Self-test successfully started",
    "Self-test completed without failure",
  )
  expect read(line).event == :self_test(:other(line))
}

// These come from README.md, and mustn't be taken from the program's own lists.
const readme_links: List<Text> = [
  "a", "the", "its", "all", "of", "on", "for", "at", "with", "and", "has", "been", "is", "was",
  "battery", "batteries", "string", "UPS", "test", "tests", "result", "results", "report", "status",
  "complete", "completed", "done", "ended", "finished",
]

const names_and_numbers: List<Text> = [
  "string north-east",
  "string B2",
  "string No. 2",
  "string ID 2",
  "UPS east@host.example.com",
  "UPS-2",
  "12",
  "10:30",
]

const other_words: List<Text> = [
  "bad", "skipped", "postponed", "interrupted", "scheduled", "due to", "mains", "fan", "after",
  "übersprungen", "no battery", "string skipped", "UPS overloaded", "north",
]

const test_wordings: List<Text> = ["Self-test", "selftest", "Battery test", "Power failure drill"]
const joints: List<Text> = [" ", ", ", ": ", " - ", " (", "; ", " * "]

type Form = test_first | result_first | result_line

// The words between a test's wording and a result, each with the joint that follows it.
data Between { links: List<(u8, u8)>, other: u8?, other_at: u8 }

// Returns the text before the other word, that word, and the text after it.
fn Between.parts(self) -> [Text; 3] {
  pieces = @links.map(
    ((word, joint)) => samples.pick(readme_links + names_and_numbers, word)
      + samples.pick(joints, joint)
  )
  at = Int(@other_at) % (pieces.size + 1)
  other = @other.map(word => "{samples.pick(other_words, word)}, ") else ""
  [pieces[..at].join(""), other, pieces[at..].join("")]
}

test "a result counts just if only names, numbers and linking words part it from its test" (
  gap: Between,
  picks: (u8, u8),
  form: Form,
  place: Place,
) {
  (word, result) = samples.pick(verdicts, picks.0)
  wording = samples.pick(test_wordings, picks.1)
  [before, other, after] = gap.parts()
  between = "{before}{other}{after}"
  line = match form {
    :test_first => "{wording}: {between}; battery {word}"
    :result_first => "Battery {word}: {between}; {wording}"
    :result_line => "{between}; battery {word}"
  }

  (subject, body) = match (form, place) {
    (:result_line, _) => (wording, "Result: {line}")
    (_, :subject) => (line, "")
    (_, :first_line) => ("Alert", line)
    (_, :event_line) => ("Alert", "Event: {line}")
  }

  // Two linking words may spell another wording of the test, beside the result.
  beside = if form == :result_first { before } else { after }
  is_linked =
    other == "" or beside.replace(" * ", " ").replace("tests", "#").contains("battery test")
  names = "UPS: east@host.example.com\nString: North-east"
  expect result_in(subject, "{body}\n{names}", "self-test: power failure drill")
    == if is_linked { result } else { :other(line) }
}

test "each linking word, name and number may stand before a result, and no other word may" {
  (word, result) = each(verdicts)
  for between in readme_links + names_and_numbers + other_words {
    line = "Self-test {between}: {word}"
    expect result_in(line, "String: North-east")
      == if other_words.has(between) { :other(line) } else { result }
  }
}

test "a word is a name only if its mail gives that name" {
  for (line, body, rules) in [
    ("Self-test of string north passed", "", ""),
    ("Self-test of north passed", "String north is ready.", ""),
    ("Self-test of UPS East Wing passed", "Device: east wing", ""),
    ("Self-test of bank north passed", "", "string label: Bank"),
    ("Self-test of string north passed", "String: A", "same string: north = A"),
    ("Self-test of string A (rack 4): passed", "", "same string: A (rack 4) = A"),
  ] {
    expect result_in(line, body, rules) == :passed
  }

  for (line, body) in [
    ("Self-test of UPS East passed", ""),
    ("Self-test of battery string skipped, UPS OK", "String: A"),
    ("Self-test: battery bad, UPS OK", "UPS: Bad Homburg"),
    ("Self-test skipped, battery OK", "UPS: OK"),
  ] {
    expect result_in(line, body) == :other(line)
  }
}

test "a result that's next to its test but doesn't count can't vouch for one further off" {
  line = each("Self-test: 0 passed, battery OK", "Self-test passed: no, battery OK")
  expect result_in(line) == :other(line)
}

test result_in {
  "Self-test", "Result: done and dusted\nTest result: OK", "" => :passed
  "Self-test", "Result: passed\nResult: no", ""               => :other("passed; no")
  "Self-test of the east wing passed", "Result: OK", ""       => :passed
  "Self-test of the east wing passed", "Result: failed", ""   => :failed
  "Self-test of the east wing failed", "Result: failed", ""   => :failed
  "Self-test passed", "Result: cell bad, UPS OK", ""          => :other("cell bad, UPS OK")
  "Self-test failed", "Result: fan bad, UPS failure", ""      => :other("Self-test failed; fan bad, UPS failure")
  "Restarted successfully after self-test", "", ""            => :other("Restarted successfully after self-test")
  "Restarted", "Self-test skipped, battery OK", ""            => :other("Self-test skipped, battery OK")
}

test "a result isn't the self-test's if other words come between them" with scenarios {
  expect_report(
    [
      alert("01:00", "Self-test: battery bad, UPS OK", "String: A"),
      alert("02:00", "Self-test skipped, battery OK", "String: A"),
      alert("03:00", "Self-test postponed due to mains failure", "String: A"),
      alert("04:00", "Self-test scheduled successfully", "String: A"),
      alert("05:00", "Self-test", "String: A\nResult: battery bad, UPS OK"),
      alert("06:00", "Self-test of string A completed successfully", "String: A"),
      alert("07:00", "UPS: Passed a self-test.", "String: A"),
      alert("08:00", "Self-test has failed after 20 seconds", "String: A"),
      alert("09:00", "Self-test aborted by user", "String: A"),
    ],
    """
      ups1@example.com, string A
        Self-tests:
          2024-03-12 01:00:00  "Self-test: battery bad, UPS OK"  (mail 1)
          2024-03-12 02:00:00  "Self-test skipped, battery OK"  (mail 2)
          2024-03-12 03:00:00  "Self-test postponed due to mains failure"  (mail 3)
          2024-03-12 04:00:00  "Self-test scheduled successfully"  (mail 4)
          2024-03-12 05:00:00  "battery bad, UPS OK"  (mail 5)
          2024-03-12 06:00:00  passed  (mail 6)
          2024-03-12 07:00:00  passed  (mail 7)
          2024-03-12 08:00:00  FAILED  (mail 8)
          2024-03-12 09:00:00  aborted  (mail 9)
        Outages: none
        Unpaired notices: none
        Total on battery: 0:00:00 in 0 outages

      Read 9 mails, with 9 notices for 1 string. Times are UTC, and durations are h:mm:ss.
      """,
  )
}

test "a test that didn't end well is never shown as passed, whatever else its mail says" {
  trouble = each("failed", "aborted", "did not pass", "unsuccessful", "error", "incomplete")
  for comfort in ["OK", "battery OK", "the last self-test passed"] {
    for (subject, line) in [
      ("Self-test {trouble}, {comfort}", ""),
      ("Self-test {trouble}", comfort),
      ("Self-test {trouble}", "Result: {comfort}"),
      ("Self-test {trouble}", "Result:"),
      ("Self-test {trouble}", "Event: self-test"),
      ("Self-test passed", "Event: self-test {trouble}"),
      ("Self-test passed", "Result: {trouble}"),
      ("Self-test report", "Result: {trouble}, {comfort}"),
    ] {
      :self_test(result) = read(subject, line).event else panic("it's a self-test")
      expect match result {
        :passed => false
        :failed => trouble == "failed"
        :aborted => trouble == "aborted"
        :other(words) => words.contains(trouble)
      }
    }
  }
}

test "another line doesn't hide a self-test's failure" {
  expect read("Self-test failed", each("Result:", "Event: self-test")).event == :self_test(:failed)
  expect read("Self-test did not pass", "The last self-test passed on 3 May.").event
    == :self_test(:other("Self-test did not pass"))
}

const failures: List<Text> = [
  "Self-test failed",
  "Self-test result: FAILED",
  "Self-test aborted by user",
  "UPS fails self-test",
  "Self-test of the east wing failed",
  "Self-test at 10:00 failed",
  "Self-test: cell 3 failure",
  "Self-test failed, battery OK",
  "Self-test: 3 passed, 1 failed",
  "Self-test did not pass",
  "Self-test hasn't been successful",
  "Self-test passed: no",
  "Self-test unsuccessful",
  "Self-test with no load failed",
  "Self-test with no load failed, battery OK",
  "Battery OK, self-test fails",
  "Battery OK, no-load self-test failed",
  "Self-test did not complete and was canceled",
  "Self-test of string 0 failed",
  "Self-test failed: 0",
  "Power failure drill failed",
  "The test has failed",
  "Status: FAILED",
]

const other_lines: List<Text> = [
  "Self-test passed",
  "Self-test OK, no cells failed",
  "Self-test skipped, battery OK",
  "Self-test report",
  "Self-test",
  "Power failure drill",
  "Self-test completed without any errors",
  "Self-test: 4 passed, 0 failed",
  "Self-test has not been aborted",
  "Self-test failed: no",
  "Self-test complete, errors: 0",
  "Self-test with no load passed",
  "Fan failed",
  "Mains failure",
  "Battery string has failed",
  "Failed login",
  "Controller restarted",
  "Alert",
]

// The lines are a mail's subject, first line and Event lines. Returns none if it shows no
// self-test.
fn result_of_lines(lines: [Text], written: Str) -> TestResult? {
  body = [lines[1], "Result: {written}"] + lines[2..].map(line => "Event: {line}")
  result_in(lines[0], body.join("\n"), "self-test: power failure drill")
}

test "no mail is shown as passed if one of its lines says that the test failed" (
  picks: List<u8>,
  failure: u8,
  place: u8,
) {
  var lines = picks.first_items(3).map(pick => samples.pick(other_lines, pick))
  lines.grow_to(1, "Self-test passed")
  lines.insert(Int(place) % (lines.size + 1), samples.pick(failures, failure))
  expect result_of_lines(lines, each("", "OK")) != :passed
}

test "a failure is quoted before the pass that outranks it, and no other line is" {
  line = each(failures + other_lines)
  for pass in ["Self-test passed", "Self-test of the east wing passed"] {
    for lines in [[line, "Hello", pass], ["Alert", line, pass]] {
      plain = result_of_lines(["Alert", "Hello", pass], "")
      expect result_of_lines(lines, "")
        == if failures.has(line) { :other("{line}; {pass}") } else { plain }
      expect result_of_lines(lines, "OK")
        == if failures.has(line) { :other("{line}; OK") } else { :passed }
    }
  }
}

test "of several lines that say that a test failed, the subject is quoted, or else the first line" {
  subject = each("Self-test aborted", "Alert")
  expect result_of_lines([subject, "Test failed", "self-test OK", "aborted"], "")
    == :other("{if subject == "Alert" { "Test failed" } else { subject }}; self-test OK")
  expect result_of_lines(["Alert", "Hello", "self-test OK", "aborted"], "")
    == :other("aborted; self-test OK")
}

test "a line that says that a self-test failed is quoted before one that says that it passed"
    with scenarios {
  expect_report(
    [
      alert("01:00", "String A self-test completed successfully", "Self-test result: FAILED"),
      alert("02:00", "String A self-test failed", "Event: self-test passed"),
      alert("03:00", "String A self-test passed", "Event: self-test failed"),
      alert("04:00", "String A self-test passed", "Self-test result: OK"),
    ],
    """
      ups1@example.com, string A
        Self-tests:
          2024-03-12 01:00:00  "Self-test result: FAILED; String A self-test completed successfully"  (mail 1)
          2024-03-12 02:00:00  "String A self-test failed; self-test passed"  (mail 2)
          2024-03-12 03:00:00  FAILED  (mail 3)
          2024-03-12 04:00:00  passed  (mail 4)
        Outages: none
        Unpaired notices: none
        Total on battery: 0:00:00 in 0 outages

      Read 4 mails, with 4 notices for 1 string. Times are UTC, and durations are h:mm:ss.
      """,
  )
}

test "a self-test's wording gives a result only by its last word" {
  for (wording, result) in [
    ("Diagnostics failed", TestResult.failed),
    ("Power failure test passed", :passed),
    ("Power failure test - OK", :passed),
    ("Power failure test aborted", :aborted),
    ("Pass through test failed", :failed),
  ] {
    expect outcome_of(wording, rules: "self-test: {wording}") == one(:self_test(result))
  }

  for wording in ["Power failure test", "Pass through test", "Diagnostics failed today"] {
    expect outcome_of(wording, rules: "self-test: {wording}") == one(:self_test(:other(wording)))
  }
}

test "a wording's last word isn't a pass if the others cast doubt on it" {
  doubt = each("not OK", "did not fully pass", "failed to pass", "non-OK", "incomplete but OK")
  wording = "Diagnostics {doubt}"
  expect outcome_of(wording, rules: "self-test: {wording}") == one(:self_test(:other(wording)))
}

test "a result inside a wording doesn't change the one that its mail gives" {
  wording = each("Power failure test", "Pass through test", "No error check")
  for (word, result) in [
    ("passed", TestResult.passed),
    ("failed", :failed),
    ("aborted", :aborted),
  ] {
    for (subject, body) in [
      ("{wording} {word}", ""),
      ("{wording}: {word}", ""),
      ("{wording} has {word}", ""),
      (wording, "Result: {word}"),
      (wording, "Self-test {word}"),
    ] {
      expect outcome_of(subject, body, "self-test: {wording}") == one(:self_test(result))
    }
  }
}

test "a site's self-test wording gives a result only by its last word" with scenarios {
  expect_report(
    [
      alert("06:00", "Power failure test", "String: A"),
      alert("07:00", "Power failure test passed", "String: A"),
      alert("08:00", "Power failure test failed", "String: A"),
      alert("09:00", "Diagnostics failed", "String: A"),
      alert("10:00", "On battery", "String: A"),
      alert("10:10", "On battery", "String: A"),
      alert("10:15", "On mains", "String: A"),
    ],
    """
      ups1@example.com, string A
        Self-tests:
          2024-03-12 06:00:00  "Power failure test"  (mail 1)
          2024-03-12 07:00:00  passed  (mail 2)
          2024-03-12 08:00:00  FAILED  (mail 3)
          2024-03-12 09:00:00  FAILED  (mail 4)
        Outages:
          2024-03-12 10:10:00 to 2024-03-12 10:15:00  0:05:00  (mails 6 and 7)
        Unpaired notices:
          2024-03-12 10:00:00  on battery, then on battery again in mail 6  (mail 5)
        Total on battery: 0:05:00 in 1 outage

      Read 7 mails, with 7 notices for 1 string. Times are UTC, and durations are h:mm:ss.
      """,
    site: "self-test: Power failure test\nself-test: Diagnostics failed\n",
  )
}

test "a result and a transfer each have their own denials" with scenarios {
  expect_report(
    [
      alert("01:00", "Self-test failed (delayed)"),
      alert("02:00", "Self-test passed: pending"),
      alert("03:00", "Self-test OK, no cells failed"),
      alert("04:00", "Self-test with no load failed", "Event: self-test passed"),
      alert("05:00", "Self-test of the east wing passed", "Result: OK"),
      alert("06:00", "Self-test completed, mains OK"),
      alert("07:00", "Self-test: done, OK"),
      alert("08:00", "Self-test: report OK"),
      alert("09:00", "On battery: pending"),
      alert("10:00", "On battery", "Result: pending"),
      alert("10:10", "On mains now delayed"),
      alert("10:20", "On mains: No. 2 feed"),
    ],
    """
      ups1@example.com, no string named
        Self-tests:
          2024-03-12 01:00:00  FAILED  (mail 1)
          2024-03-12 02:00:00  "Self-test passed: pending"  (mail 2)
          2024-03-12 03:00:00  passed  (mail 3)
          2024-03-12 04:00:00  "Self-test with no load failed; self-test passed"  (mail 4)
          2024-03-12 05:00:00  passed  (mail 5)
          2024-03-12 06:00:00  "Self-test completed, mains OK"  (mail 6)
          2024-03-12 07:00:00  passed  (mail 7)
          2024-03-12 08:00:00  "Self-test: report OK"  (mail 8)
        Outages:
          2024-03-12 10:00:00 to 2024-03-12 10:20:00  0:20:00  (mails 10 and 12)
        Unpaired notices: none
        Total on battery: 0:20:00 in 1 outage

      Mails not used
        mail 9  not a notice: "On battery: pending"
        mail 11  not a notice: "On mains now delayed"

      Read 12 mails, with 10 notices for 1 string. Times are UTC, and durations are h:mm:ss.
      """,
  )
}
