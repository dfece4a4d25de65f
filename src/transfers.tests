// Checks which lines and mails state a transfer to battery or to mains.
import server/scenarios
import ./drafts { Draft }
import ./events
import ./mails { in_each_place, read, read_all }
import ./packaging { Packaging }
import ./problem { Problem }
import ./samples { wordings }
import ./site { Site }
import ./tool { alert, expect_report }

test "transfers to battery" {
  line = each(
    "UPS on battery",
    "ON_BATTERY",
    "UPS: On battery power in response to an input power problem.",
    "Mains failed, transferred to battery",
    "No input voltage - on battery",
    "On battery: string A",
    "Switched to battery string 2",
    "Switched to battery because mains failed",
    "Mains isn't available so the UPS is on battery",
  )
  expect events.events_in(line, Site {}) == [:on_battery]
}

test "returns to mains" {
  line = each(
    "String A on mains",
    "UPS: No longer on battery power.",
    "UPS east on line power",
    "Returned to mains after 5 minutes on battery",
    "Power restored. Time on battery: 90 s",
  )
  expect events.events_in(line, Site {}) == [:on_mains]
}

test "a mention of a transfer isn't one" {
  line = each(
    "",
    "Failed to transfer to battery",
    "Has not returned to mains",
    "Transfer to battery failed",
    "Return to mains has failed",
    "UPS isn't on battery",
    "UPS isn't back on mains",
    "Couldn’t transfer to battery",
    "Still on battery",
    "Low battery while on battery",
    "Alarm on battery string 2",
    "Fault on mains input",
    "Carbon battery offer",
    "No restart is needed",
    "There is no longer any need to restart",
    "Lost contact but has not been restarted",
  )
  expect events.events_in(line, Site {}).is_empty()
}

test "the words around a transfer tell a statement from an aside" {
  aside = each(
    "Still",
    "While",
    "After going",
    "If",
    "Will be",
    "Last",
    "Time",
    "Runtime",
    "Voltage",
    "Fault",
  )
  expect events.events_in("{aside} on battery", Site {}).is_empty()

  detail = each(
    "power",
    "at 10:00",
    "after a sag",
    "again",
    "because of a sag",
    "due to a sag",
    "since noon",
    "for 5 s",
  )
  expect events.events_in("On battery {detail}", Site {}) == [:on_battery]
}

expect events.events_in("On battery, then on mains", Site {}) == [:on_battery, :on_mains]

// These come from README.md.
const followers: List<Text> = [
  "now", "backup", "with", "and", "power", "at", "after", "again", "because", "due", "since", "for",
]

test "each word that may follow a transfer leaves it as it was, in any place" {
  (words, event) = each(wordings.filter(wording => wording.1 is :on_battery | :on_mains))
  for follower in followers {
    for line in ["String A is {words} {follower}", "{words} {follower} 20 minutes left"] {
      for (subject, body) in in_each_place(line) { expect read(subject, body).event == event }
    }

    expect read("Still {words} {follower}") fails Problem.not_a_notice
    expect read("{words} {follower}: no") fails Problem.not_a_notice
  }
}

test "no other word may follow on battery or on mains, and no denial may follow now or backup" {
  state = each("on battery", "on mains")
  for rest in ["pack 2", "input", "nowhere", "backups", "without load", "android"] {
    expect read("Alarm {state} {rest}") fails Problem.not_a_notice
  }

  for denial in transfer_denials {
    for link in ["now", "backup", "backup is", "backup now"] {
      expect read("String A {state} {link} {denial}") fails Problem.not_a_notice
    }
  }
}

test "a transfer may be followed by now, backup, with or and" with scenarios {
  expect_report(
    [
      alert("10:00", "String A is on battery now"),
      alert("11:00", "String A is on mains now"),
      alert("12:00", "String A on battery with 20 minutes left"),
      alert("12:05", "High temperature on battery pack 2", "String: A"),
      alert("12:10", "String A on mains and charging"),
      alert("13:00", "UPS on battery backup", "String: A"),
      alert("13:01", "String A on mains"),
    ],
    """
      ups1@example.com, string A
        Self-tests: none
        Outages:
          2024-03-12 10:00:00 to 2024-03-12 11:00:00  1:00:00  (mails 1 and 2)
          2024-03-12 12:00:00 to 2024-03-12 12:10:00  0:10:00  (mails 3 and 5)
          2024-03-12 13:00:00 to 2024-03-12 13:01:00  0:01:00  (mails 6 and 7)
        Unpaired notices: none
        Total on battery: 1:11:00 in 3 outages

      Mails not used
        mail 4  not a notice: "High temperature on battery pack 2"

      Read 7 mails, with 6 notices for 1 string. Times are UTC, and durations are h:mm:ss.
      """,
  )
}

test "what follows a transfer can deny it, but other news doesn't" {
  (words, event) = each(wordings.filter(wording => wording.1 is :on_battery | :on_mains))
  for link in [" ", " is ", " was ", ": ", " - ", " ("] {
    for setback in ["failed", "unsuccessful", "not possible", "not successful", "pending"] {
      expect read("{words}{link}{setback}") fails Problem.not_a_notice
    }
  }

  for answer in ["no", "No.", "FALSE", "no (string A)"] {
    expect read("{words}: {answer}") fails Problem.not_a_notice
  }

  for news in ["yes", "no action needed", "No. 2", "fan failed", "fault cleared"] {
    expect read("{words}: {news}").event == event
  }
}

const transfer_denials: List<Text> = [
  "failed", "not", "never", "aborted", "canceled", "cancelled", "inhibited", "delayed", "lost",
]

fn Draft.as_transfer(self) -> Draft {
  first = wordings.find_where(wording => wording.1 == :on_battery) else panic("there's one")
  Draft { ..self, wording: u8(first + Int(@wording) % (wordings.size - first)) }
}

test "each denial undoes any transfer that it follows, and none that it doesn't" {
  (words, event) = each(wordings.filter(wording => wording.1 is :on_battery | :on_mains))
  for denial in transfer_denials {
    for form in [" *", " is *", " was * today", " has * occurred", " did * occur", ": *", " (*)"] {
      for (subject, body) in in_each_place("String A {words}{form.replace("*", denial)}") {
        expect read(subject, body) fails Problem.not_a_notice
      }
    }

    for form in [", input *", ", * input", ": yes, *"] {
      expect read("{words}{form.replace("*", denial)}").event == event
    }
  }
}

test "a Result line that begins with a denial undoes any transfer, and no other line does" (
  drawn: Draft,
  denial: u8,
  packaging: Packaging,
) {
  draft = drawn.as_transfer()
  word = samples.pick(transfer_denials, denial)
  for form in ["*", "* (code 7)", "[*]", "did * occur"] {
    line = draft.case.apply("Result: {form.replace("*", word)}")
    for body in ["{line}\n{draft.body()}", "{draft.body()}\nResult: OK\n{line}"] {
      expect read_all(draft.subject(), body, packaging: packaging) fails Problem.not_a_notice
    }
  }

  for form in ["Test result: *", "Result: OK, *", "Result: *able", "Result:"] {
    expect read_all(
      draft.subject(),
      "{draft.body()}\n{form.replace("*", word)}",
      packaging: packaging,
    ) == read_all(draft.subject(), draft.body(), packaging: packaging)
  }
}

test "a transfer's denial undoes no restart and no self-test's result" {
  denial = each(transfer_denials)
  expect read("Restarted {denial}", "Result: {denial}").event == :restart
  expect read("Self-test", "Result: {denial}").event is :self_test(_)
  expect read(
    "Alert",
    "Event: self-test\nEvent: on mains\nResult: {denial}",
  ) fails Problem.several_events
  if denial is "inhibited" | "delayed" | "lost" {
    expect read("Self-test failed ({denial})").event == :self_test(:failed)
  }
}

test "a transfer that's denied afterward neither starts an outage nor ends one" with scenarios {
  expect_report(
    [
      alert("10:00", "On battery", "String: A"),
      alert("10:10", "Transfer to mains not possible", "String: A"),
      alert("10:59", "On battery: no", "String: A"),
      alert("11:00", "On mains", "String: A"),
    ],
    """
      ups1@example.com, string A
        Self-tests: none
        Outages:
          2024-03-12 10:00:00 to 2024-03-12 11:00:00  1:00:00  (mails 1 and 4)
        Unpaired notices: none
        Total on battery: 1:00:00 in 1 outage

      Mails not used
        mail 2  not a notice: "Transfer to mains not possible"
        mail 3  not a notice: "On battery: no"

      Read 4 mails, with 2 notices for 1 string. Times are UTC, and durations are h:mm:ss.
      """,
  )
}

test "a transfer to battery that didn't happen starts no outage" with scenarios {
  expect_report(
    [
      alert("10:00", "String A transfer to battery did not occur"),
      alert("10:10", "String A transfer to battery inhibited"),
      alert("10:20", "UPS alert", "String: A\nEvent: transfer to battery\nResult: failed"),
      alert("11:00", "String A on mains"),
      alert("12:00", "String A switched to battery, mains lost", "Test result: failed"),
      alert("12:05", "String A on mains, not on battery"),
    ],
    """
      ups1@example.com, string A
        Self-tests: none
        Outages:
          2024-03-12 12:00:00 to 2024-03-12 12:05:00  0:05:00  (mails 5 and 6)
        Unpaired notices:
          2024-03-12 11:00:00  on mains, with no outage open  (mail 4)
        Total on battery: 0:05:00 in 1 outage

      Mails not used
        mail 1  not a notice: "String A transfer to battery did not occur"
        mail 2  not a notice: "String A transfer to battery inhibited"
        mail 3  not a notice: "UPS alert"

      Read 6 mails, with 3 notices for 1 string. Times are UTC, and durations are h:mm:ss.
      """,
  )
}

test "a transfer to mains that didn't happen ends no outage" with scenarios {
  expect_report(
    [
      alert("10:00", "String A on battery"),
      alert("10:10", "String A transfer to mains not completed"),
      alert("10:20", "String A transfer to mains aborted"),
      alert("10:30", "String A return to mains was delayed"),
      alert("10:40", "String A on line power lost"),
      alert("10:50", "UPS alert", "String: A\nEvent: transfer to mains\nResult: aborted"),
      alert("11:00", "UPS alert", "String: A\nEvent: transfer to mains\nResult: OK"),
    ],
    """
      ups1@example.com, string A
        Self-tests: none
        Outages:
          2024-03-12 10:00:00 to 2024-03-12 11:00:00  1:00:00  (mails 1 and 7)
        Unpaired notices: none
        Total on battery: 1:00:00 in 1 outage

      Mails not used
        mail 2  not a notice: "String A transfer to mains not completed"
        mail 3  not a notice: "String A transfer to mains aborted"
        mail 4  not a notice: "String A return to mains was delayed"
        mail 5  not a notice: "String A on line power lost"
        mail 6  not a notice: "UPS alert"

      Read 7 mails, with 2 notices for 1 string. Times are UTC, and durations are h:mm:ss.
      """,
  )
}

test "a transfer that's cleared is on mains, in any place" {
  words = each(wordings.filter(wording => wording.1 is :on_battery | :on_mains)).0
  for state in ["Cleared", "RESOLVED"] {
    for line in [
      "{state}: {words}",
      "[{state}] UPS 2 {words}",
      "{words} - {state}",
      "{words} ({state}), on mains",
      "{state}: {words} (last self-test passed)",
    ] {
      for (subject, body) in in_each_place(line) { expect read(subject, body).event == :on_mains }
    }
  }
}

test "clearing something else, or not clearing, ends no outage" {
  words = each(wordings.filter(wording => wording.1 == :on_battery)).0
  for line in ["{words}, overload cleared", "{words} (not resolved)", "Fault cleared: {words}"] {
    expect read(line).event == :on_battery
  }

  for line in ["Cleared: fan failure", "Cleared: not {words}", "{words}, resolved: no"] {
    expect read(line) fails Problem.not_a_notice
  }
}

test "a subject that clears on battery yields to any Event line but on battery" {
  battery = each(wordings.filter(wording => wording.1 == :on_battery)).0
  for (words, event) in wordings {
    expect read("[Resolved] {battery}", "Event: {words}").event
      == if event == :on_battery { :on_mains } else { event }
    for subject in [
      "On mains",
      "Cleared: on mains",
      "Cleared",
      "Cleared: {battery} for self-test",
    ] {
      expect read_all(subject, "Event: {words}")[0].event == event
    }
  }

  expect read("Cleared: {battery}", "Event: {battery}\nEvent: on mains").event == :on_mains
  expect read("Cleared: {battery}", "Event: 0x0002") fails Problem.not_a_notice
}

test "an on-battery alarm that's cleared ends its outage" with scenarios {
  expect_report(
    [
      alert("10:00", "On battery", "String: A"),
      alert("10:20", "Cleared: On battery", "String: A"),
      alert("11:00", "Active: On battery", "String: A\nEvent: on battery"),
      alert("11:05", "[Resolved] On battery", "String: A\nEvent: on battery"),
      alert("12:00", "On battery, overload cleared", "String: A"),
      alert("12:01", "Alert", "String: A\nEvent: on battery (cleared)"),
      alert("13:00", "Cleared: Fan failure", "String: A"),
    ],
    """
      ups1@example.com, string A
        Self-tests: none
        Outages:
          2024-03-12 10:00:00 to 2024-03-12 10:20:00  0:20:00  (mails 1 and 2)
          2024-03-12 11:00:00 to 2024-03-12 11:05:00  0:05:00  (mails 3 and 4)
          2024-03-12 12:00:00 to 2024-03-12 12:01:00  0:01:00  (mails 5 and 6)
        Unpaired notices: none
        Total on battery: 0:26:00 in 3 outages

      Mails not used
        mail 7  not a notice: "Cleared: Fan failure"

      Read 7 mails, with 6 notices for 1 string. Times are UTC, and durations are h:mm:ss.
      """,
  )
}

test "an earlier self-test is only mentioned beside a transfer, and is a self-test elsewhere" {
  earlier = "{each("last", "Previous")} {each("self-test", "selftest", "battery test")} failed"
  expect read(earlier).event == :self_test(:failed)
  for (words, event) in wordings.filter(wording => wording.1 is :on_battery | :on_mains) {
    for line in ["{words} ({earlier})", "{earlier}; {words}", "{words}, {earlier} {earlier}"] {
      for (subject, body) in in_each_place(line) { expect read(subject, body).event == event }
    }

    for line in ["Not {words} ({earlier})", "{words} for a self-test ({earlier})"] {
      expect read(line).event == :self_test(:failed)
    }
  }
}
