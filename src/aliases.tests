// Checks that names which a site file calls the same are read as one.
import server/scenarios
import ./mails { one, outcome_of }
import ./notice { Event }
import ./tool { alert, expect_report }

test "an alias replaces a whole name of its own kind, wherever it's given" {
  rules = "same string: 1 = North\nsame ups: UPS-2 = East"
  (words, event) = each(("on battery", Event.on_battery), ("restarted", :restart))
  for (subject, body) in [
    ("UPS-2 string 1 {words}", ""),
    (words, "Device: ups-2\nString: 1"),
    (words, "UPS: East and UPS-2\nString: north, 1"),
  ] {
    expect outcome_of(subject, body, rules) == one(event, "EAST", "NORTH")
  }

  expect outcome_of(words, "UPS: 1\nString: 1 B", rules) == one(event, "1", "1 B")
}

test "a name of several words is read in passing if an alias has it, on either side" {
  (rule, string) = each(("A (rack 4) = B", "B"), ("B = A (rack 4)", "A (RACK 4)"))
  rules = "same string: {rule}\nsame string: A (rack = C"
  for (words, event) in [("on battery", Event.on_battery), ("restarted", :restart)] {
    for line in ["String A (rack 4) {words}", "{words} (string a (Rack 4)).", "String B {words}"] {
      expect outcome_of(line, rules: rules) == one(event, string: string)
    }

    expect outcome_of("String A (row 4) {words}", rules: rules) == one(event, string: "A")
  }

  expect outcome_of("String A (rack 4) and D restarted", rules: rules) == one(:restart)
}

test "aliases are replaced before names, copies, restarts and pairs are judged" with scenarios {
  expect_report(
    [
      alert(
        "10:00",
        "UPS-2 on battery",
        "String: A (rack 4)",
        "From: old@example.com\nMessage-ID: <1@example.com>",
      ),
      alert(
        "10:00",
        "UPS-2 on battery",
        "String: A",
        "From: ups1@example.com\nMessage-ID: <1@example.com>",
      ),
      alert("10:30", "On mains", "UPS: 2\nString: A\nBattery string: alpha"),
      alert("11:00", "On battery", "UPS: 2\nString: A"),
      alert(
        "11:10",
        "Controller restarted",
        "UPS: ups-2\nString: A (rack 4)",
        "From: old@example.com",
      ),
      alert("11:20", "On mains", "UPS: 2\nString: A"),
      alert("12:00", "Self-test passed", "UPS: 2\nString: A (rack 5)", "From: old@example.com"),
    ],
    """
      ups1@example.com, UPS 2, string A
        Self-tests: none
        Outages:
          2024-03-12 10:00:00 to 2024-03-12 10:30:00  0:30:00  (mails 1 and 3)
        Unpaired notices:
          2024-03-12 11:00:00  on battery, then a restart in mail 5  (mail 4)
          2024-03-12 11:20:00  on mains, with no outage open  (mail 6)
        Total on battery: 0:30:00 in 1 outage

      ups1@example.com, UPS 2, string A (RACK 5)
        Self-tests:
          2024-03-12 12:00:00  passed  (mail 7)
        Outages: none
        Unpaired notices: none
        Total on battery: 0:00:00 in 0 outages

      Mails not used
        mail 2  a copy of an earlier notice: "UPS-2 on battery"

      Read 7 mails, with 6 notices for 2 strings. Times are UTC, and durations are h:mm:ss.
      """,
    site: """
      same sender: Old@example.com = ups1@example.com
      same ups: UPS-2 = 2
      same string: A (rack 4) = A
      same string: Alpha=a
      """,
  )
}

test "a restart's address is replaced even if it comes from the mailbox's From line"
    with scenarios {
  expect_report(
    [
      alert("10:00", "On battery", "", "From: new@example.com"),
      alert("10:10", "Restarted", "", "To: staff@example.com"),
    ],
    """
      new@example.com, no string named
        Self-tests: none
        Outages: none
        Unpaired notices:
          2024-03-12 10:00:00  on battery, then a restart in mail 2  (mail 1)
        Total on battery: 0:00:00 in 0 outages

      Read 2 mails, with 2 notices for 1 string. Times are UTC, and durations are h:mm:ss.
      """,
    site: "same sender: ups1@example.com = new@example.com",
  )
}
