// Checks which values name nothing, and where.
import server/scenarios
import ./drafts { Draft, Name }
import ./mails { one, outcome_of, read, source_named }
import ./problem { Problem }
import ./samples { Filler, subjects }
import ./tool { alert, expect_report }

test "a line of filler acts as one that says all" {
  line = "{each("String", "UPS")}: "
  subject = "UPS 2 string B {each("restarted", "on battery")}"
  other_line = each("", "String: A", "UPS: 1")
  expect read(subject, "{line}{each("N/A", "--", "All strings")}\n{other_line}")
    == read(subject, "{line}all\n{other_line}")
}

test "any other value is a name" {
  name = each("NA", "N/A 2", "NONE.", "ALL UNITS", "-1", "Б", "東", "٣", "Ⅱ", "②")
  source = read(each("Restart", "On mains"), "UPS: {name}\nString: {name}").source
  expect source.ups == name and source.string == name
  expect read("On mains", each("String: A, none", "String: A, -")) fails Problem.several_names
}

test "a name line with filler widens a restart, but not another notice" (
  filler: Filler,
  name: Name,
) {
  (label, other_label) = each(("String", "Battery string"), ("UPS", "Device"))
  var lines: List<Text> = ["{label}: {name.written}"]
  lines.insert(each(0, 1), "{each(label, other_label)}: {filler.text()}")
  expect read("Restarted", lines.join("\n")).source == source_named()
  for subject in ["On battery", "Self-test passed"] {
    expect read(subject, lines.join("\n")) == read(subject, "{label}: {name.written}")
  }
}

test "filler hides a name in passing only from a restart" (draft: Draft, filler: Filler) {
  var body = draft.body(), expected = draft.source()
  if draft.ups is not :line(_, _) { body.add("\nUPS: {filler.text()}") }
  if draft.string is not :line(_, _) { body.add("\nString: {filler.text()}") }
  if draft.event() == :restart {
    if draft.ups is :in_passing(_) { expected.ups = none }
    if draft.string is :in_passing(_) { expected.string = none }
  }

  expect read(draft.subject(), body).source == expected
}

test "filler that the subject repeats is still no name" {
  filler = each("N/A", "unknown", "None")
  expect read("On battery (string {filler})", "String: {filler}").source.string is none
}

test "a restart whose string is filler breaks an outage" with scenarios {
  expect_report(
    [
      alert("10:00", "On battery", "String: A"),
      alert("10:30", "Controller restarted", "String: N/A"),
      alert("11:00", "On mains", "String: A"),
    ],
    """
      ups1@example.com, string A
        Self-tests: none
        Outages: none
        Unpaired notices:
          2024-03-12 10:00:00  on battery, then a restart in mail 2  (mail 1)
          2024-03-12 11:00:00  on mains, with no outage open  (mail 3)
        Total on battery: 0:00:00 in 0 outages

      Read 3 mails, with 3 notices for 1 string. Times are UTC, and durations are h:mm:ss.
      """,
  )
}

test "filler may be in any of a restart's name lines" with scenarios {
  expect_report(
    [
      alert("10:00", "On battery", "UPS: East\nString: A"),
      alert("10:10", "Controller restarted", "Device: unknown\nString: -"),
      alert("10:20", "On mains", "UPS: East\nString: A"),
      alert("11:00", "On battery", "UPS: East\nString: A"),
      alert("11:10", "Controller restarted", "UPS: East\nBattery string: All strings"),
      alert("11:20", "On mains", "UPS: East\nString: A"),
      alert("12:00", "On battery", "UPS: East\nString: A"),
      alert("12:20", "On mains", "UPS: East\nString: A"),
    ],
    """
      ups1@example.com, UPS EAST, string A
        Self-tests: none
        Outages:
          2024-03-12 12:00:00 to 2024-03-12 12:20:00  0:20:00  (mails 7 and 8)
        Unpaired notices:
          2024-03-12 10:00:00  on battery, then a restart in mail 2  (mail 1)
          2024-03-12 10:20:00  on mains, with no outage open  (mail 3)
          2024-03-12 11:00:00  on battery, then a restart in mail 5  (mail 4)
          2024-03-12 11:20:00  on mains, with no outage open  (mail 6)
        Total on battery: 0:20:00 in 1 outage

      Read 8 mails, with 8 notices for 1 string. Times are UTC, and durations are h:mm:ss.
      """,
  )
}

test "filler names no string in a self-test or a transfer either" with scenarios {
  expect_report(
    [
      alert("06:00", "Self-test passed", "String: ?"),
      alert("06:05", "Self-test failed", "String: NA"),
      alert("10:00", "On battery", "String: none"),
      alert("10:05", "On mains", "Input power is back."),
    ],
    """
      ups1@example.com, no string named
        Self-tests:
          2024-03-12 06:00:00  passed  (mail 1)
        Outages:
          2024-03-12 10:00:00 to 2024-03-12 10:05:00  0:05:00  (mails 3 and 4)
        Unpaired notices: none
        Total on battery: 0:05:00 in 1 outage

      ups1@example.com, string NA
        Self-tests:
          2024-03-12 06:05:00  FAILED  (mail 2)
        Outages: none
        Unpaired notices: none
        Total on battery: 0:00:00 in 0 outages

      Read 4 mails, with 4 notices for 2 strings. Times are UTC, and durations are h:mm:ss.
      """,
  )
}

test "filler hides a name in passing only from a restart, in the report" with scenarios {
  expect_report(
    [
      alert("10:00", "String A on battery", "String: N/A"),
      alert("10:20", "String B on mains", "String: N/A"),
      alert("10:30", "String A on mains", "String: N/A"),
      alert("11:00", "On battery", "String: A"),
      alert("11:10", "String B restarted", "String: N/A"),
      alert("11:20", "On mains", "String: A"),
    ],
    """
      ups1@example.com, string A
        Self-tests: none
        Outages:
          2024-03-12 10:00:00 to 2024-03-12 10:30:00  0:30:00  (mails 1 and 3)
        Unpaired notices:
          2024-03-12 11:00:00  on battery, then a restart in mail 5  (mail 4)
          2024-03-12 11:20:00  on mains, with no outage open  (mail 6)
        Total on battery: 0:30:00 in 1 outage

      ups1@example.com, string B
        Self-tests: none
        Outages: none
        Unpaired notices:
          2024-03-12 10:20:00  on mains, with no outage open  (mail 2)
        Total on battery: 0:00:00 in 0 outages

      Read 6 mails, with 6 notices for 2 strings. Times are UTC, and durations are h:mm:ss.
      """,
  )
}

test "a site's filler on a name line acts as N/A does" {
  (rule, written) =
    each(("not set", "Not  Set"), ("0", "0"), ("(nicht verfügbar)", "(NICHT VERFÜGBAR)"))
  for subject in subjects {
    for body in ["String: *", "UPS: *", "String: A\nString: *", "UPS: *, String: A", "UPS: 1, *"] {
      expect outcome_of(subject, body.replace("*", written), "filler: {rule}")
        == outcome_of(subject, body.replace("*", "N/A"))
    }
  }
}

test "a site's filler names nothing in passing, and doesn't narrow a restart" {
  expect outcome_of("UPS 0 string 0 on battery", rules: "filler: 0") == one(:on_battery)
  expect outcome_of(
    each("UPS 0 string 0 restarted", "String 0 and 1 restarted"),
    rules: "filler: 0",
  ) == one(:restart)
  expect outcome_of("On battery", "String: 01", "filler: 0") == one(:on_battery, string: "01")
}

test "filler of several words names nothing in passing" {
  expect outcome_of("On battery (string not set)", each("", "String: not set"), "filler: not set")
    == one(:on_battery)
}
