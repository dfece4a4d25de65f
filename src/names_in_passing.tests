// Checks which words of a sentence are names.
import server/scenarios
import ./drafts { Gap }
import ./events
import ./mails { read, source_named }
import ./samples { wordings }
import ./tool { alert, expect_report, two_unpaired_strings }

fn string_names_in(line: Str) -> List<Text> {
  strings_in(line, Site {}).map(mention => mention.name)
}

fn ups_names_in(line: Str) -> List<Text> { upses_in(line, Site {}).map(mention => mention.name) }

test "a string's name follows the word string" {
  expect string_names_in("Battery string B2 is on battery") == ["B2"]
  expect string_names_in("On mains (String #3).") == ["3"]
  expect string_names_in("String: north, string south") == ["north", "south"]
  expect string_names_in(
    each("Battery string failed self-test", "Check the string. Soon", "string")
  ).is_empty()
}

expect string_names_in("\"String\u{a0}B\" on battery") == ["B"]
expect string_names_in("Self-test of the string aborted").is_empty()
expect string_names_in("String cold on battery") == ["cold"]
expect string_names_in("String A and B restarted") == ["A", "B"]

test string_names_in {
  "STRING A AND B RESTARTED"                 => ["A", "B"]
  "String A, B are on battery"               => ["A", "B"]
  "On mains: string 2, 5 minutes on battery" => ["2"]
  "On battery: string 2, 14:02"              => ["2"]
  "String B, a self-test passed"             => ["B"]
  "String A and its charger restarted"       => ["A"]
  "On battery: string A, 230V"               => ["A"]
  "On battery: string A, a low charge"       => ["A"]
}

test "a UPS is named in passing only by a word that has to be a name" {
  expect ups_names_in("UPS 2 on battery") == ["2"]
  expect ups_names_in("UPS east@host on battery") == ["east@host"]
  expect ups_names_in("[UPS-2] on battery") == ["UPS-2"]
  expect ups_names_in(each("UPS running on battery", "UPS: On battery", "Smart-UPS 1500"))
    .is_empty()
}

test "any line can be read" (line: Text) {
  expect events.events_in(line, Site {}).size <= 2
  expect string_names_in(line).all(name => line.contains(name))
}

test "a line with very many names is read in good time" {
  var line = ""
  for number in 0..50_000 { line.add("ups{number} ") }
  expect ups_names_in(line).size == 50_000
}

test "what follows UPS or string isn't a name if it's the event, or only a mark" {
  (words, event) = each(wordings)
  for noun in ["UPS", "Battery string", "UPS string"] {
    for mark in ["", "- ", "– ", "• ", "* ", "/ "] {
      for gap in Gap.all {
        found = read("{noun} {mark}{words.replace(" ", gap.text)}")
        expect found.event == event and found.source == source_named()
      }
    }
  }
}

const signs_before_names: List<Text> = [
  " No. ", " no ", " Nr. ", " number ", " # ", " ID ", " ID: ", " name: ", " = ", " № ",
]

// A name line may have the sign too, as in "String: No. 2", so a restart can't be sure of the name.
test "a name is read however it's joined to its noun, but doesn't narrow a restart" {
  (words, event) = each(wordings)
  for name in ["2", "12", "B", "C3", "A-1"] {
    expected: Text? = if event == :restart { none } else { name }
    for sign in signs_before_names + ["-", "_", "#", ":", "="] {
      for line in ["String{sign}{name} {words}", "{words} (string{sign}{name})"] {
        expect read(line).source == source_named(string: expected)
      }
    }

    for sign in signs_before_names {
      expect read("UPS{sign}{name} {words}").source.ups == expected
    }

    expect read("STRING_{name}_{words.replace(" ", "_")}").source.string == expected
  }
}

test "no mark before its noun hides a name" {
  (words, event) = each(wordings)
  for (open, close) in [("(", ")"), ("[", "]"), (":", ""), (",", ""), ("|", "|"), (": *", "*")] {
    found = read("{words}{open}string B{close}", "Alert{open}UPS 2{close}")
    expect found.event == event and found.source.ups == "2" and found.source.string == "B"
  }

  expect read("UPS2/String B {words}").source == source_named(ups: "UPS2", string: "B")
}

test "other words that hold or follow a noun name nothing" {
  words = each(wordings).0
  for phrase in ["String-level alarm", "Substring 2", "String no longer idle", "Smart-UPS 1500"] {
    expect read("{phrase}: {words}").source == source_named()
  }
}

test "notices that write their strings' numbers in other ways aren't paired" with scenarios {
  form = each("String-", "String No. ", "String number ", "Alarm:string ")
  expect_report(
    [alert("10:00", "{form}1 on battery"), alert("11:00", "{form}2 on mains")],
    two_unpaired_strings,
  )
}

test "a mail's own # and % are only punctuation" with scenarios {
  expect_report(
    [
      alert("10:00", "String No. 2 on battery"),
      alert("10:10", "STRING_2_ON_MAINS"),
      alert("11:00", "String no 2 on battery, load 40%"),
      alert("11:05", "String 1 to 4 restarted"),
      alert("11:10", "On mains (String #2)"),
      alert("11:20", "%restart_required"),
      alert("11:30", "%battery"),
      alert("12:00", "UPS-2 string north self-test passed, charge 100%"),
      alert("13:00", "Strings 1 and 2 on battery"),
    ],
    """
      ups1@example.com, string 2
        Self-tests: none
        Outages:
          2024-03-12 10:00:00 to 2024-03-12 10:10:00  0:10:00  (mails 1 and 2)
        Unpaired notices:
          2024-03-12 11:00:00  on battery, then a restart in mail 4  (mail 3)
          2024-03-12 11:10:00  on mains, with no outage open  (mail 5)
        Total on battery: 0:10:00 in 1 outage

      ups1@example.com, UPS UPS-2, string NORTH
        Self-tests:
          2024-03-12 12:00:00  passed  (mail 8)
        Outages: none
        Unpaired notices: none
        Total on battery: 0:00:00 in 0 outages

      Mails not used
        mail 6  not a notice: "%restart_required"
        mail 7  not a notice: "%battery"
        mail 9  names more than one UPS or string: "Strings 1 and 2 on battery"

      Read 9 mails, with 6 notices for 2 strings. Times are UTC, and durations are h:mm:ss.
      """,
    has_faults: true,
  )
}
