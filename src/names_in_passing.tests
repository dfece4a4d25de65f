// Checks which words of a sentence are names.
import server/scenarios
import ./drafts { Gap }
import ./mails { read, source_named }
import ./samples { wordings }
import ./site { Site }
import ./tool { alert, expect_report, two_unpaired_strings }
import ./wording

fn string_names_in(line: Str) -> List<Text> {
  wording.strings_in(line, Site {}).map(mention => mention.name)
}

fn ups_names_in(line: Str) -> List<Text> {
  wording.upses_in(line, Site {}).map(mention => mention.name)
}

test "a string's name follows the word string" {
  expect string_names_in("Battery string B2 is on battery") == ["B2"]
  expect string_names_in("On mains (String #3).") == ["3"]
  expect string_names_in("String: north, string south") == ["north", "south"]
  expect string_names_in(
    each("Battery string failed self-test", "Check the string. Soon", "string")
  ).is_empty()
}

expect string_names_in("\"String\u{a0}B\" on battery") == ["B"]
expect string_names_in("Self-test of the string aborted").is_empty()
expect string_names_in("String cold on battery") == ["cold"]
expect string_names_in("String A and B restarted") == ["A", "B"]

test string_names_in {
  "STRING A AND B RESTARTED"                 => ["A", "B"]
  "String A, B are on battery"               => ["A", "B"]
  "On mains: string 2, 5 minutes on battery" => ["2"]
  "On battery: string 2, 14:02"              => ["2"]
  "String B, a self-test passed"             => ["B"]
  "String A and its charger restarted"       => ["A"]
  "On battery: string A, 230V"               => ["A"]
  "On battery: string A, a low charge"       => ["A"]
}

test "a UPS is named in passing only by a word that has to be a name" {
  expect ups_names_in("UPS 2 on battery") == ["2"]
  expect ups_names_in("UPS east@host on battery") == ["east@host"]
  expect ups_names_in("[UPS-2] on battery") == ["UPS-2"]
  expect ups_names_in(each("UPS running on battery", "UPS: On battery", "Smart-UPS 1500"))
    .is_empty()
}

test "any line can be read" (line: Text) {
  expect wording.events_in(line, Site {}).size <= 2
  expect string_names_in(line).all(name => line.contains(name))
}

test "a line with very many names is read in good time" {
  var line = ""
  for number in 0..50_000 { line.add("ups{number} ") }
  expect ups_names_in(line).size == 50_000
}

test "what follows UPS or string isn't a name if it's the event, or only a mark" {
  (words, event) = each(wordings)
  for noun in ["UPS", "Battery string", "UPS string"] {
    for mark in ["", "- ", "– ", "• ", "* ", "/ "] {
      for gap in Gap.all {
        found = read("{noun} {mark}{words.replace(" ", gap.text)}")
        expect found.event == event and found.source == source_named()
      }
    }
  }
}

const number_signs: List<Text> = [
  " No. ", " no ", " Nr. ", " number ", " # ", " ID ", " ID: ", " name: ", " = ", " № ",
]

// A name line may have the sign too, as in "String: No. 2", so a restart can't be sure of the name.
test "a name is read however it's joined to its noun, but doesn't narrow a restart" {
  (words, event) = each(wordings)
  for name in ["2", "12", "B", "C3", "A-1"] {
    expected: Text? = if event == :restart { none } else { name }
    for sign in number_signs + ["-", "_", "#", ":", "="] {
      for line in ["String{sign}{name} {words}", "{words} (string{sign}{name})"] {
        expect read(line).source == source_named(string: expected)
      }
    }

    for sign in number_signs {
      expect read("UPS{sign}{name} {words}").source.ups == expected
    }

    expect read("STRING_{name}_{words.replace(" ", "_")}").source.string == expected
  }
}

test "no mark before its noun hides a name" {
  (words, event) = each(wordings)
  for (open, close) in [("(", ")"), ("[", "]"), (":", ""), (",", ""), ("|", "|"), (": *", "*")] {
    found = read("{words}{open}string B{close}", "Alert{open}UPS 2{close}")
    expect found.event == event and found.source.ups == "2" and found.source.string == "B"
  }

  expect read("UPS2/String B {words}").source == source_named(ups: "UPS2", string: "B")
}

test "other words that hold or follow a noun name nothing" {
  words = each(wordings).0
  for phrase in ["String-level alarm", "Substring 2", "String no longer idle", "Smart-UPS 1500"] {
    expect read("{phrase}: {words}").source == source_named()
  }
}

test "notices that write their strings' numbers in other ways aren't paired" with scenarios {
  form = each("String-", "String No. ", "String number ", "Alarm:string ")
  expect_report(
    [alert("10:00", "{form}1 on battery"), alert("11:00", "{form}2 on mains")],
    two_unpaired_strings,
  )
}
