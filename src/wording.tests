fn string_names_in(line: Str) -> List<Text> {
  strings_in(line, Site {}).map(mention => mention.name)
}

fn ups_names_in(line: Str) -> List<Text> { upses_in(line, Site {}).map(mention => mention.name) }

test "a string's name follows the word string" {
  expect string_names_in("Battery string B2 is on battery") == ["B2"]
  expect string_names_in("On mains (String #3).") == ["3"]
  expect string_names_in("String: north, string south") == ["north", "south"]
  expect string_names_in(
    each("Battery string failed self-test", "Check the string. Soon", "string")
  ).is_empty()
}

expect string_names_in("\"String\u{a0}B\" on battery") == ["B"]
expect string_names_in("Self-test of the string aborted").is_empty()
expect string_names_in("String cold on battery") == ["cold"]
expect string_names_in("String A and B restarted") == ["A", "B"]

test string_names_in {
  "STRING A AND B RESTARTED"                 => ["A", "B"]
  "String A, B are on battery"               => ["A", "B"]
  "On mains: string 2, 5 minutes on battery" => ["2"]
  "On battery: string 2, 14:02"              => ["2"]
  "String B, a self-test passed"             => ["B"]
  "String A and its charger restarted"       => ["A"]
  "On battery: string A, 230V"               => ["A"]
  "On battery: string A, a low charge"       => ["A"]
}

test "a UPS is named in passing only by a word that has to be a name" {
  expect ups_names_in("UPS 2 on battery") == ["2"]
  expect ups_names_in("UPS east@host on battery") == ["east@host"]
  expect ups_names_in("[UPS-2] on battery") == ["UPS-2"]
  expect ups_names_in(each("UPS running on battery", "UPS: On battery", "Smart-UPS 1500"))
    .is_empty()
}

test "any line can be read" (line: Text) {
  expect events_in(line, Site {}).size <= 2
  expect string_names_in(line).all(name => line.contains(name))
}

test "a line with very many names is read in good time" {
  var line = ""
  for number in 0..50_000 { line.add("ups{number} ") }
  expect ups_names_in(line).size == 50_000
}
