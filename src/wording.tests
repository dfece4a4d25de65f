test "transfers to battery" {
  line = each(
    "UPS on battery",
    "ON_BATTERY",
    "UPS: On battery power in response to an input power problem.",
    "Mains failed, transferred to battery",
    "No input voltage - on battery",
    "On battery: string A",
    "Switched to battery string 2",
    "Switched to battery because mains failed",
    "Mains isn't available so the UPS is on battery",
  )
  expect events_in(line, Site {}) == [:on_battery]
}

test "returns to mains" {
  line = each(
    "String A on mains",
    "UPS: No longer on battery power.",
    "UPS east on line power",
    "Returned to mains after 5 minutes on battery",
    "Power restored. Time on battery: 90 s",
  )
  expect events_in(line, Site {}) == [:on_mains]
}

test "a restart outranks whatever else the line says" {
  line = each(
    "Controller restarted",
    "System: Coldstart",
    "Controller re-started",
    "Alert re restart",
    "Controller\u{a0}restarted",
    "Restarted—check the log",
    "On mains after restart",
    "Reboot (on battery)",
    "No longer on battery after restart",
    "UPS no longer on battery controller rebooted",
  )
  expect events_in(line, Site {}) == [:restart]
}

test "a mention of a transfer isn't one" {
  line = each(
    "",
    "Failed to transfer to battery",
    "Has not returned to mains",
    "Transfer to battery failed",
    "Return to mains has failed",
    "UPS isn't on battery",
    "UPS isn't back on mains",
    "Couldn’t transfer to battery",
    "Still on battery",
    "Low battery while on battery",
    "Alarm on battery string 2",
    "Fault on mains input",
    "Carbon battery offer",
    "No restart is needed",
    "There is no longer any need to restart",
    "Lost contact but has not been restarted",
  )
  expect events_in(line, Site {}).is_empty()
}

test "the words around a transfer tell a statement from an aside" {
  aside = each(
    "Still",
    "While",
    "After going",
    "If",
    "Will be",
    "Last",
    "Time",
    "Runtime",
    "Voltage",
    "Fault",
  )
  expect events_in("{aside} on battery", Site {}).is_empty()

  detail = each(
    "power",
    "at 10:00",
    "after a sag",
    "again",
    "because of a sag",
    "due to a sag",
    "since noon",
    "for 5 s",
  )
  expect events_in("On battery {detail}", Site {}) == [:on_battery]
}

expect events_in("On battery, then on mains", Site {}) == [:on_battery, :on_mains]

test "self-tests and their results" {
  expect events_in("UPS: Passed a self-test.", Site {}) == [:self_test(:passed)]
  expect events_in("Self test on battery string B FAILED", Site {}) == [:self_test(:failed)]
  expect events_in("Selftest passed, no failure found", Site {}) == [:self_test(:passed)]
  expect events_in("Battery test cancelled", Site {}) == [:self_test(:aborted)]
}

test "an unclear result is never taken for a pass" {
  line = each("Self-test did not pass", "Self-test: 3 passed, 1 failed", "On battery for self-test")
  expect events_in(line, Site {}) == [:self_test(:other(line))]
}

fn string_names_in(line: Str) -> List<Text> {
  strings_in(line, Site {}).map(mention => mention.name)
}

fn ups_names_in(line: Str) -> List<Text> { upses_in(line, Site {}).map(mention => mention.name) }

test "a string's name follows the word string" {
  expect string_names_in("Battery string B2 is on battery") == ["B2"]
  expect string_names_in("On mains (String #3).") == ["3"]
  expect string_names_in("String: north, string south") == ["north", "south"]
  expect string_names_in(
    each("Battery string failed self-test", "Check the string. Soon", "string")
  ).is_empty()
}

expect string_names_in("\"String\u{a0}B\" on battery") == ["B"]
expect string_names_in("Self-test of the string aborted").is_empty()
expect string_names_in("String cold on battery") == ["cold"]
expect string_names_in("String A and B restarted") == ["A", "B"]

test string_names_in {
  "STRING A AND B RESTARTED"                 => ["A", "B"]
  "String A, B are on battery"               => ["A", "B"]
  "On mains: string 2, 5 minutes on battery" => ["2"]
  "On battery: string 2, 14:02"              => ["2"]
  "String B, a self-test passed"             => ["B"]
  "String A and its charger restarted"       => ["A"]
  "On battery: string A, 230V"               => ["A"]
  "On battery: string A, a low charge"       => ["A"]
}

test "a UPS is named in passing only by a word that has to be a name" {
  expect ups_names_in("UPS 2 on battery") == ["2"]
  expect ups_names_in("UPS east@host on battery") == ["east@host"]
  expect ups_names_in("[UPS-2] on battery") == ["UPS-2"]
  expect ups_names_in(each("UPS running on battery", "UPS: On battery", "Smart-UPS 1500"))
    .is_empty()
}

test "any line can be read" (line: Text) {
  expect events_in(line, Site {}).size <= 2
  expect string_names_in(line).all(name => line.contains(name))
}

test "a line with very many names is read in good time" {
  var line = ""
  for number in 0..50_000 { line.add("ups{number} ") }
  expect ups_names_in(line).size == 50_000
}
