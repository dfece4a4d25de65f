// Checks that what a site file teaches is read just as the built-in rules are.
import unicode
import ./mails { Outcome, events_of, one, outcome_of }
import ./notice { Event, Notice }
import ./packaging { Packaging }
import ./samples { subjects }
import ./site_file

test "an alias replaces a whole name of its own kind, wherever it's given" {
  rules = "same string: 1 = North\nsame ups: UPS-2 = East"
  (words, event) = each(("on battery", Event.on_battery), ("restarted", :restart))
  for (subject, body) in [
    ("UPS-2 string 1 {words}", ""),
    (words, "Device: ups-2\nString: 1"),
    (words, "UPS: East and UPS-2\nString: north, 1"),
  ] {
    expect outcome_of(subject, body, rules) == one(event, "EAST", "NORTH")
  }

  expect outcome_of(words, "UPS: 1\nString: 1 B", rules) == one(event, "1", "1 B")
}

// Each has the labels for a UPS, a string and an event. Some end in another label.
const label_sets: List<[Text; 3]> = [
  ["Name", "Bank", "Alarm"],
  ["Gerät", "Name of the Gerät", "Last event"],
  ["Main device", "Batt-Unit 2", "СОБЫТИЕ"],
]

const labeled_bodies: List<Text> = [
  "<u>: East\n<s>: A",
  "<u> : East\n<e>: on mains\nString: 2",
  "<u>: East, <s>: A",
  "<s>: A; Device: East  <u>: east",
  "UPS: East/<s>: N/A",
  "<u>: East\nDevice: West",
  "<u>: No longer on battery",
  "<u>: East, <e>: 2",
  "Site: 4  <u>: East",
  "<e>: 0x0002\n<s>: B\nRestarted",
  "<e>: self-test failed\nEvent: on battery",
  "Details: <u>: East",
]

test "a site's label is read as a built-in one is" (packaging: Packaging) {
  set_time_limit(120s)
  [ups, string, event] = each(label_sets)
  rules = unicode.upper("ups label: {ups}\nstring label: {string}\nevent label: {event}")
  for subject in subjects {
    for body in labeled_bodies {
      own = body.replace("<u>", ups).replace("<s>", string).replace("<e>", event)
      built_in = body.replace("<u>", "UPS").replace("<s>", "String").replace("<e>", "Event")
      expect outcome_of(subject, own, rules, packaging)
        == outcome_of(subject, built_in, packaging: packaging)
    }
  }
}

test "only a site's whole label begins a field" {
  expect outcome_of("On battery", "Device: East Hostname: x\nNames: West", "ups label: Name")
    == one(:on_battery, "EAST HOSTNAME: X")
}

const passing_forms: List<Text> = [
  "* 2", "Battery * north", "UPS 1 * B", "(*: B)", "* No. 2", "* no 2", "*-2", "*2", "*_A-1",
  "UPS2/* B", "* A and B", "* 1 - 4", "*s 1 and 2", "*s 1-4", "*", "* N/A", "Sub* 2", "*-level",
  "İ/*-2",
]

test "a one-word string label names a string in passing, as the word string does" {
  (rule, written) =
    each(("Bank", "bank"), ("chaîne", "CHAÎNE"), ("ЛИНИЯ", "Линия"), ("kx", "\u{212a}X"))
  for form in passing_forms {
    for sentence in ["<> on battery", "On mains: <>", "<> restarted", "Self-test: <> passed"] {
      line = sentence.replace("<>", form)
      own = outcome_of(line.replace("*", written), rules: "string label: {rule}")
      expect "{own}".replace(written, "string") == "{outcome_of(line.replace("*", "string"))}"
    }
  }
}

test "no other label names anything in passing" {
  rules = "string label: Battery bank\nups label: Unit\nevent label: Alarm"
  expect outcome_of("Unit 1 alarm 3 battery bank 2 on battery", rules: rules) == one(:on_battery)
}

test "a site's word and the word string may stand together" {
  expect outcome_of(
    each("Battery string 2 on mains", "String battery 2 on mains"),
    rules: "string label: Battery",
  ) == one(:on_mains, string: "2")
}

// Each has a kind of rule, a built-in wording of it, and a site's wording with a denial or an
// aside.
const wording_pairs: List<[Text; 3]> = [
  ["on battery", "switched to battery", "no input voltage"],
  ["on battery", "switched to battery", "failed to find input"],
  ["on battery", "switched to battery", "СБОЙ питания"],
  ["on mains", "returned to mains", "input not at fault after all"],
  ["restart", "rebooted", "no agent was running"],
  ["restart", "rebooted", "system - started"],
  ["self-test", "selftest", "runtime check without load"],
  ["self-test", "selftest", "no load check"],
]

const wording_forms: List<Text> = [
  "*",
  "East * !!!",
  "String A: * now",
  "Not *",
  "UPS isn't *",
  "Still *",
  "* failed",
  "* is pending",
  "* was inhibited",
  "* did not occur",
  "*: aborted",
  "*: no",
  "*: yes",
  "Cleared: *",
  "* - resolved",
  "*, resolved: no",
  "*, overload cleared",
  "* passed",
  "*: OK",
  "* run did not pass, battery OK",
  "* started OK",
  "* controller restarted",
  "* self-test passed",
  "On battery, *",
  "On battery (last * passed)",
  "Not on mains after *",
  "'No input' *",
  "UPS: *",
  "x*",
  "*x",
  "See http://example.com/*",
]

// Leaves out a result's own words, which differ.
fn unquoted(outcome: Outcome) -> Outcome {
  :notices(notices) = outcome else return outcome
  :notices(notices.map(notice => Notice {
    ..notice,
    event: if notice.event is :self_test(:other(_)) {
      :self_test(:other(""))
    } else {
      notice.event
    },
  }))
}

test "a site's wording follows the rules of a built-in one, in every place" {
  [kind, built_in, own] = each(wording_pairs)
  rule = "{kind}: {unicode.upper(own)}"
  for form in wording_forms {
    for (subject, body) in [
      (form, ""),
      ("Alert", form),
      ("Alert", "Event: {form}"),
      ("Cleared: *", "Event: {form}"),
    ] {
      expect unquoted(outcome_of(subject.replace("*", own), body.replace("*", own), rule))
        == unquoted(outcome_of(subject.replace("*", built_in), body.replace("*", built_in)))
    }
  }
}

const site_wordings = """
  on battery: power failure
  on battery: mains not OK
  on battery: line power
  on battery: overload restart required
  on mains: recovered from power failure
  on mains: battery test finished
  on mains: power back after card reset
  on mains: back with no restart
  on mains: failure cleared
  on mains: resolved
  restart: card reset
  restart: reboot required
  restart: power-on self-test
  restart: system - up
  self-test: power failure drill
  self-test: diagnostics failed
  self-test: diagnostics not OK
  on battery: on battery
  restart: restart
  """

fn site_events_of(line: Str) -> List<Event> { events_of(line, rules: site_wordings) }

test site_events_of {
  "Power failure detected"                      => [:on_battery]
  "POWER_FAILURE"                               => [:on_battery]
  "Power failure no 2"                          => [:on_battery]
  "Power failure mains not OK"                  => [:on_battery]
  "Power failure not detected"                  => []
  "Power failure is no longer present"          => []
  "Power failure did not occur"                 => []
  "Power: failure"                              => []
  "Recovered from power failure"                => [:on_mains]
  "Not recovered from power failure"            => []
  "Recovered from power failure, power failure" => []
  "Power failure cleared"                       => []
  "On line power"                               => [:on_mains]
  "Battery test finished"                       => [:on_mains]
  "Resolved"                                    => [:on_mains]
  "Resolved: power failure"                     => [:on_mains]
  "Power back after card reset"                 => [:restart]
  "Not power back after card reset"             => [:restart]
  "Back with no restart"                        => [:restart]
  "Mains not OK card reset"                     => [:restart]
  "Overload restart required"                   => [:on_battery]
  "Reboot required"                             => [:restart]
  "Card reset required"                         => [:restart]
  "System - up"                                 => [:restart]
  "System: up"                                  => [:restart]
  "System up"                                   => [:restart]
  "Power-on self-test passed"                   => [:restart]
  "Diagnostics failed"                          => [:self_test(:failed)]
  "Diagnostics not OK, battery OK"              => [:self_test(:other("Diagnostics not OK, battery OK"))]
  "Power failure drill"                         => [:self_test(:other("Power failure drill"))]
  "Power failure drill passed"                  => [:self_test(:passed)]
  "Diagnostics failed, battery OK"              => [:self_test(:other("Diagnostics failed, battery OK"))]
  "Self-test passed after power failure"        => [:self_test(:passed)]
  "Power failure during self-test"              => [:self_test(:other("Power failure during self-test"))]
  "Alarm on battery string 2"                   => []
  "Restart required"                            => []
}

test "the words of a site's wording aren't a name, unless one has to be" {
  (wording, line, string) = each(
    ("power failure", "Battery string power failure", none),
    ("power failure", "Bank: (power failure)", none),
    ("power failure", "String power on battery", some("POWER")),
    ("power failure", "String north power failure", "NORTH"),
    ("a loss of all input power", "UPS: A loss of all input power", none),
    ("12V supply lost", "UPS 12V supply lost", none),
    ("no 12V supply", "String no 12V supply", none),
    ("string discharging", "Battery string discharging", none),
    ("bank 2 on bypass", "Bank 2 on bypass", "2"),
    ("lost power on string", "Lost power on string north", "NORTH"),
  )
  expect outcome_of(line, rules: "on battery: {wording}\nstring label: bank")
    == one(:on_battery, string: string)
}

test "a list of names may end where a site's wording begins" {
  expect outcome_of("String A, B input lost", rules: "on battery: input lost")
    == :refused(:several_names)
  expect outcome_of("String A, B card reset", rules: "restart: card reset") == one(:restart)
}

test "a name of several words is read in passing if an alias has it, on either side" {
  (rule, string) = each(("A (rack 4) = B", "B"), ("B = A (rack 4)", "A (RACK 4)"))
  rules = "same string: {rule}\nsame string: A (rack = C"
  for (words, event) in [("on battery", Event.on_battery), ("restarted", :restart)] {
    for line in ["String A (rack 4) {words}", "{words} (string a (Rack 4)).", "String B {words}"] {
      expect outcome_of(line, rules: rules) == one(event, string: string)
    }

    expect outcome_of("String A (row 4) {words}", rules: rules) == one(event, string: "A")
  }

  expect outcome_of("String A (rack 4) and D restarted", rules: rules) == one(:restart)
}

const vocabulary: List<Text> = [
  "no", "not", "failed", "to", "after", "due", "longer", "on", "battery", "mains", "restart",
  "cold", "start", "last", "required", "self-test", "string", "2", "ä", "-",
]

fn phrase_of(picks: [u8]) -> Text { picks.map(pick => samples.pick(vocabulary, pick)).join(" ") }

fn is_restart(line: Str, rules: Str = "") -> Bool { events_of(line, "", rules).first() == :restart }

test "no other wording hides a restart, built in or the site's" (
  picks: List<u8>,
  cuts: [(u8, u8); 3],
) {
  var rules = "restart: card reset"
  for (start, size) in cuts {
    own = picks[min(Int(start) % 8, picks.size)..].first_items(Int(size) % 5)
    longer =
      "{rules}\n{samples.pick(["on battery", "on mains", "self-test"], start)}: {phrase_of(own)}"
    _ = site_file.parse(longer) catch _ { continue }
    rules = longer
  }

  line = phrase_of(picks)
  if is_restart(line) { expect is_restart(line, rules) }
  if is_restart("{line} rebooted") and not is_restart(line) {
    expect is_restart("{line} card reset", rules)
  }
}

test "a site's rules have the limits that README.md gives" {
  for line in ["Power failure alarm disabled", "Power failure cleared"] {
    expect outcome_of(line, rules: "on battery: power failure") == one(:on_battery)
  }

  expect outcome_of("Alert", "Hello,\nPower failure", "on battery: power failure")
    == :refused(:not_a_notice)
  expect outcome_of(
    "Diagnostics failed today, battery OK",
    rules: "self-test: Diagnostics failed today",
  ) == one(:self_test(:passed))
  expect outcome_of("On battery power", rules: "string label: Battery")
    == one(:on_battery, string: "POWER")
  expect outcome_of("On mains", "String: A, Host name: x", "ups label: Name")
    == :refused(:several_names)
  expect outcome_of("UPS East on battery", rules: "same ups: East = 2") == one(:on_battery)
}
