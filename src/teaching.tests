// Checks that what a site file teaches is read just as the built-in rules are.
import unicode
import extra/mbox
import ./mail
import ./notice { Event, Source, TestResult }
import ./packaging { Packaging }
import ./samples
import ./site_file

// A mail's notices, or why it has none.
type Reading = notices(List<(Event, Source)>) | refused(mail.Problem)

fn read(rules: Str, subject: Str, body: Str = "", packaging: Packaging = Packaging {}) -> Reading {
  site = site_file.parse(rules) catch _ { panic("the rules are good") }
  headers = "From: ups@example.com\nDate: 1 Jan 1970 00:01 +0000\n"
  message = mbox.Message {
    bytes: packaging.mail(headers, subject, body.lines().map(line => copy line)),
  }

  notices = mail.read_notices(1, message, site) catch problem { return :refused(problem) }
  :notices(notices.map(notice => (notice.event, notice.source)))
}

fn one(event: Event, ups: Text? = none, string: Text? = none) -> Reading {
  :notices([(event, Source { sender: "ups@example.com", ups, string })])
}

const subjects: List<Text> = [
  "On battery",
  "Restarted",
  "Self-test failed after restart",
  "UPS 2 string B on mains",
  "UPS 2 string B restarted",
]

test "a site's filler on a name line acts as N/A does" {
  (rule, written) =
    each(("not set", "Not  Set"), ("0", "0"), ("(nicht verfügbar)", "(NICHT VERFÜGBAR)"))
  for subject in subjects {
    for body in ["String: *", "UPS: *", "String: A\nString: *", "UPS: *, String: A", "UPS: 1, *"] {
      expect read("filler: {rule}", subject, body.replace("*", written))
        == read("", subject, body.replace("*", "N/A"))
    }
  }
}

test "a site's filler names nothing in passing, and doesn't narrow a restart" {
  expect read("filler: 0", "UPS 0 string 0 on battery") == one(:on_battery)
  expect read("filler: 0", each("UPS 0 string 0 restarted", "String 0 and 1 restarted"))
    == one(:restart)
  expect read("filler: 0", "On battery", "String: 01") == one(:on_battery, string: "01")
}

test "an alias replaces a whole name of its own kind, wherever it's given" {
  rules = "same string: 1 = North\nsame ups: UPS-2 = East"
  (words, event) = each(("on battery", Event.on_battery), ("restarted", :restart))
  for (subject, body) in [
    ("UPS-2 string 1 {words}", ""),
    (words, "Device: ups-2\nString: 1"),
    (words, "UPS: East and UPS-2\nString: north, 1"),
  ] {
    expect read(rules, subject, body) == one(event, "EAST", "NORTH")
  }

  expect read(rules, words, "UPS: 1\nString: 1 B") == one(event, "1", "1 B")
}

test "names that are the same aren't several in a restart's mail" {
  source = Source { sender: "ups@example.com", string: "A" }
  expect read(
    "same string: 1 = A",
    "String 1 restarted",
    "String A restarted\nEvent: self-test failed",
  ) == :notices([(:restart, source), (:self_test(:failed), source)])
}

// Each has the labels for a UPS, a string and an event. Some end in another label.
const label_sets: List<[Text; 3]> = [
  ["Name", "Bank", "Alarm"],
  ["Gerät", "Name of the Gerät", "Last event"],
  ["Main device", "Batt-Unit 2", "СОБЫТИЕ"],
]

const labeled_bodies: List<Text> = [
  "<u>: East\n<s>: A",
  "<u> : East\n<e>: on mains\nString: 2",
  "<u>: East, <s>: A",
  "<s>: A; Device: East  <u>: east",
  "UPS: East/<s>: N/A",
  "<u>: East\nDevice: West",
  "<u>: No longer on battery",
  "<u>: East, <e>: 2",
  "Site: 4  <u>: East",
  "<e>: 0x0002\n<s>: B\nRestarted",
  "<e>: self-test failed\nEvent: on battery",
  "Details: <u>: East",
]

test "a site's label is read as a built-in one is" (packaging: Packaging) {
  set_time_limit(120s)
  [ups, string, event] = each(label_sets)
  rules = unicode.upper("ups label: {ups}\nstring label: {string}\nevent label: {event}")
  for subject in subjects {
    for body in labeled_bodies {
      own = body.replace("<u>", ups).replace("<s>", string).replace("<e>", event)
      built_in = body.replace("<u>", "UPS").replace("<s>", "String").replace("<e>", "Event")
      expect read(rules, subject, own, packaging) == read("", subject, built_in, packaging)
    }
  }
}

test "only a site's whole label begins a field" {
  expect read("ups label: Name", "On battery", "Device: East Hostname: x\nNames: West")
    == one(:on_battery, "EAST HOSTNAME: X")
}

const passing_forms: List<Text> = [
  "* 2", "Battery * north", "UPS 1 * B", "(*: B)", "* No. 2", "* no 2", "*-2", "*2", "*_A-1",
  "UPS2/* B", "* A and B", "* 1 - 4", "*s 1 and 2", "*s 1-4", "*", "* N/A", "Sub* 2", "*-level",
  "İ/*-2",
]

test "a one-word string label names a string in passing, as the word string does" {
  (rule, written) =
    each(("Bank", "bank"), ("chaîne", "CHAÎNE"), ("ЛИНИЯ", "Линия"), ("kx", "\u{212a}X"))
  for form in passing_forms {
    for sentence in ["<> on battery", "On mains: <>", "<> restarted", "Self-test: <> passed"] {
      line = sentence.replace("<>", form)
      own = read("string label: {rule}", line.replace("*", written))
      expect "{own}".replace(written, "string") == "{read("", line.replace("*", "string"))}"
    }
  }
}

test "no other label names anything in passing" {
  rules = "string label: Battery bank\nups label: Unit\nevent label: Alarm"
  expect read(rules, "Unit 1 alarm 3 battery bank 2 on battery") == one(:on_battery)
}

test "a site's word and the word string may stand together" {
  expect read(
    "string label: Battery",
    each("Battery string 2 on mains", "String battery 2 on mains"),
  ) == one(:on_mains, string: "2")
}

// Each has a kind of rule, a built-in wording of it, and a site's wording with a denial or an
// aside.
const wording_pairs: List<[Text; 3]> = [
  ["on battery", "switched to battery", "no input voltage"],
  ["on battery", "switched to battery", "failed to find input"],
  ["on battery", "switched to battery", "СБОЙ питания"],
  ["on mains", "returned to mains", "input not at fault after all"],
  ["restart", "rebooted", "no agent was running"],
  ["restart", "rebooted", "system - started"],
  ["self-test", "selftest", "runtime check without load"],
  ["self-test", "selftest", "no load check"],
]

const wording_forms: List<Text> = [
  "*",
  "East * !!!",
  "String A: * now",
  "Not *",
  "UPS isn't *",
  "Still *",
  "* failed",
  "* is pending",
  "* was inhibited",
  "* did not occur",
  "*: aborted",
  "*: no",
  "*: yes",
  "Cleared: *",
  "* - resolved",
  "*, resolved: no",
  "*, overload cleared",
  "* passed",
  "*: OK",
  "* run did not pass, battery OK",
  "* started OK",
  "* controller restarted",
  "* self-test passed",
  "On battery, *",
  "On battery (last * passed)",
  "Not on mains after *",
  "'No input' *",
  "UPS: *",
  "x*",
  "*x",
  "See http://example.com/*",
]

// Leaves out a result's own words, which differ.
fn Reading.unquoted(self) -> Reading {
  :notices(notices) = self else return self
  :notices(
    notices.map(
      ((event, source)) => (
        if event is :self_test(:other(_)) { Event.self_test(:other("")) } else { event },
        source,
      )
    )
  )
}

test "a site's wording follows the rules of a built-in one, in every place" {
  [kind, built_in, own] = each(wording_pairs)
  rule = "{kind}: {unicode.upper(own)}"
  for form in wording_forms {
    for (subject, body) in [
      (form, ""),
      ("Alert", form),
      ("Alert", "Event: {form}"),
      ("Cleared: *", "Event: {form}"),
    ] {
      expect read(rule, subject.replace("*", own), body.replace("*", own)).unquoted()
        == read("", subject.replace("*", built_in), body.replace("*", built_in)).unquoted()
    }
  }
}

const site_wordings = """
  on battery: power failure
  on battery: mains not OK
  on battery: line power
  on battery: overload restart required
  on mains: recovered from power failure
  on mains: battery test finished
  on mains: power back after card reset
  on mains: back with no restart
  on mains: failure cleared
  on mains: resolved
  restart: card reset
  restart: reboot required
  restart: power-on self-test
  restart: system - up
  self-test: power failure drill
  self-test: diagnostics failed
  self-test: diagnostics not OK
  on battery: on battery
  restart: restart
  """

fn events_of(line: Str) -> List<Event> {
  :notices(notices) = read(site_wordings, line) else return []
  notices.map(notice => notice.0)
}

test events_of {
  "Power failure detected"                      => [:on_battery]
  "POWER_FAILURE"                               => [:on_battery]
  "Power failure no 2"                          => [:on_battery]
  "Power failure mains not OK"                  => [:on_battery]
  "Power failure not detected"                  => []
  "Power failure is no longer present"          => []
  "Power failure did not occur"                 => []
  "Power: failure"                              => []
  "Recovered from power failure"                => [:on_mains]
  "Not recovered from power failure"            => []
  "Recovered from power failure, power failure" => []
  "Power failure cleared"                       => []
  "On line power"                               => [:on_mains]
  "Battery test finished"                       => [:on_mains]
  "Resolved"                                    => [:on_mains]
  "Resolved: power failure"                     => [:on_mains]
  "Power back after card reset"                 => [:restart]
  "Not power back after card reset"             => [:restart]
  "Back with no restart"                        => [:restart]
  "Mains not OK card reset"                     => [:restart]
  "Overload restart required"                   => [:on_battery]
  "Reboot required"                             => [:restart]
  "Card reset required"                         => [:restart]
  "System - up"                                 => [:restart]
  "System: up"                                  => [:restart]
  "System up"                                   => [:restart]
  "Power-on self-test passed"                   => [:restart]
  "Diagnostics failed"                          => [:self_test(:failed)]
  "Diagnostics not OK, battery OK"              => [:self_test(:other("Diagnostics not OK, battery OK"))]
  "Power failure drill"                         => [:self_test(:other("Power failure drill"))]
  "Power failure drill passed"                  => [:self_test(:passed)]
  "Diagnostics failed, battery OK"              => [:self_test(:other("Diagnostics failed, battery OK"))]
  "Self-test passed after power failure"        => [:self_test(:passed)]
  "Power failure during self-test"              => [:self_test(:other("Power failure during self-test"))]
  "Alarm on battery string 2"                   => []
  "Restart required"                            => []
}

test "a self-test's wording gives a result only by its last word" {
  for (wording, result) in [
    ("Diagnostics failed", TestResult.failed),
    ("Power failure test passed", :passed),
    ("Power failure test - OK", :passed),
    ("Power failure test aborted", :aborted),
    ("Pass through test failed", :failed),
  ] {
    expect read("self-test: {wording}", wording) == one(:self_test(result))
  }

  for wording in ["Power failure test", "Pass through test", "Diagnostics failed today"] {
    expect read("self-test: {wording}", wording) == one(:self_test(:other(wording)))
  }
}

test "a wording's last word isn't a pass if the others cast doubt on it" {
  doubt = each("not OK", "did not fully pass", "failed to pass", "non-OK", "incomplete but OK")
  wording = "Diagnostics {doubt}"
  expect read("self-test: {wording}", wording) == one(:self_test(:other(wording)))
}

test "a result inside a wording doesn't change the one that its mail gives" {
  wording = each("Power failure test", "Pass through test", "No error check")
  for (word, result) in [
    ("passed", TestResult.passed),
    ("failed", :failed),
    ("aborted", :aborted),
  ] {
    for (subject, body) in [
      ("{wording} {word}", ""),
      ("{wording}: {word}", ""),
      ("{wording} has {word}", ""),
      (wording, "Result: {word}"),
      (wording, "Self-test {word}"),
    ] {
      expect read("self-test: {wording}", subject, body) == one(:self_test(result))
    }
  }
}

test "the words of a site's wording aren't a name, unless one has to be" {
  (wording, line, string) = each(
    ("power failure", "Battery string power failure", none),
    ("power failure", "Bank: (power failure)", none),
    ("power failure", "String power on battery", some("POWER")),
    ("power failure", "String north power failure", "NORTH"),
    ("a loss of all input power", "UPS: A loss of all input power", none),
    ("12V supply lost", "UPS 12V supply lost", none),
    ("no 12V supply", "String no 12V supply", none),
    ("string discharging", "Battery string discharging", none),
    ("bank 2 on bypass", "Bank 2 on bypass", "2"),
    ("lost power on string", "Lost power on string north", "NORTH"),
  )
  expect read("on battery: {wording}\nstring label: bank", line) == one(:on_battery, string: string)
}

test "a list of names may end where a site's wording begins" {
  expect read("on battery: input lost", "String A, B input lost") == :refused(:several_names)
  expect read("restart: card reset", "String A, B card reset") == one(:restart)
}

test "a name of several words is read in passing if an alias has it, on either side" {
  (rule, string) = each(("A (rack 4) = B", "B"), ("B = A (rack 4)", "A (RACK 4)"))
  rules = "same string: {rule}\nsame string: A (rack = C"
  for (words, event) in [("on battery", Event.on_battery), ("restarted", :restart)] {
    for line in ["String A (rack 4) {words}", "{words} (string a (Rack 4)).", "String B {words}"] {
      expect read(rules, line) == one(event, string: string)
    }

    expect read(rules, "String A (row 4) {words}") == one(event, string: "A")
  }

  expect read(rules, "String A (rack 4) and D restarted") == one(:restart)
}

test "filler of several words names nothing in passing" {
  expect read("filler: not set", "On battery (string not set)", each("", "String: not set"))
    == one(:on_battery)
}

const vocabulary: List<Text> = [
  "no", "not", "failed", "to", "after", "due", "longer", "on", "battery", "mains", "restart",
  "cold", "start", "last", "required", "self-test", "string", "2", "ä", "-",
]

fn phrase_of(picks: [u8]) -> Text { picks.map(pick => samples.pick(vocabulary, pick)).join(" ") }

fn is_restart(reading: Reading) -> Bool { reading is :notices([(:restart, _), ..]) }

test "no other wording hides a restart, built in or the site's" (
  picks: List<u8>,
  cuts: [(u8, u8); 3],
) {
  var rules = "restart: card reset"
  for (start, size) in cuts {
    own = picks[min(Int(start) % 8, picks.size)..].first_items(Int(size) % 5)
    longer =
      "{rules}\n{samples.pick(["on battery", "on mains", "self-test"], start)}: {phrase_of(own)}"
    _ = site_file.parse(longer) catch _ { continue }
    rules = longer
  }

  line = phrase_of(picks)
  if is_restart(read("", line)) { expect is_restart(read(rules, line)) }
  if is_restart(read("", "{line} rebooted")) and not is_restart(read("", line)) {
    expect is_restart(read(rules, "{line} card reset"))
  }
}

test "a site's rules have the limits that README.md gives" {
  for line in ["Power failure alarm disabled", "Power failure cleared"] {
    expect read("on battery: power failure", line) == one(:on_battery)
  }

  expect read("on battery: power failure", "Alert", "Hello,\nPower failure")
    == :refused(:not_a_notice)
  expect read("self-test: Diagnostics failed today", "Diagnostics failed today, battery OK")
    == one(:self_test(:passed))
  expect read("string label: Battery", "On battery power") == one(:on_battery, string: "POWER")
  expect read("ups label: Name", "On mains", "String: A, Host name: x") == :refused(:several_names)
  expect read("same ups: East = 2", "UPS East on battery") == one(:on_battery)
}
