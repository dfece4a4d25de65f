// Checks that a site's wordings are read just as the built-in ones are.
import server/scenarios
import ./mails { Outcome, events_of, one, outcome_of }
import ./notice { Event, Notice }
import ./samples
import ./site_file
import ./tool { alert, expect_report }

// Each has a kind of rule, a built-in wording of it, and a site's wording with a denial or an
// aside.
const wording_pairs: List<[Text; 3]> = [
  ["on battery", "switched to battery", "no input voltage"],
  ["on battery", "switched to battery", "failed to find input"],
  ["on battery", "switched to battery", "СБОЙ питания"],
  ["on mains", "returned to mains", "input not at fault after all"],
  ["restart", "rebooted", "no agent was running"],
  ["restart", "rebooted", "system - started"],
  ["self-test", "selftest", "runtime check without load"],
  ["self-test", "selftest", "no load check"],
]

const wording_forms: List<Text> = [
  "*",
  "East * !!!",
  "String A: * now",
  "Not *",
  "UPS isn't *",
  "Still *",
  "* failed",
  "* is pending",
  "* was inhibited",
  "* did not occur",
  "*: aborted",
  "*: no",
  "*: yes",
  "Cleared: *",
  "* - resolved",
  "*, resolved: no",
  "*, overload cleared",
  "* passed",
  "*: OK",
  "* run did not pass, battery OK",
  "* started OK",
  "* controller restarted",
  "* self-test passed",
  "On battery, *",
  "On battery (last * passed)",
  "Not on mains after *",
  "'No input' *",
  "UPS: *",
  "x*",
  "*x",
  "See http://example.com/*",
]

// Leaves out a result's own words, which differ.
fn unquoted(outcome: Outcome) -> Outcome {
  :notices(notices) = outcome else return outcome
  :notices(notices.map(notice => Notice {
    ..notice,
    event: if notice.event is :self_test(:other(_)) {
      :self_test(:other(""))
    } else {
      notice.event
    },
  }))
}

test "a site's wording follows the rules of a built-in one, in every place" {
  [kind, built_in, own] = each(wording_pairs)
  rule = "{kind}: {unicode.upper(own)}"
  for form in wording_forms {
    for (subject, body) in [
      (form, ""),
      ("Alert", form),
      ("Alert", "Event: {form}"),
      ("Cleared: *", "Event: {form}"),
    ] {
      expect unquoted(outcome_of(subject.replace("*", own), body.replace("*", own), rule))
        == unquoted(outcome_of(subject.replace("*", built_in), body.replace("*", built_in)))
    }
  }
}

const own_wordings = """
  on battery: power failure
  on battery: mains not OK
  on battery: line power
  on battery: overload restart required
  on mains: recovered from power failure
  on mains: battery test finished
  on mains: power back after card reset
  on mains: back with no restart
  on mains: failure cleared
  on mains: resolved
  restart: card reset
  restart: reboot required
  restart: power-on self-test
  restart: system - up
  self-test: power failure drill
  self-test: diagnostics failed
  self-test: diagnostics not OK
  on battery: on battery
  restart: restart
  """

fn site_events_of(line: Str) -> List<Event> { events_of(line, rules: own_wordings) }

test site_events_of {
  "Power failure detected"                      => [:on_battery]
  "POWER_FAILURE"                               => [:on_battery]
  "Power failure no 2"                          => [:on_battery]
  "Power failure mains not OK"                  => [:on_battery]
  "Power failure not detected"                  => []
  "Power failure is no longer present"          => []
  "Power failure did not occur"                 => []
  "Power: failure"                              => []
  "Recovered from power failure"                => [:on_mains]
  "Not recovered from power failure"            => []
  "Recovered from power failure, power failure" => []
  "Power failure cleared"                       => []
  "On line power"                               => [:on_mains]
  "Battery test finished"                       => [:on_mains]
  "Resolved"                                    => [:on_mains]
  "Resolved: power failure"                     => [:on_mains]
  "Power back after card reset"                 => [:restart]
  "Not power back after card reset"             => [:restart]
  "Back with no restart"                        => [:restart]
  "Mains not OK card reset"                     => [:restart]
  "Overload restart required"                   => [:on_battery]
  "Reboot required"                             => [:restart]
  "Card reset required"                         => [:restart]
  "System - up"                                 => [:restart]
  "System: up"                                  => [:restart]
  "System up"                                   => [:restart]
  "Power-on self-test passed"                   => [:restart]
  "Diagnostics failed"                          => [:self_test(:failed)]
  "Diagnostics not OK, battery OK"              => [:self_test(:other("Diagnostics not OK, battery OK"))]
  "Power failure drill"                         => [:self_test(:other("Power failure drill"))]
  "Power failure drill passed"                  => [:self_test(:passed)]
  "Diagnostics failed, battery OK"              => [:self_test(:other("Diagnostics failed, battery OK"))]
  "Self-test passed after power failure"        => [:self_test(:passed)]
  "Power failure during self-test"              => [:self_test(:other("Power failure during self-test"))]
  "Alarm on battery string 2"                   => []
  "Restart required"                            => []
}

test "the words of a site's wording aren't a name, unless one has to be" {
  (wording, line, string) = each(
    ("power failure", "Battery string power failure", none),
    ("power failure", "Bank: (power failure)", none),
    ("power failure", "String power on battery", some("POWER")),
    ("power failure", "String north power failure", "NORTH"),
    ("a loss of all input power", "UPS: A loss of all input power", none),
    ("12V supply lost", "UPS 12V supply lost", none),
    ("no 12V supply", "String no 12V supply", none),
    ("string discharging", "Battery string discharging", none),
    ("bank 2 on bypass", "Bank 2 on bypass", "2"),
    ("lost power on string", "Lost power on string north", "NORTH"),
  )
  expect outcome_of(line, rules: "on battery: {wording}\nstring label: bank")
    == one(:on_battery, string: string)
}

test "a list of names may end where a site's wording begins" {
  expect outcome_of("String A, B input lost", rules: "on battery: input lost")
    == :refused(:several_names)
  expect outcome_of("String A, B card reset", rules: "restart: card reset") == one(:restart)
}

const vocabulary: List<Text> = [
  "no", "not", "failed", "to", "after", "due", "longer", "on", "battery", "mains", "restart",
  "cold", "start", "last", "required", "self-test", "string", "2", "ä", "-",
]

fn phrase_of(picks: [u8]) -> Text { picks.map(pick => samples.pick(vocabulary, pick)).join(" ") }

fn is_restart(line: Str, rules: Str = "") -> Bool { events_of(line, "", rules).first() == :restart }

test "no other wording hides a restart, built in or the site's" (
  picks: List<u8>,
  cuts: [(u8, u8); 3],
) {
  var rules = "restart: card reset"
  for (start, size) in cuts {
    own = picks[min(Int(start) % 8, picks.size)..].first_items(Int(size) % 5)
    longer =
      "{rules}\n{samples.pick(["on battery", "on mains", "self-test"], start)}: {phrase_of(own)}"
    _ = site_file.parse(longer) catch _ { continue }
    rules = longer
  }

  line = phrase_of(picks)
  if is_restart(line) { expect is_restart(line, rules) }
  if is_restart("{line} rebooted") and not is_restart(line) {
    expect is_restart("{line} card reset", rules)
  }
}

test "a site's wordings state events, as whole words and unless they're denied" with scenarios {
  expect_report(
    [
      alert("06:00", "Battery check passed", "String: A"),
      alert("10:00", "east Power Failure !!!", "String: A"),
      alert("10:20", "east Power has returned", "String: A"),
      alert("11:00", "UPS on battery backup", "String: A"),
      alert("11:10", "System: Network service started.", "Location: B2"),
      alert("11:20", "On mains", "String: A"),
      alert("12:00", "No power failure", "String: A"),
      alert("12:30", "Power failures this month", "String: A"),
      alert("13:00", "Alert", "String: A\nEvent: battery-check\nResult: failed"),
    ],
    """
      ups1@example.com, string A
        Self-tests:
          2024-03-12 06:00:00  passed  (mail 1)
          2024-03-12 13:00:00  FAILED  (mail 9)
        Outages:
          2024-03-12 10:00:00 to 2024-03-12 10:20:00  0:20:00  (mails 2 and 3)
        Unpaired notices:
          2024-03-12 11:00:00  on battery, then a restart in mail 5  (mail 4)
          2024-03-12 11:20:00  on mains, with no outage open  (mail 6)
        Total on battery: 0:20:00 in 1 outage

      Mails not used
        mail 7  not a notice: "No power failure"
        mail 8  not a notice: "Power failures this month"

      Read 9 mails, with 7 notices for 1 string. Times are UTC, and durations are h:mm:ss.
      """,
    site: """
      # Our controllers

      on battery: Power Failure
      On Mains :  power has returned
      restart: Network service started
      self-test: Battery check
      on battery: on battery backup
      on battery: power failure
      """,
  )
}

test "only the longer of two wordings counts, unless the shorter is a restart's" with scenarios {
  expect_report(
    [
      alert("10:00", "Power failure detected", "String: A"),
      alert("10:05", "Recovered from power failure", "String: A"),
      alert("11:00", "No input power", "String: A"),
      alert("11:10", "Cleared: No input power", "String: A"),
      alert("12:00", "Power failure", "String: A"),
      alert("12:30", "Power back after restart", "String: A"),
    ],
    """
      ups1@example.com, string A
        Self-tests: none
        Outages:
          2024-03-12 10:00:00 to 2024-03-12 10:05:00  0:05:00  (mails 1 and 2)
          2024-03-12 11:00:00 to 2024-03-12 11:10:00  0:10:00  (mails 3 and 4)
        Unpaired notices:
          2024-03-12 12:00:00  on battery, then a restart in mail 6  (mail 5)
        Total on battery: 0:15:00 in 2 outages

      Read 6 mails, with 6 notices for 1 string. Times are UTC, and durations are h:mm:ss.
      """,
    site: """
      on battery: power failure
      on mains: recovered from power failure
      on battery: no input power
      on mains: power back after restart
      """,
  )
}
