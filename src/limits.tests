// Pins some of the wrong answers that README.md gives as the limits of its rules.
import ./mails { one, outcome_of, read, read_all }
import ./notice { Event }
import ./problem { Problem }

// A mail that's refused in any other way fails the test.
fn events_if_any(subject: Str, line: Str) -> List<Event> {
  (read_all(subject, line) catch :not_a_notice { return [] }).map(notice => notice.event)
}

test events_if_any {
  "On mains", "Hello,\nController restarted"    => [:on_mains]
  "Failed to respond controller restarted", ""  => []
  "Last restart: just now", ""                  => []
  "On battery", "This is for a self-test."      => [:on_battery]
  "Previous self-test ran on battery", ""       => [:on_battery]
  "On battery", "Last restarted in May"         => [:restart]
  "On battery (latest self-test OK)", ""        => [:self_test(:passed)]
  "On battery, overload: cleared", ""           => [:on_mains]
  "Transfer to battery didn't occur", ""        => [:on_battery]
  "Transfer to battery has been aborted", ""    => [:on_battery]
  "Transfer to battery: not completed", ""      => [:on_battery]
  "Transfer to battery power aborted", ""       => [:on_battery]
  "Transfer to battery", "Result: unsuccessful" => [:on_battery]
  "On mains power lost", ""                     => [:on_mains]
  "Switched to battery lost mains", ""          => []
  "On battery", "Result: not applicable"        => []
  "Alarm on battery and charger", ""            => [:on_battery]
  "On battery mode", ""                         => []
  "On battery cleared", ""                      => []
  "*Cleared* on battery", ""                    => [:on_battery]
  "Restarted OK with self-test", ""             => [:restart, :self_test(:passed)]
  "Battery OK, self-test skipped", ""           => [:self_test(:passed)]
  "Mains failure self-test postponed", ""       => [:self_test(:failed)]
  "Self-test E42, UPS OK", ""                   => [:self_test(:passed)]
  "Self-test of string skipped, UPS OK", ""     => [:self_test(:passed)]
}

expect read("Controller restarted, string B has failed").source.string == "B"
expect read("Was on battery and is now on mains") fails Problem.several_events
expect read("On battery", "Site: 4  UPS: East").source.ups is none

test "a site's rules have the limits that README.md gives" {
  for line in ["Power failure alarm disabled", "Power failure cleared"] {
    expect outcome_of(line, rules: "on battery: power failure") == one(:on_battery)
  }

  expect outcome_of("Alert", "Hello,\nPower failure", "on battery: power failure")
    == :refused(:not_a_notice)
  expect outcome_of(
    "Diagnostics failed today, battery OK",
    rules: "self-test: Diagnostics failed today",
  ) == one(:self_test(:passed))
  expect outcome_of("On battery power", rules: "string label: Battery")
    == one(:on_battery, string: "POWER")
  expect outcome_of("On mains", "String: A, Host name: x", "ups label: Name")
    == :refused(:several_names)
  expect outcome_of("UPS East on battery", rules: "same ups: East = 2") == one(:on_battery)
}
