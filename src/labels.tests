// Checks that a site's labels are read just as the built-in ones are.
import server/scenarios
import ./mails { one, outcome_of }
import ./packaging { Packaging }
import ./samples { subjects }
import ./tool { alert, expect_report }

// Each has the labels for a UPS, a string and an event. Some end in another label.
const label_sets: List<[Text; 3]> = [
  ["Name", "Bank", "Alarm"],
  ["Gerät", "Name of the Gerät", "Last event"],
  ["Main device", "Batt-Unit 2", "СОБЫТИЕ"],
]

const labeled_bodies: List<Text> = [
  "<u>: East\n<s>: A",
  "<u> : East\n<e>: on mains\nString: 2",
  "<u>: East, <s>: A",
  "<s>: A; Device: East  <u>: east",
  "UPS: East/<s>: N/A",
  "<u>: East\nDevice: West",
  "<u>: No longer on battery",
  "<u>: East, <e>: 2",
  "Site: 4  <u>: East",
  "<e>: 0x0002\n<s>: B\nRestarted",
  "<e>: self-test failed\nEvent: on battery",
  "Details: <u>: East",
]

test "a site's label is read as a built-in one is" (packaging: Packaging) {
  set_time_limit(120s)
  [ups, string, event] = each(label_sets)
  rules = unicode.upper("ups label: {ups}\nstring label: {string}\nevent label: {event}")
  for subject in subjects {
    for body in labeled_bodies {
      own = body.replace("<u>", ups).replace("<s>", string).replace("<e>", event)
      built_in = body.replace("<u>", "UPS").replace("<s>", "String").replace("<e>", "Event")
      expect outcome_of(subject, own, rules, packaging)
        == outcome_of(subject, built_in, packaging: packaging)
    }
  }
}

test "only a site's whole label begins a field" {
  expect outcome_of("On battery", "Device: East Hostname: x\nNames: West", "ups label: Name")
    == one(:on_battery, "EAST HOSTNAME: X")
}

const passing_forms: List<Text> = [
  "* 2", "Battery * north", "UPS 1 * B", "(*: B)", "* No. 2", "* no 2", "*-2", "*2", "*_A-1",
  "UPS2/* B", "* A and B", "* 1 - 4", "*s 1 and 2", "*s 1-4", "*", "* N/A", "Sub* 2", "*-level",
  "İ/*-2",
]

test "a one-word string label names a string in passing, as the word string does" {
  (rule, written) =
    each(("Bank", "bank"), ("chaîne", "CHAÎNE"), ("ЛИНИЯ", "Линия"), ("kx", "\u{212a}X"))
  for form in passing_forms {
    for sentence in ["<> on battery", "On mains: <>", "<> restarted", "Self-test: <> passed"] {
      line = sentence.replace("<>", form)
      own = outcome_of(line.replace("*", written), rules: "string label: {rule}")
      expect "{own}".replace(written, "string") == "{outcome_of(line.replace("*", "string"))}"
    }
  }
}

test "no other label names anything in passing" {
  rules = "string label: Battery bank\nups label: Unit\nevent label: Alarm"
  expect outcome_of("Unit 1 alarm 3 battery bank 2 on battery", rules: rules) == one(:on_battery)
}

test "a site's word and the word string may stand together" {
  expect outcome_of(
    each("Battery string 2 on mains", "String battery 2 on mains"),
    rules: "string label: Battery",
  ) == one(:on_mains, string: "2")
}

test "a site's labels and filler keep its strings apart" with scenarios {
  expect_report(
    [
      alert("10:00", "Bank 1 on battery", "Name : east"),
      alert("10:01", "Alert", "Name : west\nBank: 1\nAlarm: on battery"),
      alert("10:02", "On battery", "Name: east, Bank: 2"),
      alert("10:10", "Controller restarted", "Name : west"),
      alert("10:20", "Bank 1 on mains", "Name : east"),
      alert("10:21", "Bank 1 on mains", "Name : west"),
      alert("10:32", "String 2 on mains", "UPS: East"),
      alert("11:00", "Bank 1 on battery", "Name : east"),
      alert("11:10", "Controller restarted", "Name : east\nBank: Not set"),
      alert("11:20", "Bank 1 on mains", "Name : east"),
    ],
    """
      ups1@example.com, UPS EAST, string 1
        Self-tests: none
        Outages:
          2024-03-12 10:00:00 to 2024-03-12 10:20:00  0:20:00  (mails 1 and 5)
        Unpaired notices:
          2024-03-12 11:00:00  on battery, then a restart in mail 9  (mail 8)
          2024-03-12 11:20:00  on mains, with no outage open  (mail 10)
        Total on battery: 0:20:00 in 1 outage

      ups1@example.com, UPS EAST, string 2
        Self-tests: none
        Outages:
          2024-03-12 10:02:00 to 2024-03-12 10:32:00  0:30:00  (mails 3 and 7)
        Unpaired notices: none
        Total on battery: 0:30:00 in 1 outage

      ups1@example.com, UPS WEST, string 1
        Self-tests: none
        Outages: none
        Unpaired notices:
          2024-03-12 10:01:00  on battery, then a restart in mail 4  (mail 2)
          2024-03-12 10:21:00  on mains, with no outage open  (mail 6)
        Total on battery: 0:00:00 in 0 outages

      Read 10 mails, with 10 notices for 3 strings. Times are UTC, and durations are h:mm:ss.
      """,
    site: "ups label: Name\r\nstring label: bank\r\nevent label: Alarm\r\nfiller: not set\r\n",
  )
}
