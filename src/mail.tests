import ./mails { read, usual_date, usual_from }

test "a notice with labeled lines" {
  expect read("Alert", "UPS: east  wing\r\nstring : a\r\nEvent: On battery\r\n") == Notice {
    mail: 7,
    at: 1_709_287_200,
    source: Source { sender: "ups@example.com", ups: "EAST WING", string: "A" },
    event: :on_battery,
  }
}

test "an Event line outranks the subject, which outranks the body's first line" {
  expect read("On battery", "Event: on mains").event == :on_mains
  expect read("On battery", "Event: low battery") fails Problem.not_a_notice
  expect read("On battery", "Don't restart it.").event == :on_battery
  expect read("Alert", "\nString: A\nBack on mains.").event == :on_mains
  expect read("Weekly status", "All is well.\nStatus: on mains") fails Problem.not_a_notice
}

test "a string is named by its line, or else in passing" {
  expect read("String 1 on battery", "Battery string: 2").source.string == "2"
  expect read("String b on battery", "String B carries the load.").source.string == "B"
  expect read("Alert", "String: A on battery").source.string == "A"
  expect read("On battery", each("", "String:", "String: all")).source.string is none
}

test "a line of filler acts as one that says all" {
  line = "{each("String", "UPS")}: "
  subject = "UPS 2 string B {each("restarted", "on battery")}"
  other_line = each("", "String: A", "UPS: 1")
  expect read(subject, "{line}{each("N/A", "--", "All strings")}\n{other_line}")
    == read(subject, "{line}all\n{other_line}")
}

test "any other value is a name" {
  name = each("NA", "N/A 2", "NONE.", "ALL UNITS", "-1", "Б", "東", "٣", "Ⅱ", "②")
  source = read(each("Restart", "On mains"), "UPS: {name}\nString: {name}").source
  expect source.ups == name and source.string == name
  expect read("On mains", each("String: A, none", "String: A, -")) fails Problem.several_names
}

test "a UPS is named in the same ways, so that several can share a sender" {
  expect read("UPS 2 on battery", "Device: East").source.ups == "EAST"
  expect read("UPS east@host on battery").source.ups == "EAST@HOST"
}

test "an unclear notice is refused" {
  expect read("Alert", "Event: on battery\nEvent: on mains") fails Problem.several_events
  expect read(
    "On battery",
    each("String: A, B", "String: A\nString: B", "UPS: 1 and 2"),
  ) fails Problem.several_names

  bad_sender = each("", "From: <a@b\n", "From: a@b, c@d\n", "From: <>\n")
  expect read("On mains", headers: "{bad_sender}{usual_date}") fails Problem.no_sender

  bad_date = each("", "Date: soon\n", "Date: 1 Mar 2024\n", "Date: 30 Feb 2024 10:00 +0000\n")
  expect read("On mains", headers: "{usual_from}{bad_date}") fails Problem.no_date
}
