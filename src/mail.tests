import ./mails { cut_short, read, read_all, read_bytes, usual_date, usual_from, usual_headers }

test "a notice with labeled lines" {
  expect read("Alert", "UPS: east  wing\r\nstring : a\r\nEvent: On battery\r\n") == Notice {
    mail: 7,
    at: 1_709_287_200,
    source: Source { sender: "ups@example.com", ups: "EAST WING", string: "A" },
    event: :on_battery,
  }
}

test "an Event line outranks the subject, which outranks the body's first line" {
  expect read("On battery", "Event: on mains").event == :on_mains
  expect read("On battery", "Event: low battery") fails Problem.not_a_notice
  expect read("On battery", "Don't restart it.").event == :on_battery
  expect read("Alert", "\nString: A\nBack on mains.").event == :on_mains
  expect read("Weekly status", "All is well.\nStatus: on mains") fails Problem.not_a_notice
}

const statements: List<Text> = [
  "On battery",
  "On mains",
  "Self-test passed",
  "0x0002",
  "No restart is needed",
  "",
]

test "no other line hides a restart in the subject, the first line or an Event line" (
  picks: List<u8>,
  place: u8,
) {
  // The subject comes first, then the body's first line, and the rest are Event lines.
  var lines = picks.map(pick => statements[Int(pick) % statements.size])
  lines.insert(Int(place) % (lines.size + 1), each("Controller restarted", "System: Coldstart"))
  lines.grow_to(2, "")
  var body = lines[2..].map(line => "Event: {line}")
  body.insert(each(0, body.size), lines[1])
  expect read_all(lines[0], body.join("\n"))[0].event == :restart
}

test "a string is named by its line, or else in passing" {
  expect read("String 1 on battery", "Battery string: 2").source.string == "2"
  expect read("String b on battery", "String B carries the load.").source.string == "B"
  expect read("Alert", "String: A on battery").source.string == "A"
  expect read("On battery", each("", "String:", "String: all")).source.string is none
}

test "a line of filler acts as one that says all" {
  line = "{each("String", "UPS")}: "
  subject = "UPS 2 string B {each("restarted", "on battery")}"
  other_line = each("", "String: A", "UPS: 1")
  expect read(subject, "{line}{each("N/A", "--", "All strings")}\n{other_line}")
    == read(subject, "{line}all\n{other_line}")
}

test "any other value is a name" {
  name = each("NA", "N/A 2", "NONE.", "ALL UNITS", "-1", "Б", "東", "٣", "Ⅱ", "②")
  source = read(each("Restart", "On mains"), "UPS: {name}\nString: {name}").source
  expect source.ups == name and source.string == name
  expect read("On mains", each("String: A, none", "String: A, -")) fails Problem.several_names
}

test "a UPS is named in the same ways, so that several can share a sender" {
  expect read("UPS 2 on battery", "Device: East").source.ups == "EAST"
  expect read("UPS east@host on battery").source.ups == "EAST@HOST"
}

test "a sentence that begins with UPS isn't a name" {
  found = read("Alert", "UPS: No longer on battery power.")
  expect found.event == :on_mains and found.source.ups is none
}

test "a self-test's result may be in the body" {
  expect read("Self-test", "Test result: OK").event == :self_test(:passed)
  expect read("Self-test", "Result: FAIL").event == :self_test(:failed)
  expect read("Self-test report", "The self-test passed.").event == :self_test(:passed)
  for line in ["The self-test found a weak cell.", "The last self-test passed on 3 May."] {
    expect read("Self-test postponed", line).event == :self_test(:other(line))
  }

  expect read("Self-test", "Result: weak cell").event == :self_test(:other("weak cell"))
}

test "encoded subjects and bodies are decoded" {
  headers = "{usual_headers}Content-Transfer-Encoding: base64\n"
  found = read("=?utf-8?Q?On_battery?=", "U3RyaW5nOiBzw7xk\n", headers: headers)
  expect found.event == :on_battery and found.source.string == "SÜD"
}

test "a date without a known zone is in UTC" {
  zone_name = each("", " IST")
  expect read("On mains", headers: "{usual_from}Date: 1 Mar 2024 10:00:00{zone_name}\n").at
    == 1_709_287_200
}

test "a colon in a date's comment isn't a time of day" {
  expect read(
    "On mains",
    headers: "{usual_from}Date: 1 Mar 2024 (GMT+01:00)\n",
  ) fails Problem.no_date
  expect read(
    "On mains",
    headers: "{usual_from}Date: 1 Mar 2024 (Fri) 11:00 +0100 (GMT+01:00)\n",
  ).at == 1_709_287_200
}

test "a colon in a nested comment isn't a time of day" {
  expect read(
    "On mains",
    headers: "{usual_from}Date: 1 Mar 2024 (GMT+01:00 (CET))\n",
  ) fails Problem.no_date
}

test "no comment changes whether a date has a time of day" (depths: List<u8>) {
  var comments = ""
  for depth in depths {
    times = Int(depth) % 3 + 1
    comments.add(" {"(1:00 ".repeat(times)}{" 2:00)".repeat(times)}")
  }

  expect read("On mains", headers: "{usual_from}Date: 1 Mar 2024{comments}\n") fails Problem.no_date
  expect read("On mains", headers: "{usual_from}Date: 1 Mar 2024{comments} 10:00 GMT\n").at
    == 1_709_287_200
}

test "an unclear notice is refused" {
  expect read("Alert", "Event: on battery\nEvent: on mains") fails Problem.several_events
  expect read(
    "On battery",
    each("String: A, B", "String: A\nString: B", "UPS: 1 and 2"),
  ) fails Problem.several_names

  bad_sender = each("", "From: <a@b\n", "From: a@b, c@d\n", "From: <>\n")
  expect read("On mains", headers: "{bad_sender}{usual_date}") fails Problem.no_sender

  bad_date = each("", "Date: soon\n", "Date: 1 Mar 2024\n", "Date: 30 Feb 2024 10:00 +0000\n")
  expect read("On mains", headers: "{usual_from}{bad_date}") fails Problem.no_date
}

test "a reply, a forward or a bounce isn't a notice" {
  prefix = each("Re", "FWD", "Fw", "Undeliverable", "Automatic reply")
  expect read("{prefix}: On battery") fails Problem.secondhand
  expect read(
    "On battery",
    headers: "{usual_headers}Content-Type: multipart/report; boundary=b\n",
  ) fails Problem.secondhand
}

test "a damaged notice is refused" {
  expect read(
    each("On battery", "Alert"),
    "--b\n\nString: 1",
    headers: cut_short,
  ) fails Problem.damaged
  expect read(
    "On mains",
    "U3R*a",
    headers: "{usual_headers}Content-Transfer-Encoding: base64\n",
  ) fails Problem.damaged
}

test "a badly wrapped header isn't damage" {
  expect read(
    "On mains",
    "String: A",
    headers: "X-Location: the east\nwing\n{usual_headers}",
  ).source.string == "A"
}

test "a restart is narrowed only by a name that's certain" {
  expect read("String 2 restarted").source.string == "2"
  expect read("Restart", "String: north").source.string == "NORTH"

  whole = Source { sender: "ups@example.com" }
  expect read("Restart", each("String: A, B", "UPS: 1\nUPS: 2")).source == whole
  expect read(each("String monitor restarted", "String A and B restarted")).source == whole
  expect read("Restart", "--b\n\nUPS: 1", headers: cut_short).source == whole
  expect read("Restart", "--b\n\nString: 1", headers: cut_short).source == whole
}

test "only a restart falls back on the mailbox's sender and date" {
  var message = mbox.Message {
    bytes: copy "Subject: Restart\n\n".bytes,
    sender: "UPS@example.com",
    received_at: Moment.from_seconds(500),
  }

  expect read_notices(1, message, Site {})
    == [Notice { mail: 1, at: 500, source: Source { sender: "ups@example.com" }, event: :restart }]

  message.bytes = concat([usual_from, "Subject: On mains\n\n"])
  expect read_notices(1, message, Site {}) fails Problem.no_date
  expect read("Restart", headers: usual_from) fails Problem.no_date
}

test "a notice may be in HTML alone" {
  page = each(
    "<title>Restart</title><p>On&nbsp;<b>battery</b><br>String: A</p>",
    "<table><tr><th>String:</th>\n<td>A</td></tr><tr><td>Event:<td>On\nbattery</table>",
    "<pre>String: A\nEvent: On battery</pre>",
  )
  found = read("Alert", page, headers: "{usual_headers}Content-Type: text/html\n")
  expect found.event == :on_battery and found.source.string == "A"
}

test "only a label's own cell is joined to it" {
  page = each(
    "<tr><td><p>String:</p><td><p>&nbsp;</p><tr><td>Thank you</table><p>UPS: East",
    "<tr><td><p>String:</p><tr><td>Thank you</table><p>UPS: East",
    "<tr><td><p>String:</p><td></td></table><p>UPS: East",
    "<tr><td>Details:<td><p>UPS: East</p></table>",
    "<tr><td><p>String: none</p><td><p>UPS: East</p><p>Thank you</p></table>",
  )
  found = read("On battery", "<table>{page}", headers: "{usual_headers}Content-Type: text/html\n")
  expect found.source.string is none and found.source.ups == "EAST"
}

test "a name that isn't in its mail's charset is damaged" {
  // These are the strings Ä and Ö, in Latin-1.
  letter: [u8; 1] = [each(0xc4, 0xd6)]
  bytes =
    concat([usual_headers, "Content-Type: text/plain; charset=utf-8\n\nOn mains\nString: ", letter])
  expect read_bytes(bytes) fails Problem.damaged
}

test "a self-test isn't given a result that's about something else" {
  line = each(
    "Self-test unsuccessful, mains OK",
    "Self-test successfully started",
    "Self-test completed without failure",
  )
  expect read(line).event == :self_test(:other(line))
}

test "another line doesn't hide a self-test's failure" {
  expect read("Self-test failed", each("Result:", "Event: self-test")).event == :self_test(:failed)
  expect read("Self-test did not pass", "The last self-test passed on 3 May.").event
    == :self_test(:other("Self-test did not pass"))
}

fn read_versions(subject: Str, plain: Str, html: Str, rules: Str = "") -> List<Notice> {
  body = "--b\nContent-Type: text/plain\n{plain}\n--b\nContent-Type: text/html\n{html}\n--b--\n"
  read_all(subject, body, rules, "{usual_headers}Content-Type: multipart/alternative; boundary=b\n")
}

test "a plain version decides if it has a labeled line, or an event or a name in its first line" {
  plain = each(
    "Hello\nString: A",
    "Hello\nDevice: N/A",
    "Event: on mains",
    "Result:",
    "Test result: OK",
    "On battery",
    "Self-test passed",
    "From string north",
    "UPS 2 reports",
    "UPS-2",
  )
  expect read_versions("On mains", "\n{plain}", "\n<p>Restarted</p><p>String: C</p>")
    == read_all("On mains", plain)
}

test "a site's labels, wordings and filler count in a plain version too" {
  rules = "ups label: Name\nstring label: Bank\non mains: AC normal\nfiller: 0"
  for plain in ["Name: East", "AC normal", "Bank 2", "Bank 0"] {
    expect read_versions("On mains", "\n{plain}", "\nRestarted", rules)[0].event
      == if plain == "Bank 0" { :restart } else { :on_mains }
  }
}

test "only the version that's read can be damaged" {
  damaged = "Content-Transfer-Encoding: base64\n\nU3R*a"
  expect read_versions("On mains", damaged, "\nString: A")[0].source.string == "A"
  expect read_versions("On mains", "\nString: A", damaged)[0].source.string == "A"
  expect read_versions("On mains", "\nHello", damaged) fails Problem.damaged
}
