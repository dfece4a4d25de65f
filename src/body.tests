// Checks how a body is decoded, which of its versions is read, and how it's split into fields.
import server/scenarios
import ./drafts { Case, Draft, Name }
import ./mails { cut_short, outcome_of, read, read_all, read_bytes, source_named, usual_headers }
import ./notice { Notice }
import ./packaging { Packaging }
import ./problem { Problem }
import ./tool { alert, expect_report, html_headers, two_unpaired_strings }

test "encoded subjects and bodies are decoded" {
  headers = "{usual_headers}Content-Transfer-Encoding: base64\n"
  found = read("=?utf-8?Q?On_battery?=", "U3RyaW5nOiBzw7xk\n", headers: headers)
  expect found.event == :on_battery and found.source.string == "SÜD"
}

test "a damaged notice is refused" {
  expect read(
    each("On battery", "Alert"),
    "--b\n\nString: 1",
    headers: cut_short,
  ) fails Problem.damaged
  expect read(
    "On mains",
    "U3R*a",
    headers: "{usual_headers}Content-Transfer-Encoding: base64\n",
  ) fails Problem.damaged
}

test "a badly wrapped header isn't damage" {
  expect read(
    "On mains",
    "String: A",
    headers: "X-Location: the east\nwing\n{usual_headers}",
  ).source.string == "A"
}

test "a name that isn't in its mail's charset is damaged" {
  // These are the strings Ä and Ö, in Latin-1.
  letter: [u8; 1] = [each(0xc4, 0xd6)]
  bytes =
    concat([usual_headers, "Content-Type: text/plain; charset=utf-8\n\nOn mains\nString: ", letter])
  expect read_bytes(bytes) fails Problem.damaged
}

test "a garbled name is never used, and other garbled text is harmless" (draft: Draft) {
  headers = "{usual_headers}Subject: {draft.subject()}\nContent-Type: text/plain; charset=utf-8\n\n"
  not_utf_8: [u8; 1] = [0xe4]
  var body = concat([draft.body(), "\nIt's 20°C here."])
  for char in ["ä", "Ä", "ü", "Ü", "°"] { body = body.replace(char, not_utf_8) }

  found = read_bytes(concat([headers, body]))[0] catch problem {
    expect problem == :damaged and draft.event() != :restart and draft.has_umlaut_in_body()
    return
  }

  expect found.event == draft.event()
  if draft.event() == :restart and draft.has_umlaut_in_body() {
    expect found.source.ups is none or found.source.ups == draft.source().ups
    expect found.source.string is none or found.source.string == draft.source().string
  } else {
    expect found.source == draft.source()
  }
}

fn Draft.has_umlaut_in_body(self) -> Bool {
  unicode.lower(@body()).chars.any(char => char is 'ä' | 'ü')
}

test "a sentence that begins with UPS isn't a name" {
  found = read("Alert", "UPS: No longer on battery power.")
  expect found.event == :on_mains and found.source.ups is none
}

table Label      | text: Str {
  ups            | "UPS"
  device         | "Device"
  string         | "String"
  battery_string | "Battery string"
}

table Joint | text: Str {
  space     | " "
  spaces    | "  "
  tab       | "\t"
  no_break  | "\u{a0}"
  comma     | ","
  semicolon | " ; "
}

// No name stands for filler.
data NameField { label: Label, name: Name?, has_space_before_colon: Bool }

fn NameField.text(self) -> Text {
  "{@label.text}{if @has_space_before_colon { " " } else { "" }}: {@name?.written else "N/A"}"
}

test "names on one line are read as if each had its own" (
  fields: List<NameField>,
  joint: Joint,
  case: Case,
  packaging: Packaging,
) {
  subject = each("On battery", "Self-test failed after restart")
  lines = fields.map(field => case.apply(field.text()))
  expect outcome_of(subject, lines.join(joint.text), packaging: packaging)
    == outcome_of(subject, lines.join("\n"), packaging: packaging)
}

test "only a whole label with its colon begins a new field" {
  for name in [
    "EAST STRING A", "EAST BACKUPS: 2", "APC SMART-UPS: 2", "EAST SUBSTRING: 2", "EAST RACK: 4",
  ] {
    expect read("On battery", "Device: {name}").source == source_named(ups: name)
  }
}

test "a line that states an event stays one sentence, whatever labels it holds" {
  found = read("Alert", each("UPS: No input, String: A restarted", "UPS: Restarted, String: A"))
  expect found.event == :restart and found.source == source_named(string: "A")
}

test "a UPS and its string may be named on one line, or in one row" with scenarios {
  expect_report(
    [
      alert("10:00", "On battery", "UPS: East  String: A"),
      alert("10:10", "Controller restarted", "UPS: East"),
      alert("10:20", "On mains", "UPS: East  String: A"),
      alert(
        "11:00",
        "On battery",
        "<table><tr><td>UPS:</td><td>East</td><td>String:</td><td>A</td></tr></table>",
        html_headers,
      ),
      alert("11:15", "On mains", "Battery string: A, Device: East"),
    ],
    """
      ups1@example.com, UPS EAST, string A
        Self-tests: none
        Outages:
          2024-03-12 11:00:00 to 2024-03-12 11:15:00  0:15:00  (mails 4 and 5)
        Unpaired notices:
          2024-03-12 10:00:00  on battery, then a restart in mail 2  (mail 1)
          2024-03-12 10:20:00  on mains, with no outage open  (mail 3)
        Total on battery: 0:15:00 in 1 outage

      Read 5 mails, with 5 notices for 1 string. Times are UTC, and durations are h:mm:ss.
      """,
  )
}

test "a notice may be in HTML alone" {
  page = each(
    "<title>Restart</title><p>On&nbsp;<b>battery</b><br>String: A</p>",
    "<table><tr><th>String:</th>\n<td>A</td></tr><tr><td>Event:<td>On\nbattery</table>",
    "<pre>String: A\nEvent: On battery</pre>",
  )
  found = read("Alert", page, headers: "{usual_headers}Content-Type: text/html\n")
  expect found.event == :on_battery and found.source.string == "A"
}

test "only a label's own cell is joined to it" {
  page = each(
    "<tr><td><p>String:</p><td><p>&nbsp;</p><tr><td>Thank you</table><p>UPS: East",
    "<tr><td><p>String:</p><tr><td>Thank you</table><p>UPS: East",
    "<tr><td><p>String:</p><td></td></table><p>UPS: East",
    "<tr><td>Details:<td><p>UPS: East</p></table>",
    "<tr><td><p>String: none</p><td><p>UPS: East</p><p>Thank you</p></table>",
  )
  found = read("On battery", "<table>{page}", headers: "{usual_headers}Content-Type: text/html\n")
  expect found.source.string is none and found.source.ups == "EAST"
}

test "an HTML table whose cells hold paragraphs names its string" with scenarios {
  row = "<table><tr><td><p>String:</p></td><td><p>NAME</p></td></tr></table>"
  expect_report(
    [
      alert("10:00", "On battery", row.replace("NAME", "1"), html_headers),
      alert("11:00", "On mains", row.replace("NAME", "2"), html_headers),
    ],
    two_unpaired_strings,
  )
}

fn read_versions(subject: Str, plain: Str, html: Str, rules: Str = "") -> List<Notice> {
  body = "--b\nContent-Type: text/plain\n{plain}\n--b\nContent-Type: text/html\n{html}\n--b--\n"
  read_all(subject, body, rules, "{usual_headers}Content-Type: multipart/alternative; boundary=b\n")
}

test "a plain version decides if it has a labeled line, or an event or a name in its first line" {
  plain = each(
    "Hello\nString: A",
    "Hello\nDevice: N/A",
    "Event: on mains",
    "Result:",
    "Test result: OK",
    "On battery",
    "Self-test passed",
    "From string north",
    "UPS 2 reports",
    "UPS-2",
  )
  expect read_versions("On mains", "\n{plain}", "\n<p>Restarted</p><p>String: C</p>")
    == read_all("On mains", plain)
}

test "a site's labels, wordings and filler count in a plain version too" {
  rules = "ups label: Name\nstring label: Bank\non mains: AC normal\nfiller: 0"
  for plain in ["Name: East", "AC normal", "Bank 2", "Bank 0"] {
    expect read_versions("On mains", "\n{plain}", "\nRestarted", rules)[0].event
      == if plain == "Bank 0" { :restart } else { :on_mains }
  }
}

test "only the version that's read can be damaged" {
  damaged = "Content-Transfer-Encoding: base64\n\nU3R*a"
  expect read_versions("On mains", damaged, "\nString: A")[0].source.string == "A"
  expect read_versions("On mains", "\nString: A", damaged)[0].source.string == "A"
  expect read_versions("On mains", "\nHello", damaged) fails Problem.damaged
}

fn two_versions(time: Str, subject: Str, plain: Str, html: Str) -> Text {
  alert(
    time,
    subject,
    "--b\nContent-Type: text/plain\n\n{plain}\n--b\nContent-Type: text/html\n\n{html}\n--b--",
    "From: ups1@example.com\nMIME-Version: 1.0\nContent-Type: multipart/alternative; boundary=b",
  )
}

test "a restart in HTML breaks an outage, beside an empty plain version" with scenarios {
  expect_report(
    [
      alert("10:00", "String A on battery"),
      two_versions("10:30", "String A on mains", "", "<p>Controller restarted</p>"),
      alert("11:00", "String A on mains"),
    ],
    """
      ups1@example.com, string A
        Self-tests: none
        Outages: none
        Unpaired notices:
          2024-03-12 10:00:00  on battery, then a restart in mail 2  (mail 1)
          2024-03-12 11:00:00  on mains, with no outage open  (mail 3)
        Total on battery: 0:00:00 in 0 outages

      Read 3 mails, with 3 notices for 1 string. Times are UTC, and durations are h:mm:ss.
      """,
  )
}

test "names and results are read from HTML, unless the plain version has any" with scenarios {
  plain = "Please view this mail in HTML"
  expect_report(
    [
      two_versions("06:00", "Self-test", plain, "<p>String: B</p><p>Result: failed</p>"),
      two_versions("10:00", "On battery", plain, "<p>String: A</p>"),
      two_versions("10:30", "On mains", plain, "<p>String: B</p>"),
      two_versions("11:00", "On mains", "String: A", "<p>String: C</p>"),
    ],
    """
      ups1@example.com, string A
        Self-tests: none
        Outages:
          2024-03-12 10:00:00 to 2024-03-12 11:00:00  1:00:00  (mails 2 and 4)
        Unpaired notices: none
        Total on battery: 1:00:00 in 1 outage

      ups1@example.com, string B
        Self-tests:
          2024-03-12 06:00:00  FAILED  (mail 1)
        Outages: none
        Unpaired notices:
          2024-03-12 10:30:00  on mains, with no outage open  (mail 3)
        Total on battery: 0:00:00 in 0 outages

      Read 4 mails, with 4 notices for 2 strings. Times are UTC, and durations are h:mm:ss.
      """,
  )
}

test "encodings, CR LF and an attachment don't change a notice" with scenarios {
  expect_report(
    [
      alert(
        "10:00",
        "=?utf-8?Q?On_battery?=",
        "U3RyaW5nOiBzw7xkCg==",
        "From: ups1@example.com\nContent-Type: text/plain; charset=utf-8\n"
          + "Content-Transfer-Encoding: base64",
      ),
      alert("10:10", "[EXT] AW: On mains"),
      alert("10:15", "Controller restarted (fwd)"),
      alert(
        "10:20",
        "On\n mains",
        "--b\nContent-Type: text/plain; charset=iso-8859-1\n"
          + "Content-Transfer-Encoding: quoted-printable\n\nString: S=DCD\n"
          + "--b\nContent-Disposition: attachment; filename=log.txt\n\nEvent: restart\n--b--",
        "From: ups1@example.com\nMIME-Version: 1.0\nContent-Type: multipart/mixed; boundary=b",
      ),
    ].map(mail => mail.replace("\n", "\r\n")),
    """
      ups1@example.com, string SÜD
        Self-tests: none
        Outages:
          2024-03-12 10:00:00 to 2024-03-12 10:20:00  0:20:00  (mails 1 and 4)
        Unpaired notices: none
        Total on battery: 0:20:00 in 1 outage

      Mails not used
        mail 2  a reply, a forward or a bounce: "[EXT] AW: On mains"
        mail 3  a reply, a forward or a bounce: "Controller restarted (fwd)"

      Read 4 mails, with 2 notices for 1 string. Times are UTC, and durations are h:mm:ss.
      """,
  )
}

test "a space before the colon hides a built-in label in a cell, but not a site's" with scenarios {
  expect_report(
    [
      alert(
        "01:00",
        "Self-test",
        "<title>String Z restarted</title>"
          + "<dl><dt>String:</dt><dd>A</dd><dt>Test result:</dt><dd>OK</dd></dl>",
        html_headers,
      ),
      alert(
        "02:00",
        "Self-test",
        "<table><tr><td>Details:</td><td><p>Battery string: A</p></td></tr>"
          + "<tr><td>Result:</td><td><p>failed</p></td></tr></table>",
        html_headers,
      ),
      alert(
        "03:00",
        "Self-test",
        "<table><tr><td>Details:</td><td><p>Bank : A</p></td></tr>"
          + "<tr><td>Outcome:</td><td><p>Test result: aborted</p></td></tr></table>",
        html_headers,
      ),
      alert(
        "04:00",
        "Self-test",
        "<table><tr><td>Result:</td><td><p>OK</p></td></tr>"
          + "<tr><td>Details:</td><td><p>Device: East</p></td></tr></table>",
        html_headers,
      ),
      alert(
        "05:00",
        "Self-test",
        "<table><tr><td>Result:</td><td><p>OK</p></td></tr>"
          + "<tr><td>Details:</td><td><p>Device : East</p></td></tr></table>",
        html_headers,
      ),
    ],
    """
      ups1@example.com, no string named
        Self-tests:
          2024-03-12 05:00:00  passed  (mail 5)
        Outages: none
        Unpaired notices: none
        Total on battery: 0:00:00 in 0 outages

      ups1@example.com, string A
        Self-tests:
          2024-03-12 01:00:00  passed  (mail 1)
          2024-03-12 02:00:00  FAILED  (mail 2)
          2024-03-12 03:00:00  aborted  (mail 3)
        Outages: none
        Unpaired notices: none
        Total on battery: 0:00:00 in 0 outages

      ups1@example.com, UPS EAST, no string named
        Self-tests:
          2024-03-12 04:00:00  passed  (mail 4)
        Outages: none
        Unpaired notices: none
        Total on battery: 0:00:00 in 0 outages

      Read 5 mails, with 5 notices for 3 strings. Times are UTC, and durations are h:mm:ss.
      """,
    site: "string label: Bank\n",
  )
}
