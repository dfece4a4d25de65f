// Writes mailboxes, and runs the real main on them on a simulated machine.
import server/scenarios { CommandResult, run_command, write_file }
import ./main

pub const example: [u8] = embed "../example/alerts.mbox"

pub fn with_tool(scene: fn()) {
  scenarios.run(main.main, autostart: false, files: [("alerts.mbox", example.utf8_lossy())], scene)
}

// A mail from March 2024, with no Date header if it has no time. Its "From " line always says 10:30
// on the 12th, which only a restart with no date may use.
pub fn alert(
  time: Str?,
  subject: Str,
  body: Str = "",
  headers: Str = "From: ups1@example.com",
  day: Int = 12,
  zone: Str = "+0000",
) -> Text {
  date = time.map(clock => "Date: {day} Mar 2024 {clock} {zone}\n") else ""
  "From ups1@example.com Tue Mar 12 10:30:00 2024\n{headers}\n{date}Subject: {subject}\n\n{body}\n\n"
}

// The tool has to print just this report, from a file and from standard input. Without a `site`, it
// has to do so both with no site file and with an empty one.
pub fn expect_report(
  mails: [Text],
  report: Str,
  site: Str? = none,
  repeat: Int? = none,
  has_faults: Bool = false,
) {
  var expected = CommandResult { stdout: "{report}\n" }
  if has_faults {
    expected.exit_code = 1
    expected.stderr = "ups-ledger: some notices couldn't be read, and are under Mails not used\n"
  }

  repeat_option = repeat.map(minutes => "--repeat {minutes} ") else ""
  var all_options: List<Text> = ["{repeat_option}--site site.txt "]
  if site is none { all_options.push(repeat_option) }
  with_tool(() => {
    write_file("site.txt", site else "# Nothing yet\n")
    write_file("alerts.mbox", mails.join(""))
    for options in all_options {
      expect run_command("{options}alerts.mbox") == expected
      expect run_command(options, input: mails.join("")) == expected
    }
  })
}

pub const html_headers = "From: ups1@example.com\nContent-Type: text/html"

// The report if string 1 goes on battery at 10:00, and string 2 on mains at 11:00.
pub const two_unpaired_strings = """
  ups1@example.com, string 1
    Self-tests: none
    Outages: none
    Unpaired notices:
      2024-03-12 10:00:00  on battery, with no later on-mains notice  (mail 1)
    Total on battery: 0:00:00 in 0 outages

  ups1@example.com, string 2
    Self-tests: none
    Outages: none
    Unpaired notices:
      2024-03-12 11:00:00  on mains, with no outage open  (mail 2)
    Total on battery: 0:00:00 in 0 outages

  Read 2 mails, with 2 notices for 2 strings. Times are UTC, and durations are h:mm:ss.
  """
