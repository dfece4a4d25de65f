// Checks that no mail is lost or split where archives were joined.
import server/scenarios { run_command }
import ./samples
import ./tool { alert, expect_report, with_tool }

// Returns what a Mender makes of the input, which it gets in chunks of this size.
fn mended(input: [u8], chunk_size: Int = 1000) -> Text {
  var mender = Mender.new()
  var output = List<u8>()
  var chunks = input.chunks(chunk_size).map(chunk => copy chunk).reversed()
  while mender.next(() => chunks.pop()) is some(chunk) { output.extend(chunk) }
  output.utf8_lossy()
}

const mail = "From a@x Tue Mar 12 10:30:00 2024\nSubject: Hello\n"

test "joints are mended wherever the input's chunks end" {
  input = "{mail}\nBye{mail}\u{feff}{mail}>{mail}\nFrom me {mail}Bye"
  expect mended(input, each(1..=input.size))
    == "{mail}\nBye\n{mail}{mail}>{mail}\nFrom me \n{mail}Bye"
}

test "nothing is changed unless a dated From line is stuck to text, with a header after it" {
  input = each(
    "",
    "{mail}\n{mail}",
    "Sent From a@x\nString: A\n",
    "Sent From - 2 UPSes\nString: A\n",
    "Sent From \nString: A\n",
    "Sent From a@x at 10:30 in 2024\nString: A\n",
    "Sent From a@x on 12 March 2024\nString: A\n",
    "Sent From a@x Tue Mar 12 10:30:00 2024\nBattery string: A\n",
    "Sent From a@x Tue Mar 12 10:30:00 2024\n",
    "Sent From a@x Tue Mar 12 10:30:00 2024",
  )
  expect mended(input, each(1, 1000)) == input
}

// README.md gives this as a limit of the rule.
expect mended("Sent From East on 12 March 2024 10:30\nString: A")
  == "Sent \nFrom East on 12 March 2024 10:30\nString: A"

test "a mail isn't lost when it's joined to an archive with no last line break" with scenarios {
  first = alert("10:00", "On battery", "String: 2\n\nRegards").trim_end()
  with_tool(() => {
    rest = alert("10:30", "Controller restarted") + alert("11:00", "On mains", "String: 2")
    expect run_command("", input: "{first}{rest}") == run_command("", input: "{first}\n\n{rest}")
  })
}

test "a mail isn't lost when it's joined to an archive that ends in a space or a tab"
    with scenarios {
  expect_report(
    [
      alert("10:00", "String A on battery"),
      alert("10:10", "String A self-test passed", "Load 40%\nRegards").trim_end() + " ",
      alert("10:30", "Controller restarted"),
      alert("11:00", "String A on mains", "Regards").trim_end() + "\t",
      alert("12:00", "String A self-test failed"),
      alert("13:00", "Fwd: last week", ">" + alert("10:02", "String A on mains").trim_end()),
    ],
    """
      ups1@example.com, string A
        Self-tests:
          2024-03-12 10:10:00  passed  (mail 2)
          2024-03-12 12:00:00  FAILED  (mail 5)
        Outages: none
        Unpaired notices:
          2024-03-12 10:00:00  on battery, then a restart in mail 3  (mail 1)
          2024-03-12 11:00:00  on mains, with no outage open  (mail 4)
        Total on battery: 0:00:00 in 0 outages

      Mails not used
        mail 6  a reply, a forward or a bounce: "Fwd: last week"

      Read 6 mails, with 5 notices for 1 string. Times are UTC, and durations are h:mm:ss.
      """,
  )
}

test "an archive may end in any way, and the next may begin with a byte-order mark" with scenarios {
  ending = each("", "\n", "\r\n", "\n\u{feff}", "\u{feff}", "\n\nRegards", "\n</html>", "\nFrom me")
  mails = [
    alert("10:00", "On battery", "String: A"),
    alert("10:30", "Self-test passed", "String: A"),
    alert("11:00", "On mains", "String: A"),
  ]

  with_tool(() => {
    expect run_command("", input: mails.map(one => one.trim_end()).join(ending))
      == run_command("", input: mails.join(""))
  })
}

test "a mail that's quoted in another stays part of it" with scenarios {
  inner = alert("10:30", "Controller restarted")
  quoted = each(
    ">{inner}",
    ">>{inner}",
    inner.lines().map(line => "> {line}\n").join(""),
    inner.lines().map(line => "|{line}\n").join(""),
    "(From ups1@example.com at 10:30 in 2024)\nEvent: none",
  )
  with_tool(() => {
    expect run_command("", input: alert("10:00", "Fwd: Restart", quoted)).stdout
      .contains("Read 1 mail,")
  })
}

const line_pieces: List<Text> = [
  "Regards",
  " ",
  "\t",
  "\r",
  ">",
  "From ",
  "From",
  "me",
  "String: B",
  "restarted",
  "ä",
  "\u{a0}",
  "=",
  "10:30 2024",
]

const dated_from_lines: List<Text> = [
  "From ups1@example.com Tue Mar 12 10:30:00 2024",
  "From ups1@example.com  Tue Mar 12 10:30:00 2024\r",
  "From ups1@example.com Tue Mar 12 10:30:00 CET 2024",
  "From ups1@example.com Tue Mar 12 10:30:00 +0100 2024",
  "From ups1@example.com Tue Mar 12 10:30 2024",
  "From ups1@example.com 12-Mar-2024 10:30:00 +0000",
  "From ups1@example.com 2024-03-12T10:30:00Z",
  "\u{feff}From ups1@example.com Tue Mar 12 10:30:00 2024",
  "From - Tue Mar 12 10:30:00 2024",
  "From Tue Mar 12 10:30:00 2024",
]

// One has to take its sender and date from its "From " line, and one holds such a line unquoted.
const next_mails: List<Text> = [
  "From: ups1@example.com\nDate: 12 Mar 2024 10:30 +0000\nSubject: Restarted\n\n",
  "X_Mailer.v2: UPS\nSubject: Restarted\n\n",
  "Content-Length: 41\nSubject: Restarted\n\nFrom a@x Tue Mar 12 10:40:00 2024\nTo: me\n\n",
]

fn expect_joins_cleanly(last_line: Str, from_line: Str, next_mail: Str) {
  first = "{alert("10:00", "String A on battery").trim_end()}\n\n{last_line}"
  second = "{from_line}\n{next_mail}{alert("11:00", "String A on mains")}"
  expect run_command("", input: "{first}{second}") == run_command("", input: "{first}\n{second}")
}

test "archives give the same report with or without a last line break, but after > marks" (
  pieces: List<u8>,
  picks: (u8, u8),
) with scenarios {
  last_line = pieces.map(piece => samples.pick(line_pieces, piece)).join("")
  if last_line.bytes.all(byte => byte == '>') { return }

  with_tool(
    () => expect_joins_cleanly(
      last_line,
      samples.pick(dated_from_lines, picks.0),
      samples.pick(next_mails, picks.1),
    )
  )
}

test "each dated From line begins a mail after other text" with scenarios {
  from_line = each(dated_from_lines)
  with_tool(() => {
    for last_line in ["Load 40%", " ", "> ", "From me", ">From me: restarted"] {
      for next_mail in next_mails { expect_joins_cleanly(last_line, from_line, next_mail) }
    }
  })
}
