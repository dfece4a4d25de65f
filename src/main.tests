// These tests run the real main on a simulated machine.
import server/scenarios { CommandResult, run_command, start_command }
import ./tool { alert, example, expect_report, with_tool }

const example_report: [u8] = embed "../example/alerts.txt"

test "the example, from a file and from standard input" with scenarios {
  with_tool(() => {
    expected = CommandResult { stdout: example_report.utf8_lossy() }
    expect run_command("alerts.mbox") == expected
    expect run_command("", input: example) == expected
    expect run_command("-", input: example) == expected
  })
}

test "an empty mailbox has no strings" with scenarios {
  with_tool(() => {
    expect run_command("") == CommandResult {
      stdout: "Read 0 mails, with 0 notices for 0 strings. Times are UTC, and durations are h:mm:ss.\n",
    }
  })
}

test "an unreadable notice is listed, and the exit code is 1" with scenarios {
  with_tool(() => {
    run = run_command("", input: alert(none, "On battery"))
    expect run.exit_code == 1
    expect run.stdout.starts_with(
      "Mails not used\n  mail 1  has no readable date and time: \"On battery\"\n"
    )
    expect run.stderr == "ups-ledger: some notices couldn't be read, and are under Mails not used\n"
  })
}

test "each other kind of unreadable notice is listed with its reason" with scenarios {
  (input, listed) = each(
    (
      alert("10:00", "Alert", "Event: on battery\nEvent: on mains"),
      "states more than one event: \"Alert\"",
    ),
    (
      alert("10:00", "On mains", "U3R*a", "From: a@x\nContent-Transfer-Encoding: base64"),
      "is damaged or cut short: \"On mains\"",
    ),
    (
      "From MAILER-DAEMON Fri Mar  1 12:00:00 2024\nDate: 1 Mar 2024 10:00 +0000\nSubject: Restart\n\n",
      "has no single sender: \"Restart\"",
    ),
  )
  with_tool(() => {
    run = run_command("", input: input)
    expect run.exit_code == 1 and run.stdout.starts_with("Mails not used\n  mail 1  {listed}\n")
  })
}

test "a command line that can't be read prints no ledger" with scenarios {
  with_tool(() => {
    run = run_command(each("--total alerts.mbox", "alerts.mbox alerts.mbox"))
    expect run.exit_code == 2 and run.stdout == ""
  })
}

test "a mailbox that can't be read prints no ledger" with scenarios {
  with_tool(() => {
    expect run_command("x")
      == CommandResult { exit_code: 2, stderr: "ups-ledger: \"x\": no such file or folder\n" }

    run = run_command("", input: "hello\n")
    expect run.exit_code == 2 and run.stdout == ""
  })
}

test "a mail can't put escapes or lines of its own in the report" with scenarios {
  with_tool(() => {
    input = alert(none, "=?utf-8?Q?a=0Ab=1B?=")
      + alert("10:00", "Self-test", "String: c\u{1b}\nResult: d\u{1b}")
    report = run_command("", input: input).stdout
    expect report.contains("\"a�b�\"")
      and report.contains("string C�")
      and report.contains("\"d�\"")
  })
}

test "a reader that goes away ends the tool with 141" with scenarios {
  with_tool(() => {
    process = start_command("alerts.mbox")
    process.close_output()
    expect process.wait_for_exit(1m) == 141
  })
}

test "a site file that can't be read prints no ledger" with scenarios {
  with_tool(() => {
    expect run_command("--site x alerts.mbox")
      == CommandResult { exit_code: 2, stderr: "ups-ledger: \"x\": no such file or folder\n" }
  })
}

test "a site's wordings state events, as whole words and unless they're denied" with scenarios {
  expect_report(
    [
      alert("06:00", "Battery check passed", "String: A"),
      alert("10:00", "east Power Failure !!!", "String: A"),
      alert("10:20", "east Power has returned", "String: A"),
      alert("11:00", "UPS on battery backup", "String: A"),
      alert("11:10", "System: Network service started.", "Location: B2"),
      alert("11:20", "On mains", "String: A"),
      alert("12:00", "No power failure", "String: A"),
      alert("12:30", "Power failures this month", "String: A"),
      alert("13:00", "Alert", "String: A\nEvent: battery-check\nResult: failed"),
    ],
    """
      ups1@example.com, string A
        Self-tests:
          2024-03-12 06:00:00  passed  (mail 1)
          2024-03-12 13:00:00  FAILED  (mail 9)
        Outages:
          2024-03-12 10:00:00 to 2024-03-12 10:20:00  0:20:00  (mails 2 and 3)
        Unpaired notices:
          2024-03-12 11:00:00  on battery, then a restart in mail 5  (mail 4)
          2024-03-12 11:20:00  on mains, with no outage open  (mail 6)
        Total on battery: 0:20:00 in 1 outage

      Mails not used
        mail 7  not a notice: "No power failure"
        mail 8  not a notice: "Power failures this month"

      Read 9 mails, with 7 notices for 1 string. Times are UTC, and durations are h:mm:ss.
      """,
    site: """
      # Our controllers

      on battery: Power Failure
      On Mains :  power has returned
      restart: Network service started
      self-test: Battery check
      on battery: on battery backup
      on battery: power failure
      """,
  )
}

test "only the longer of two wordings counts, unless the shorter is a restart's" with scenarios {
  expect_report(
    [
      alert("10:00", "Power failure detected", "String: A"),
      alert("10:05", "Recovered from power failure", "String: A"),
      alert("11:00", "No input power", "String: A"),
      alert("11:10", "Cleared: No input power", "String: A"),
      alert("12:00", "Power failure", "String: A"),
      alert("12:30", "Power back after restart", "String: A"),
    ],
    """
      ups1@example.com, string A
        Self-tests: none
        Outages:
          2024-03-12 10:00:00 to 2024-03-12 10:05:00  0:05:00  (mails 1 and 2)
          2024-03-12 11:00:00 to 2024-03-12 11:10:00  0:10:00  (mails 3 and 4)
        Unpaired notices:
          2024-03-12 12:00:00  on battery, then a restart in mail 6  (mail 5)
        Total on battery: 0:15:00 in 2 outages

      Read 6 mails, with 6 notices for 1 string. Times are UTC, and durations are h:mm:ss.
      """,
    site: """
      on battery: power failure
      on mains: recovered from power failure
      on battery: no input power
      on mains: power back after restart
      """,
  )
}

test "--repeat takes only a whole number from 1 to 1440" with scenarios {
  value = each("0", "1441", "-5", "1.5", "10m", "1e1", "0x10", "ten", "", "99999999999999999999")
  with_tool(() => {
    run = run_command("alerts.mbox --repeat={value}")
    expect run.exit_code == 2 and run.stdout == "" and run.stderr.contains("repeat")
  })
}
