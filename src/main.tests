// Checks the command line, the input and output, and the exit codes.
import server/scenarios { CommandResult, run_command, start_command }
import ./tool { alert, example, with_tool }

const example_report: [u8] = embed "../example/alerts.txt"

test "the example, from a file and from standard input" with scenarios {
  with_tool(() => {
    expected = CommandResult { stdout: example_report.utf8_lossy() }
    expect run_command("alerts.mbox") == expected
    expect run_command("", input: example) == expected
    expect run_command("-", input: example) == expected
  })
}

test "an empty mailbox has no strings" with scenarios {
  with_tool(() => {
    expect run_command("") == CommandResult {
      stdout: "Read 0 mails, with 0 notices for 0 strings. Times are UTC, and durations are h:mm:ss.\n",
    }
  })
}

test "an unreadable notice is listed, and the exit code is 1" with scenarios {
  with_tool(() => {
    run = run_command("", input: alert(none, "On battery"))
    expect run.exit_code == 1
    expect run.stdout.starts_with(
      "Mails not used\n  mail 1  has no readable date and time: \"On battery\"\n"
    )
    expect run.stderr == "ups-ledger: some notices couldn't be read, and are under Mails not used\n"
  })
}

test "each other kind of unreadable notice is listed with its reason" with scenarios {
  (input, listed) = each(
    (
      alert("10:00", "Alert", "Event: on battery\nEvent: on mains"),
      "states more than one event: \"Alert\"",
    ),
    (
      alert("10:00", "On mains", "U3R*a", "From: a@x\nContent-Transfer-Encoding: base64"),
      "is damaged or cut short: \"On mains\"",
    ),
    (
      "From MAILER-DAEMON Fri Mar  1 12:00:00 2024\nDate: 1 Mar 2024 10:00 +0000\nSubject: Restart\n\n",
      "has no single sender: \"Restart\"",
    ),
  )
  with_tool(() => {
    run = run_command("", input: input)
    expect run.exit_code == 1 and run.stdout.starts_with("Mails not used\n  mail 1  {listed}\n")
  })
}

test "a command line that can't be read prints no ledger" with scenarios {
  with_tool(() => {
    run = run_command(each("--total alerts.mbox", "alerts.mbox alerts.mbox"))
    expect run.exit_code == 2 and run.stdout == ""
  })
}

test "a mailbox that can't be read prints no ledger" with scenarios {
  with_tool(() => {
    expect run_command("x")
      == CommandResult { exit_code: 2, stderr: "ups-ledger: \"x\": no such file or folder\n" }

    run = run_command("", input: "hello\n")
    expect run.exit_code == 2 and run.stdout == ""
  })
}

test "a mail can't put escapes or lines of its own in the report" with scenarios {
  with_tool(() => {
    input = alert(none, "=?utf-8?Q?a=0Ab=1B?=")
      + alert("10:00", "Self-test", "String: c\u{1b}\nResult: d\u{1b}")
    report = run_command("", input: input).stdout
    expect report.contains("\"a�b�\"")
      and report.contains("string C�")
      and report.contains("\"d�\"")
  })
}

test "a reader that goes away ends the tool with 141" with scenarios {
  with_tool(() => {
    process = start_command("alerts.mbox")
    process.close_output()
    expect process.wait_for_exit(1m) == 141
  })
}

test "a site file that can't be read prints no ledger" with scenarios {
  with_tool(() => {
    expect run_command("--site x alerts.mbox")
      == CommandResult { exit_code: 2, stderr: "ups-ledger: \"x\": no such file or folder\n" }
  })
}

test "--repeat takes only a whole number from 1 to 1440" with scenarios {
  value = each("0", "1441", "-5", "1.5", "10m", "1e1", "0x10", "ten", "", "99999999999999999999")
  with_tool(() => {
    run = run_command("alerts.mbox --repeat={value}")
    expect run.exit_code == 2 and run.stdout == "" and run.stderr.contains("repeat")
  })
}
