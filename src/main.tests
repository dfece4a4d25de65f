// These tests run the real main on a simulated machine.
import server/scenarios { CommandResult, run_command, start_command }

const example: [u8] = embed "../example/alerts.mbox"
const example_report: [u8] = embed "../example/alerts.txt"

fn with_tool(scene: fn()) {
  scenarios.run(main, autostart: false, files: [("alerts.mbox", example.utf8_lossy())], scene)
}

fn mail(headers: Str, body: Str = "") -> Text {
  "From ups@example.com Fri Mar  1 12:00:00 2024\nFrom: ups@example.com\n{headers}\n\n{body}\n\n"
}

test "the example, from a file and from standard input" with scenarios {
  with_tool(() => {
    expected = CommandResult { stdout: example_report.utf8_lossy() }
    expect run_command("alerts.mbox") == expected
    expect run_command("", input: example) == expected
    expect run_command("-", input: example) == expected
  })
}

test "an empty mailbox has no strings" with scenarios {
  with_tool(() => {
    expect run_command("") == CommandResult {
      stdout: "Read 0 mails, with 0 notices for 0 strings. Times are UTC, and durations are h:mm:ss.\n",
    }
  })
}

test "an unreadable notice is listed, and the exit code is 1" with scenarios {
  with_tool(() => {
    run = run_command("", input: mail("Subject: On battery"))
    expect run.exit_code == 1
    expect run.stdout.starts_with(
      "Mails not used\n  mail 1  has no readable date and time: \"On battery\"\n"
    )
    expect run.stderr == "ups-ledger: some notices couldn't be read, and are under Mails not used\n"
  })
}

test "a mailbox that can't be read prints no ledger" with scenarios {
  with_tool(() => {
    expect run_command("x")
      == CommandResult { exit_code: 2, stderr: "ups-ledger: \"x\": no such file or folder\n" }

    run = run_command("", input: "hello\n")
    expect run.exit_code == 2 and run.stdout == ""
  })
}

test "a mail can't put escapes or lines of its own in the report" with scenarios {
  with_tool(() => {
    input = mail("Subject: =?utf-8?Q?a=0Ab=1B?=")
      + mail("Date: 1 Mar 2024 10:00 +0000\nSubject: Self-test", "String: c\u{1b}\nResult: d\u{1b}")
    report = run_command("", input: input).stdout
    expect report.contains("\"a�b�\"")
      and report.contains("string C�")
      and report.contains("\"d�\"")
  })
}

test "a reader that goes away ends the tool with 141" with scenarios {
  with_tool(() => {
    process = start_command("alerts.mbox")
    process.close_output()
    expect process.wait_for_exit(1m) == 141
  })
}
