// Checks that a reply, a forward or a bounce is told from a notice.
import server/scenarios
import ./mails { read, usual_headers }
import ./problem { Problem }
import ./samples { wordings }
import ./tool { alert, expect_report }

test "a reply, a forward or a bounce isn't a notice" {
  prefix = each("Re", "FWD", "Fw", "Undeliverable", "Automatic reply")
  expect read("{prefix}: On battery") fails Problem.secondhand
  expect read(
    "On battery",
    headers: "{usual_headers}Content-Type: multipart/report; boundary=b\n",
  ) fails Problem.secondhand
}

// How mail programs mark a reply or a forward, where * is the first mail's subject.
const secondhand_forms: List<Text> = [
  "Re: *", "RE : *", "Re[2]: *", "Re(3): *", "Fw: *", "FWD: *", "[Fwd: *]", "* (fwd)", "AW: *",
  "WG: *", "SV: *", "TR : *", "RV: *", "Antw: *", "Undeliverable: *", "Automatic reply: *",
  "Out of Office: *", "Read: *", "Not read: *",
]

test "the tags that gateways and lists add don't tell a notice from a reply" {
  (words, event) = each(wordings)
  for tags in ["", "[EXT] ", "[EXTERNAL]: ", "[ups-alerts][SPAM] ", "***SPAM*** ", "EXTERNAL: "] {
    for form in secondhand_forms {
      expect read(tags + form.replace("*", words)) fails Problem.secondhand
    }

    for lead in [
      "", "UPS: ", "Core: ", "[RE] ", "Alarm (FW 2.1): ", "UPS TR: ", "TR1: ", "Auto: ",
    ] {
      expect read("{tags}{lead}{words}").event == event
    }
  }
}

test "a reply or a forward isn't a notice, though its subject doesn't begin with Re or Fwd"
    with scenarios {
  subject = each("[EXT] Re: On battery", "AW: On battery", "On battery (fwd)")
  expect_report(
    [
      alert("10:00", "On battery", "String: A"),
      alert("10:55", subject, "String: A"),
      alert("11:00", "On mains", "String: A"),
    ],
    """
      ups1@example.com, string A
        Self-tests: none
        Outages:
          2024-03-12 10:00:00 to 2024-03-12 11:00:00  1:00:00  (mails 1 and 3)
        Unpaired notices: none
        Total on battery: 1:00:00 in 1 outage

      Mails not used
        mail 2  a reply, a forward or a bounce: "{subject}"

      Read 3 mails, with 2 notices for 1 string. Times are UTC, and durations are h:mm:ss.
      """,
  )
}
