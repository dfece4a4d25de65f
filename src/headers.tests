// Checks how a mail's sender and date are read.
import server/scenarios
import ./mail
import ./mails { read, usual_from }
import ./notice { Notice, Source }
import ./problem { Problem }
import ./site { Site }
import ./tool { alert, expect_report }

test "a date without a known zone is in UTC" {
  zone_name = each("", " IST")
  expect read("On mains", headers: "{usual_from}Date: 1 Mar 2024 10:00:00{zone_name}\n").at
    == 1_709_287_200
}

test "a colon in a date's comment isn't a time of day" {
  expect read(
    "On mains",
    headers: "{usual_from}Date: 1 Mar 2024 (GMT+01:00)\n",
  ) fails Problem.no_date
  expect read(
    "On mains",
    headers: "{usual_from}Date: 1 Mar 2024 (Fri) 11:00 +0100 (GMT+01:00)\n",
  ).at == 1_709_287_200
}

test "a colon in a nested comment isn't a time of day" {
  expect read(
    "On mains",
    headers: "{usual_from}Date: 1 Mar 2024 (GMT+01:00 (CET))\n",
  ) fails Problem.no_date
}

test "no comment changes whether a date has a time of day" (depths: List<u8>) {
  var comments = ""
  for depth in depths {
    times = Int(depth) % 3 + 1
    comments.add(" {"(1:00 ".repeat(times)}{" 2:00)".repeat(times)}")
  }

  expect read("On mains", headers: "{usual_from}Date: 1 Mar 2024{comments}\n") fails Problem.no_date
  expect read("On mains", headers: "{usual_from}Date: 1 Mar 2024{comments} 10:00 GMT\n").at
    == 1_709_287_200
}

test "only a restart falls back on the mailbox's sender and date" {
  var message = mbox.Message {
    bytes: copy "Subject: Restart\n\n".bytes,
    sender: "UPS@example.com",
    received_at: Moment.from_seconds(500),
  }

  expect mail.read_notices(1, message, Site {})
    == [Notice { mail: 1, at: 500, source: Source { sender: "ups@example.com" }, event: :restart }]

  message.bytes = concat([usual_from, "Subject: On mains\n\n"])
  expect mail.read_notices(1, message, Site {}) fails Problem.no_date
  expect read("Restart", headers: usual_from) fails Problem.no_date
}

test "notices go by their times in UTC, and within a second by the mailbox's order" with scenarios {
  expect_report(
    [
      alert("06:00:30", "String 10 on mains", zone: "-0500"),
      alert("15:30", "String 10 on battery", zone: "+0530"),
      alert("09:00", "String A on battery"),
      alert("10:00", "String A on mains", zone: "+0100"),
      alert("08:00", "String 2 on mains"),
      alert("08:00", "String 2 on battery"),
      alert("07:00", "Self-test passed"),
    ],
    """
      ups1@example.com, no string named
        Self-tests:
          2024-03-12 07:00:00  passed  (mail 7)
        Outages: none
        Unpaired notices: none
        Total on battery: 0:00:00 in 0 outages

      ups1@example.com, string 2
        Self-tests: none
        Outages: none
        Unpaired notices:
          2024-03-12 08:00:00  on mains, with no outage open  (mail 5)
          2024-03-12 08:00:00  on battery, with no later on-mains notice  (mail 6)
        Total on battery: 0:00:00 in 0 outages

      ups1@example.com, string A
        Self-tests: none
        Outages:
          2024-03-12 09:00:00 to 2024-03-12 09:00:00  0:00:00  (mails 3 and 4)
        Unpaired notices: none
        Total on battery: 0:00:00 in 1 outage

      ups1@example.com, string 10
        Self-tests: none
        Outages:
          2024-03-12 10:00:00 to 2024-03-12 11:00:30  1:00:30  (mails 2 and 1)
        Unpaired notices: none
        Total on battery: 1:00:30 in 1 outage

      Read 7 mails, with 7 notices for 4 strings. Times are UTC, and durations are h:mm:ss.
      """,
  )
}
