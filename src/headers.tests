// Checks how a mail's sender and date are read.
import extra/mbox
import ./mail
import ./mails { read, usual_from }
import ./notice { Notice, Source }
import ./site { Site }

test "a date without a known zone is in UTC" {
  zone_name = each("", " IST")
  expect read("On mains", headers: "{usual_from}Date: 1 Mar 2024 10:00:00{zone_name}\n").at
    == 1_709_287_200
}

test "a colon in a date's comment isn't a time of day" {
  expect read(
    "On mains",
    headers: "{usual_from}Date: 1 Mar 2024 (GMT+01:00)\n",
  ) fails mail.Problem.no_date
  expect read(
    "On mains",
    headers: "{usual_from}Date: 1 Mar 2024 (Fri) 11:00 +0100 (GMT+01:00)\n",
  ).at == 1_709_287_200
}

test "a colon in a nested comment isn't a time of day" {
  expect read(
    "On mains",
    headers: "{usual_from}Date: 1 Mar 2024 (GMT+01:00 (CET))\n",
  ) fails mail.Problem.no_date
}

test "no comment changes whether a date has a time of day" (depths: List<u8>) {
  var comments = ""
  for depth in depths {
    times = Int(depth) % 3 + 1
    comments.add(" {"(1:00 ".repeat(times)}{" 2:00)".repeat(times)}")
  }

  expect read(
    "On mains",
    headers: "{usual_from}Date: 1 Mar 2024{comments}\n",
  ) fails mail.Problem.no_date
  expect read("On mains", headers: "{usual_from}Date: 1 Mar 2024{comments} 10:00 GMT\n").at
    == 1_709_287_200
}

test "only a restart falls back on the mailbox's sender and date" {
  var message = mbox.Message {
    bytes: copy "Subject: Restart\n\n".bytes,
    sender: "UPS@example.com",
    received_at: Moment.from_seconds(500),
  }

  expect mail.read_notices(1, message, Site {})
    == [Notice { mail: 1, at: 500, source: Source { sender: "ups@example.com" }, event: :restart }]

  message.bytes = concat([usual_from, "Subject: On mains\n\n"])
  expect mail.read_notices(1, message, Site {}) fails mail.Problem.no_date
  expect read("Restart", headers: usual_from) fails mail.Problem.no_date
}
