// Reads mails that have one sender and one date, and these other headers.
fn archive_of(headers: [Str]) -> Archive {
  var archive = Archive.new(Site {})
  for own in headers {
    text = "From: ups@example.com\nDate: 1 Mar 2024 10:00 +0000\n{own}\n\n"
    archive.add(mbox.Message { bytes: text.into_bytes() })
  }

  archive
}

test "a mail that was archived twice is used once" {
  headers = "Message-ID: <1@ups>\nSubject: Self-test passed"
  archive = archive_of([headers, headers])
  expect archive.notices.map(notice => notice.mail) == [1]
  expect archive.unused == [Unused { mail: 2, subject: "Self-test passed", problem: :duplicate }]
  expect not archive.has_faults()
}

test "notices are copies only if they have the same Message-ID and say the same" {
  archive = archive_of([
    "Message-ID: <1@ups>\nSubject: On battery",
    "Message-ID: <1@ups>\nSubject: On mains",
    "Message-ID: <2@ups>\nSubject: On battery",
    "Subject: On mains",
    "Subject: On mains",
  ])
  expect archive.notices.size == 5
}
