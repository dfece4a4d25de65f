// Builds one mail, and reads its notices.
import extra/mbox
import ./mail
import ./notice { Event, Notice, Source, TestResult }
import ./packaging { Packaging }
import ./problem { Problem }
import ./site_file

pub const usual_from = "From: East UPS <UPS@Example.com>\n"
pub const usual_date = "Date: Fri, 1 Mar 2024 11:00:00 +0100\n"
pub const usual_headers = "{usual_from}{usual_date}"

// The source of a mail that has the usual headers.
pub fn source_named(ups: Text? = none, string: Text? = none) -> Source {
  Source { sender: "ups@example.com", ups, string }
}

// The notice of a mail that has the usual headers.
pub fn notice_of(event: Event, source: Source) -> Notice {
  Notice { mail: 7, at: 1_709_287_200, source, event }
}

// `rules` is a site file.
pub fn read_bytes(bytes: [u8], rules: Str = "") -> List<Notice> {
  site = site_file.parse(rules) catch _ { panic("the rules are good") }
  mail.read_notices(7, mbox.Message { bytes }, site)
}

// Without a `packaging`, the subject and the body go into the mail just as they are.
pub fn read_all(
  subject: Str,
  body: Str = "",
  rules: Str = "",
  headers: Str = usual_headers,
  packaging: Packaging? = none,
) -> List<Notice> {
  bytes = match packaging {
    some(own) => own.mail(headers, subject, body.split('\n').map(line => copy line))
    none => concat([headers, "Subject: {subject}\n\n", body])
  }

  read_bytes(bytes, rules)
}

pub fn read(subject: Str, body: Str = "", rules: Str = "", headers: Str = usual_headers) -> Notice {
  [only] = read_all(subject, body, rules, headers) else panic("the mail gives one notice")
  only
}

// A mail's notices, or why it has none, so that any two mails can be compared.
pub type Outcome = notices(List<Notice>) | refused(Problem)

pub fn outcome_of(
  subject: Str,
  body: Str = "",
  rules: Str = "",
  packaging: Packaging? = none,
) -> Outcome {
  :notices(read_all(subject, body, rules, packaging: packaging) catch problem {
    return :refused(problem)
  })
}

pub fn one(event: Event, ups: Text? = none, string: Text? = none) -> Outcome {
  :notices([notice_of(event, source_named(ups, string))])
}

// A mail that's refused has no events.
pub fn events_of(subject: Str, body: Str = "", rules: Str = "") -> List<Event> {
  :notices(notices) = outcome_of(subject, body, rules) else return []
  notices.map(notice => notice.event)
}

// Returns none if the mail shows no self-test.
pub fn result_in(subject: Str, body: Str = "", rules: Str = "") -> TestResult? {
  some(:self_test(result)) = events_of(subject, body, rules).last() else return none
  result
}

// Returns a subject and a body for each place where a mail may state its event.
pub fn in_each_place(line: Str) -> List<(Text, Text)> {
  [(line, ""), ("Alert", "Event: {line}"), ("Alert", line)]
}

// A multipart mail with these headers is cut short unless its body ends in "--b--".
pub const cut_short = "{usual_headers}Content-Type: multipart/mixed; boundary=b\n"
