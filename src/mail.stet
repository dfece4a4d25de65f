// Reads a notice out of one mail.
import unicode
import zone
import extra/mbox
import extra/mime
import ./html_text
import ./notice { Event, MailNumber, Notice, Source, TestResult, Time }
import ./wording

// Why a mail isn't used. `is_fault` means that the ledger may be missing something.
pub table Problem | message: Str                        | is_fault: Bool {
  not_a_notice    | "not a notice"                      | false
  secondhand      | "a reply, a forward or a bounce"    | false
  duplicate       | "a copy of an earlier notice"       | false
  no_known_string | "a restart of no known string"      | false
  damaged         | "is damaged or cut short"           | true
  several_events  | "states more than one event"        | true
  several_names   | "names more than one UPS or string" | true
  no_sender       | "has no single sender"              | true
  no_date         | "has no readable date and time"     | true
}

// The values of a body's "Label: value" lines, and the first line that isn't one of those.
type Body {
  events: List<Text> = [],
  results: List<Text> = [],
  ups_names: List<Text> = [],
  string_names: List<Text> = [],
  first_line: Text? = none,
}

// What a mail calls its UPS, or its string.
type Names { labeled: List<Text>, in_passing: List<wording.Mention> }

pub fn read_notice(number: MailNumber, message: mbox.Message) -> Notice {
  claim if succeeds { result.mail == number }

  (mail, flaws) = mime.parse(message.bytes, mime.Limits {})
  if is_secondhand(mail.headers) { fail Problem.secondhand }

  parts = mail.body_parts("text/plain")
  body = Body.of(parts.map(part => text_of(part)).join("\n"))
  subject = subject_of(mail.headers)

  // Controllers often wrap a header line badly, which loses nothing.
  is_damaged = flaws.any(flaw => flaw is not :stray_line) or parts.any(part => not is_intact(part))
  event = event_of(subject, body) catch problem {
    fail if is_damaged { Problem.damaged } else { problem }
  }

  sentences = body.events + [subject, body.first_line else ""]
  ups = Names {
    labeled: body.ups_names,
    in_passing: sentences.flat_map(line => wording.upses_in(line)),
  }

  // Other news in a restart's mail, such as "String B has failed", doesn't say what restarted.
  naming = sentences.filter(line => event != :restart or wording.events_in(line).has(:restart))
  string = Names {
    labeled: body.string_names,
    in_passing: naming.flat_map(line => wording.strings_in(line)),
  }

  // Refusing a restart could count a false outage. So a doubtful name is left out, which makes the
  // restart affect more strings, and the mailbox's own record stands in for a missing header.
  if event is :restart {
    source = Source {
      sender: sender_of(mail.headers) else (envelope_sender(message) else fail Problem.no_sender),
      ups: if is_damaged { none } else { ups.certain() },
      string: if is_damaged { none } else { string.certain() },
    }

    at = date_of(mail.headers) else (delivery_time(message) else fail Problem.no_date)
    return Notice { mail: number, at, source, event }
  }

  if is_damaged { fail Problem.damaged }

  source = Source {
    sender: sender_of(mail.headers) else fail Problem.no_sender,
    ups: ups.only(),
    string: string.only(),
  }

  Notice { mail: number, at: date_of(mail.headers) else fail Problem.no_date, source, event }
}

pub fn subject_of(headers: mime.Headers) -> Text { headers.get_text("subject") else "" }

// What mail programs put before the colon of a reply, a forward, a bounce or a receipt.
const secondhand_prefixes: List<Text> = [
  "re", "aw", "sv", "antw", "fw", "fwd", "wg", "tr", "rv", "undeliverable", "automatic reply",
  "out of office", "read", "not read",
]

const reply_counts = ascii_set("[]()0123456789 ")

// Such a mail repeats a notice's words under another date, and often another sender.
fn is_secondhand(headers: mime.Headers) -> Bool {
  subject = subject_of(headers).lower_ascii()
  (prefix, rest) = without_tags(subject).cut(':')
  has_count = prefix.ends_with("]") or prefix.ends_with(")")  // As in "Re[2]"
  word = if has_count { prefix.trim_chars(reply_counts) } else { prefix.trim_prefix("[").trim() }
  (rest is not none and secondhand_prefixes.has(word))
    or subject.trim().ends_with("(fwd)")
    or headers.content_type() == "multipart/report"
}

const after_tags = ascii_set(": \t")

// Skips what gateways and lists put before a subject, such as "[ext]" or "***spam***".
fn without_tags(subject: Str) -> Str {
  var rest = subject.trim()
  loop {
    untagged = if rest.starts_with("[") and not rest.starts_with("[fwd:") {
      rest.cut(']').1
    } else if rest.strip_prefix("***") is some(tagged) {
      tagged.cut_text("***").1
    } else {
      rest.strip_prefix("external:")
    }

    rest = (untagged else return rest).trim_chars(after_tags)
  }
}

fn text_of(part: mime.Part) -> Text {
  text = part.text_lossy()
  if part.headers.content_type() == "text/html" { html_text.of(text) } else { text }
}

fn is_intact(part: mime.Part) -> Bool {
  _ = part.decoded_body_strict() catch _ { return false }
  true
}

fn Body.of(text: Str) -> Body {
  var body = Body {}
  for line in text.lines() {
    if not unicode.trim(line).is_empty() and not body.add_field(line) and body.first_line is none {
      body.first_line = unicode.trim(line)
    }
  }

  body
}

// Returns false if the line isn't a field that notices have.
fn Body.add_field(edit self, line: Str) -> Bool {
  (label, some(rest)) = line.cut(':') else return false
  value = unicode.trim(rest)
  match unicode.trim(label).lower_ascii() {
    "event" => @events.push(value)
    "result" | "test result" => @results.push(value)
    "ups" | "device" if not wording.is_sentence(value) => @ups_names.push(value)
    "string" | "battery string" if not wording.is_sentence(value) => @string_names.push(value)
    else => return false
  }

  true
}

// A restart in the subject decides, since missing one could count a false outage. Otherwise Event
// lines do if there are any, or else the subject, or else the body's first line. The rest of the
// body isn't searched, since footers and status dumps mention events too.
fn event_of(subject: Str, body: Body) -> Event {
  in_subject = wording.events_in(subject)
  if in_subject.has(:restart) { return :restart }

  lines: List<Text> = if not body.events.is_empty() {
    body.events
  } else if not in_subject.is_empty() {
    [subject]
  } else {
    [body.first_line else ""]
  }

  events = lines.flat_map(line => wording.events_in(line))
  if events.has(:restart) { return :restart }

  event = events.first() else fail Problem.not_a_notice
  if events.any(other => other != event) { fail Problem.several_events }
  if event is not :self_test(_) { return event }

  :self_test(result_of(lines, subject, body))
}

// `lines` are the ones that stated the event. If they only name the test, as "Self-test report"
// does, the body's first line or the subject gives the result. A Result line outranks them all, but
// mustn't hide one that says that the test didn't pass.
fn result_of(lines: [Text], subject: Str, body: Body) -> TestResult {
  opening = about_tests([body.first_line else ""])
  candidates = about_tests(lines) + opening + about_tests([subject])
  telling = candidates.first_where(line => wording.tells_a_result(line))
  written = body.results.filter(result => not result.is_empty()).join("; ")
  if written == "" {
    return wording.test_result(telling else (opening.first() else candidates[0]))
  }

  result = wording.test_result(written)
  line = telling else return result
  stated = wording.test_result(line)
  if stated == :passed or stated == result { result } else { :other("{line}; {written}") }
}

fn about_tests(lines: [Text]) -> List<Text> {
  lines.filter(line => wording.events_in(line) is [:self_test(_)])
}

// Returns the one name that's given, in capitals, or none if none is.
fn Names.only(self) -> Text? {
  given = @labeled.filter(value => not wording.is_filler(value))
  written = if @labeled.is_empty() { @in_passing.map(mention => mention.name) } else { given }
  if written.any(name => wording.is_garbled(name)) { fail Problem.damaged }

  names = written.flat_map(list => names_in(list)).filter(name => name is not "" | "ALL")
  name = try names.first()
  if names.any(other => other != name) { fail Problem.several_names }

  name
}

// Like `only`, but returns none where that fails, if any name line is filler, or if a name in
// passing isn't certain.
fn Names.certain(self) -> Text? {
  if @labeled.any(value => wording.is_filler(value)) { return none }
  if @labeled.is_empty() and not @in_passing.all(mention => mention.is_certain) { return none }

  @only() catch :several_names | :damaged { none }
}

fn names_in(list: Str) -> List<Text> {
  list.lower_ascii().replace(" and ", ",").replace("&", ",").split(',').map(name => canonical(name))
}

fn canonical(name: Str) -> Text {
  unicode.upper(unicode.name_key(name.words().list().join(" ")))
}

fn sender_of(headers: mime.Headers) -> Text? {
  mailboxes = mime.parse_mailboxes_strict(try headers.get("from")) catch _ { return none }
  [mailbox] = mailboxes else return none
  if mailbox.address.is_empty() { none } else { unicode.name_key(mailbox.address) }
}

fn date_of(headers: mime.Headers) -> Time? {
  written = try headers.get_text("date")

  // The parser takes a day alone for its midnight, which would make up a duration.
  if not has_time_of_day(written) { return none }

  var date = try zone.parse_email_date(written)
  date.offset = date.offset else 0  // RFC 5322 says to take an unknown zone as UTC.
  Time.of((try date.moment()).seconds())
}

// A comment, such as "(GMT+01:00)", doesn't count.
fn has_time_of_day(date: Str) -> Bool {
  var depth = 0
  for byte in date.bytes {
    match byte {
      '(' => depth += 1
      ')' => depth -= 1
      ':' if depth == 0 => return true
      else => {}
    }
  }

  false
}

fn envelope_sender(message: mbox.Message) -> Text? {
  if message.sender.has('@') { unicode.name_key(message.sender) } else { none }
}

fn delivery_time(message: mbox.Message) -> Time? { Time.of((try message.received_at).seconds()) }
