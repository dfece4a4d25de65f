// Reads a mail's subject, sender and date, from its headers or from the mailbox's "From " line.
import unicode
import zone
import extra/mbox
import extra/mime
import ./notice { Time }

pub fn subject_of(headers: mime.Headers) -> Text { headers.get_text("subject") else "" }

pub fn sender_of(headers: mime.Headers) -> Text? { address_in(try headers.get("from")) }

// Returns the one address in a value such as "East UPS <ups@example.com>".
pub fn address_in(value: [u8]) -> Text? {
  mailboxes = mime.parse_mailboxes_strict(value) catch _ { return none }
  [mailbox] = mailboxes else return none
  if mailbox.address.is_empty() { none } else { unicode.name_key(mailbox.address) }
}

pub fn date_of(headers: mime.Headers) -> Time? {
  written = try headers.get_text("date")

  // The parser takes a day alone for its midnight, which would make up a duration.
  if not has_time_of_day(written) { return none }

  var date = try zone.parse_email_date(written)
  date.offset = date.offset else 0  // RFC 5322 says to take an unknown zone as UTC.
  Time.of((try date.moment()).seconds())
}

// A comment, such as "(GMT+01:00)", doesn't count.
fn has_time_of_day(date: Str) -> Bool {
  var depth = 0
  for byte in date.bytes {
    match byte {
      '(' => depth += 1
      ')' => depth -= 1
      ':' if depth == 0 => return true
      else => {}
    }
  }

  false
}

pub fn envelope_sender(message: mbox.Message) -> Text? {
  if message.sender.has('@') { unicode.name_key(message.sender) } else { none }
}

pub fn delivery_time(message: mbox.Message) -> Time? {
  Time.of((try message.received_at).seconds())
}
