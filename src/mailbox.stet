// Finds the mails that ran together when archives were joined.
import extra/mbox

const byte_order_mark = "\u{feff}"

// If an archive has no last line break, or the next has a byte-order mark, `cat` leaves a separator
// in the middle of a line. The mbox reader then returns both mails as one.
pub fn separated(message: mbox.Message) -> List<mbox.Message> {
  bytes = message.bytes
  var mails = List<mbox.Message>()
  var current = mbox.Message { bytes: [], sender: message.sender, received_at: message.received_at }
  var mail_start = 0, line_start = 0
  for line in bytes.split('\n') {
    next_line = line_start + line.size + 1
    if next_line < bytes.size
        and separator_in(line) is some((at, next))
        and starts_with_header(bytes[next_line..]) {
      own = bytes[mail_start..line_start + at]
      current.bytes = copy (own.strip_suffix(byte_order_mark) else own)
      mails.push(replace(edit current, next))
      mail_start = next_line
    }

    line_start = next_line
  }

  current.bytes = copy bytes[mail_start..]
  mails.push(current)
  mails
}

// Returns where a separator begins inside the line, and an empty mail with its sender and date. One
// that follows a space or only > marks is a quotation.
fn separator_in(line: [u8]) -> (Size, mbox.Message)? {
  at = try line.find_last_bytes("From ")
  before = line[..at]
  if before.all(byte => byte == '>') or before.last()?.is_space() == true { return none }

  [mail] = (mbox.parse(concat([line[at..], "\n"])) catch _ { return none }) else return none
  if mail.received_at is none { none } else { (at, mail) }
}

const header_name = ascii_set_where(byte => byte.is_letter() or byte.is_digit() or byte == '-')

fn starts_with_header(bytes: [u8]) -> Bool {
  end = bytes.skip(0, header_name)
  end > 0 and bytes.get(end) == ':'
}
