// Puts back the line breaks that were missing where archives were joined.
//
// If an archive has no last line break, or the next has a byte-order mark, `cat` leaves a separator
// in the middle of a line, where the mbox reader would miss or misread it.
import extra/mbox

const byte_order_mark = "\u{feff}"

// `held` is the input that hasn't been returned yet, and begins at the start of a line.
pub type Mender { held: List<u8> = [], is_at_end: Bool = false }

pub fn Mender.new() -> Mender { Mender {} }

// Returns the next chunk of the mended mailbox, or none at its end.
pub fn Mender.next<E>(edit self, source: fn() -> List<u8>? fails E) -> List<u8>? {
  while not @is_at_end {
    chunk = source() else {
      @is_at_end = true
      return @take_lines(@held.size)
    }

    @held.extend(chunk)

    // A line can't be judged until the next is whole, since that has to be a header.
    if chunk.has('\n')
        and @held.find_last('\n') is some(last_break)
        and @held[..last_break].find_last('\n') is some(end) {
      return @take_lines(end + 1)
    }
  }

  none
}

// Removes and mends the held lines that come before `end`.
fn Mender.take_lines(edit self, end: Size) -> List<u8> {
  var mended = List<u8>(), done = 0, searched = 0
  while @held[searched..end].find_bytes("From ") is some(found) {
    start = @held[..searched + found].find_last('\n').map(at => at + 1) else 0
    searched = start + (@held[start..end].find('\n') else break) + 1
    at = separator_in(@held[start..searched]) else continue
    if not starts_with_header(@held[searched..]) { continue }

    mended.extend(@held[done..start])
    text = @held[start..start + at]
    own = text.strip_suffix(byte_order_mark) else text
    if not own.is_empty() { mended.extend(concat([own, "\n"])) }
    done = start + at
  }

  mended.extend(@held[done..end])
  @held.remove_range(0, end)
  mended
}

// Returns where a dated separator begins inside the line. One that follows only > marks is a
// quotation.
fn separator_in(line: [u8]) -> Size? {
  at = try line.find_last_bytes("From ")
  if line[..at].all(byte => byte == '>') { return none }

  rest = line[at + "From ".size..]
  if has_day(rest) and has_time_and_year(rest) { at } else { none }
}

const between_numbers = ascii_set(" \t\r\n-/.,")

fn has_day(text: [u8]) -> Bool {
  text.split_in(between_numbers).any(part => part.to_int() is some(day) and 1 <= day <= 31)
}

// The reader asks just that of a separator, unless its first word is a lone address or a dash.
fn has_time_and_year(text: [u8]) -> Bool {
  _ = mbox.parse(concat(["From x ", text])) catch _ { return false }
  true
}

const header_name =
  ascii_set_where(byte => byte.is_letter() or byte.is_digit() or byte is '-' | '_' | '.')

fn starts_with_header(bytes: [u8]) -> Bool {
  end = bytes.skip(0, header_name)
  end > 0 and bytes.get(end) == ':'
}
