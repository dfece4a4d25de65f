// Tells letters and digits from marks, in any alphabet, and makes typeset punctuation plain.
import unicode

// Numerals such as Ⅱ and ② count too, or strings that are named by them would be taken for one.
pub fn is_letter_or_digit(char: Char) -> Bool {
  unicode.is_letter(char)
    or unicode.category(char) is :decimal_number | :letter_number | :other_number
}

// Whether the text had bytes that weren't in its charset, and so may have lost a letter.
pub fn is_garbled(text: Str) -> Bool { text.contains("\u{fffd}") }

pub fn has_only_marks(text: Str) -> Bool {
  not text.chars.any(char => is_letter_or_digit(char)) and not is_garbled(text)
}

// Hyphens are left as they are, since a name may have one and has to match its name line.
pub fn with_plain_punctuation(line: Str) -> Text {
  if line.is_ascii() { return line }

  var plain = ""
  for char in line.chars {
    match char {
      '—' => plain.add(" - ")
      '…' => plain.add("... ")
      '‘' | '’' => plain.add("'")
      '“' | '”' => plain.add("\"")
      else => plain.push_char(if char.is_space() { ' ' } else { char })
    }
  }

  plain
}
