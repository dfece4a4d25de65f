// Packs a subject and a body's lines into a mail, in the ways that mail programs do.
import codec
import smtp

pub table Charset | label: Str {
  utf_8           | "utf-8"
  latin_1         | "iso-8859-1"
  utf_16          | "utf-16le"
}

pub table Transfer | label: Str {
  as_is            | "8bit"
  base64           | "base64"
  quoted_printable | "quoted-printable"
}

pub table Cell | open: Str      | close: Str {
  bare         | ""             | ""
  paragraph    | "\n<p>"        | "</p>\n"
  nested       | "<div><p><b> " | "</b></p></div>"
  with_break   | ""             | "<br>"
}

// A plain version with no labeled line, and no event or name in its first line.
pub table Stub | text: Str {
  empty        | ""
  blank        | " \n\u{a0}\n"
  pointer      | "Please view this mail in HTML"
  heading      | "UPS notification\nString Z restarted\nSite: 4"
}

pub type Layout =
  | plain
  | paragraphs
  | rows(Cell)
  | definitions
  | alternatives
  | beside_stub(Stub, is_html_first: Bool)
  | with_attachment

pub type SubjectForm = raw | folded | b_encoded | q_encoded

pub data Packaging {
  subject_form: SubjectForm = :raw,
  layout: Layout = :plain,
  charset: Charset = :utf_8,
  transfer: Transfer = :as_is,
  has_crlf: Bool = false,
}

// `headers` are whole lines.
pub fn Packaging.mail(self, headers: Str, subject: Str, lines: [Text]) -> List<u8> {
  plain = @part("text/plain", lines.join("\n"))
  paragraphs = @part("text/html", page(lines.map(line => "<p><b>{html_of(line)}</b></p>")))
  content = match @layout {
    :plain => plain
    :paragraphs => paragraphs
    :rows(cell) => {
      (open, close) = ("<td>{cell.open}", "{cell.close}</td>")
      rows =
        lines.map(line => "<tr>{open}{html_of(line).replace(": ", ":{close}\n{open}")}{close}</tr>")
      @part("text/html", page(["<table>{rows.join("\n")}</table>"]))
    }
    :definitions => {
      terms = lines.map(line => "<dt>{html_of(line).replace(": ", ":</dt>\n<dd>")}")
      @part("text/html", page(["<dl>{terms.join("\n")}</dl>"]))
    }
    :alternatives => multipart("alternative", plain, paragraphs)
    :beside_stub(stub, is_html_first) => {
      other = @part("text/plain", stub.text)
      if is_html_first {
        multipart("alternative", paragraphs, other)
      } else {
        multipart("alternative", other, paragraphs)
      }
    }
    :with_attachment => multipart("mixed", plain, attachment)
  }

  mail = concat([headers, "Subject: {@subject_form.encode(subject)}\n", content])
  if @has_crlf { mail.replace("\n", "\r\n") } else { mail }
}

// Neither an attachment nor a page's title, style or script is part of the notice.
const attachment = "Content-Disposition: attachment; filename=log.txt\n\nString: Z\nEvent: restart"

fn page(elements: [Text]) -> Text {
  "<html><head><title>String Z restarted</title><style>p \{ margin: 0 }</style></head>\n"
    + "<body><script>restart()</script>{elements.join("\n")}</body></html>"
}

fn html_of(line: Str) -> Text {
  line.replace("&", "&amp;").replace("<", "&lt;").replace("ä", "&auml;").replace("ü", "&#252;")
}

fn multipart(kind: Str, first: [u8], second: [u8]) -> List<u8> {
  concat([
    "Content-Type: multipart/{kind}; boundary=b\n\n--b\n",
    first,
    "\n--b\n",
    second,
    "\n--b--\n",
  ])
}

fn Packaging.part(self, media_type: Str, text: Str) -> List<u8> {
  // A sender picks a charset that has the text's characters, and UTF-16 is binary.
  fits = @charset != :latin_1 or text.chars.all(char => Int(char) < 256)
  charset = if fits { @charset } else { Charset.utf_8 }
  transfer = if charset == :utf_16 { Transfer.base64 } else { @transfer }
  concat([
    "Content-Type: {media_type}; charset={charset.label}\n",
    "Content-Transfer-Encoding: {transfer.label}\n\n",
    transfer.encode(charset.encode(text)),
  ])
}

fn Charset.encode(self, text: Str) -> List<u8> {
  match self {
    :utf_8 => copy text.bytes
    :latin_1 => text.char_list().map(char => u8(Int(char)))
    :utf_16 => text.to_utf16().flat_map(unit => copy unit.le_bytes()[..])
  }
}

// Base64's lines are short here, so that words and characters are often split between two.
fn Transfer.encode(self, bytes: [u8]) -> List<u8> {
  match self {
    :as_is => copy bytes
    :base64 => bytes.chunks(15).map(chunk => codec.base64(chunk)).join("\n").into_bytes()
    :quoted_printable => smtp.quoted_printable(bytes).replace("\r\n", "\n").into_bytes()
  }
}

// An encoded subject has a word for every five characters, which the reader has to join up again.
fn SubjectForm.encode(self, subject: Str) -> Text {
  pieces = subject.char_list().chunks(5).map(chars => chars.map(char => "{char}").join(""))
  match self {
    :raw => subject
    :folded => subject.words().list().join("\n ")
    :b_encoded => pieces.map(piece => "=?UTF-8?B?{codec.base64(piece)}?=").join("\n ")
    :q_encoded =>
      pieces.map(piece => "=?utf-8?q?{piece.bytes.map(byte => q_form(byte)).join("")}?=").join(" ")
  }
}

fn q_form(byte: u8) -> Text {
  if byte == ' ' {
    "_"
  } else if byte.is_letter() {
    "{Char(byte)}"
  } else {
    "={Int(byte).hex(2).upper_ascii()}"
  }
}
