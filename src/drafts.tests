// Writes a notice in each way that README.md allows, and says how it has to be read.
import unicode
import ./mails { source_named }
import ./notice { Event, Source }
import ./samples { wordings }

// `is_certain` says that the name can't be an ordinary word.
pub table Name | written: Str | known_as: Str | is_certain: Bool {
  letter       | "b"          | "B"           | true
  number       | "12"         | "12"          | true
  code         | "c3"         | "C3"          | true
  umlaut       | "ä"          | "Ä"           | true
  address      | "east@host"  | "EAST@HOST"   | true
  word         | "süd"        | "SÜD"         | false
}

pub type Naming = missing | line(Name, has_other_label: Bool) | in_passing(Name)

pub type Place = event_line | subject | first_line

pub type Shape = names_first | names_last | names_in_brackets | prose | dashed | quoted

pub type Case = lower | upper | as_written

pub table Gap | text: Str {
  space       | " "
  hyphen      | "-"
  underscore  | "_"
  two_spaces  | "  "
  no_break    | "\u{a0}"
  thin_space  | "\u{202f}"
  true_hyphen | "\u{2010}"
  hard_hyphen | "\u{2011}"
  en_dash     | "–"
}

pub data Draft {
  wording: u8,
  ups: Naming,
  string: Naming,
  place: Place,
  shape: Shape,
  case: Case,
  gap: Gap,  // What separates the words of the event.
  has_footer: Bool,
}

pub fn Draft.event(self) -> Event { samples.pick(wordings, @wording).1 }

pub fn Draft.sentence(self) -> Text {
  event = samples.pick(wordings, @wording).0.replace(" ", @gap.text)
  var names = List<Text>()
  space = if @gap == :no_break { @gap.text } else { " " }
  if @ups is :in_passing(name) { names.push("UPS{space}{name.written}") }
  if @string is :in_passing(name) { names.push("string{space}{name.written}") }
  if names.is_empty() { return event }

  match @shape {
    :names_first => "{names.join(" ")} {event}"
    :names_last => "{event}: {names.join(", ")}"
    :names_in_brackets => "{event} ({names.join(" ")})"
    :prose => "Please note that {names.join(", battery ")} is {event}."
    :dashed => "{names.join(" – ")}—{event}…"
    :quoted => "“{names.join(" ")}” reports “{event}”"
  }
}

pub fn Draft.subject(self) -> Text {
  @case.apply(if @place == :subject { @sentence() } else { "Alert" })
}

pub fn Draft.body(self) -> Text {
  var lines = List<Text>()
  if @ups is :line(name, has_other_label) {
    lines.push("{if has_other_label { "Device" } else { "UPS" }}: {name.written}")
  }

  lines.push(if @place == :first_line { @sentence() } else { "This is an automatic message." })
  if @string is :line(name, has_other_label) {
    lines.push("{if has_other_label { "Battery string" } else { "String" }}: {name.written}")
  }

  if @place == :event_line { lines.push("Event: {@sentence()}") }
  if @has_footer {
    lines.extend(["", "Status: UPS 9 string Z on mains", "Last restart: 3 May"])
  }

  @case.apply(lines.join("\n"))
}

pub fn Case.apply(self, text: Str) -> Text {
  match self {
    :lower => unicode.lower(text)
    :upper => unicode.upper(text)
    :as_written => text
  }
}

// In passing, an ordinary word never names a UPS, and doesn't narrow a restart to one string.
pub fn Draft.source(self) -> Source {
  source_named(
    @ups.known_as(allows_words: false),
    @string.known_as(allows_words: @event() != :restart),
  )
}

fn Naming.known_as(self, allows_words: Bool) -> Text? {
  match self {
    :missing => none
    :line(name, _) => name.known_as
    :in_passing(name) => if name.is_certain or allows_words { name.known_as } else { none }
  }
}
