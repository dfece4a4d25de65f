// Checks the whole path from a mailbox's bytes to the report.
import tasks
import extra/mbox

fn report_of(mailbox: [u8]) -> Text {
  var archive = Archive.new()
  for message in mbox.parse(mailbox) { archive.add(message) }
  text_of(archive)
}

table Kind    | words: Str {
  test_passed | "Self-test passed"
  battery     | "On battery"
  mains       | "On mains"
  restart     | "Restarted"
  no_event    | "0x0002"
}

table Word    | text: Str {
  n_a         | "n/a"
  no_name     | "none"
  unknown     | "unknown"
  everything  | "all"
  all_strings | "all strings"
}

const marks: List<Text> = ["-", "?", "*", ".", ",", ":", "/", "&", "_", " ", "—", "…", "¿", "∅"]

// A value that names nothing. Each bit of `capitals` gives the case of one letter.
type Filler = word(Word, capitals: u16) | punctuation(List<u8>)

fn Filler.text(self) -> Text {
  match self {
    :word(word, capitals) => {
      var text = ""
      for at, byte in word.text.bytes {
        text.push_char(Char(if ((capitals >> at) & 1) == 1 { byte.upper_ascii() } else { byte }))
      }

      text
    }
    :punctuation(picks) => picks.map(pick => marks[Int(pick) % marks.size]).join("")
  }
}

type Name = a | b | missing | filler(Filler)

// There are few strings and few times, so that notices often meet and tie.
type Second = Int where 0 <= it <= 9

data Sent {
  subject: Kind,
  event_line: Kind?,
  name: Name,
  ups: Filler?,
  has_long_labels: Bool,
  second: Second,
}

fn Sent.kind(self) -> Kind {
  if @subject == :restart { :restart } else { @event_line else @subject }
}

const unnamed = "no string named"

// What the report should call the mail's string.
fn Sent.string(self) -> Str {
  match @name {
    :a => "string A"
    :b => "string B"
    :missing | :filler(_) => unnamed
  }
}

fn Sent.body(self) -> Text {
  (ups, string) = if @has_long_labels { ("Device", "Battery string") } else { ("UPS", "String") }
  var body = if @ups is some(filler) { "{ups}: {filler.text()}\n" } else { "" }
  match @name {
    :a => body.add("{string}: A\n")
    :b => body.add("{string}: B\n")
    :filler(filler) => body.add("{string}: {filler.text()}\n")
    :missing => {}
  }

  if @event_line is some(event) { body.add("Event: {event.words}\n") }
  body
}

fn mailbox_of(mails: [Sent]) -> Text {
  mails
    .map(sent => {
      "From u@x Fri Mar  1 12:00:00 2024\nFrom: u@x\nDate: 1 Mar 2024 10:00:0{sent.second} +0000\n"
        + "Subject: {sent.subject.words}\n\n{sent.body()}\n"
    })
    .join("")
}

fn Sent.restarts(self, string: Str) -> Bool {
  @kind() == :restart and (@string() == string or @string() == unnamed or string == unnamed)
}

// The model tries every two mails against every third. It shares no code with the program.
fn is_outage(mails: [Sent], start: Size, end: Size) -> Bool {
  first = mails[start]
  last = mails[end]
  if first.kind() != :battery or last.kind() != :mains or first.string() != last.string() {
    return false
  }

  if (first.second, start) > (last.second, end) { return false }

  for index, other in mails {
    interrupts = other.restarts(first.string())
      or (other.string() == first.string() and other.kind() is :battery | :mains)
    place = (other.second, index)
    if interrupts and (first.second, start) < place and place < (last.second, end) { return false }
  }

  true
}

test "the report matches a simple model" (mails: List<Sent>) {
  report = report_of(mailbox_of(mails))
  for string in ["string A", "string B", unnamed] {
    var lines = List<Text>(), total = 0, count = 0
    for index, sent in mails {
      if sent.string() != string or sent.kind() is :restart | :no_event { continue }

      var is_paired = false
      for other, partner in mails {
        if is_outage(mails, other, index) { is_paired = true }
        if is_outage(mails, index, other) {
          is_paired = true
          seconds = partner.second - sent.second
          lines.push("{sent.second} 0:00:0{seconds} (mails {index + 1} and {other + 1})")
          total += seconds
          count += 1
        }
      }

      if not is_paired {
        lines.push("{sent.second} {sent.kind().name} (mail {index + 1})")
      }
    }

    (_, from_title) = report.cut_text("u@x, {string}\n")
    expect (from_title is none) == lines.is_empty()
    block = (from_title else continue).cut_text("\n\n").0
    expect block.lines().filter_map(line => gist(line)).sorted() == lines.sorted()
    expect block.ends_with(
      "Total on battery: 0:00:0{total} in {count.with_noun("outage", "outages")}"
    )
  }
}

test "the report ends with the mails that are in no string's history" (mails: List<Sent>) {
  strings = Set.of(
    mails.filter(sent => sent.kind() is not :restart | :no_event).map(sent => sent.string())
  ).keys()
  var lines = List<Text>()
  for index, sent in mails {
    reason = match sent.kind() {
      :no_event => "not a notice"
      :restart if not strings.any(string => sent.restarts(string)) => "a restart of no known string"
      else => continue
    }

    lines.push("  mail {index + 1}  {reason}: \"{sent.subject.words}\"\n")
  }

  report = report_of(mailbox_of(mails))
  (rest, some(last_line)) = report.cut_text("Read ") else panic("the report has no last line")
  expect rest.cut_text("Mails not used\n").1
    == if lines.is_empty() { none } else { "{lines.join("")}\n" }
  expect last_line.contains("with {(mails.size - lines.size).with_noun("notice", "notices")} for")
}

// Cuts one of the report's dated lines down to the form that the model writes.
fn gist(line: Str) -> Text? {
  columns = (try line.strip_prefix("    2024-03-01 10:00:0")).split_text("  ").list()
  [when, what, mails] = columns else panic("a dated line has three columns")
  kind = match what.cut(',').0 {
    "passed" => "test_passed"
    "on battery" => "battery"
    "on mains" => "mains"
    else => what
  }

  "{when[..1]} {kind} {mails}"
}

const example: [u8] = embed "../example/alerts.mbox"

test "a damaged mailbox doesn't crash or hang the program" (position: u16, new_byte: u8?) {
  var input = copy example
  index = Int(position) % input.size
  if new_byte is some(byte) { input[index] = byte } else { input.truncate(index) }
  _ = tasks.isolated(
    limits: tasks.Limits { cpu: :total(1s), memory: 1 << 28 },
    () => report_of(input) catch mbox.FormatError(_) { "" },
  )
}
