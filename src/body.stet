// Picks the version of a mail's body to read, and splits it into its labeled lines and the rest.
import unicode
import extra/mime
import ./events { Sentence }
import ./filler
import ./html_text
import ./labels { Field }
import ./names_in_passing
import ./site { Site }

// `field` tells "Result:" from "Test result:".
pub data ResultLine { field: Field, value: Text }

// The values of a body's "Label: value" lines, and the first line that isn't one of those.
pub data Body {
  event_lines: List<Sentence> = [],
  results: List<ResultLine> = [],
  ups_names: List<Text> = [],
  string_names: List<Text> = [],
  first_line: Sentence = Sentence {},
  is_damaged: Bool = false,
}

// Reads the plain version, or the HTML if the plain one says nothing.
pub fn Body.of(mail: mime.Part, site: Site) -> Body {
  var parts = mail.body_parts("text/plain"), body = Body.of_parts(parts, site)
  if mail.is_multipart and body.says_nothing(site) {
    html = mail.body_parts("text/html")
    if html.map(part => part.start) != parts.map(part => part.start) {
      body = Body.of_parts(html, site)
      parts = html
    }
  }

  body.is_damaged = parts.any(part => not is_intact(part))
  body
}

fn Body.of_parts(parts: [mime.Part], site: Site) -> Body {
  text = parts.map(part => text_of(part, site)).join("\n")
  var body = Body {}
  for line in text.lines() {
    for field in fields_in(line, site) {
      if not body.add_field(field, site) and body.first_line.text.is_empty() {
        body.first_line = Sentence.of(unicode.trim(field), site)
      }
    }
  }

  body
}

fn text_of(part: mime.Part, site: Site) -> Text {
  text = part.text_lossy()
  if part.headers.content_type() == "text/html" { html_text.of(text, site.labels) } else { text }
}

// Returns false if the line isn't a field that notices have.
fn Body.add_field(edit self, line: Str, site: Site) -> Bool {
  (label, some(rest)) = line.cut(':') else return false
  field = site.labels.field_of(label) else return false
  value = unicode.trim(rest)
  match field {
    :event => @event_lines.push(Sentence.of(value, site))
    :result | :test_result => @results.push(ResultLine { field, value })
    :ups if not events.is_sentence(value, site) => @ups_names.push(value)
    :string if not events.is_sentence(value, site) => @string_names.push(value)
    else => return false
  }

  true
}

// Splits a name line such as "UPS: East, String: A" before each label. Any other line stays whole.
fn fields_in(line: Str, site: Site) -> List<Str> {
  (label, some(value)) = line.cut(':') else return [line]
  (middle, some(_)) = value.cut_last(':') else return [line]
  if not site.labels.is_name_label(label) or events.is_sentence(value, site) { return [line] }

  var fields = List<Str>(), start = 0, piece_start = label.size + 1
  for piece in middle.split(':') {
    if find_final_label(piece, site) is some(at) {
      field = unicode.trim(line[start..piece_start + at])
      fields.push(field.strip_suffix(",") else field.trim_suffix(";"))
      start = piece_start + at
    }

    piece_start += piece.size + 1
  }

  fields.push(line[start..])
  fields
}

// Returns where a name's label begins, if the text ends with one. "Smart-UPS" isn't one.
fn find_final_label(text: Str, site: Site) -> Size? {
  var word_starts = List<Size>(), is_apart = true
  for (at, char) in unicode.char_indices(text) {
    if is_apart and not char.is_space() { word_starts.push(at) }
    is_apart = char.is_space() or char is ',' | ';' | '|' | '/'
  }

  // The longest is tried first, so "Battery string" is found and not just "string".
  word_starts.last_items(site.labels.most_words)
    .first_where(at => site.labels.is_name_label(text[at..]))
}

// Whether it has no labeled line, and its first line gives no event or name.
fn Body.says_nothing(self, site: Site) -> Bool {
  @event_lines.is_empty()
    and @results.is_empty()
    and @ups_names.is_empty()
    and @string_names.is_empty()
    and @first_line.events.is_empty()
    and (
      names_in_passing.upses_in(@first_line.text, site)
        + names_in_passing.strings_in(@first_line.text, site)
    ).all(mention => filler.is_in_passing(mention.name, site, has_name_line: false))
}

fn is_intact(part: mime.Part) -> Bool {
  _ = part.decoded_body_strict() catch _ { return false }
  true
}
