// Turns an HTML body into lines of plain text, for mails whose plain version is missing or says
// nothing.
import html
import html/appearance
import ./labels { Labels }

// A table's row becomes one line, so a label and its value may be in separate cells. That holds
// even if those cells have paragraphs in them.
pub fn of(page: Str, labels: Labels) -> Text {
  var text = "", is_hidden = false, keeps_lines = false
  var label_end: Size? = none  // Set if the row's text so far ends with a colon.
  var is_in_next_cell = false, joints = List<Size>()
  for token in html.tokenizer(page) {
    match token {
      :start(tag) => {
        is_hidden = tag.name is "style" | "script" | "title"
        if tag.name == "pre" { keeps_lines = true }
        if tag.name is "td" | "th" | "dd" { is_in_next_cell = true }
        if tag.name is "tr" | "dt" { label_end = none }
        text.add(separator(tag.name))
      }
      :end(name) => {
        is_hidden = false
        if name == "pre" { keeps_lines = false }
        if name is "tr" | "table" | "dl" { label_end = none }
        text.add(separator(name))
      }
      :text(words) => if not is_hidden {
        spaced = words.replace("\u{a0}", " ")
        text.add(if keeps_lines { spaced } else { spaced.replace("\r", " ").replace("\n", " ") })
        if spaced.is_blank() { continue }

        if is_in_next_cell and label_end is some(end) { joints.push(end) }
        label_end = if spaced.trim_end().ends_with(":") { text.trim_end().size } else { none }
        is_in_next_cell = false
      }
      :comment(_) => {}
    }
  }

  joined_at(joints, text, labels)
}

// Takes the line breaks out of the gap that follows each of these positions.
fn joined_at(joints: [Size], text: Str, labels: Labels) -> Text {
  var joined = "", start = 0
  for joint in joints {
    rest = text[joint..].trim_start()

    // A cell that begins with a label keeps its own line, as it may after "Details:".
    if labels.begins_cell(rest) { continue }

    joined.add("{text[start..joint]} ")
    start = text.size - rest.size
  }

  joined + text[start..]
}

fn separator(element: Str) -> Str {
  if element is "td" | "th" { " " } else if appearance.separates_words(element) { "\n" } else { "" }
}
