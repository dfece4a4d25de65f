// Turns an HTML body into lines of plain text, for controllers that send no plain version.
import html
import html/appearance

// A table's row becomes one line, so a label and its value may be in separate cells.
pub fn of(page: Str) -> Text {
  var text = "", is_hidden = false, keeps_lines = false
  for token in html.tokenizer(page) {
    match token {
      :start(tag) => {
        is_hidden = tag.name is "style" | "script" | "title"
        if tag.name == "pre" { keeps_lines = true }
        text.add(separator(tag.name))
      }
      :end(name) => {
        is_hidden = false
        if name == "pre" { keeps_lines = false }
        text.add(separator(name))
      }
      :text(words) => if not is_hidden {
        spaced = words.replace("\u{a0}", " ")
        text.add(if keeps_lines { spaced } else { spaced.replace("\r", " ").replace("\n", " ") })
      }
      :comment(_) => {}
    }
  }

  text
}

fn separator(element: Str) -> Str {
  if element is "td" | "th" { " " } else if appearance.separates_words(element) { "\n" } else { "" }
}
