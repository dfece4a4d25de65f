// The labels that begin a body's "Label: value" lines: the built-in ones, and a site's own.
import unicode
import ./names

// What such a line gives.
pub type Field = ups | string | event | result | test_result

// These are in lower case. A label that's added here is known in plain text and in HTML.
const built_in: Map<Text, Field> = Map.of_pairs([
  ("ups", Field.ups),
  ("device", :ups),
  ("string", :string),
  ("battery string", :string),
  ("event", :event),
  ("result", :result),
  ("test result", :test_result),
])

const most_built_in_words: Size =
  built_in.keys().map(label => label.words().count()).max() else panic("there are labels")

pub type Labels {
  own: Map<Text, Field> = Map(),  // By `names.canonical`.
  pub readonly most_words: Size = most_built_in_words,
  // The site's one-word string labels, by `unicode.fold_simple`, with the longest first.
  pub readonly string_nouns: List<Text> = [],
}

pub fn Labels.new() -> Labels { Labels {} }

// The label mustn't have a field yet.
pub fn Labels.add(edit self, written: Str, field: Field) {
  label = names.canonical(written)
  @own[label] = field
  word_count = unicode.words(label).size
  @most_words = max(@most_words, word_count)
  if field == :string and word_count == 1 {
    noun = unicode.fold_simple(written)
    @string_nouns.insert(@string_nouns.partition_point(other => other.size >= noun.size), noun)
  }
}

pub fn Labels.field_of(self, label: Str) -> Field? {
  built_in.get(unicode.trim(label).lower_ascii()) else @own_field(label)
}

fn Labels.own_field(self, label: Str) -> Field? {
  if @own.is_empty() { none } else { @own.get(names.canonical(label)) }
}

pub fn Labels.is_name_label(self, label: Str) -> Bool { @field_of(label) is some(:ups | :string) }

// Whether the text of an HTML cell begins with a label and its colon. Unlike `field_of`, this takes
// no space between a built-in label and the colon, though it does after a site's.
pub fn Labels.begins_cell(self, text: Str) -> Bool {
  (label, some(_)) = text.cut(':') else return false
  not label.has('\n') and (built_in.has(label.lower_ascii()) or @own_field(label) is not none)
}

// Whether the site uses this word as it would "string".
pub fn Labels.has_string_noun(self, word: Str) -> Bool {
  not @string_nouns.is_empty() and @own_field(word) == :string
}

// Whether a name may follow this word, which is in lower case.
pub fn Labels.is_noun(self, word: Str) -> Bool {
  word is "string" | "ups" or @has_string_noun(word)
}
