// What a site has taught the program, beyond the built-in rules.
import unicode
import ./aliases { Aliases }
import ./names
import ./notice { Source }
import ./phrases { Phrases }

// What a line such as "Label: value" gives.
pub type Field = ups | string | event | result | test_result

table built_in_field(label: Str) -> Field? {
  "ups" or "device"            => :ups
  "string" or "battery string" => :string
  "event"                      => :event
  "result"                     => :result
  "test result"                => :test_result
  else                         => none
}

// Addresses are kept by `unicode.name_key`, and labels, filler and names by `names.canonical`.
pub data Site {
  wordings: Phrases = Phrases.new(),  // None of these is built in.
  labels: Map<Text, Field> = Map(),
  most_label_words: Size = 2,  // This covers the built-in labels too.
  // The one-word string labels, by `unicode.fold_simple`, with the longest first.
  string_nouns: List<Text> = [],
  fillers: Set<Text> = Set(),
  // The filler and the aliases' names that have several words, by `wording.bare_name`.
  long_names: Map<Text, Text> = Map(),
  most_name_words: Size = 1,
  senders: Aliases = Aliases.new(),
  upses: Aliases = Aliases.new(),
  strings: Aliases = Aliases.new(),
}

pub fn Site.field_of(self, label: Str) -> Field? {
  built_in_field(unicode.trim(label).lower_ascii()) else @own_field(label)
}

pub fn Site.own_field(self, label: Str) -> Field? {
  if @labels.is_empty() { none } else { @labels.get(names.canonical(label)) }
}

pub fn Site.is_name_label(self, label: Str) -> Bool { @field_of(label) is some(:ups | :string) }

// Whether the site uses this word as it would "string".
pub fn Site.has_string_noun(self, word: Str) -> Bool {
  not @string_nouns.is_empty() and @own_field(word) == :string
}

pub fn Site.has_filler(self, value: Str) -> Bool {
  not @fillers.is_empty() and @fillers.has(names.canonical(value))
}

// Whether the source has no address or name that's on the left of an alias.
pub spec fn is_resolved(source: Source, site: Site) -> Bool {
  not site.senders.replacements.has(source.sender)
    and not (source.ups is some(ups) and site.upses.replacements.has(ups))
    and not (source.string is some(string) and site.strings.replacements.has(string))
}
