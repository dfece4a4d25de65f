// Reads a site file, which has one rule such as "same string: Alpha = A" on each line.
import unicode
import ./aliases { Aliases }
import ./characters { is_letter_or_digit }
import ./filler
import ./headers
import ./labels { Field }
import ./names
import ./phrases { Kind }
import ./site { Site }
import ./site_wordings
import ./wording

pub table Mistake  | message: LogLine {
  not_utf_8        | "it isn't UTF-8"
  unknown_kind     | "it doesn't begin with a known kind of rule and a colon"
  no_value         | "its value has no letter or digit"
  not_plain        | "a wording or a label may have only letters, digits, spaces and hyphens"
  two_events       | "its wording already states another event"
  two_uses         | "its label already has another use"
  not_one_equals   | "an alias needs exactly one ="
  filler_in_alias  | "filler can't be a side of an alias"
  list_in_alias    | "a list of names can't be a side of an alias"
  two_replacements | "its name already has another replacement"
  both_sides       | "it puts a name on both the left and the right of aliases"
}

// Lines are counted from 1.
pub data BadLine { number: Int, mistake: Mistake }

// Fails with the first bad line.
pub fn parse(file: [u8]) -> Site {
  var site = Site {}
  for index, line in file.split('\n').list() {
    add_line(edit site, line) catch mistake { fail BadLine { number: index + 1, mistake } }
  }

  for name in site.fillers.keys() + site.upses.names() + site.strings.names() {
    add_if_long(edit site, name)
  }

  site
}

fn add_if_long(edit site: Site, name: Str) {
  word_count = name.words().count()
  if word_count < 2 { return }

  site.long_names[names.bare_name(name)] = name
  site.most_name_words = max(site.most_name_words, word_count)
}

fn add_line(edit site: Site, bytes: [u8]) {
  line = unicode.trim((bytes.utf8() else fail Mistake.not_utf_8).trim_prefix("\u{feff}"))
  if line.is_empty() or line.starts_with("#") { return }

  (kind, some(rest)) = line.cut(':') else fail Mistake.unknown_kind
  match unicode.words(kind).join(" ").lower_ascii() {
    "on battery" => add_wording(edit site, plain_value_in(rest), :on_battery)
    "on mains" => add_wording(edit site, plain_value_in(rest), :on_mains)
    "restart" => add_wording(edit site, plain_value_in(rest), :restart)
    "self-test" => add_wording(edit site, plain_value_in(rest), :self_test)
    "ups label" => add_label(edit site, plain_value_in(rest), :ups)
    "string label" => add_label(edit site, plain_value_in(rest), :string)
    "event label" => add_label(edit site, plain_value_in(rest), :event)
    "filler" => add_filler(edit site, value_in(rest))
    "same sender" => add_alias(edit site.senders, sides_of(rest, site, side => address_in(side)))
    "same ups" => add_alias(edit site.upses, sides_of(rest, site, side => name_in(side)))
    "same string" => add_alias(edit site.strings, sides_of(rest, site, side => name_in(side)))
    else => fail Mistake.unknown_kind
  }
}

fn value_in(rest: Str) -> Str {
  if not rest.chars.any(char => is_letter_or_digit(char)) { fail Mistake.no_value }

  unicode.trim(rest)
}

fn plain_value_in(rest: Str) -> Str {
  value = value_in(rest)
  var is_in_word = false
  for char in value.chars {
    // An accent or a vowel sign is part of the letter before it.
    is_in_word = is_letter_or_digit(char)
      or (is_in_word and unicode.category(char) is :nonspacing_mark | :spacing_mark)
    if not is_in_word and not char.is_space() and char is not '-' | '\u{2010}' | '\u{2011}' {
      fail Mistake.not_plain
    }
  }

  value
}

fn add_wording(edit site: Site, value: Str, kind: Kind) {
  for words in site_wordings.spellings_of(value) {
    earlier = wording.built_in_wordings.kind_of(words) else site.wordings.kind_of(words)
    if earlier is none {
      site.wordings.add(words, kind)
    } else if earlier != kind {
      fail Mistake.two_events
    }
  }
}

fn add_label(edit site: Site, value: Str, field: Field) {
  earlier = site.labels.field_of(names.canonical(value))
  if earlier is none {
    site.labels.add(value, field)
  } else if earlier != field {
    fail Mistake.two_uses
  }
}

fn add_filler(edit site: Site, value: Str) {
  if filler.is_built_in(value) { return }

  name = names.canonical(value)
  if site.senders.has(unicode.name_key(value)) or site.upses.has(name) or site.strings.has(name) {
    fail Mistake.filler_in_alias
  }

  site.fillers.add(name)
}

// Returns an alias's two sides, in the form in which they're compared.
fn sides_of(rest: Str, site: Site, key_of: fn(Str) -> Text fails Mistake) -> (Text, Text) {
  [left, right] =
    value_in(rest).split('=').map(side => unicode.trim(side)) else fail Mistake.not_one_equals
  if filler.is_built_in(left) or filler.is_built_in(right) { fail Mistake.filler_in_alias }

  (from, to) = (key_of(left), key_of(right))
  if [from, to].any(key => filler.is_on_name_line(key, site)) { fail Mistake.filler_in_alias }

  (from, to)
}

fn add_alias(edit same: Aliases, sides: (Text, Text)) {
  same.add(sides.0, sides.1) catch clash {
    fail match clash {
      :two_replacements => Mistake.two_replacements
      :both_sides => Mistake.both_sides
    }
  }
}

fn name_in(side: Str) -> Text {
  [name] = names.names_in(side).filter(name => name != "") else fail Mistake.list_in_alias
  name
}

// An & may be part of an address, as in r&d@example.com.
fn address_in(side: Str) -> Text {
  parts = names.names_in(side.replace(" & ", ",").replace("&", ""))
  if parts.size > 1 or side.count("@") > 1 { fail Mistake.list_in_alias }

  named = if side.has('<') { headers.address_in(side) } else { none }
  named else unicode.name_key(side)
}
