// Which words have to be names, and how names are compared, whether a mail or a site file gives
// them.
import unicode
import ./characters { has_only_marks }

// Splits a list such as "A, B and C", and makes each name canonical.
pub fn names_in(list: Str) -> List<Text> {
  list.lower_ascii().replace(" and ", ",").replace("&", ",").split(',').map(name => canonical(name))
}

pub fn canonical(name: Str) -> Text {
  unicode.upper(unicode.name_key(name.words().list().join(" ")))
}

// Whether a word can't be an ordinary one, because it's one letter or has a digit or an @.
pub fn must_be_name(word: Str) -> Bool {
  word.bytes.any(byte => byte.is_digit() or byte == '@')
    or (word.char_count() == 1 and not has_only_marks(word))
}

// These may come between a noun and its name, as in "string number 2".
pub const number_signs: List<Text> = ["#", "=", "№", "no", "nr", "number", "id", "name"]

pub const around_names = ascii_set(".,:;!?()[]<>\{}|\"'#-_*/")

// A sentence may put marks around a name, and a name such as "A (rack 4)" may end in one.
pub fn bare_name(text: Str) -> Text { canonical(text.trim_chars(around_names)) }
