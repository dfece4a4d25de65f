// How names are compared, whether a mail or a site file gives them.
import unicode

// Splits a list such as "A, B and C", and makes each name canonical.
pub fn names_in(list: Str) -> List<Text> {
  list.lower_ascii().replace(" and ", ",").replace("&", ",").split(',').map(name => canonical(name))
}

pub fn canonical(name: Str) -> Text {
  unicode.upper(unicode.name_key(name.words().list().join(" ")))
}
