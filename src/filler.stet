// Filler is a value such as "N/A", which stands where a name would and names nothing. What counts
// as filler depends on the place:
//
// - The whole value of a name line is filler if it's built in or the site's.
// - In passing, only the site's filler counts, unless the mail has a name line of that kind too.
// - In a list of names, only "all" and an empty item count, so "A, none" is two names.
import unicode
import ./characters { has_only_marks }
import ./names
import ./site { Site }

const built_in: List<Text> = ["n/a", "none", "unknown", "all", "all strings"]

pub fn is_built_in(value: Str) -> Bool {
  has_only_marks(value) or built_in.any(filler => unicode.equals_no_case(value, filler))
}

fn is_sites_own(value: Str, site: Site) -> Bool {
  not site.fillers.is_empty() and site.fillers.has(names.canonical(value))
}

pub fn is_on_name_line(value: Str, site: Site) -> Bool {
  is_built_in(value) or is_sites_own(value, site)
}

// A subject may repeat a name line's filler, as "String N/A on battery" does.
pub fn is_in_passing(name: Str, site: Site, has_name_line: Bool) -> Bool {
  if has_name_line { is_on_name_line(name, site) } else { is_sites_own(name, site) }
}

// Takes a canonical name. A lone name is a list of one, so "string all" names nothing either.
pub fn is_in_list(name: Str) -> Bool { name is "" | "ALL" }
