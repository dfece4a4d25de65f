// What a site has taught the program, beyond the built-in rules.
import ./aliases { Aliases }
import ./names

// Addresses are kept by `unicode.name_key`, and names and filler by `names.canonical`.
pub data Site {
  fillers: Set<Text> = Set(),
  senders: Aliases = Aliases.new(),
  upses: Aliases = Aliases.new(),
  strings: Aliases = Aliases.new(),
}

pub fn Site.has_filler(self, value: Str) -> Bool {
  not @fillers.is_empty() and @fillers.has(names.canonical(value))
}
