// What a site has taught the program, beyond the built-in rules.
import ./aliases { Aliases }

// Addresses are kept by `unicode.name_key`, and names by `names.canonical`.
pub data Site {
  senders: Aliases = Aliases.new(),
  upses: Aliases = Aliases.new(),
  strings: Aliases = Aliases.new(),
}
