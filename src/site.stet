// What a site has taught the program, beyond the built-in rules.
import ./aliases { Aliases }
import ./labels { Labels }
import ./notice { Source }
import ./phrases { Phrases }

// Addresses are kept by `unicode.name_key`, and filler and names by `names.canonical`.
pub data Site {
  wordings: Phrases = Phrases.new(),  // None of these is built in.
  labels: Labels = Labels.new(),
  fillers: Set<Text> = Set(),
  // The filler and the aliases' names that have several words, by `names.bare_name`.
  long_names: Map<Text, Text> = Map(),
  most_name_words: Size = 1,
  senders: Aliases = Aliases.new(),
  upses: Aliases = Aliases.new(),
  strings: Aliases = Aliases.new(),
}

// Whether the source has no address or name that's on the left of an alias.
pub spec fn is_resolved(source: Source, site: Site) -> Bool {
  not site.senders.replacements.has(source.sender)
    and not (source.ups is some(ups) and site.upses.replacements.has(ups))
    and not (source.string is some(string) and site.strings.replacements.has(string))
}
