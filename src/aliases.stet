// A site's replacements for one kind of name.

pub type Aliases { pub readonly replacements: Map<Text, Text> = Map(), rights: Set<Text> = Set() }

pub type Clash = two_replacements | both_sides

pub fn Aliases.new() -> Aliases { Aliases {} }

pub fn Aliases.add(edit self, left: Str, right: Str) {
  if @replacements.get(left) is some(earlier) and earlier != right { fail Clash.two_replacements }
  if left == right or @rights.has(left) or @replacements.has(right) { fail Clash.both_sides }

  @replacements[left] = right
  @rights.add(right)
}

pub fn Aliases.resolve(self, take name: Text) -> Text { @replacements.get(name) else name }

// Whether the name is on either side of an alias.
pub fn Aliases.has(self, name: Str) -> Bool { @replacements.has(name) or @rights.has(name) }

pub fn Aliases.names(self) -> List<Text> { @replacements.keys() + @rights.keys() }
