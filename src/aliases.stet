// A site's replacements for one kind of name.

pub type Aliases { pub readonly replacements: Map<Text, Text> = Map(), rights: Set<Text> = Set() }
  // No name is on both the left and the right.
  claim every _, right in @replacements { @rights.has(right) and not @replacements.has(right) }
  claim every name in @rights {
    any _, right in @replacements { right == name }
  }

pub type Clash = two_replacements | both_sides

pub fn Aliases.new() -> Aliases { Aliases {} }

pub fn Aliases.add(edit self, left: Str, right: Str) {
  // The two names become the same, and no other name's replacement changes.
  claim if succeeds {
    @replacements.get(left) == right and not @replacements.has(right)
  }

  claim every other: Text {
    if fails or other != left { @replacements.get(other) == (old @replacements).get(other) }
  }

  // An alias is refused just if it would give a name two replacements, or put one on both sides.
  claim fails
    == (left == right or any from, to in old @replacements {
      (from == left and to != right) or to == left or from == right
    })

  if @replacements.get(left) is some(earlier) and earlier != right { fail Clash.two_replacements }
  if left == right or @rights.has(left) or @replacements.has(right) { fail Clash.both_sides }

  @replacements[left] = right
  @rights.add(right)
}

pub fn Aliases.resolve(self, take name: Text) -> Text {
  claim result == (@replacements.get(old name) else old name)
  claim not @replacements.has(result)

  @replacements.get(name) else name
}

// Whether the name is on either side of an alias.
pub fn Aliases.has(self, name: Str) -> Bool { @replacements.has(name) or @rights.has(name) }

pub fn Aliases.names(self) -> List<Text> { @replacements.keys() + @rights.keys() }
