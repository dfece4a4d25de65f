// A set of wordings of events, to be found among a line's words.

// Which event a wording states.
pub type Kind = restart | self_test | on_battery | on_mains

pub type Phrases { kinds: Map<List<Text>, Kind> = Map(), sizes: List<Size> = [] }

// `start..end` are the positions of a wording's words.
pub data Found { start: Size, end: Size, kind: Kind }

pub fn Phrases.new() -> Phrases { Phrases {} }
pub fn Phrases.is_empty(self) -> Bool { @sizes.is_empty() }
pub fn Phrases.most_words(self) -> Size? { @sizes.max() }
pub fn Phrases.kind_of(self, words: [Text]) -> Kind? { @kinds.get(words) }

pub fn Phrases.add(edit self, take words: List<Text>, kind: Kind) {
  _ = @sizes.push_unique(words.size)
  @kinds[words] = kind
}

// Returns every place where one of them stands, even inside another, in the order of their starts.
pub fn Phrases.find_in(self, words: [Text]) -> List<Found> {
  var found = List<Found>()
  for start in 0..words.size {
    for size in @sizes {
      end = start + size
      if end <= words.size and @kind_of(words[start..end]) is some(kind) {
        found.push(Found { start, end, kind })
      }
    }
  }

  found
}
