// Finds a site's wordings in a line, and puts stand-ins for them into its clauses, so that the
// built-in rules apply to them.
import unicode
import ./clauses {
  Clause, clause_break, clauses_from, clauses_of, left_out, number_sign, stand_in_for, words_across,
}
import ./denials
import ./site { Site }
import ./wording

// A line's clauses, both as they're written and with the site's wordings marked.
pub type Line {
  pub readonly written: List<Clause>,
  marked: List<Clause>?,  // This is none if the line has none of the site's wordings.
}

pub fn Line.of(text: Str, site: Site) -> Line {
  Line.keeping(clauses_of(text, site), site, (_, _) => [])
}

// `kept` gets the words of each of the site's self-test wordings, and the word after them. What it
// returns is put after that wording's stand-in.
pub fn Line.keeping(
  take written: List<Clause>,
  site: Site,
  kept: fn([Text], Str) -> List<Text>,
) -> Line {
  marked = with_wordings_marked(written, site, kept)
  Line { written, marked }
}

// Returns the clauses with a stand-in in place of each of the site's wordings. A wording that's
// inside a longer one is gone.
pub fn Line.worded(self) -> [Clause] { @marked else @written }

fn with_wordings_marked(
  clauses: [Clause],
  site: Site,
  kept: fn([Text], Str) -> List<Text>,
) -> List<Clause>? {
  if site.wordings.is_empty() { return none }

  words = words_across(clauses)
  keys = keys_of(words)
  own = site.wordings.find_in(keys)
  if own.is_empty() { return none }

  var marked = List<Text>(), done = 0
  found = own + wording.built_in_wordings.find_in(keys)
  for each in found.sorted_by(each => (each.start, -each.end)) {
    if each.end <= done { continue }

    if done < each.start { marked.extend(words[done..each.start]) }
    if wording.built_in_wordings.kind_of(keys[each.start..each.end]) is none {
      marked.push(stand_in_for(each.kind))
      if each.kind == :self_test {
        marked.extend(kept(words[each.start..each.end], words.get(each.end) else ""))
      }
    } else {
      marked.extend(words[each.start..each.end])
    }

    done = each.end
  }

  marked.extend(words[done..])
  clauses_from(marked)
}

// A restart counts even inside another wording. So here the site's wordings keep their words, but
// for denials, and each restart gets its stand-in before it.
pub fn with_restarts_marked(clauses: [Clause], site: Site) -> List<Clause>? {
  if site.wordings.is_empty() { return none }

  var words = words_across(clauses)
  own = site.wordings.find_in(keys_of(words))
  if own.is_empty() { return none }

  for each in own {
    for edit word in words[each.start..each.end] {
      if denials.inside_site_wording.has(word) { word = left_out }
    }
  }

  var marked = List<Text>(), done = 0
  for each in own.filter(each => each.kind == :restart) {
    marked.extend(words[done..each.start])
    marked.push(stand_in_for(:restart))
    done = each.start
  }

  marked.extend(words[done..])
  clauses_from(marked)
}

// Returns a line's words in the form in which a site's wordings are compared with them.
pub fn keys_of(words: [Text]) -> List<Text> {
  words.map(word => if word == number_sign {
    "no"
  } else if word.is_ascii() {
    word
  } else {
    unicode.name_key(word)
  })
}

// Returns the words that a site's wording stands for. A spaced hyphen ends a clause in a mail, so
// "System - started" is spelled both with that break and without it.
pub fn spellings_of(value: Str) -> List<List<Text>> {
  keys = keys_of(words_across(clauses_of(value, Site {}).filter(clause => not clause.is_blank())))
  [keys.filter(key => key != clause_break), keys]
}

// Takes a line's words as they're written, and returns how many words of a site's wording come
// before the one at `at`. Returns none if that one isn't in such a wording.
pub fn place_in_wording(words: [Str], at: Size, site: Site) -> Int? {
  reach = try site.wordings.most_words()
  onward = words[at..].first_items(reach).join(" ")
  keys =
    keys_of(words_across(clauses_of("{words[..at].last_items(reach).join(" ")} {onward}", site)))
  later = words_across(clauses_of(onward, site))
  position = keys.size - later.size + try later.find_where(word => word != clause_break)
  site.wordings.find_in(keys)
    .filter(each => each.start <= position < each.end)
    .map(each => position - each.start)
    .min()
}
