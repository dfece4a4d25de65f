// Puts marks for a site's wordings into a line's clauses, so that the built-in rules apply to them.
part of wording

const built_in_wordings: Phrases = built_in_phrases()

fn built_in_phrases() -> Phrases {
  var phrases = Phrases.new()
  for (kind, list) in [
    (Kind.restart, restart_phrases),
    (Kind.self_test, test_phrases),
    (Kind.on_battery, battery_phrases),
    (Kind.on_mains, mains_phrases),
  ] {
    for phrase in list { phrases.add(phrase.words().map(word => copy word), kind) }
  }

  phrases
}

pub fn built_in_kind(words: [Text]) -> Kind? { built_in_wordings.kind_of(words) }

// Returns the words that a site's wording stands for. A spaced hyphen ends a clause in a mail, so
// "System - started" is spelled both with that break and without it.
pub fn spellings_of(value: Str) -> List<List<Text>> {
  keys = keys_of(words_across(clauses_of(value, Site {}).filter(clause => not clause.is_blank())))
  [keys.filter(key => key != clause_break), keys]
}

// Returns a line's words in the form in which a site's wordings are compared with them.
fn keys_of(words: [Text]) -> List<Text> {
  words.map(word => if word == number_sign {
    "no"
  } else if word.is_ascii() {
    word
  } else {
    unicode.name_key(word)
  })
}

// Replaces each of the site's wordings by its mark, and leaves out any wording that's inside a
// longer one. Returns none if the line has none of the site's.
fn with_wordings_marked(
  clauses: [Clause],
  site: Site,
  keeps_results: Bool = false,
) -> List<Clause>? {
  if site.wordings.is_empty() { return none }

  words = words_across(clauses)
  keys = keys_of(words)
  own = site.wordings.find_in(keys)
  if own.is_empty() { return none }

  var marked = List<Text>(), done = 0
  found = own + built_in_wordings.find_in(keys)
  for each in found.sorted_by(each => (each.start, -each.end)) {
    if each.end <= done { continue }

    if done < each.start { marked.extend(words[done..each.start]) }
    if built_in_kind(keys[each.start..each.end]) is none {
      marked.push(stand_in_for(each.kind))
      if keeps_results and each.kind == :self_test {
        marked.extend(words_for_result(words[each.start..each.end], words.get(each.end) else ""))
      }
    } else {
      marked.extend(words[each.start..each.end])
    }

    done = each.end
  }

  marked.extend(words[done..])
  clauses_from(marked)
}

// Returns the words of a site's self-test wording that bear on its result. Only its last word can
// give one, and not if another is next, as in "power failure" before "passed".
fn words_for_result(own: [Text], next: Str) -> List<Text> {
  if own.any(word => is_result_or_trouble(word)) and is_result_or_trouble(next) { return [] }

  last = own[own.size - 1]
  if not is_result_or_trouble(last) {
    return own.filter(
      word => not denials.inside_site_wording.has(word) and not is_result_or_trouble(word)
    )
  }

  // The other words may still cast doubt on it, as in "not OK" or "failed to pass".
  others = clauses_from(own[..own.size - 1]).map(clause => clause.replace("failed to", "unable to"))
  words_across(others).filter(word => not is_result_word(word)) + [last]
}

// A restart counts even inside another wording. So here the site's wordings keep their words, but
// for denials, and each restart gets its mark before it.
fn with_restarts_marked(clauses: [Clause], site: Site) -> List<Clause>? {
  if site.wordings.is_empty() { return none }

  var words = words_across(clauses)
  own = site.wordings.find_in(keys_of(words))
  if own.is_empty() { return none }

  for each in own {
    for edit word in words[each.start..each.end] {
      if denials.inside_site_wording.has(word) { word = left_out }
    }
  }

  var marked = List<Text>(), done = 0
  for each in own.filter(each => each.kind == :restart) {
    marked.extend(words[done..each.start])
    marked.push(stand_in_for(:restart))
    done = each.start
  }

  marked.extend(words[done..])
  clauses_from(marked)
}

// Takes a line's words as they're written, and returns how many words of a site's wording come
// before the one at `at`. Returns none if that one isn't in such a wording.
pub fn place_in_wording(words: [Str], at: Size, site: Site) -> Int? {
  reach = try site.wordings.most_words()
  onward = words[at..].first_items(reach).join(" ")
  keys =
    keys_of(words_across(clauses_of("{words[..at].last_items(reach).join(" ")} {onward}", site)))
  later = words_across(clauses_of(onward, site))
  position = keys.size - later.size + try later.find_where(word => word != clause_break)
  site.wordings.find_in(keys)
    .filter(each => each.start <= position < each.end)
    .map(each => position - each.start)
    .min()
}
