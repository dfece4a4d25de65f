// Keeps a self-test from being shown with a result that it didn't have.
part of wording

// Besides names, numbers and punctuation, only these may stand between a test and its result.
const linking_words: List<Text> = [
  "a", "the", "its", "all", "of", "on", "for", "at", "with", "and", "has", "been", "is", "was",
  "battery", "batteries", "string", "ups", "test", "tests", "result", "results", "report", "status",
  "complete", "completed", "done", "ended", "finished",
]

// Whether the lines still give their apparent result once each result that isn't linked to a test's
// wording is left out. If they're the values of Result lines, it may be linked to their start.
pub fn is_linked(
  apparent: TestResult,
  lines: [Text],
  are_values: Bool,
  names: [Text],
  site: Site,
) -> Bool {
  clauses = lines.flat_map(line => without_unlinked_results(line, are_values, names, site))
  not clauses.any(clause => clause.has(left_out)) or result_among(clauses, site) == apparent
}

// A result has to be next to an anchor, but for links.
type Role = anchor | link | result | other

// Returns the line's clauses, without each result that isn't linked.
fn without_unlinked_results(line: Str, is_value: Bool, names: [Text], site: Site) -> List<Clause> {
  var words = words_across(clauses_of(line, site))
  roles = roles_of(words, names, site)
  for at, role in roles {
    if role != :result { continue }

    before =
      roles[..at].last_where(each => each != :link) else (if is_value { :anchor } else { :other })
    after = roles[at + 1..].first_where(each => each != :link) else :other
    if before != :anchor and after != :anchor { words[at] = left_out }
  }

  clauses_from(words)
}

fn roles_of(words: [Text], names: [Text], site: Site) -> List<Role> {
  var roles = List.filled_by(words.size, at => if is_result_word(words[at]) {
    Role.result
  } else if is_link(words, at, site) {
    :link
  } else {
    :other
  })

  keys = site_wordings.keys_of(words)
  for name in names.flat_map(name => site_wordings.spellings_of(name)) {
    for at in 0..keys.size {
      if not keys[at..].starts_with(name) { continue }

      for edit role in roles[at..at + name.size] {
        if role == :other { role = :link }
      }
    }
  }

  // Another event's wording has to stay whole, even if it's "power failure".
  for found in site.wordings.find_in(keys) + built_in_wordings.find_in(keys) {
    for edit role in roles[found.start..found.end] {
      if found.kind == :self_test { role = :anchor } else if role == :result { role = :other }
    }
  }

  roles
}

fn is_link(words: [Text], at: Size, site: Site) -> Bool {
  word = words[at]
  if word == clause_break
      or linking_words.has(word)
      or must_be_name(word)
      or site.labels.is_noun(word) {
    return true
  }

  // A sign belongs to its name, as in "string No. 2".
  (word == number_sign or number_signs.has(word))
    and at > 0
    and site.labels.is_noun(words[at - 1])
    and (word != "no"
      or words[at + 1..].first_where(next => next != clause_break) is some(next)
        and must_be_name(next))
}

fn is_result_word(word: Str) -> Bool { result_words.any(each => each.1.has(word)) }

const bad_endings: List<Text> = failed_words + aborted_words + trouble_words + ["fails"]

// Whether the line says that a test failed or was aborted, even unclearly. This errs toward yes,
// since it only gets a pass quoted.
pub fn says_test_failed(line: Str, site: Site) -> Bool {
  cut = line_for_result(clauses_of(line, site), site)
  clauses = cut.worded()
  if not is_about_a_test(clauses) { return false }

  // A line that would be shown as a pass is one, as "Self-test OK, no cells failed" is.
  if tells_of_failure(clauses) {
    return apparent_result(line, site) != :passed or not is_linked(:passed, [line], false, [], site)
  }

  // Likewise for a failure, such as "Self-test failed: 0".
  clauses.any(clause => clause.has_any(bad_endings))
    and apparent_result(line, site) is :failed | :aborted
}

// "Test failed" and "Status: failed" are, and "Fan failed" isn't.
fn is_about_a_test(clauses: [Clause]) -> Bool {
  clauses.any(clause => clause.has_any(test_phrases) or clause.has("test"))
    or clauses.all(clause => clause.words().all(word => word == "status" or bad_endings.has(word)))
}

fn tells_of_failure(clauses: [Clause]) -> Bool {
  for at, clause in clauses {
    is_so = answer_in(clauses[at + 1..]) is not some("no" | "false" | "none" | "0")
    for word in bad_endings {
      if clause.around(word) is some((before, _)) and is_so and not rules_out(before, word) {
        return true
      }
    }

    for word in passed_words {
      if clause.around(word) is some((before, _)) and (not is_so or rules_out(before, word)) {
        return true
      }
    }
  }

  false
}

// Unlike `denies`, this takes only a denial that's close to the word. So "self-test with no load
// failed" is a failure, and "without any errors" isn't.
fn rules_out(before: Clause, word: Str) -> Bool {
  words = before.words().filter(each => each != "been")
  near = words.last_items(if word is "failure" | "error" | "errors" | "pass" { 2 } else { 1 })
  words is ["0"] | [.., "with", "0"]
    or denies(Clause.of(near))
    or near.any(each => each is "without" | "non" | "un")
}

// Returns the words of a site's self-test wording that bear on its result. Only its last word can
// give one, and not if another is next, as in "power failure" before "passed".
fn words_for_result(own: [Text], next: Str) -> List<Text> {
  if own.any(word => is_result_or_trouble(word)) and is_result_or_trouble(next) { return [] }

  last = own[own.size - 1]
  if not is_result_or_trouble(last) {
    return own.filter(
      word => not denials.inside_site_wording.has(word) and not is_result_or_trouble(word)
    )
  }

  // The other words may still cast doubt on it, as in "not OK" or "failed to pass".
  others = clauses_from(own[..own.size - 1]).map(clause => clause.replace("failed to", "unable to"))
  words_across(others).filter(word => not is_result_word(word)) + [last]
}
