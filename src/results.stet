// Decides which result a self-test is shown with. `result_of` has the whole decision, in order, and
// the rules of each step follow it.
import ./alert { Alert }
import ./clauses {
  Clause, clause_break, clauses_from, clauses_of, left_out, number_sign, words_across,
}
import ./denials { affirms, answer_in, any_upheld, denies }
import ./events { Sentence }
import ./labels { Labels }
import ./names { must_be_name, number_signs }
import ./names_given
import ./notice { TestResult }
import ./site { Site }
import ./site_wordings { Line }
import ./wording { aborted_words, earlier_tests, failed_words, passed_words, test_phrases }

// Returns none if the mail states no self-test, or if its Event lines disagree about one.
pub fn result_of(alert: Alert) -> TestResult? {
  // 1. One of the mail's sentences speaks for the test.
  sentence = try sentence_about_test(alert)

  // 2. The Result lines outrank it, if any has a value.
  written = Statement.of_result_lines(alert)
  statement = written else sentence

  // 3. What that statement appears to say counts only if it's plain, and is said of the test.
  apparent = statement.apparent_result(alert.site)

  // 4. Result lines mustn't hide a sentence that says that the test didn't pass, so both are quoted
  // unless they agree. That sentence needn't be linked, since it can only get them quoted.
  if written is not none and sentence.tells_a_result() {
    stated = sentence.apparent_result(alert.site)
    if stated != :passed {
      agrees = stated == linked_result(statement, apparent, alert)
      return if agrees { stated } else { :other("{sentence.text}; {statement.text}") }
    }
  }

  // 5. Nor may an apparent pass hide any line that says that the test failed.
  if apparent == :passed and failure_beside(statement, alert) is some(failure) {
    return :other("{failure}; {statement.text}")
  }

  // 6. The result is shown only if it's linked to the test's wording, or to its label.
  linked_result(statement, apparent, alert)
}

const result_words: List<(TestResult, List<Text>)> = [
  (:passed, passed_words),
  (:failed, failed_words),
  (:aborted, aborted_words),
]

// These give no result, but beside one a test hasn't plainly passed.
const trouble_words: List<Text> = ["unsuccessful", "incomplete", "error", "errors"]

const bad_endings: List<Text> = failed_words + aborted_words + trouble_words + ["fails"]

fn is_result_word(word: Str) -> Bool { result_words.any(each => each.1.has(word)) }
fn is_result_or_trouble(word: Str) -> Bool { is_result_word(word) or trouble_words.has(word) }

// ---- Steps 1 and 2: the text that a result is read from

// A sentence, or the `values` of the Result lines, which `text` then joins.
type Statement { text: Text, line: Line, values: List<Text> = [] }

fn Statement.of(take text: Text, site: Site) -> Statement {
  line = line_for_result(clauses_of(text, site), site)
  Statement { text, line }
}

fn Statement.of_result_lines(alert: Alert) -> Statement? {
  values = alert.body.results.map(line => line.value).filter(value => not value.is_empty())
  if values.is_empty() { return none }

  var statement = Statement.of(values.join("; "), alert.site)
  statement.values = values
  statement
}

// Whether it says how a test ended, even unclearly, and isn't just a heading.
fn Statement.tells_a_result(self) -> Bool {
  @line.worded().any(
    clause => clause.has_any(trouble_words) or result_words.any(each => clause.has_any(each.1))
  )
}

// Of the lines that state the test, the first that tells a result speaks for it. If they all just
// name it, as "Self-test report" does, the body's first line is quoted for preference.
fn sentence_about_test(alert: Alert) -> Statement? {
  // One such as "restart after a self-test" disagrees with no other.
  event_lines = alert.body.event_lines.filter(
    line => line.states_test()
      and (not line.states_restart() or Statement.of(line.text, alert.site).tells_a_result())
  )
  if disagree(event_lines, alert.site) { return none }

  (subject, first_line) = (alert.subject, alert.body.first_line)
  var lines = if event_lines.is_empty() {
    [subject, first_line] + alert.body.event_lines
  } else {
    event_lines + [first_line, subject]
  }

  lines.retain(line => line.states_test())
  var heading: Statement? = none
  for line in lines {
    statement = Statement.of(line.text, alert.site)
    if statement.tells_a_result() { return statement }
    if heading is none or line == first_line { heading = statement }
  }

  heading
}

// Two that are quoted disagree unless they have the same words.
fn disagree(lines: [Sentence], site: Site) -> Bool {
  if lines.size < 2 { return false }

  results = lines.map(line => Statement.of(line.text, site).apparent_result(site))
  results.any(result => result != results[0])
}

fn line_for_result(take written: List<Clause>, site: Site) -> Line {
  Line.keeping(written, site, (own, next) => words_for_result(own, next))
}

// Returns the words of a site's self-test wording that bear on its result. Only its last word can
// give one, and not if another is next, as in "power failure" before "passed".
fn words_for_result(own: [Text], next: Str) -> List<Text> {
  if own.any(word => is_result_or_trouble(word)) and is_result_or_trouble(next) { return [] }

  last = own[own.size - 1]
  if not is_result_or_trouble(last) {
    return own.filter(
      word => not denials.inside_site_wording.has(word) and not is_result_or_trouble(word)
    )
  }

  // The other words may still cast doubt on it, as in "not OK" or "failed to pass".
  others = clauses_from(own[..own.size - 1]).map(clause => clause.replace("failed to", "unable to"))
  words_across(others).filter(word => not is_result_word(word)) + [last]
}

// ---- Steps 3 and 4: the apparent result

// Where a result's clause doesn't name the test, only these may come before the result. They have
// to make the test or its battery the subject, so there are fewer than `linking_words`, which only
// have to be harmless. "Self-test: report OK" is quoted, since it may be the report that's OK,
// though "Self-test report OK" is a pass.
const test_subjects: List<Text> = [
  "the", "all", "test", "tests", "result", "status", "battery", "batteries", "string", "ups", "has",
  "is", "was", "completed", "finished",
]

// A result that is denied, mixed, unknown or about something else is kept in the line's own words.
fn Statement.apparent_result(self, site: Site) -> TestResult {
  plain_result_in(@line, site) else :other(@text)
}

fn plain_result_in(line: Line, site: Site) -> TestResult? {
  clauses = line.worded()
  [(result, words)] =
    result_words.filter(each => clauses.any(clause => affirms(clause, each.1))) else return none
  if not any_upheld(
    clauses,
    denials.after_result,
    clause => is_said_of_the_test(clause, words, site),
  ) {
    return none
  }

  if result == :passed and clauses.any(clause => doubts_a_pass(clause)) { none } else { result }
}

fn is_said_of_the_test(clause: Clause, phrases: [Text], site: Site) -> Bool {
  phrases.any(phrase => {
    (before, after) = clause.around(phrase) else return false
    words = before.words()
    if denies(before) or words.last_items(2).has("without") { return false }
    if words.last() is some("non" | "un") { return false }

    // "Self-test started OK" doesn't say how it ended.
    neighbors = [words.last(), after.first_word()]
    if neighbors.any(word => word is some("started" | "began" | "initiated")) { return false }

    clause.has_any(test_phrases) or is_subject_of_a_test(words, site.labels)
  })
}

// Whether the words are like "the battery" or "string north has", and not like "mains".
fn is_subject_of_a_test(words: [Str], labels: Labels) -> Bool {
  for at, word in words {
    is_name = at > 0 and (labels.is_noun(words[at - 1]) or words[at - 1] == number_sign)
    if not is_name and not labels.is_noun(word) and not test_subjects.has(word) { return false }
  }

  true
}

// A false pass is the worst mistake, so any clause of its line may cast doubt on a pass.
fn doubts_a_pass(clause: Clause) -> Bool {
  affirms(clause, bad_endings)
    or (clause.has_any(passed_words) and not affirms(clause, passed_words))
    or clause.has_any(earlier_tests)
    or (not clause.has_any(passed_words)
      and clause.has_any(test_phrases)
      and tells_of_failure([clause]))
}

// ---- Step 5: another line that says that the test failed

// Returns the first such line.
fn failure_beside(statement: Statement, alert: Alert) -> Str? {
  from alert

  lines = [alert.subject.text[..], alert.body.first_line.text[..]]
    + alert.body.event_lines.map(line => line.text[..])
  lines.first_where(
    text => text != statement.text and says_test_failed(Statement.of(text, alert.site), alert.site)
  )
}

// Whether it says that a test failed or was aborted, even unclearly. Unlike step 3, this errs
// toward yes, since it only gets a pass quoted.
fn says_test_failed(statement: Statement, site: Site) -> Bool {
  clauses = statement.line.worded()
  if not is_about_a_test(clauses) { return false }

  // A line that would be shown as a pass is one, as "Self-test OK, no cells failed" is.
  if tells_of_failure(clauses) {
    return statement.apparent_result(site) != :passed or not statement.is_linked(:passed, [], site)
  }

  // Likewise for a failure, such as "Self-test failed: 0".
  clauses.any(clause => clause.has_any(bad_endings))
    and statement.apparent_result(site) is :failed | :aborted
}

// "Test failed" and "Status: failed" are, and "Fan failed" isn't.
fn is_about_a_test(clauses: [Clause]) -> Bool {
  clauses.any(clause => clause.has_any(test_phrases) or clause.has("test"))
    or clauses.all(clause => clause.words().all(word => word == "status" or bad_endings.has(word)))
}

fn tells_of_failure(clauses: [Clause]) -> Bool {
  for at, clause in clauses {
    is_so = answer_in(clauses[at + 1..]) is not some("no" | "false" | "none" | "0")
    for word in bad_endings {
      if clause.before(word) is some(before) and is_so and not rules_out(before, word) {
        return true
      }
    }

    for word in passed_words {
      if clause.before(word) is some(before) and (not is_so or rules_out(before, word)) {
        return true
      }
    }
  }

  false
}

// Unlike `denies`, this takes only a denial that's close to the word. So "self-test with no load
// failed" is a failure, and "without any errors" isn't.
fn rules_out(before: Clause, word: Str) -> Bool {
  words = before.words().filter(each => each != "been")
  near = words.last_items(if word is "failure" | "error" | "errors" | "pass" { 2 } else { 1 })
  words is ["0"] | [.., "with", "0"]
    or denies(Clause.of(near))
    or near.any(each => each is "without" | "non" | "un")
}

// ---- Step 6: the link between the test and its result

// Besides names, numbers and punctuation, only these may stand between a test and its result, in
// however many clauses. Step 3 looks only inside the result's own clause, and so can't see the
// "skipped" in "Self-test skipped, battery OK".
const linking_words: List<Text> = test_subjects + [
  "a", "its", "of", "on", "for", "at", "with", "and", "been", "results", "report", "complete",
  "done", "ended",
]

// Quotes the statement unless its apparent result is linked.
fn linked_result(statement: Statement, apparent: TestResult, alert: Alert) -> TestResult {
  // Most need no names, which are slow to read.
  if apparent is :other(_) or statement.is_linked(apparent, [], alert.site) { return apparent }

  (upses, strings) = names_given.of_notice(alert)
  names = upses.spellings() + strings.spellings()
  if statement.is_linked(apparent, names, alert.site) { apparent } else { :other(statement.text) }
}

// Whether it still gives its apparent result once each result that isn't linked is left out.
fn Statement.is_linked(self, apparent: TestResult, names: [Text], site: Site) -> Bool {
  clauses = if @values.is_empty() {
    without_unlinked_results(@line.written, names, site, start: :other)
  } else {
    // Each value has its own label, which stands for the test.
    @values.flat_map(
      value => without_unlinked_results(clauses_of(value, site), names, site, start: :anchor)
    )
  }

  not clauses.any(clause => clause.has(left_out))
    or plain_result_in(line_for_result(clauses, site), site) == apparent
}

// A result has to be next to an anchor, such as a test's wording, but for links.
type Role = anchor | link | result | other

// `start` is the role of what comes before the clauses.
fn without_unlinked_results(
  clauses: [Clause],
  names: [Text],
  site: Site,
  start: Role,
) -> List<Clause> {
  var words = words_across(clauses)
  roles = roles_of(words, names, site)
  for at, role in roles {
    if role != :result { continue }

    before = roles[..at].last_where(each => each != :link) else start
    after = roles[at + 1..].first_where(each => each != :link) else :other
    if before != :anchor and after != :anchor { words[at] = left_out }
  }

  clauses_from(words)
}

fn roles_of(words: [Text], names: [Text], site: Site) -> List<Role> {
  var roles = List.filled_by(words.size, at => if is_result_word(words[at]) {
    Role.result
  } else if is_link(words, at, site) {
    :link
  } else {
    :other
  })

  keys = site_wordings.keys_of(words)
  for name in names.flat_map(name => site_wordings.spellings_of(name)) {
    for at in 0..keys.size {
      if not keys[at..].starts_with(name) { continue }

      for edit role in roles[at..at + name.size] {
        if role == :other { role = :link }
      }
    }
  }

  // Another event's wording has to stay whole, even if it's "power failure".
  for found in site.wordings.find_in(keys) + wording.built_in_wordings.find_in(keys) {
    for edit role in roles[found.start..found.end] {
      if found.kind == :self_test { role = :anchor } else if role == :result { role = :other }
    }
  }

  roles
}

fn is_link(words: [Text], at: Size, site: Site) -> Bool {
  word = words[at]
  if word == clause_break
      or linking_words.has(word)
      or must_be_name(word)
      or site.labels.is_noun(word) {
    return true
  }

  // A sign belongs to its name, as in "string No. 2".
  (word == number_sign or number_signs.has(word))
    and at > 0
    and site.labels.is_noun(words[at - 1])
    and (word != "no"
      or words[at + 1..].first_where(next => next != clause_break) is some(next)
        and must_be_name(next))
}
