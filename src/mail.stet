// Reads the notices out of one mail.
import extra/mbox
import extra/mime
import ./aliases { Aliases }
import ./body { Body }
import ./characters { is_garbled }
import ./filler
import ./headers { date_of, delivery_time, envelope_sender, sender_of, subject_of }
import ./names { names_in }
import ./names_in_passing { Mention }
import ./notice { Event, MailNumber, Notice, Source, TestResult }
import ./problem { Problem }
import ./secondhand { is_secondhand }
import ./site { Site, is_resolved }
import ./wording { Sentence }

// The parts of a mail that its notices are read from.
type Alert {
  headers: mime.Headers,
  subject: Sentence,
  body: Body,
  is_damaged: Bool,
  site: read Site,
}

// What a mail calls its UPS, or its string.
type Names {
  labeled: List<Text>,
  in_passing: List<Mention>,
  site: read Site,
  aliases: read Aliases,
}

// Returns the mail's one notice, or its restart and its self-test.
pub fn read_notices(number: MailNumber, message: mbox.Message, site: Site) -> List<Notice> {
  claim if succeeds {
    every notice in result { notice.mail == number and is_resolved(notice.source, site) }
  }

  claim if succeeds {
    result.size == 1
      or (result.size == 2 and result[0].event is :restart and result[1].event is :self_test(_))
  }

  alert = Alert.of(message, site)

  // A restart outranks what any other line states, since missing one could count a false outage.
  if not alert.sentences().any(line => line.states_restart()) {
    event = alert.event() catch problem {
      fail if alert.is_damaged { Problem.damaged } else { problem }
    }

    return [alert.notice(number, event)]
  }

  restart = alert.restart(number, message)
  result = alert.result_beside_restart() else return [restart]
  self_test = alert.notice(number, :self_test(result)) catch _ { return [restart] }
  [restart, self_test]
}

fn Alert.of(message: mbox.Message, site: Site) -> Alert {
  (mail, flaws) = mime.parse(message.bytes, mime.Limits {})
  if is_secondhand(mail.headers) { fail Problem.secondhand }

  body = Body.of(mail, site)

  // Controllers often wrap a header line badly, which loses nothing.
  is_damaged = body.is_damaged or flaws.any(flaw => flaw is not :stray_line)
  Alert {
    subject: Sentence.of(subject_of(mail.headers), site),
    headers: mail.headers,
    body,
    is_damaged,
    site,
  }
}

// A self-test or a transfer is refused if anything about it is in doubt.
fn Alert.notice(self, number: MailNumber, event: Event) -> Notice {
  if @is_damaged { fail Problem.damaged }

  (upses, strings) = @names()
  source = Source {
    sender: @site.senders.resolve(sender_of(@headers) else fail Problem.no_sender),
    ups: upses.only(),
    string: strings.only(),
  }

  Notice { mail: number, at: date_of(@headers) else fail Problem.no_date, source, event }
}

// Returns what the mail calls the UPS and the string of its self-test or transfer.
fn Alert.names(self) -> (Names, Names) {
  from self

  sentences = @sentences()
  var upses = @ups_names(sentences), strings = @string_names(sentences)

  // Beside a restart the event is a self-test, and the restart may be of another string or UPS.
  if sentences.any(line => line.states_restart()) {
    tests = sentences.filter(line => line.states_test())
    if upses.are_several() { upses = @ups_names(tests) }
    if strings.are_several() { strings = @string_names(tests) }
  }

  (upses, strings)
}

// Refusing a restart could count a false outage. So a doubtful name is left out, which makes the
// restart affect more strings, and the mailbox's own record stands in for a missing header.
fn Alert.restart(self, number: MailNumber, message: mbox.Message) -> Notice {
  sentences = @sentences()

  // Other news, such as "String B has failed", doesn't say which string restarted.
  restarts = sentences.filter(line => line.states_restart())
  sender = sender_of(@headers) else (envelope_sender(message) else fail Problem.no_sender)
  source = Source {
    sender: @site.senders.resolve(sender),
    ups: if @is_damaged { none } else { @ups_names(sentences).certain() },
    string: if @is_damaged { none } else { @string_names(restarts).certain() },
  }

  at = date_of(@headers) else (delivery_time(message) else fail Problem.no_date)
  Notice { mail: number, at, source, event: :restart }
}

// The rest of the body isn't searched, since footers and status dumps mention events too.
fn Alert.sentences(self) -> List<Sentence> { @body.event_lines + [@subject, @body.first_line] }

fn Alert.ups_names(self, lines: [Sentence]) -> Names {
  from self

  Names {
    labeled: @body.ups_names,
    in_passing: lines.flat_map(line => names_in_passing.upses_in(line.text, @site)),
    site: @site,
    aliases: @site.upses,
  }
}

fn Alert.string_names(self, lines: [Sentence]) -> Names {
  from self

  Names {
    labeled: @body.string_names,
    in_passing: lines.flat_map(line => names_in_passing.strings_in(line.text, @site)),
    site: @site,
    aliases: @site.strings,
  }
}

// For a mail with no restart. Event lines decide if there are any, or else the subject, or else the
// body's first line.
fn Alert.event(self) -> Event {
  lines: List<Sentence> = if not @body.event_lines.is_empty() {
    @body.event_lines
  } else if not @subject.events.is_empty() {
    [@subject]
  } else {
    [@body.first_line]
  }

  var events = lines.flat_map(line => line.events)

  // Below "Cleared: On battery", an Event line only says which alarm was cleared.
  if events.has(:on_battery)
      and @subject.events == [:on_mains]
      and wording.is_cleared_on_battery(@subject.text, @site) {
    events = events.map(event => if event == :on_battery { :on_mains } else { event })
  }

  event = events.first() else fail Problem.not_a_notice
  if events.any(other => other != event) { fail Problem.several_events }
  if event is :self_test(_) { return :self_test(@result_of(lines)) }

  // A "Test result:" line is about a self-test, so it can't deny a transfer.
  if @body.results.any(
    line => line.field == :result and wording.denies_transfer(line.value, @site)
  ) {
    fail Problem.not_a_notice
  }

  event
}

// Returns the result of the self-test in a restart's mail, or none if the mail states no self-test
// or its Event lines disagree. One such as "restart after a self-test" disagrees with no other.
fn Alert.result_beside_restart(self) -> TestResult? {
  lines = @body.event_lines.filter(
    line => line.states_test()
      and (not line.states_restart() or wording.tells_a_result(line.text, @site))
  )
  if lines.any(line => line.events.last() != lines[0].events.last()) { return none }
  if not lines.is_empty() { return @result_of(lines) }

  others = [@subject, @body.first_line] + @body.event_lines
  if others.any(line => line.states_test()) { @result_of(others) } else { none }
}

// `lines` are the ones that stated the event. If they only name the test, as "Self-test report"
// does, the body's first line or the subject gives the result. A Result line outranks them all, but
// mustn't hide one that says that the test didn't pass.
fn Alert.result_of(self, lines: [Sentence]) -> TestResult {
  opening = about_tests([@body.first_line])
  candidates = about_tests(lines) + opening + about_tests([@subject])
  telling = candidates.first_where(
    ((text, result)) => result is not :other(_) or wording.tells_a_result(text, @site)
  )
  (line, stated) = telling else (opening.first() else candidates[0])
  values = @body.results.map(each => each.value).filter(value => not value.is_empty())
  if values.is_empty() {
    return @contradiction_of(stated, line) else @if_linked(stated, [line], are_values: false)
  }

  written = values.join("; ")
  apparent = wording.apparent_result(written, @site)
  result = @if_linked(apparent, values, are_values: true)
  if telling is not none and stated != :passed and stated != result {
    return :other("{line}; {written}")
  }

  @contradiction_of(apparent, written) else result
}

// If the line appears to give a pass and another says that the test failed, quotes them both.
fn Alert.contradiction_of(self, apparent: TestResult, line: Str) -> TestResult? {
  if apparent != :passed { return none }

  others =
    [@subject.text[..], @body.first_line.text[..]] + @body.event_lines.map(each => each.text[..])
  failure =
    try others.first_where(other => other != line and wording.says_test_failed(other, @site))
  :other("{failure}; {line}")
}

// Returns the text and the apparent result of each line that states a self-test.
fn about_tests(lines: [Sentence]) -> List<(Text, TestResult)> {
  lines.filter_map(line => if line.events.last() is some(:self_test(result)) {
    (line.text, result)
  } else {
    none
  })
}

// Quotes the lines unless their apparent result is linked to the test.
fn Alert.if_linked(self, apparent: TestResult, lines: [Text], are_values: Bool) -> TestResult {
  // Most need no names, which are slow to read.
  if apparent is :other(_) or wording.is_linked(apparent, lines, are_values, [], @site) {
    return apparent
  }

  (upses, strings) = @names()
  names = upses.spellings() + strings.spellings()
  if wording.is_linked(apparent, lines, are_values, names, @site) {
    apparent
  } else {
    :other(lines.join("; "))
  }
}

// Returns each name that's given, or its replacement, in capitals.
fn Names.given(self) -> List<Text> {
  claim every name in result { not @aliases.replacements.has(name) }

  var written = @labeled.filter(value => not filler.is_on_name_line(value, @site))
  if written.is_empty() {
    written = @in_passing.filter(mention => not @is_filler(mention)).map(mention => mention.name)
  }

  written
    .flat_map(list => names_in(list))
    .filter(name => not filler.is_in_list(name))
    .map(name => @aliases.resolve(name))
}

fn Names.is_filler(self, mention: Mention) -> Bool {
  filler.is_in_passing(mention.name, @site, has_name_line: not @labeled.is_empty())
}

fn Names.are_several(self) -> Bool { Set.of(@given()).size > 1 }

// Returns the one name that's given, or none if none is.
fn Names.only(self) -> Text? {
  names = @given()
  if names.any(name => is_garbled(name)) { fail Problem.damaged }

  name = try names.first()
  if names.any(other => other != name) { fail Problem.several_names }

  name
}

// Returns each way in which the mail writes that one name.
fn Names.spellings(self) -> List<Text> {
  name = (@only() catch :several_names | :damaged { none }) else return []
  written = (@labeled + @in_passing.map(mention => mention.name)).flat_map(list => names_in(list))
  Set.of(written.filter(each => @aliases.resolve(each) == name)).keys()
}

// Like `only`, but returns none where that fails, if any name line is filler, or if a name in
// passing is filler or isn't certain.
fn Names.certain(self) -> Text? {
  if @labeled.any(value => filler.is_on_name_line(value, @site)) { return none }
  if @labeled.is_empty()
      and @in_passing.any(mention => not mention.is_certain or @is_filler(mention)) {
    return none
  }

  @only() catch :several_names | :damaged { none }
}
