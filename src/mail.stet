// Reads the notices out of one mail.
import extra/mbox
import ./alert { Alert }
import ./denials
import ./headers { date_of, delivery_time, envelope_sender, sender_of }
import ./names_given
import ./notice { Event, MailNumber, Notice, Source, TestResult }
import ./problem { Problem }
import ./site { Site, is_resolved }
import ./wording { Sentence }

// Returns the mail's one notice, or its restart and its self-test.
pub fn read_notices(number: MailNumber, message: mbox.Message, site: Site) -> List<Notice> {
  claim if succeeds {
    every notice in result { notice.mail == number and is_resolved(notice.source, site) }
  }

  claim if succeeds {
    result.size == 1
      or (result.size == 2 and result[0].event is :restart and result[1].event is :self_test(_))
  }

  alert = Alert.of(message, site)

  // A restart outranks what any other line states, since missing one could count a false outage.
  if not alert.states_restart() {
    event = event_of(alert) catch problem {
      fail if alert.is_damaged { Problem.damaged } else { problem }
    }

    return [test_or_transfer(alert, number, event)]
  }

  restart = restart_of(alert, number, message)
  result = result_beside_restart(alert) else return [restart]
  self_test = test_or_transfer(alert, number, :self_test(result)) catch _ { return [restart] }
  [restart, self_test]
}

// A self-test or a transfer is refused if anything about it is in doubt.
fn test_or_transfer(alert: Alert, number: MailNumber, event: Event) -> Notice {
  if alert.is_damaged { fail Problem.damaged }

  (upses, strings) = names_given.of_notice(alert)
  source = Source {
    sender: alert.site.senders.resolve(sender_of(alert.headers) else fail Problem.no_sender),
    ups: upses.only(),
    string: strings.only(),
  }

  Notice { mail: number, at: date_of(alert.headers) else fail Problem.no_date, source, event }
}

// Refusing a restart could count a false outage. So a doubtful name is left out, which makes the
// restart affect more strings, and the mailbox's own record stands in for a missing header.
fn restart_of(alert: Alert, number: MailNumber, message: mbox.Message) -> Notice {
  (upses, strings) = names_given.of_restart(alert)
  sender = sender_of(alert.headers) else (envelope_sender(message) else fail Problem.no_sender)
  source = Source {
    sender: alert.site.senders.resolve(sender),
    ups: if alert.is_damaged { none } else { upses.certain() },
    string: if alert.is_damaged { none } else { strings.certain() },
  }

  at = date_of(alert.headers) else (delivery_time(message) else fail Problem.no_date)
  Notice { mail: number, at, source, event: :restart }
}

// For a mail with no restart. Event lines decide if there are any, or else the subject, or else the
// body's first line.
fn event_of(alert: Alert) -> Event {
  lines: List<Sentence> = if not alert.body.event_lines.is_empty() {
    alert.body.event_lines
  } else if not alert.subject.events.is_empty() {
    [alert.subject]
  } else {
    [alert.body.first_line]
  }

  var events = lines.flat_map(line => line.events)

  // Below "Cleared: On battery", an Event line only says which alarm was cleared.
  if events.has(:on_battery)
      and alert.subject.events == [:on_mains]
      and wording.is_cleared_on_battery(alert.subject.text, alert.site) {
    events = events.map(event => if event == :on_battery { :on_mains } else { event })
  }

  event = events.first() else fail Problem.not_a_notice
  if events.any(other => other != event) { fail Problem.several_events }
  if event is :self_test(_) { return :self_test(result_of(alert, lines)) }

  // A "Test result:" line is about a self-test, so it can't deny a transfer.
  if alert.body.results.any(
    line => line.field == :result and denials.denies_transfer(line.value, alert.site)
  ) {
    fail Problem.not_a_notice
  }

  event
}

// Returns the result of the self-test in a restart's mail, or none if the mail states no self-test
// or its Event lines disagree. One such as "restart after a self-test" disagrees with no other.
fn result_beside_restart(alert: Alert) -> TestResult? {
  lines = alert.body.event_lines.filter(
    line => line.states_test()
      and (not line.states_restart() or wording.tells_a_result(line.text, alert.site))
  )
  if lines.any(line => line.events.last() != lines[0].events.last()) { return none }
  if not lines.is_empty() { return result_of(alert, lines) }

  others = [alert.subject, alert.body.first_line] + alert.body.event_lines
  if others.any(line => line.states_test()) { result_of(alert, others) } else { none }
}

// `lines` are the ones that stated the event. If they only name the test, as "Self-test report"
// does, the body's first line or the subject gives the result. A Result line outranks them all, but
// mustn't hide one that says that the test didn't pass.
fn result_of(alert: Alert, lines: [Sentence]) -> TestResult {
  opening = about_tests([alert.body.first_line])
  candidates = about_tests(lines) + opening + about_tests([alert.subject])
  telling = candidates.first_where(
    ((text, result)) => result is not :other(_) or wording.tells_a_result(text, alert.site)
  )
  (line, stated) = telling else (opening.first() else candidates[0])
  values = alert.body.results.map(each => each.value).filter(value => not value.is_empty())
  if values.is_empty() {
    return contradiction_of(alert, stated, line)
      else if_linked(alert, stated, [line], are_values: false)
  }

  written = values.join("; ")
  apparent = wording.apparent_result(written, alert.site)
  result = if_linked(alert, apparent, values, are_values: true)
  if telling is not none and stated != :passed and stated != result {
    return :other("{line}; {written}")
  }

  contradiction_of(alert, apparent, written) else result
}

// If the line appears to give a pass and another says that the test failed, quotes them both.
fn contradiction_of(alert: Alert, apparent: TestResult, line: Str) -> TestResult? {
  if apparent != :passed { return none }

  others = [alert.subject.text[..], alert.body.first_line.text[..]]
    + alert.body.event_lines.map(each => each.text[..])
  failure =
    try others.first_where(other => other != line and wording.says_test_failed(other, alert.site))
  :other("{failure}; {line}")
}

// Returns the text and the apparent result of each line that states a self-test.
fn about_tests(lines: [Sentence]) -> List<(Text, TestResult)> {
  lines.filter_map(line => if line.events.last() is some(:self_test(result)) {
    (line.text, result)
  } else {
    none
  })
}

// Quotes the lines unless their apparent result is linked to the test.
fn if_linked(alert: Alert, apparent: TestResult, lines: [Text], are_values: Bool) -> TestResult {
  // Most need no names, which are slow to read.
  if apparent is :other(_) or wording.is_linked(apparent, lines, are_values, [], alert.site) {
    return apparent
  }

  (upses, strings) = names_given.of_notice(alert)
  names = upses.spellings() + strings.spellings()
  if wording.is_linked(apparent, lines, are_values, names, alert.site) {
    apparent
  } else {
    :other(lines.join("; "))
  }
}
