// Picks the event that a mail states, and makes its notices or refuses it.
import extra/mbox
import ./alert { Alert }
import ./denials
import ./events { Sentence }
import ./headers { date_of, delivery_time, envelope_sender, sender_of }
import ./names_given
import ./notice { Event, MailNumber, Notice, Source }
import ./problem { Problem }
import ./results
import ./site { Site, is_resolved }

// Returns the mail's one notice, or its restart and its self-test.
pub fn read_notices(number: MailNumber, message: mbox.Message, site: Site) -> List<Notice> {
  claim if succeeds {
    every notice in result { notice.mail == number and is_resolved(notice.source, site) }
  }

  claim if succeeds {
    result.size == 1
      or (result.size == 2 and result[0].event is :restart and result[1].event is :self_test(_))
  }

  alert = Alert.of(message, site)

  // A restart outranks what any other line states, since missing one could count a false outage.
  if not alert.states_restart() {
    event = event_of(alert) catch problem {
      fail if alert.is_damaged { Problem.damaged } else { problem }
    }

    return [test_or_transfer(alert, number, event)]
  }

  restart = restart_of(alert, number, message)
  result = results.result_of(alert) else return [restart]
  self_test = test_or_transfer(alert, number, :self_test(result)) catch _ { return [restart] }
  [restart, self_test]
}

// A self-test or a transfer is refused if anything about it is in doubt.
fn test_or_transfer(alert: Alert, number: MailNumber, event: Event) -> Notice {
  if alert.is_damaged { fail Problem.damaged }

  (upses, strings) = names_given.of_notice(alert)
  source = Source {
    sender: alert.site.senders.resolve(sender_of(alert.headers) else fail Problem.no_sender),
    ups: upses.only(),
    string: strings.only(),
  }

  Notice { mail: number, at: date_of(alert.headers) else fail Problem.no_date, source, event }
}

// Refusing a restart could count a false outage. So a doubtful name is left out, which makes the
// restart affect more strings, and the mailbox's own record stands in for a missing header.
fn restart_of(alert: Alert, number: MailNumber, message: mbox.Message) -> Notice {
  (upses, strings) = names_given.of_restart(alert)
  sender = sender_of(alert.headers) else (envelope_sender(message) else fail Problem.no_sender)
  source = Source {
    sender: alert.site.senders.resolve(sender),
    ups: if alert.is_damaged { none } else { upses.certain() },
    string: if alert.is_damaged { none } else { strings.certain() },
  }

  at = date_of(alert.headers) else (delivery_time(message) else fail Problem.no_date)
  Notice { mail: number, at, source, event: :restart }
}

// For a mail with no restart. Event lines decide if there are any, or else the subject, or else the
// body's first line.
fn event_of(alert: Alert) -> Event {
  lines: List<Sentence> = if not alert.body.event_lines.is_empty() {
    alert.body.event_lines
  } else if not alert.subject.events.is_empty() {
    [alert.subject]
  } else {
    [alert.body.first_line]
  }

  var stated = lines.flat_map(line => line.events)

  // Below "Cleared: On battery", an Event line only says which alarm was cleared.
  if stated.has(:on_battery)
      and alert.subject.events == [:on_mains]
      and events.is_cleared_on_battery(alert.subject.text, alert.site) {
    stated = stated.map(event => if event == :on_battery { :on_mains } else { event })
  }

  event = stated.first() else fail Problem.not_a_notice
  if stated.any(other => other != event) { fail Problem.several_events }

  match event {
    :self_test => :self_test(results.result_of(alert) else fail Problem.several_events)
    :on_battery | :on_mains if is_transfer_denied(alert) => fail Problem.not_a_notice
    :on_battery => :on_battery
    :on_mains => :on_mains
    :restart => panic("the mail has no restart")
  }
}

// A "Test result:" line is about a self-test, so it can't deny a transfer.
fn is_transfer_denied(alert: Alert) -> Bool {
  alert.body.results.any(
    line => line.field == :result and denials.denies_transfer(line.value, alert.site)
  )
}
