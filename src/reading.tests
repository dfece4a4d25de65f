// Writes a notice in each way that README.md allows, and checks that it's read back exactly. So no
// restart or self-test is lost, and no notice goes to another string.
import ./drafts { Case, Draft, Place, Shape }
import ./mail
import ./mails { notice_of, read, read_all }
import ./notice { Event }
import ./packaging { Packaging }
import ./samples { wordings }

fn expect_read_back(draft: Draft, packaging: Packaging = Packaging {}) {
  expect read_all(draft.subject(), draft.body(), packaging: packaging)
    == [notice_of(draft.event(), draft.source())]
}

test "a notice is read back however it's worded and encoded" (draft: Draft, packaging: Packaging) {
  expect_read_back(draft, packaging)
}

const denials: List<Text> = [
  "not", "never", "cannot", "failed to", "unable to", "isn't", "wasn't", "hasn't", "didn't",
  "doesn't", "won't", "can't", "couldn’t",
]

test "a denied event is no notice, and a denied pass is no pass" {
  denial = each(Case.all).apply(each(denials))
  for (words, event) in wordings {
    if event is not :self_test(_) {
      expect read("String A {denial} {words}") fails mail.Problem.not_a_notice
    }
  }

  for result in ["pass", "passed", "OK", "successful"] {
    line = "Self-test {denial} {result}"
    is_failure = denial.equals_no_case_ascii("failed to")
    expect read(line).event == :self_test(if is_failure { :failed } else { :other(line) })
  }
}

test "every wording is read in every place, beside names in passing" {
  wording = u8(each(0..wordings.size))
  for place in Place.all {
    for shape in Shape.all {
      expect_read_back(Draft {
        wording,
        ups: :in_passing(:number),
        string: :in_passing(:letter),
        place,
        shape,
        case: :as_written,
        gap: :space,
        has_footer: true,
      })
    }
  }
}

test "no mark hides an event, or its denial" {
  (words, event) = each(wordings)

  // An @ is left out, since it makes a word part of an address.
  for mark in "!\"#$%&'()*+,-./:;<=>?[\\]^_`\{|}~«»„“•→⚠🔋\u{200b}".chars {
    for line in ["{mark}{words}{mark}", "Alert {mark}{mark}{words}{mark}{mark}"] {
      expect read(line).event == event
    }
  }

  expect read("⚠\u{fe0f}{words}").event == event
  for mark in "*_'`~".chars {
    if event is not :self_test(_) {
      expect read("Is {mark}not{mark} {words}") fails mail.Problem.not_a_notice
    }
  }
}

test "an address or a link states no event" {
  (words, event) = each(wordings)
  for aside in ["restart@example.com", "http://example.com/help/restart"] {
    expect read("{words}, see {aside}").event == event
  }
}

test "a number isn't a denial" {
  (words, event) = each(wordings)
  for noun in ["String", "UPS", "Unit", "Rack"] {
    for number in [" no 2", " No 12", "-NO-1", " no B"] {
      if event == :restart or noun is "String" | "UPS" {
        expect read("{noun}{number} {words}").event == event
      }
    }
  }

  if event is :on_battery | :on_mains {
    expect read("There is no 230 V {words}") fails mail.Problem.not_a_notice
  }
}

// A mail that's refused in any other way fails the test.
fn events_if_any(subject: Str, line: Str) -> List<Event> {
  (read_all(subject, line) catch :not_a_notice { return [] }).map(notice => notice.event)
}

// README.md gives these as the limits of its rules.
test events_if_any {
  "On mains", "Hello,\nController restarted"    => [:on_mains]
  "Failed to respond controller restarted", ""  => []
  "Last restart: just now", ""                  => []
  "On battery", "This is for a self-test."      => [:on_battery]
  "Previous self-test ran on battery", ""       => [:on_battery]
  "On battery", "Last restarted in May"         => [:restart]
  "On battery (latest self-test OK)", ""        => [:self_test(:passed)]
  "On battery, overload: cleared", ""           => [:on_mains]
  "Transfer to battery didn't occur", ""        => [:on_battery]
  "Transfer to battery has been aborted", ""    => [:on_battery]
  "Transfer to battery: not completed", ""      => [:on_battery]
  "Transfer to battery power aborted", ""       => [:on_battery]
  "Transfer to battery", "Result: unsuccessful" => [:on_battery]
  "On mains power lost", ""                     => [:on_mains]
  "Switched to battery lost mains", ""          => []
  "On battery", "Result: not applicable"        => []
  "Alarm on battery and charger", ""            => [:on_battery]
  "On battery mode", ""                         => []
  "On battery cleared", ""                      => []
  "*Cleared* on battery", ""                    => [:on_battery]
  "Restarted OK with self-test", ""             => [:restart, :self_test(:passed)]
  "Battery OK, self-test skipped", ""           => [:self_test(:passed)]
  "Mains failure self-test postponed", ""       => [:self_test(:failed)]
  "Self-test E42, UPS OK", ""                   => [:self_test(:passed)]
  "Self-test of string skipped, UPS OK", ""     => [:self_test(:passed)]
}

expect read("Controller restarted, string B has failed").source.string == "B"
expect read("Was on battery and is now on mains") fails mail.Problem.several_events
expect read("On battery", "Site: 4  UPS: East").source.ups is none
