// Writes a notice in each way that README.md allows, and checks that it's read back exactly. So no
// restart or self-test is lost, and no notice goes to another string.
import ./drafts { Case, Draft, Gap, Name, Place, Shape }
import ./mail
import ./mails { notice_of, read, read_all, source_named }
import ./notice { Event }
import ./packaging { Packaging }
import ./samples { Filler, wordings }

fn expect_read_back(draft: Draft, packaging: Packaging = Packaging {}) {
  expect read_all(draft.subject(), draft.body(), packaging: packaging)
    == [notice_of(draft.event(), draft.source())]
}

test "a notice is read back however it's worded and encoded" (draft: Draft, packaging: Packaging) {
  expect_read_back(draft, packaging)
}

test "what follows UPS or string isn't a name if it's the event, or only a mark" {
  (words, event) = each(wordings)
  for noun in ["UPS", "Battery string", "UPS string"] {
    for mark in ["", "- ", "– ", "• ", "* ", "/ "] {
      for gap in Gap.all {
        found = read("{noun} {mark}{words.replace(" ", gap.text)}")
        expect found.event == event and found.source == source_named()
      }
    }
  }
}

test "a notice about several strings or UPSes never goes to just one" {
  (words, event) = each(wordings)
  for noun in ["UPS", "String"] {
    for list in ["A and B", "A & B", "A, B", "A,B", "9, 10 and 11", "a1, a2, and a3"] {
      for case in Case.all {
        for (subject, line) in [
          ("{noun} {list} {words}", ""),
          ("{words}: {noun} {list}", ""),
          (words, "{noun}: {list}"),
        ] {
          if event == :restart {
            expect read(case.apply(subject), case.apply(line)).source == source_named()
          } else {
            expect read(case.apply(subject), case.apply(line)) fails mail.Problem.several_names
          }
        }
      }
    }
  }
}

const denials: List<Text> = [
  "not", "never", "cannot", "failed to", "unable to", "isn't", "wasn't", "hasn't", "didn't",
  "doesn't", "won't", "can't", "couldn’t",
]

test "a denied event is no notice, and a denied pass is no pass" {
  denial = each(Case.all).apply(each(denials))
  for (words, event) in wordings {
    if event is not :self_test(_) {
      expect read("String A {denial} {words}") fails mail.Problem.not_a_notice
    }
  }

  for result in ["pass", "passed", "OK", "successful"] {
    line = "Self-test {denial} {result}"
    is_failure = denial.equals_no_case_ascii("failed to")
    expect read(line).event == :self_test(if is_failure { :failed } else { :other(line) })
  }
}

test "every wording is read in every place, beside names in passing" {
  wording = u8(each(0..wordings.size))
  for place in Place.all {
    for shape in Shape.all {
      expect_read_back(Draft {
        wording,
        ups: :in_passing(:number),
        string: :in_passing(:letter),
        place,
        shape,
        case: :as_written,
        gap: :space,
        has_footer: true,
      })
    }
  }
}

test "no mark hides an event, or its denial" {
  (words, event) = each(wordings)

  // An @ is left out, since it makes a word part of an address.
  for mark in "!\"#$%&'()*+,-./:;<=>?[\\]^_`\{|}~«»„“•→⚠🔋\u{200b}".chars {
    for line in ["{mark}{words}{mark}", "Alert {mark}{mark}{words}{mark}{mark}"] {
      expect read(line).event == event
    }
  }

  expect read("⚠\u{fe0f}{words}").event == event
  for mark in "*_'`~".chars {
    if event is not :self_test(_) {
      expect read("Is {mark}not{mark} {words}") fails mail.Problem.not_a_notice
    }
  }
}

test "an address or a link states no event" {
  (words, event) = each(wordings)
  for aside in ["restart@example.com", "http://example.com/help/restart"] {
    expect read("{words}, see {aside}").event == event
  }
}

test "a number isn't a denial" {
  (words, event) = each(wordings)
  for noun in ["String", "UPS", "Unit", "Rack"] {
    for number in [" no 2", " No 12", "-NO-1", " no B"] {
      if event == :restart or noun is "String" | "UPS" {
        expect read("{noun}{number} {words}").event == event
      }
    }
  }

  if event is :on_battery | :on_mains {
    expect read("There is no 230 V {words}") fails mail.Problem.not_a_notice
  }
}

const number_signs: List<Text> = [
  " No. ", " no ", " Nr. ", " number ", " # ", " ID ", " ID: ", " name: ", " = ", " № ",
]

// A name line may have the sign too, as in "String: No. 2", so a restart can't be sure of the name.
test "a name is read however it's joined to its noun, but doesn't narrow a restart" {
  (words, event) = each(wordings)
  for name in ["2", "12", "B", "C3", "A-1"] {
    expected: Text? = if event == :restart { none } else { name }
    for sign in number_signs + ["-", "_", "#", ":", "="] {
      for line in ["String{sign}{name} {words}", "{words} (string{sign}{name})"] {
        expect read(line).source == source_named(string: expected)
      }
    }

    for sign in number_signs {
      expect read("UPS{sign}{name} {words}").source.ups == expected
    }

    expect read("STRING_{name}_{words.replace(" ", "_")}").source.string == expected
  }
}

test "no mark before its noun hides a name" {
  (words, event) = each(wordings)
  for (open, close) in [("(", ")"), ("[", "]"), (":", ""), (",", ""), ("|", "|"), (": *", "*")] {
    found = read("{words}{open}string B{close}", "Alert{open}UPS 2{close}")
    expect found.event == event and found.source.ups == "2" and found.source.string == "B"
  }

  expect read("UPS2/String B {words}").source == source_named(ups: "UPS2", string: "B")
}

test "other words that hold or follow a noun name nothing" {
  words = each(wordings).0
  for phrase in ["String-level alarm", "Substring 2", "String no longer idle", "Smart-UPS 1500"] {
    expect read("{phrase}: {words}").source == source_named()
  }
}

test "a notice about a range, a choice or a plural never goes to just one string" {
  (words, event) = each(wordings)
  for names in [
    "String 1 to 4", "String A through D", "String A or B", "String 9 + 10", "UPS 1 or 2",
    "Strings A and B", "Strings 1, 2 and 3", "Strings 1 to 4", "UPSes 1 and 2",
  ] {
    if event == :restart {
      expect read("{names} {words}").source == source_named()
    } else {
      expect read("{names} {words}") fails mail.Problem.several_names
    }
  }
}

test "a name line with filler widens a restart, but not another notice" (
  filler: Filler,
  name: Name,
) {
  (label, other_label) = each(("String", "Battery string"), ("UPS", "Device"))
  var lines: List<Text> = ["{label}: {name.written}"]
  lines.insert(each(0, 1), "{each(label, other_label)}: {filler.text()}")
  expect read("Restarted", lines.join("\n")).source == source_named()
  for subject in ["On battery", "Self-test passed"] {
    expect read(subject, lines.join("\n")) == read(subject, "{label}: {name.written}")
  }
}

test "filler hides a name in passing only from a restart" (draft: Draft, filler: Filler) {
  var body = draft.body(), expected = draft.source()
  if draft.ups is not :line(_, _) { body.add("\nUPS: {filler.text()}") }
  if draft.string is not :line(_, _) { body.add("\nString: {filler.text()}") }
  if draft.event() == :restart {
    if draft.ups is :in_passing(_) { expected.ups = none }
    if draft.string is :in_passing(_) { expected.string = none }
  }

  expect read(draft.subject(), body).source == expected
}

test "filler that the subject repeats is still no name" {
  filler = each("N/A", "unknown", "None")
  expect read("On battery (string {filler})", "String: {filler}").source.string is none
}

// A mail that's refused in any other way fails the test.
fn events_if_any(subject: Str, line: Str) -> List<Event> {
  (read_all(subject, line) catch :not_a_notice { return [] }).map(notice => notice.event)
}

// README.md gives these as the limits of its rules.
test events_if_any {
  "On mains", "Hello,\nController restarted"    => [:on_mains]
  "Failed to respond controller restarted", ""  => []
  "Last restart: just now", ""                  => []
  "On battery", "This is for a self-test."      => [:on_battery]
  "Previous self-test ran on battery", ""       => [:on_battery]
  "On battery", "Last restarted in May"         => [:restart]
  "On battery (latest self-test OK)", ""        => [:self_test(:passed)]
  "On battery, overload: cleared", ""           => [:on_mains]
  "Transfer to battery didn't occur", ""        => [:on_battery]
  "Transfer to battery has been aborted", ""    => [:on_battery]
  "Transfer to battery: not completed", ""      => [:on_battery]
  "Transfer to battery power aborted", ""       => [:on_battery]
  "Transfer to battery", "Result: unsuccessful" => [:on_battery]
  "On mains power lost", ""                     => [:on_mains]
  "Switched to battery lost mains", ""          => []
  "On battery", "Result: not applicable"        => []
  "Alarm on battery and charger", ""            => [:on_battery]
  "On battery mode", ""                         => []
  "On battery cleared", ""                      => []
  "*Cleared* on battery", ""                    => [:on_battery]
  "Restarted OK with self-test", ""             => [:restart, :self_test(:passed)]
  "Battery OK, self-test skipped", ""           => [:self_test(:passed)]
  "Mains failure self-test postponed", ""       => [:self_test(:failed)]
  "Self-test E42, UPS OK", ""                   => [:self_test(:passed)]
  "Self-test of string skipped, UPS OK", ""     => [:self_test(:passed)]
}

expect read("Controller restarted, string B has failed").source.string == "B"
expect read("Was on battery and is now on mains") fails mail.Problem.several_events
expect read("On battery", "Site: 4  UPS: East").source.ups is none
