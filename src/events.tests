// Checks what hides an event of any kind, and what doesn't.
import ./drafts { Case }
import ./mails { read }
import ./problem { Problem }
import ./samples { wordings }

const denial_forms: List<Text> = [
  "not", "never", "cannot", "failed to", "unable to", "isn't", "wasn't", "hasn't", "didn't",
  "doesn't", "won't", "can't", "couldn’t",
]

test "a denied event is no notice, and a denied pass is no pass" {
  denial = each(Case.all).apply(each(denial_forms))
  for (words, event) in wordings {
    if event is not :self_test(_) {
      expect read("String A {denial} {words}") fails Problem.not_a_notice
    }
  }

  for result in ["pass", "passed", "OK", "successful"] {
    line = "Self-test {denial} {result}"
    is_failure = denial.equals_no_case_ascii("failed to")
    expect read(line).event == :self_test(if is_failure { :failed } else { :other(line) })
  }
}

test "no mark hides an event, or its denial" {
  (words, event) = each(wordings)

  // An @ is left out, since it makes a word part of an address.
  for mark in "!\"#$%&'()*+,-./:;<=>?[\\]^_`\{|}~«»„“•→⚠🔋\u{200b}".chars {
    for line in ["{mark}{words}{mark}", "Alert {mark}{mark}{words}{mark}{mark}"] {
      expect read(line).event == event
    }
  }

  expect read("⚠\u{fe0f}{words}").event == event
  for mark in "*_'`~".chars {
    if event is not :self_test(_) {
      expect read("Is {mark}not{mark} {words}") fails Problem.not_a_notice
    }
  }
}

test "an address or a link states no event" {
  (words, event) = each(wordings)
  for aside in ["restart@example.com", "http://example.com/help/restart"] {
    expect read("{words}, see {aside}").event == event
  }
}

test "a number isn't a denial" {
  (words, event) = each(wordings)
  for noun in ["String", "UPS", "Unit", "Rack"] {
    for number in [" no 2", " No 12", "-NO-1", " no B"] {
      if event == :restart or noun is "String" | "UPS" {
        expect read("{noun}{number} {words}").event == event
      }
    }
  }

  if event is :on_battery | :on_mains {
    expect read("There is no 230 V {words}") fails Problem.not_a_notice
  }
}
