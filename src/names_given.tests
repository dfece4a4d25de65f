// Checks which one name a mail gives its UPS and its string.
import ./drafts { Case }
import ./mails { read, source_named }
import ./samples { wordings }

test "a string is named by its line, or else in passing" {
  expect read("String 1 on battery", "Battery string: 2").source.string == "2"
  expect read("String b on battery", "String B carries the load.").source.string == "B"
  expect read("Alert", "String: A on battery").source.string == "A"
  expect read("On battery", each("", "String:", "String: all")).source.string is none
}

test "a UPS is named in the same ways, so that several can share a sender" {
  expect read("UPS 2 on battery", "Device: East").source.ups == "EAST"
  expect read("UPS east@host on battery").source.ups == "EAST@HOST"
}

test "a notice about several strings or UPSes never goes to just one" {
  (words, event) = each(wordings)
  for noun in ["UPS", "String"] {
    for list in ["A and B", "A & B", "A, B", "A,B", "9, 10 and 11", "a1, a2, and a3"] {
      for case in Case.all {
        for (subject, line) in [
          ("{noun} {list} {words}", ""),
          ("{words}: {noun} {list}", ""),
          (words, "{noun}: {list}"),
        ] {
          if event == :restart {
            expect read(case.apply(subject), case.apply(line)).source == source_named()
          } else {
            expect read(case.apply(subject), case.apply(line)) fails Problem.several_names
          }
        }
      }
    }
  }
}

test "a notice about a range, a choice or a plural never goes to just one string" {
  (words, event) = each(wordings)
  for names in [
    "String 1 to 4", "String A through D", "String A or B", "String 9 + 10", "UPS 1 or 2",
    "Strings A and B", "Strings 1, 2 and 3", "Strings 1 to 4", "UPSes 1 and 2",
  ] {
    if event == :restart {
      expect read("{names} {words}").source == source_named()
    } else {
      expect read("{names} {words}") fails Problem.several_names
    }
  }
}
