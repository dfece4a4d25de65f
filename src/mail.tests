// Checks that a mail's notice is read back exactly, from the line that decides, or else refused.
import ./drafts { Draft, Place, Shape }
import ./mails { notice_of, read, read_all, usual_date, usual_from }
import ./packaging { Packaging }
import ./samples { wordings }

test "a notice with labeled lines" {
  expect read("Alert", "UPS: east  wing\r\nstring : a\r\nEvent: On battery\r\n") == Notice {
    mail: 7,
    at: 1_709_287_200,
    source: Source { sender: "ups@example.com", ups: "EAST WING", string: "A" },
    event: :on_battery,
  }
}

test "an Event line outranks the subject, which outranks the body's first line" {
  expect read("On battery", "Event: on mains").event == :on_mains
  expect read("On battery", "Event: low battery") fails Problem.not_a_notice
  expect read("On battery", "Don't restart it.").event == :on_battery
  expect read("Alert", "\nString: A\nBack on mains.").event == :on_mains
  expect read("Weekly status", "All is well.\nStatus: on mains") fails Problem.not_a_notice
}

test "an unclear notice is refused" {
  expect read("Alert", "Event: on battery\nEvent: on mains") fails Problem.several_events
  expect read(
    "On battery",
    each("String: A, B", "String: A\nString: B", "UPS: 1 and 2"),
  ) fails Problem.several_names

  bad_sender = each("", "From: <a@b\n", "From: a@b, c@d\n", "From: <>\n")
  expect read("On mains", headers: "{bad_sender}{usual_date}") fails Problem.no_sender

  bad_date = each("", "Date: soon\n", "Date: 1 Mar 2024\n", "Date: 30 Feb 2024 10:00 +0000\n")
  expect read("On mains", headers: "{usual_from}{bad_date}") fails Problem.no_date
}

fn expect_read_back(draft: Draft, packaging: Packaging = Packaging {}) {
  expect read_all(draft.subject(), draft.body(), packaging: packaging)
    == [notice_of(draft.event(), draft.source())]
}

test "a notice is read back however it's worded and encoded" (draft: Draft, packaging: Packaging) {
  expect_read_back(draft, packaging)
}

test "every wording is read in every place, beside names in passing" {
  wording = u8(each(0..wordings.size))
  for place in Place.all {
    for shape in Shape.all {
      expect_read_back(Draft {
        wording,
        ups: :in_passing(:number),
        string: :in_passing(:letter),
        place,
        shape,
        case: :as_written,
        gap: :space,
        has_footer: true,
      })
    }
  }
}
