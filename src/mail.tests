// Checks that a mail's notice is read back exactly, from the line that decides, or else refused.
import server/scenarios
import ./drafts { Draft, Place, Shape }
import ./mails { notice_of, read, read_all, usual_date, usual_from }
import ./packaging { Packaging }
import ./samples { wordings }
import ./tool { alert, expect_report }

test "a notice with labeled lines" {
  expect read("Alert", "UPS: east  wing\r\nstring : a\r\nEvent: On battery\r\n") == Notice {
    mail: 7,
    at: 1_709_287_200,
    source: Source { sender: "ups@example.com", ups: "EAST WING", string: "A" },
    event: :on_battery,
  }
}

test "an Event line outranks the subject, which outranks the body's first line" {
  expect read("On battery", "Event: on mains").event == :on_mains
  expect read("On battery", "Event: low battery") fails Problem.not_a_notice
  expect read("On battery", "Don't restart it.").event == :on_battery
  expect read("Alert", "\nString: A\nBack on mains.").event == :on_mains
  expect read("Weekly status", "All is well.\nStatus: on mains") fails Problem.not_a_notice
}

test "an unclear notice is refused" {
  expect read("Alert", "Event: on battery\nEvent: on mains") fails Problem.several_events
  expect read(
    "On battery",
    each("String: A, B", "String: A\nString: B", "UPS: 1 and 2"),
  ) fails Problem.several_names

  bad_sender = each("", "From: <a@b\n", "From: a@b, c@d\n", "From: <>\n")
  expect read("On mains", headers: "{bad_sender}{usual_date}") fails Problem.no_sender

  bad_date = each("", "Date: soon\n", "Date: 1 Mar 2024\n", "Date: 30 Feb 2024 10:00 +0000\n")
  expect read("On mains", headers: "{usual_from}{bad_date}") fails Problem.no_date
}

fn expect_read_back(draft: Draft, packaging: Packaging = Packaging {}) {
  expect read_all(draft.subject(), draft.body(), packaging: packaging)
    == [notice_of(draft.event(), draft.source())]
}

test "a notice is read back however it's worded and encoded" (draft: Draft, packaging: Packaging) {
  expect_read_back(draft, packaging)
}

test "every wording is read in every place, beside names in passing" {
  wording = u8(each(0..wordings.size))
  for place in Place.all {
    for shape in Shape.all {
      expect_read_back(Draft {
        wording,
        ups: :in_passing(:number),
        string: :in_passing(:letter),
        place,
        shape,
        case: :as_written,
        gap: :space,
        has_footer: true,
      })
    }
  }
}

test "an unclear transfer is refused where a restart isn't" with scenarios {
  expect_report(
    [
      alert("10:00", "String A on battery"),
      alert(none, "String A on mains"),
      alert("10:10", "Alert", "String: A\nEvent: on battery\nEvent: on mains"),
      alert("10:15", "On mains", "String: A, B"),
      alert(
        "10:20",
        "On mains",
        "U3R*a",
        "From: ups1@example.com\nContent-Transfer-Encoding: base64",
      ),
      alert("10:25", "String A on mains", headers: "From: a@example.com, b@example.com"),
      alert(none, "Controller restarted", "String: A, B"),
      alert("11:00", "String A on mains"),
    ],
    """
      ups1@example.com, string A
        Self-tests: none
        Outages: none
        Unpaired notices:
          2024-03-12 10:00:00  on battery, then a restart in mail 7  (mail 1)
          2024-03-12 11:00:00  on mains, with no outage open  (mail 8)
        Total on battery: 0:00:00 in 0 outages

      Mails not used
        mail 2  has no readable date and time: "String A on mains"
        mail 3  states more than one event: "Alert"
        mail 4  names more than one UPS or string: "On mains"
        mail 5  is damaged or cut short: "On mains"
        mail 6  has no single sender: "String A on mains"

      Read 8 mails, with 3 notices for 1 string. Times are UTC, and durations are h:mm:ss.
      """,
    has_faults: true,
  )
}
