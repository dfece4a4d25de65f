// Checks a mail that states both a restart and a self-test.
import server/scenarios
import ./drafts { Draft }
import ./mails { notice_of, outcome_of, read, read_all, source_named }
import ./problem { Problem }
import ./samples { wordings }
import ./tool { alert, expect_report }

test "a restart in its mail leaves a self-test as it was" (drawn: Draft) {
  first_test = wordings.find_where(wording => wording.1 is :self_test(_)) else panic("there's one")
  test_count = wordings.count(wording => wording.1 is :self_test(_))
  draft = Draft { ..drawn, wording: u8(first_test + Int(drawn.wording) % test_count) }
  first_line = if draft.place == :first_line {
    "Restarted; {draft.sentence()}"
  } else {
    "Restarted"
  }

  (subject, body) = each(
    ("{draft.subject()} - rebooted", draft.body()),
    (draft.subject(), "{draft.body()}\nEvent: controller restarted"),
    (draft.subject(), "Event: restart after a self-test\n{draft.body()}"),
    (draft.subject(), "{first_line}\n{draft.body()}"),
  )
  [restart, self_test] = read_all(subject, body) else panic("the mail gives two notices")
  expect restart.event == :restart and restart.source.may_be(self_test.source)
  expect self_test == notice_of(draft.event(), draft.source())
}

test "a restart and a self-test in one mail are each named by their own rules" {
  (subject, line, restarted, tested) = each(
    ("Restarted", "String B self-test failed", none, "B"),
    ("String north self-test failed after restart", "", none, "NORTH"),
    ("String B restarted", "Event: self-test failed\nEvent: on mains", some("B"), "B"),
    ("Self-test failed after restart", "String: B\nString: N/A", none, "B"),
  )
  expect read_all(subject, line).map(notice => (notice.event, notice.source.string))
    == [(:restart, restarted), (:self_test(:failed), some(tested))]
}

test "of several names in a restart's mail, its self-test takes those in its own lines" {
  (subject, line, ups, string) = each(
    ("String B restarted", "String A self-test failed", none, some("A")),
    ("String A self-test failed", "Event: string B restarted", none, "A"),
    ("String \u{fffd} restarted", "String A self-test failed", none, "A"),
    ("UPS 1 restarted", "UPS 2 self-test failed", some("2"), none),
    ("UPS 1 string B restarted", "String A self-test failed", "1", "A"),
    ("UPS 1 string B restarted", "UPS 2 self-test failed", "2", "B"),
    ("String A and B restarted", "Self-test failed", none, none),
    ("String B restarted", "String A self-test failed\nString: C", none, "C"),
  )
  [restart, self_test] = read_all(subject, line) else panic("the mail gives two notices")
  expect restart.event == :restart and self_test.event == :self_test(:failed)
  expect self_test.source == source_named(ups, string)
}

test "without a restart, a self-test is refused if another line names another string" {
  expect read("String B on mains", "Event: string A self-test failed") fails Problem.several_names
}

test "a restart whose self-test would be refused, or is only mentioned, is only a restart" {
  (subject, line) = each(
    ("String B restarted, string A self-test failed", ""),
    ("String \u{fffd} restarted", "Self-test failed"),
    ("Self-test failed after restart", "String: A, B"),
    ("Self-test failed after restart", "String: \u{fffd}"),
    ("Restarted", "Event: self-test passed\nEvent: self-test failed"),
    ("Alert", "Event: self-test passed\nEvent: self-test failed after restart"),
    ("Restarted", "Please check the log.\nSelf-test failed"),
    ("Restarted, on battery (last self-test passed)", ""),
  )
  expect read_all(subject, line).map(notice => notice.event) == [:restart]
}

test "names that are the same aren't several in a restart's mail" {
  source = source_named(string: "A")
  expect outcome_of(
    "String 1 restarted",
    "String A restarted\nEvent: self-test failed",
    "same string: 1 = A",
  ) == :notices([notice_of(:restart, source), notice_of(:self_test(:failed), source)])
}

test "a restart's mail may be a self-test too, and its copy is listed once" with scenarios {
  expect_report(
    [
      alert("10:00", "On battery", "String: A"),
      alert(
        "10:10",
        "Self-test failed after restart",
        "String: A",
        "From: ups1@example.com\nMessage-ID: <4@ups1>",
      ),
      alert("10:20", "On mains", "String: A"),
      alert(
        "10:10",
        "Self-test failed after restart",
        "String: A",
        "From: ups1@example.com\nMessage-ID: <4@ups1>",
      ),
      alert("11:00", "On battery", "String: B"),
      alert("11:10", "Controller restarted", "Event: string A self-test passed"),
      alert("11:20", "On mains", "String: B"),
    ],
    """
      ups1@example.com, string A
        Self-tests:
          2024-03-12 10:10:00  FAILED  (mail 2)
          2024-03-12 11:10:00  passed  (mail 6)
        Outages: none
        Unpaired notices:
          2024-03-12 10:00:00  on battery, then a restart in mail 2  (mail 1)
          2024-03-12 10:20:00  on mains, with no outage open  (mail 3)
        Total on battery: 0:00:00 in 0 outages

      ups1@example.com, string B
        Self-tests: none
        Outages: none
        Unpaired notices:
          2024-03-12 11:00:00  on battery, then a restart in mail 6  (mail 5)
          2024-03-12 11:20:00  on mains, with no outage open  (mail 7)
        Total on battery: 0:00:00 in 0 outages

      Mails not used
        mail 4  a copy of an earlier notice: "Self-test failed after restart"

      Read 7 mails, with 8 notices for 2 strings. Times are UTC, and durations are h:mm:ss.
      """,
  )
}

test "one string's restart doesn't hide another's self-test in its mail" with scenarios {
  expect_report(
    [
      alert("10:00", "String A on battery"),
      alert("10:00", "String B on battery"),
      alert("10:10", "String B restarted", "String A self-test failed"),
      alert("10:20", "String A on mains"),
      alert("10:20", "String B on mains"),
    ],
    """
      ups1@example.com, string A
        Self-tests:
          2024-03-12 10:10:00  FAILED  (mail 3)
        Outages:
          2024-03-12 10:00:00 to 2024-03-12 10:20:00  0:20:00  (mails 1 and 4)
        Unpaired notices: none
        Total on battery: 0:20:00 in 1 outage

      ups1@example.com, string B
        Self-tests: none
        Outages: none
        Unpaired notices:
          2024-03-12 10:00:00  on battery, then a restart in mail 3  (mail 2)
          2024-03-12 10:20:00  on mains, with no outage open  (mail 5)
        Total on battery: 0:00:00 in 0 outages

      Read 5 mails, with 6 notices for 2 strings. Times are UTC, and durations are h:mm:ss.
      """,
  )
}

test "a mail whose self-test is used isn't listed, though its restart is of no known string"
    with scenarios {
  expect_report([alert("10:10", "String B restarted", "String A self-test failed")], """
    ups1@example.com, string A
      Self-tests:
        2024-03-12 10:10:00  FAILED  (mail 1)
      Outages: none
      Unpaired notices: none
      Total on battery: 0:00:00 in 0 outages

    Read 1 mail, with 2 notices for 1 string. Times are UTC, and durations are h:mm:ss.
    """)
}
