// Checks the report that --repeat gives.
import server/scenarios
import ./tool { alert, expect_report }

test "a run has one line, as an outage or as unpaired" with scenarios {
  expect_report(
    [
      alert("10:00:00", "On battery", "String: A"),
      alert("10:10:00", "On battery", "String: A"),
      alert("10:20:00", "On battery", "String: A"),
      alert("10:25:00", "On mains", "String: A"),
      alert("12:00:00", "On battery", "String: A"),
      alert("12:10:00", "On battery", "String: A"),
    ],
    """
      ups1@example.com, string A
        Self-tests: none
        Outages:
          2024-03-12 10:00:00 to 2024-03-12 10:25:00  0:25:00  (mails 1 and 4; repeated in 2, 3)
        Unpaired notices:
          2024-03-12 12:00:00  on battery, with no later on-mains notice  (mail 5; repeated in 6)
        Total on battery: 0:25:00 in 1 outage

      Read 6 mails, with 6 notices for 1 string. Times are UTC, and durations are h:mm:ss.
      """,
    repeat: 10,
  )
}

test "a notice that's a second too late begins another run" with scenarios {
  expect_report(
    [
      alert("10:00:00", "On battery", "String: A"),
      alert("10:10:00", "On battery", "String: A"),
      alert("10:20:01", "On battery", "String: A"),
      alert("10:30:01", "On battery", "String: A"),
      alert("11:30:00", "On mains", "String: A"),
    ],
    """
      ups1@example.com, string A
        Self-tests: none
        Outages:
          2024-03-12 10:20:01 to 2024-03-12 11:30:00  1:09:59  (mails 3 and 5; repeated in 4)
        Unpaired notices:
          2024-03-12 10:00:00  on battery, then on battery again in mail 3  (mail 1; repeated in 2)
        Total on battery: 1:09:59 in 1 outage

      Read 5 mails, with 5 notices for 1 string. Times are UTC, and durations are h:mm:ss.
      """,
    repeat: 10,
  )
}

test "an on-mains notice ends a run, and a reminder may come at once or a day later"
    with scenarios {
  expect_report(
    [
      alert("10:00:00", "On battery", "String: A"),
      alert("10:01:00", "On mains", "String: A"),
      alert("10:02:00", "On battery", "String: A"),
      alert("10:02:00", "On battery", "String: A"),
      alert("10:03:00", "On mains", "String: A"),
      alert("10:04:00", "On mains", "String: A"),
      alert("11:00:00", "On battery", "String: A"),
      alert("11:00:00", "On battery", "String: A", day: 13),
      alert("12:00:00", "On mains", "String: A", day: 13),
    ],
    """
      ups1@example.com, string A
        Self-tests: none
        Outages:
          2024-03-12 10:00:00 to 2024-03-12 10:01:00  0:01:00  (mails 1 and 2)
          2024-03-12 10:02:00 to 2024-03-12 10:03:00  0:01:00  (mails 3 and 5; repeated in 4)
          2024-03-12 11:00:00 to 2024-03-13 12:00:00  25:00:00  (mails 7 and 9; repeated in 8)
        Unpaired notices:
          2024-03-12 10:04:00  on mains, with no outage open  (mail 6)
        Total on battery: 25:02:00 in 3 outages

      Read 9 mails, with 9 notices for 1 string. Times are UTC, and durations are h:mm:ss.
      """,
    repeat: 1440,
  )
}

test "reminders are in time order, whatever else comes between them, and a copy isn't one"
    with scenarios {
  expect_report(
    [
      alert("10:20", "On battery", "String: A"),
      alert("10:00", "On battery", "String: A"),
      alert("10:05", "On battery", "String: B"),
      alert(
        "10:10",
        "On battery",
        "String: A",
        "From: ups1@example.com\nMessage-ID: <7@example.com>",
      ),
      alert("10:12", "Self-test passed", "String: A"),
      alert("10:15", "On mains", "String: B"),
      alert(
        "10:10",
        "On battery",
        "String: A",
        "From: ups1@example.com\nMessage-ID: <7@example.com>",
      ),
      alert("10:25", "On mains", "String: A"),
    ],
    """
      ups1@example.com, string A
        Self-tests:
          2024-03-12 10:12:00  passed  (mail 5)
        Outages:
          2024-03-12 10:00:00 to 2024-03-12 10:25:00  0:25:00  (mails 2 and 8; repeated in 4, 1)
        Unpaired notices: none
        Total on battery: 0:25:00 in 1 outage

      ups1@example.com, string B
        Self-tests: none
        Outages:
          2024-03-12 10:05:00 to 2024-03-12 10:15:00  0:10:00  (mails 3 and 6)
        Unpaired notices: none
        Total on battery: 0:10:00 in 1 outage

      Mails not used
        mail 7  a copy of an earlier notice: "On battery"

      Read 8 mails, with 7 notices for 2 strings. Times are UTC, and durations are h:mm:ss.
      """,
    repeat: 15,
  )
}

test "a reminder may be in a site's words and names" with scenarios {
  expect_report(
    [
      alert("10:00", "Power Failure", "String: A", "From: old@example.com"),
      alert("10:01", "On battery", "String: A"),
      alert("10:02", "Power Failure", "String: 01"),
      alert("10:02:30", "On mains", "String: A"),
    ],
    """
      ups1@example.com, string A
        Self-tests: none
        Outages:
          2024-03-12 10:00:00 to 2024-03-12 10:02:30  0:02:30  (mails 1 and 4; repeated in 2, 3)
        Unpaired notices: none
        Total on battery: 0:02:30 in 1 outage

      Read 4 mails, with 4 notices for 1 string. Times are UTC, and durations are h:mm:ss.
      """,
    site: "on battery: Power Failure\nsame sender: old@example.com = ups1@example.com\nsame string: 01 = A\n",
    repeat: 1,
  )
}

test "a run that would start an outage is split at its last restart" with scenarios {
  expect_report(
    [
      alert("10:00", "On battery", "String: A"),
      alert("10:05", "Restarted", "String: A"),
      alert("10:10", "On battery", "String: A"),
      alert("10:15", "Controller restarted"),
      alert("10:20", "On battery", "String: A"),
      alert("10:25", "Restarted", "String: B"),
      alert("10:30", "On battery", "String: A"),
      alert("10:35", "On mains", "String: A"),
    ],
    """
      ups1@example.com, string A
        Self-tests: none
        Outages:
          2024-03-12 10:20:00 to 2024-03-12 10:35:00  0:15:00  (mails 5 and 8; repeated in 7)
        Unpaired notices:
          2024-03-12 10:00:00  on battery, then a restart in mail 4  (mail 1; repeated in 3)
        Total on battery: 0:15:00 in 1 outage

      Mails not used
        mail 6  a restart of no known string: "Restarted"

      Read 8 mails, with 7 notices for 1 string. Times are UTC, and durations are h:mm:ss.
      """,
    repeat: 10,
  )
}

test "a restart splits a run that would start an outage, and not an unpaired one" with scenarios {
  expect_report(
    [
      alert("10:00", "String A on battery"),
      alert("10:05", "String A on battery"),
      alert("10:07", "Controller restarted"),
      alert("10:10", "String A on battery"),
      alert("10:15", "String A on battery"),
      alert("10:20", "String A on mains"),
      alert("10:00", "String B on battery"),
      alert("10:10", "String B on battery"),
    ],
    """
      ups1@example.com, string A
        Self-tests: none
        Outages:
          2024-03-12 10:10:00 to 2024-03-12 10:20:00  0:10:00  (mails 4 and 6; repeated in 5)
        Unpaired notices:
          2024-03-12 10:00:00  on battery, then a restart in mail 3  (mail 1; repeated in 2)
        Total on battery: 0:10:00 in 1 outage

      ups1@example.com, string B
        Self-tests: none
        Outages: none
        Unpaired notices:
          2024-03-12 10:00:00  on battery, with no later on-mains notice  (mail 7; repeated in 8)
        Total on battery: 0:00:00 in 0 outages

      Read 8 mails, with 8 notices for 2 strings. Times are UTC, and durations are h:mm:ss.
      """,
    repeat: 10,
  )
}
