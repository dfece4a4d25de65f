// Checks that no restart is missed, and that it breaks the outage of every string it may be about.
import server/scenarios
import ./drafts { Name }
import ./events
import ./mails { cut_short, in_each_place, read, read_all }
import ./notice { Notice, Source }
import ./problem { Problem }
import ./samples { wordings }
import ./site { Site }
import ./tool { alert, expect_report }

test "a restart outranks whatever else the line says" {
  line = each(
    "Controller restarted",
    "System: Coldstart",
    "Controller re-started",
    "Alert re restart",
    "Controller\u{a0}restarted",
    "Restarted—check the log",
    "On mains after restart",
    "Reboot (on battery)",
    "No longer on battery after restart",
    "UPS no longer on battery controller rebooted",
  )
  expect events.events_in(line, Site {}) == [:restart]
}

table Link  | text: Str {
  comma     | ", "
  dash      | " - "
  after     | " after "
  following | " following a "
  because   | " because it "
  due_to    | " due to a "
  and_then  | " and "
  but       | " but "
  so        | " so it "
  then      | " then "
}

test "a restart is found beside another event, or the denial of one" {
  restart = each(wordings.filter(wording => wording.1 == :restart)).0
  others = wordings.map(wording => wording.0)
    + ["No input", "Not on mains", "Failed to transfer to battery", "No restart was asked for"]
  for other in others {
    for link in Link.all {
      for line in ["{other}{link.text}{restart}", "{restart}{link.text}{other}"] {
        expect read_all(line)[0].event == :restart
        expect read_all("Alert", "Event: {line}")[0].event == :restart
      }
    }
  }
}

test "a denial that's quoted or stressed doesn't reach a restart outside its marks" {
  restart = each(wordings.filter(wording => wording.1 == :restart)).0
  for (open, close) in [("'", "'"), ("*", "*"), ("<", ">"), ("‘", "’"), ("«", "»"), ("\"", "\"")] {
    for denial in ["No input", "Not on mains", "Failed to respond"] {
      expect read("{open}{denial}{close} controller {restart}").event == :restart
    }

    expect read("{open}No {restart}{close} is needed") fails Problem.not_a_notice
  }
}

const statements: List<Text> = [
  "On battery",
  "On mains",
  "Self-test passed",
  "0x0002",
  "No restart is needed",
  "",
]

test "no other line hides a restart in the subject, the first line or an Event line" (
  picks: List<u8>,
  place: u8,
) {
  // The subject comes first, then the body's first line, and the rest are Event lines.
  var lines = picks.map(pick => statements[Int(pick) % statements.size])
  lines.insert(Int(place) % (lines.size + 1), each("Controller restarted", "System: Coldstart"))
  lines.grow_to(2, "")
  var body = lines[2..].map(line => "Event: {line}")
  body.insert(each(0, body.size), lines[1])
  expect read_all(lines[0], body.join("\n"))[0].event == :restart
}

// A mail with this subject comes in the middle of string 2's hour on battery.
fn expect_outage_is_broken_by(subject: Str) {
  expect_report(
    [
      alert("10:00", "On battery", "String: 2"),
      alert("10:30", subject),
      alert("11:00", "On mains", "String: 2"),
    ],
    """
      ups1@example.com, string 2
        Self-tests: none
        Outages: none
        Unpaired notices:
          2024-03-12 10:00:00  on battery, then a restart in mail 2  (mail 1)
          2024-03-12 11:00:00  on mains, with no outage open  (mail 3)
        Total on battery: 0:00:00 in 0 outages

      Read 3 mails, with 3 notices for 1 string. Times are UTC, and durations are h:mm:ss.
      """,
  )
}

test "a restart that touches a mark, or follows a number, breaks an outage" with scenarios {
  expect_outage_is_broken_by(
    each("*Restarted*", "Restart/reboot", "Not responding -- restarted", "String no 2 restarted")
  )
}

test "a restart in the subject breaks an outage, whatever the Event line says" with scenarios {
  expect_report(
    [
      alert("10:00", "On battery", "String: A"),
      alert("10:30", "Controller restarted", "Event: 0x0002"),
      alert("11:00", "On mains", "String: A"),
      alert("12:00", "On battery", "String: A"),
      alert("12:30", "Controller restarted", "String: A\nEvent: on mains"),
    ],
    """
      ups1@example.com, string A
        Self-tests: none
        Outages: none
        Unpaired notices:
          2024-03-12 10:00:00  on battery, then a restart in mail 2  (mail 1)
          2024-03-12 11:00:00  on mains, with no outage open  (mail 3)
          2024-03-12 12:00:00  on battery, then a restart in mail 5  (mail 4)
        Total on battery: 0:00:00 in 0 outages

      Read 5 mails, with 5 notices for 1 string. Times are UTC, and durations are h:mm:ss.
      """,
  )
}

test "a restart in the body's first line breaks an outage, and one further down doesn't"
    with scenarios {
  expect_report(
    [
      alert("10:00", "On battery", "String: A"),
      alert("10:30", "On mains", "Controller restarted\nString: A"),
      alert("11:00", "On battery", "String: A"),
      alert("11:10", "Alert", "Event: 0x0002\nThe controller has restarted."),
      alert("11:20", "On mains", "String: A"),
      alert("12:00", "On battery", "String: A"),
      alert(
        "12:20",
        "On mains",
        "String: A\nInput power is back.\nThe controller was restarted in January.",
      ),
    ],
    """
      ups1@example.com, string A
        Self-tests: none
        Outages:
          2024-03-12 12:00:00 to 2024-03-12 12:20:00  0:20:00  (mails 6 and 7)
        Unpaired notices:
          2024-03-12 10:00:00  on battery, then a restart in mail 2  (mail 1)
          2024-03-12 11:00:00  on battery, then a restart in mail 4  (mail 3)
          2024-03-12 11:20:00  on mains, with no outage open  (mail 5)
        Total on battery: 0:20:00 in 1 outage

      Read 7 mails, with 7 notices for 1 string. Times are UTC, and durations are h:mm:ss.
      """,
  )
}

test "a reply or a denial isn't a restart, and other subjects yield to an Event line"
    with scenarios {
  expect_report(
    [
      alert("10:00", "On battery", "String: A"),
      alert("10:10", "Re: Controller restarted", "Event: 0x0002"),
      alert("10:20", "No restart is needed", "Event: 0x0007"),
      alert("11:00", "On battery", "String: A\nEvent: on mains"),
    ],
    """
      ups1@example.com, string A
        Self-tests: none
        Outages:
          2024-03-12 10:00:00 to 2024-03-12 11:00:00  1:00:00  (mails 1 and 4)
        Unpaired notices: none
        Total on battery: 1:00:00 in 1 outage

      Mails not used
        mail 2  a reply, a forward or a bounce: "Re: Controller restarted"
        mail 3  not a notice: "No restart is needed"

      Read 4 mails, with 2 notices for 1 string. Times are UTC, and durations are h:mm:ss.
      """,
  )
}

const restart_mentions: List<Text> = [
  "restart required",
  "Restart is required",
  "last restart",
  "load will restart when cool",
  "REBOOT_REQUIRED",
  "reboot is required",
  "Last reboot: 3 May",
  "will reboot when cool",
  "re-start required",
  "*UPS restart* required",
  "last restart required",
  "last reboot last reboot last reboot",
]

test "a mention of a restart is no event, and leaves any other event as it is" {
  mention = each(restart_mentions)
  for (subject, body) in in_each_place(mention) {
    expect read(subject, body) fails Problem.not_a_notice
  }

  for (words, event) in wordings {
    for line in ["{words} - {mention}", "{mention}, {words}"] {
      for (subject, body) in in_each_place(line) { expect read(subject, body).event == event }
    }

    for line in [mention, "UPS: {mention}", "String: {mention}"] {
      found = read(words, line)
      expect found.event == event and found.source.ups is none
    }
  }
}

test "only the listed phrases are mentions, and they hide no restart in their own clause" {
  for line in [
    "Restart scheduled",
    "Will restart at noon",
    "Last restarted at noon",
    "Restart: required",
    "Restart required restart done",
    "Not ready will restart when rebooted",
  ] {
    expect read(line).event == :restart
  }
}

test "a mention of a restart or of the last self-test isn't the event" with scenarios {
  expect_report(
    [
      alert("06:00", "Self-test failed - restart required", "String: A"),
      alert("10:00", "On battery (last self-test passed)", "String: A"),
      alert("10:10", "Firmware staged, reboot is required", "String: A"),
      alert("10:20", "On mains", "String: A\nLast restart: 2 January"),
      alert("11:00", "On battery - load will restart when power returns", "String: A"),
      alert("11:05", "On mains", "String: A"),
      alert("12:00", "On battery", "String: A"),
      alert("12:10", "Controller restarted, another restart required", "String: A"),
      alert("12:20", "On mains", "String: A"),
    ],
    """
      ups1@example.com, string A
        Self-tests:
          2024-03-12 06:00:00  FAILED  (mail 1)
        Outages:
          2024-03-12 10:00:00 to 2024-03-12 10:20:00  0:20:00  (mails 2 and 4)
          2024-03-12 11:00:00 to 2024-03-12 11:05:00  0:05:00  (mails 5 and 6)
        Unpaired notices:
          2024-03-12 12:00:00  on battery, then a restart in mail 8  (mail 7)
          2024-03-12 12:20:00  on mains, with no outage open  (mail 9)
        Total on battery: 0:25:00 in 2 outages

      Mails not used
        mail 3  not a notice: "Firmware staged, reboot is required"

      Read 9 mails, with 8 notices for 1 string. Times are UTC, and durations are h:mm:ss.
      """,
  )
}

test "a restart is narrowed only by a name that's certain" {
  expect read("String 2 restarted").source.string == "2"
  expect read("Restart", "String: north").source.string == "NORTH"

  whole = Source { sender: "ups@example.com" }
  expect read("Restart", each("String: A, B", "UPS: 1\nUPS: 2")).source == whole
  expect read(each("String monitor restarted", "String A and B restarted")).source == whole
  expect read("Restart", "--b\n\nUPS: 1", headers: cut_short).source == whole
  expect read("Restart", "--b\n\nString: 1", headers: cut_short).source == whole
}

test "a restart that may be about several strings isn't narrowed to one" {
  restart = each(wordings.filter(wording => wording.1 == :restart)).0
  for names in ["String 1 - 4", "String 1 – 4", "String A / B", "Strings 1-4"] {
    expect read("{names} {restart}").source.string is none
  }

  for names in ["String B - UPS 2", "String B / 230V", "String B to a"] {
    expect read("{names} {restart}").source.string == "B"
  }
}

const other_news: List<Text> = [
  "on mains", "on battery", "has failed", "restart required", "did not restart",
]

// Puts the lines in a subject, a body's first line and Event lines, in that order.
fn read_lines(lines: [Text]) -> Notice {
  read(lines[0], ([lines[1]] + lines[2..].map(line => "Event: {line}")).join("\n"))
}

test "only the line that states a restart narrows it to a string" (news: [(Name, u8); 3]) {
  (noun, string) = each(("Controller", none), ("String 7", some("7")))
  var lines =
    news[..].map(((name, pick)) => "String {name.written} {samples.pick(other_news, pick)}")
  lines.insert(each(0..4), "{noun} restarted")
  found = read_lines(lines)
  expect found.event == :restart and found.source.string == string
}

test "any of its lines may name a restart's UPS" {
  expect read("Controller restarted", each("UPS 2 has failed", "Event: UPS 2 on mains")).source.ups
    == "2"
}

test "a restart of a range of strings breaks the outage of one inside it" with scenarios {
  expect_outage_is_broken_by(each("String 1 to 4 restarted", "String 1 or 2 restarted"))
}

test "a restart isn't narrowed by another line's string, or by a name beside filler"
    with scenarios {
  expect_report(
    [
      alert("10:00", "On battery", "String: A"),
      alert("10:10", "Controller restarted", "Event: string B on mains"),
      alert("10:20", "On mains", "String: A"),
      alert("11:00", "On battery", "String: A"),
      alert("11:10", "Controller restarted", "String B has failed"),
      alert("11:20", "On mains", "String: A"),
      alert("12:00", "On battery", "String: A"),
      alert("12:10", "Controller restarted", "String: B\nString: N/A"),
      alert("12:20", "On mains", "String: A"),
      alert("13:00", "On battery", "String: A"),
      alert("13:10", "Alert", "Event: string B restarted"),
      alert("13:20", "On mains", "String: A"),
    ],
    """
      ups1@example.com, string A
        Self-tests: none
        Outages:
          2024-03-12 13:00:00 to 2024-03-12 13:20:00  0:20:00  (mails 10 and 12)
        Unpaired notices:
          2024-03-12 10:00:00  on battery, then a restart in mail 2  (mail 1)
          2024-03-12 10:20:00  on mains, with no outage open  (mail 3)
          2024-03-12 11:00:00  on battery, then a restart in mail 5  (mail 4)
          2024-03-12 11:20:00  on mains, with no outage open  (mail 6)
          2024-03-12 12:00:00  on battery, then a restart in mail 8  (mail 7)
          2024-03-12 12:20:00  on mains, with no outage open  (mail 9)
        Total on battery: 0:20:00 in 1 outage

      Mails not used
        mail 11  a restart of no known string: "Alert"

      Read 12 mails, with 11 notices for 1 string. Times are UTC, and durations are h:mm:ss.
      """,
  )
}

test "a restart of no known string is listed" with scenarios {
  expect_report(
    [
      alert("10:00", "On battery", "String: A"),
      alert("10:30", "Controller restarted", "String: A (rack 4)"),
      alert("11:00", "On mains", "String: A"),
    ],
    """
      ups1@example.com, string A
        Self-tests: none
        Outages:
          2024-03-12 10:00:00 to 2024-03-12 11:00:00  1:00:00  (mails 1 and 3)
        Unpaired notices: none
        Total on battery: 1:00:00 in 1 outage

      Mails not used
        mail 2  a restart of no known string: "Controller restarted"

      Read 3 mails, with 2 notices for 1 string. Times are UTC, and durations are h:mm:ss.
      """,
  )
}

test "such restarts are listed in mail order, and their copies as copies" with scenarios {
  expect_report(
    [
      alert("05:00", "Controller restarted", "The controller has started up."),
      alert(
        "05:30",
        "Controller restarted",
        "The controller has started up.",
        "From: ups2@example.com\nMessage-ID: <7@ups2>",
      ),
      alert("05:45", "Fan filter due", "Replace the fan filter."),
      alert(
        "05:30",
        "Controller restarted",
        "The controller has started up.",
        "From: ups2@example.com\nMessage-ID: <7@ups2>",
      ),
      alert("06:00", "Self-test passed", "String: B"),
      alert("10:00", "On battery", "String: A"),
      alert("10:10", "Controller restarted", "String: B"),
      alert("10:20", "Controller restarted", "String: C"),
      alert("11:00", "On mains", "String: A"),
    ],
    """
      ups1@example.com, string A
        Self-tests: none
        Outages:
          2024-03-12 10:00:00 to 2024-03-12 11:00:00  1:00:00  (mails 6 and 9)
        Unpaired notices: none
        Total on battery: 1:00:00 in 1 outage

      ups1@example.com, string B
        Self-tests:
          2024-03-12 06:00:00  passed  (mail 5)
        Outages: none
        Unpaired notices: none
        Total on battery: 0:00:00 in 0 outages

      Mails not used
        mail 2  a restart of no known string: "Controller restarted"
        mail 3  not a notice: "Fan filter due"
        mail 4  a copy of an earlier notice: "Controller restarted"
        mail 8  a restart of no known string: "Controller restarted"

      Read 9 mails, with 5 notices for 2 strings. Times are UTC, and durations are h:mm:ss.
      """,
  )
}
