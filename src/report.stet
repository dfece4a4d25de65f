// Writes the ledger as text.
import printf
import time
import ./archive { Archive, Unused }
import ./history { History, Minutes, Outage, Run, Unpaired }
import ./ledger { Entry }
import ./notice { MailNumber, Notice, Source, TestResult, Time }
import ./site { is_resolved }

// What the report shows. Both lists are in the order in which they're printed.
data Contents { entries: List<Entry>, unused: List<Unused> }

fn contents_of(archive: Archive, repeat: Minutes?) -> Contents {
  // The entries are the ledger's, so all that's proved of those holds of the report.
  claim is_permutation(result.entries, ledger.build(archive.notices, repeat))

  // A name that the site replaces has no history of its own.
  claim every entry in result.entries { is_resolved(entry.source, archive.site) }

  // No self-test or transfer is left out of its string's history.
  claim every notice in archive.notices {
    notice.event is :restart or any entry in result.entries {
      entry.source == notice.source and entry.history.notices.has(notice)
    }
  }

  // Every mail is either in some string's history or listed once as unused, and never both.
  claim every mail in 1..=archive.mail_count {
    result.unused.count(each => each.mail == mail)
      == if is_in_a_history(mail, result.entries) { 0 } else { 1 }
  }

  claim lists_in_order_with_reasons(result.unused, archive)

  entries = ledger.build(archive.notices, repeat).sorted_by(entry => sort_key(entry.source))
  Contents { entries, unused: unused_mails(archive, entries) }
}

// Returns the mails that gave no notice, and the restarts that affect none of the entries.
fn unused_mails(archive: Archive, entries: [Entry]) -> List<Unused> {
  proved require every entry in entries {
    every notice in entry.history.notices { archive.notices.has(notice) }
  }

  proved require every notice in archive.notices {
    notice.event is :restart or any entry in entries { entry.history.notices.has(notice) }
  }

  claim every mail in 1..=archive.mail_count {
    result.count(each => each.mail == mail) == if is_in_a_history(mail, entries) { 0 } else { 1 }
  }

  claim lists_in_order_with_reasons(result, archive)

  used = mails_in(entries)
  var unused = archive.unused
  for done, notice in archive.notices {
    invariant every mail: Int {
      unused.count(each => each.mail == mail)
        == archive.unused.count(each => each.mail == mail)
          + if is_in_a_history(mail, entries) {
            0
          } else {
            archive.notices[..done].count(each => each.mail == mail and each.event is :restart)
          }
    }

    if notice.event is :restart and not used.has(notice.mail) {
      unused.push(archive.unused_restart(notice.mail))
    }
  }

  unused.sorted_by(each => each.mail)
}

fn mails_in(entries: [Entry]) -> Set<MailNumber> {
  claim every mail: MailNumber { result.has(mail) == is_in_a_history(mail, entries) }

  var mails = Set<MailNumber>()
  for entry in entries {
    for notice in entry.history.notices { mails.add(notice.mail) }
  }

  mails
}

// A mail that gave no notice keeps its reason. Any other that's listed is a restart, and says so.
spec fn lists_in_order_with_reasons(unused: [Unused], archive: Archive) -> Bool {
  (every later in 1..unused.size { unused[later - 1].mail <= unused[later].mail })
    and every each in unused {
      archive.unused.has(each) or is_listed_restart(each, archive.notices)
    }
}

spec fn is_listed_restart(listed: Unused, notices: [Notice]) -> Bool {
  listed.problem is :no_known_string
    and any notice in notices { notice.mail == listed.mail and notice.event is :restart }
}

spec fn is_in_a_history(mail: Int, entries: [Entry]) -> Bool {
  any entry in entries {
    any notice in entry.history.notices { notice.mail == mail }
  }
}

pub fn text_of(archive: Archive, repeat: Minutes?) -> Text {
  Contents { entries, unused } = contents_of(archive, repeat)
  var text = ""
  for entry in entries {
    text.add("{title(entry.source)}\n{history_text(entry.history)}\n")
  }

  if not unused.is_empty() {
    text.add("Mails not used\n")
    for each in unused {
      text.add("  mail {each.mail}  {each.problem.message}: {quoted(each.subject)}\n")
    }

    text.add("\n")
  }

  mails = archive.mail_count.with_noun("mail", "mails")
  unused_restarts = unused.count(each => each.problem is :no_known_string)
  notices = (archive.notices.size - unused_restarts).with_noun("notice", "notices")
  strings = entries.size.with_noun("string", "strings")
  text + "Read {mails}, with {notices} for {strings}. Times are UTC, and durations are h:mm:ss.\n"
}

// Shorter string names come first, so that string 2 is before string 10.
fn sort_key(source: Source) -> (Text, Text, Int, Text) {
  string = source.string else ""
  (source.sender, source.ups else "", string.size, string)
}

fn title(source: Source) -> Text {
  ups = if source.ups is some(name) { ", UPS {name}" } else { "" }
  string = if source.string is some(name) { "string {name}" } else { "no string named" }
  printf.replace_control_chars("{source.sender}{ups}, {string}")
}

fn history_text(history: History) -> Text {
  notices = history.notices
  outage_count = history.outages.size.with_noun("outage", "outages")
  section("Self-tests", notices.filter_map(notice => test_line(notice)))
    + section("Outages", history.outages.map(outage => outage_line(outage, notices)))
    + section("Unpaired notices", history.unpaired.map(each => unpaired_line(each, notices)))
    + "  Total on battery: {duration(history.total_seconds)} in {outage_count}\n"
}

fn section(heading: Str, lines: [Text]) -> Text {
  if lines.is_empty() { return "  {heading}: none\n" }

  "  {heading}:\n    {lines.join("\n    ")}\n"
}

fn test_line(notice: Notice) -> Text? {
  :self_test(result) = notice.event else return none
  "{timestamp(notice.at)}  {result_text(result)}  (mail {notice.mail})"
}

fn result_text(result: TestResult) -> Text {
  match result {
    :passed => "passed"
    :failed => "FAILED"
    :aborted => "aborted"
    :other(words) => quoted(words)
  }
}

fn outage_line(outage: Outage, notices: [Notice]) -> Text {
  start = notices[outage.run.first]
  end = notices[outage.end]
  span = "{timestamp(start.at)} to {timestamp(end.at)}"
  repeated = reminders_text(outage.run, notices)
  "{span}  {duration(outage.seconds)}  (mails {start.mail} and {end.mail}{repeated})"
}

fn unpaired_line(unpaired: Unpaired, notices: [Notice]) -> Text {
  notice = notices[unpaired.run.first]
  what = match unpaired.reason {
    :restarted(next) => "on battery, then a restart in mail {notices[next].mail}"
    :on_battery_again(next) => "on battery, then on battery again in mail {notices[next].mail}"
    :never_returned => "on battery, with no later on-mains notice"
    :no_start => "on mains, with no outage open"
  }

  "{timestamp(notice.at)}  {what}  (mail {notice.mail}{reminders_text(unpaired.run, notices)})"
}

fn reminders_text(run: Run, notices: [Notice]) -> Text {
  if run.first == run.last { return "" }

  reminders = notices[run.first + 1..run.last + 1].filter(notice => notice.event is :on_battery)
  "; repeated in {reminders.map(notice => "{notice.mail}").join(", ")}"
}

fn timestamp(at: Time) -> Text {
  time.Timestamp.of(Moment.from_seconds(at)).format_fixed(0).replace("T", " ").trim_suffix("Z")
}

fn duration(seconds: Int) -> Text {
  "{seconds / 3600}:{(seconds / 60 % 60).zero_pad(2)}:{(seconds % 60).zero_pad(2)}"
}

// Anyone can send mail, so its text mustn't reach the terminal with escapes or line breaks in it.
fn quoted(text: Str) -> Text { "\"{printf.replace_control_chars(text)}\"" }

expect duration(0) == "0:00:00"
expect duration(100 * 3600 + 61) == "100:01:01"
expect timestamp(-62_167_219_200) == "0000-01-01 00:00:00"
expect timestamp(253_402_300_799) == "9999-12-31 23:59:59"
