// Collects a mailbox's notices, a mail at a time, and remembers the mails that gave none.
import extra/mbox
import extra/mime
import ./headers { subject_of }
import ./mail
import ./notice { Event, MailNumber, Notice, Source, Time }
import ./problem { Problem }
import ./site { Site, is_resolved }

pub data Unused { mail: MailNumber, subject: Text, problem: Problem }

// Some controllers give every mail the same Message-ID, so that alone doesn't make a copy.
data Fingerprint { message_id: Text, at: Time, source: Source, event: Event }

fn Fingerprint.of(notice: Notice, message_id: Str) -> Fingerprint {
  Fingerprint { message_id, at: notice.at, source: notice.source, event: notice.event }
}

pub type Archive {
  pub readonly site: Site,
  pub readonly mail_count: Size = 0,
  pub readonly notices: List<Notice> = [],
  pub readonly unused: List<Unused> = [],
  seen: Set<Fingerprint> = Set(),
  // Whether a restart affects any string isn't known until the whole mailbox has been read.
  restart_subjects: Map<MailNumber, Text> = Map(),
}
  // Every mail either gave notices or is listed once as unused, and never both.
  claim every number: Int {
    @unused.count(each => each.mail == number)
        + (if @notices.any(notice => notice.mail == number) { 1 } else { 0 })
      == if 1 <= number <= @mail_count { 1 } else { 0 }
  }

  // A mail gives at most one restart, and at most one other notice.
  claim every number: Int {
    @notices.count(notice => notice.mail == number and notice.event is :restart) <= 1
      and @notices.count(notice => notice.mail == number and notice.event is not :restart) <= 1
  }

  // No notice keeps a name that the site replaces, so neither does a history or a restart in one.
  claim every notice in @notices { is_resolved(notice.source, @site) }

  claim every fingerprint in @seen {
    any notice in @notices {
      says(notice, fingerprint.at, fingerprint.source, fingerprint.event)
    }
  }

spec fn says(notice: Notice, at: Time, source: Source, event: Event) -> Bool {
  notice.at == at and notice.source == source and notice.event == event
}

pub fn Archive.new(take site: Site) -> Archive { Archive { site } }

pub fn Archive.add(edit self, message: mbox.Message) {
  claim @mail_count == old @mail_count + 1 and identical(@site, old @site)

  // What earlier mails gave is left alone.
  claim @notices.starts_with(old @notices) and @unused.starts_with(old @unused)

  // Each notice is kept just as it was read, unless an earlier one says the same and it's a copy.
  claim if mail.read_notices(@mail_count, message, @site) returns read {
    every notice in read {
      @notices.has(notice)
        or any earlier in old @notices { says(earlier, notice.at, notice.source, notice.event) }
    }
  }

  // Nothing else is added, and a mail whose notices are all copies is listed as one.
  claim if mail.read_notices(@mail_count, message, @site) returns read {
    (every added in @notices[(old @notices).size..] { read.has(added) })
      and (@notices != old @notices or @unused.last()?.problem == :duplicate)
  } else {
    @notices == old @notices
  }

  number = @mail_count + 1
  headers = mime.Headers.parse(message.bytes)
  {
    notices = without_copies(edit @seen, mail.read_notices(number, message, @site), headers)
    if notices.any(notice => notice.event is :restart) {
      @restart_subjects[number] = subject_of(headers)
    }

    @notices.append(notices)
  } catch problem {
    @unused.push(Unused { mail: number, subject: subject_of(headers), problem })
  }

  @mail_count = number
}

// Archives that were merged often hold a mail twice. Each notice is judged alone, so that a restart
// that's a copy can't hide a self-test that's new.
fn without_copies(
  edit seen: Set<Fingerprint>,
  notices: [Notice],
  headers: mime.Headers,
) -> List<Notice> {
  message_id = headers.get_text("message-id") else return notices
  originals = notices.filter(notice => not seen.has(Fingerprint.of(notice, message_id)))
  if originals.is_empty() { fail Problem.duplicate }

  for notice in originals { seen.add(Fingerprint.of(notice, message_id)) }
  originals
}

// How the restart in this mail is listed, if it affects no string.
pub fn Archive.unused_restart(self, number: MailNumber) -> Unused {
  subject = @restart_subjects.get(number) else panic("every restart's subject is kept")
  Unused { mail: number, subject, problem: :no_known_string }
}

pub fn Archive.has_faults(self) -> Bool { @unused.any(each => each.problem.is_fault) }
