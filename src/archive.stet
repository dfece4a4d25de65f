// Collects a mailbox's notices, a mail at a time, and remembers the mails that gave none.
import extra/mbox
import extra/mime
import ./mail
import ./notice { Event, MailNumber, Notice, Source, Time }

pub data Unused { mail: MailNumber, subject: Text, problem: mail.Problem }

// Some controllers give every mail the same Message-ID, so that alone doesn't make a copy.
data Fingerprint { message_id: Text, at: Time, source: Source, event: Event }

pub type Archive {
  pub readonly mail_count: Size = 0,
  pub readonly notices: List<Notice> = [],
  pub readonly unused: List<Unused> = [],
  seen: Set<Fingerprint> = Set(),
  // Whether a restart affects any string isn't known until the whole mailbox has been read.
  restart_subjects: Map<MailNumber, Text> = Map(),
}
  // Every mail is accounted for.
  claim @mail_count == @notices.size + @unused.size
  claim every number: Int {
    @notices.count(notice => notice.mail == number) + @unused.count(each => each.mail == number)
      == if 1 <= number <= @mail_count { 1 } else { 0 }
  }

  claim every fingerprint in @seen {
    any notice in @notices {
      says(notice, fingerprint.at, fingerprint.source, fingerprint.event)
    }
  }

spec fn says(notice: Notice, at: Time, source: Source, event: Event) -> Bool {
  notice.at == at and notice.source == source and notice.event == event
}

pub fn Archive.new() -> Archive { Archive {} }

pub fn Archive.add(edit self, message: mbox.Message) {
  claim @mail_count == old @mail_count + 1

  // What earlier mails gave is left alone.
  claim @notices.starts_with(old @notices) and @unused.starts_with(old @unused)

  // A notice is kept just as it was read, unless an earlier one says the same and it's a copy.
  claim if mail.read_notice(@mail_count, message) returns notice {
    @notices == old @notices + [notice]
      or (@unused.last()?.problem == :duplicate
        and any earlier in old @notices { says(earlier, notice.at, notice.source, notice.event) })
  } else {
    @notices == old @notices
  }

  number = @mail_count + 1
  headers = mime.Headers.parse(message.bytes)
  {
    notice = mail.read_notice(number, message)
    refuse_copy(edit @seen, notice, headers)
    if notice.event is :restart { @restart_subjects[number] = mail.subject_of(headers) }
    @notices.push(notice)
  } catch problem {
    @unused.push(Unused { mail: number, subject: mail.subject_of(headers), problem })
  }

  @mail_count = number
}

// Archives that were merged often hold a mail twice.
fn refuse_copy(edit seen: Set<Fingerprint>, notice: Notice, headers: mime.Headers) {
  message_id = headers.get_text("message-id") else return
  fingerprint = Fingerprint {
    message_id,
    at: notice.at,
    source: notice.source,
    event: notice.event,
  }

  if not seen.add(fingerprint) { fail mail.Problem.duplicate }
}

// How the restart in this mail is listed, if it affects no string.
pub fn Archive.unused_restart(self, number: MailNumber) -> Unused {
  subject = @restart_subjects.get(number) else panic("every restart's subject is kept")
  Unused { mail: number, subject, problem: :no_known_string }
}

pub fn Archive.has_faults(self) -> Bool { @unused.any(each => each.problem.is_fault) }
