// Collects a mailbox's notices, a mail at a time, and remembers the mails that gave none.
import extra/mbox
import extra/mime
import ./mail
import ./notice { MailNumber, Notice }

pub data Unused { mail: MailNumber, subject: Text, problem: mail.Problem }

pub type Archive {
  pub readonly mail_count: Size = 0,
  pub readonly notices: List<Notice> = [],
  pub readonly unused: List<Unused> = [],
}
  // Every mail is accounted for.
  claim @mail_count == @notices.size + @unused.size

pub fn Archive.new() -> Archive { Archive {} }

pub fn Archive.add(edit self, message: mbox.Message) {
  number = @mail_count + 1
  @notices.push(mail.read_notice(number, message)) catch problem {
    subject = mail.subject_of(mime.Headers.parse(message.bytes))
    @unused.push(Unused { mail: number, subject, problem })
  }

  @mail_count = number
}

pub fn Archive.has_faults(self) -> Bool { @unused.any(each => each.problem.is_fault) }
