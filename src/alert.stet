// Takes a mail apart into what its notices are read from.
import extra/mbox
import extra/mime
import ./body { Body }
import ./events { Sentence }
import ./headers { subject_of }
import ./problem { Problem }
import ./secondhand { is_secondhand }
import ./site { Site }

pub data Alert {
  headers: mime.Headers,
  subject: Sentence,
  body: Body,
  is_damaged: Bool,
  site: read Site,
}

pub fn Alert.of(message: mbox.Message, site: Site) -> Alert {
  (mail, flaws) = mime.parse(message.bytes, mime.Limits {})
  if is_secondhand(mail.headers) { fail Problem.secondhand }

  body = Body.of(mail, site)

  // Controllers often wrap a header line badly, which loses nothing.
  is_damaged = body.is_damaged or flaws.any(flaw => flaw is not :stray_line)
  Alert {
    subject: Sentence.of(subject_of(mail.headers), site),
    headers: mail.headers,
    body,
    is_damaged,
    site,
  }
}

// The lines that may state an event. The rest of the body isn't searched, since footers and status
// dumps mention events too.
pub fn Alert.sentences(self) -> List<read Sentence> {
  var sentences = List<read Sentence>()
  for line in @body.event_lines { sentences.push(line) }
  sentences.push(@subject)
  sentences.push(@body.first_line)
  sentences
}

pub fn Alert.states_restart(self) -> Bool { @sentences().any(line => line.states_restart()) }
