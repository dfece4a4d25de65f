// ups-ledger [MAILBOX]
//
// Reads an mbox file of UPS alert mails, and prints each battery string's history.
import cli
import io
import system
import extra/mbox
import ./archive { Archive }
import ./mailbox
import ./report

// Prints each battery string's self-tests, outages and unpaired notices.
data Options {
  mailbox: cli.FileOrDash?,  // an mbox file of UPS alert mails (default: standard input)
}

Options is cli.Cli { mailbox as "MAILBOX" }

fn read_archive(path: Path?) -> Archive {
  var input = io.reader_or_stdin(path), reader = mbox.Reader.new(), archive = Archive.new()
  reader.max_message_bytes = system.no_limit
  while reader.next(() => input.next()) is some(message) {
    for mail in mailbox.separated(message) { archive.add(mail) }
  }

  archive
}

fn main() -> u8 {
  options = cli.read<Options>("ups-ledger") catch e { return cli.report(e) }
  archive = read_archive(options.mailbox?.path()) catch e { return io.report(2, "ups-ledger: {e}") }

  io.with_stdout(add => add(report.text_of(archive))) catch e {
    return io.report(3, "ups-ledger: the output is incomplete: {e}")
  }

  if archive.has_faults() {
    return io.report(1, "ups-ledger: some notices couldn't be read, and are under Mails not used")
  }

  0
}
