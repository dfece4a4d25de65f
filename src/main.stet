// ups-ledger [--site FILE] [--repeat MINUTES] [MAILBOX]
//
// Reads an mbox file of UPS alert mails, and prints each battery string's history.
import cli
import io
import system
import extra/mbox
import ./archive { Archive }
import ./history { Minutes }
import ./mailbox
import ./report
import ./site { Site }
import ./site_file { BadLine }

// Prints each battery string's self-tests, outages and unpaired notices.
data Options {
  mailbox: cli.FileOrDash?,  // an mbox file of UPS alert mails (default: standard input)
  site: cli.File?,           // a file of this site's own wordings, labels and aliases
  repeat: Minutes?,          // take an on-battery notice this soon after the last for a reminder
}

Options is cli.Cli {
  mailbox as "MAILBOX", site as "--site FILE", repeat as "--repeat MINUTES"
}

fn read_site(file: cli.File?) -> Site {
  site_file.parse(io.read((file else return Site {}).path()))
}

fn read_archive(path: Path?, take site: Site) -> Archive {
  var input = io.reader_or_stdin(path), reader = mbox.Reader.new(), archive = Archive.new(site)
  var mender = mailbox.Mender.new()
  reader.max_message_bytes = system.no_limit
  while reader.next(() => mender.next(() => input.next())) is some(message) { archive.add(message) }

  archive
}

fn main() -> u8 {
  options = cli.read<Options>("ups-ledger") catch e { return cli.report(e) }
  site = read_site(options.site) catch e {
    return match e {
      BadLine(bad) =>
        io.report(2, "ups-ledger: site file, line {bad.number}: {bad.mistake.message}")
      io.Error(reason) => io.report(2, "ups-ledger: {reason}")
    }
  }

  archive = read_archive(options.mailbox?.path(), site) catch e {
    return io.report(2, "ups-ledger: {e}")
  }

  io.with_stdout(add => add(report.text_of(archive, options.repeat))) catch e {
    return io.report(3, "ups-ledger: the output is incomplete: {e}")
  }

  if archive.has_faults() {
    return io.report(1, "ups-ledger: some notices couldn't be read, and are under Mails not used")
  }

  0
}
