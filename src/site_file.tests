import server/scenarios { CommandResult, run_command, write_file }
import ./tool { with_tool }

// Puts the lines below a comment and a blank line, which count too.
fn last_is_bad(lines: Str) -> Mistake? {
  _ = parse("# Ours\n\n{lines}\nbad too") catch bad {
    return if bad.number == 3 + lines.count("\n") { bad.mistake } else { none }
  }

  panic("the line after them is bad")
}

test last_is_bad {
  "same strings: A = B"                        => :unknown_kind
  "same string A = B"                          => :unknown_kind
  ": A"                                        => :unknown_kind
  "same string:"                               => :no_value
  "same ups: - = ?"                            => :no_value
  "same string: A"                             => :not_one_equals
  "same string: A == B"                        => :not_one_equals
  "same sender: a@x = b@x = c@x"               => :not_one_equals
  "same string: A ="                           => :filler_in_alias
  "same string: n/a = A"                       => :filler_in_alias
  "same ups: A = All  strings"                 => :filler_in_alias
  "same string: A = all,"                      => :filler_in_alias
  "same sender: Unknown = a@x"                 => :filler_in_alias
  "on batery: AC failure"                      => :unknown_kind
  "restart:"                                   => :no_value
  "on battery: Power failure!"                 => :not_plain
  "on mains: it's back"                        => :not_plain
  "on mains: On-Battery"                       => :two_events
  "on battery: no longer  on battery"          => :two_events
  "self-test: Re-start"                        => :two_events
  "restart: selftest"                          => :two_events
  "on battery: Сбой 2\nrestart: СБОЙ-2"        => :two_events
  "on battery: a - b\non mains: A B"           => :two_events
  "on battery: a b\non battery: A-B\nrestart: reboot" => none
  "ups label: -"                               => :no_value
  "ups label: Name:"                           => :not_plain
  "string label: Bank #"                       => :not_plain
  "event label: alarm_text"                    => :not_plain
  "event label: Ale\u{301}rte-2 घटना"          => none
  "ups label: String"                          => :two_uses
  "ups label: Battery  string"                 => :two_uses
  "string label: device"                       => :two_uses
  "string label: Event"                        => :two_uses
  "event label: Test result"                   => :two_uses
  "ups label: Gerät\nstring label: GERÄT"      => :two_uses
  "ups label: Name\nups label: NAME\nups label: UPS" => none
  "filler: --"                                 => :no_value
  "filler: x\nsame ups: 1 = X"                 => :filler_in_alias
  "filler: A@x\nsame sender: a@X = b@x"        => :filler_in_alias
  "same ups: 1 = X\nfiller: x"                 => :filler_in_alias
  "same string: a  b = C\nfiller: A b"         => :filler_in_alias
  "same sender: a@X = b@x\nfiller: A@x"        => :filler_in_alias
  "filler: N/A\nfiller: x\nfiller: X"          => none
  "same string: A, B = C"                      => :list_in_alias
  "same string: C = A AND B"                   => :list_in_alias
  "same ups: R&D = 1"                          => :list_in_alias
  "same sender: a@x, b@x = c@x"                => :list_in_alias
  "same sender: c@x = a@x b@x"                 => :list_in_alias
  "same sender: root & ups = c@x"              => :list_in_alias
  "same sender: r&d@x = c@x"                   => none
  "same ups: 1 = A\nsame ups: 1 = B"           => :two_replacements
  "same sender: a@x=b@x\nsame sender: A@X=c@x" => :two_replacements
  "same string: a = A"                         => :both_sides
  "same string: Ä = B\nsame string: C = ä"     => :both_sides
  "same string: A = B\nsame string: B = C"     => :both_sides
  "same string: A = B\nsame ups: B = A"        => none
  "same string: A = C\nsame string: B = C"     => none
  "same string: A = B\nSAME STRING:a=b"        => none
}

test "a line that isn't UTF-8 is bad" {
  latin_1: [u8; 1] = [0xe4]
  expect parse(concat(["\n", each("# ", "same ups: 1 = "), latin_1])) fails BadLine {
    number: 2,
    mistake: :not_utf_8,
  }
}

test "case, space, comments, line ends and a byte-order mark don't matter" {
  site = parse(
    each(
      "same string: Süd wing = A",
      "\u{feff}SAME STRING:SÜD WING=a\r\n",
      "\u{feff}# a = b\r\n \r\n  # Ours\n\tSame  string\u{a0}:  süd  wing  =  A \n\n",
    )
  )
  expect site.strings.replacements == Map.of_pairs([("SÜD WING", "A")])
}

test "an address may be copied with its name" {
  site = parse("same sender: East UPS <Old@x> = New@x")
  expect site.senders.resolve("old@x") == "new@x"
}

test "any file is read, or refused at one of its lines" (file: List<u8>) {
  _ = parse(file) catch bad {
    expect 1 <= bad.number <= file.count(byte => byte == '\n') + 1
    return
  }
}

test "a site file's first bad line is given, and there's no report" with scenarios {
  (site, message) = each(
    (
      "same string: Alpha = A\nsame ups: A = East\nsame string: a = 1\n",
      "line 3: it puts a name on both the left and the right of aliases",
    ),
    (
      "# Our controllers\n\non battery: Power Failure\non batery: AC failure\nrestart:\n",
      "line 4: it doesn't begin with a known kind of rule and a colon",
    ),
    (
      "on mains: AC normal\non mains: On-Battery\n",
      "line 2: its wording already states another event",
    ),
    ("\r\nsame ups: 1\r\nsame ups:", "line 2: an alias needs exactly one ="),
  )
  with_tool(() => {
    write_file("site.txt", site)
    expect run_command("--site site.txt alerts.mbox")
      == CommandResult { exit_code: 2, stderr: "ups-ledger: site file, {message}\n" }
  })
}
