// The parts from which the generated tests write their mails. They share nothing with the program
// but the types of its answers.
import time
import ./notice { Event, TestResult }

pub table Word | text: Str {
  n_a          | "n/a"
  no_name      | "none"
  unknown      | "unknown"
  everything   | "all"
  all_strings  | "all strings"
}

const marks: List<Text> = ["-", "?", "*", ".", ",", ":", "/", "&", "_", " ", "—", "…", "¿", "∅"]

// A value that names nothing. Each bit of `capitals` gives the case of one letter.
pub type Filler = word(Word, capitals: u16) | punctuation(List<u8>)

pub fn Filler.text(self) -> Text {
  match self {
    :word(word, capitals) => {
      var text = ""
      for at, byte in word.text.bytes {
        text.push_char(Char(if ((capitals >> at) & 1) == 1 { byte.upper_ascii() } else { byte }))
      }

      text
    }
    :punctuation(picks) => picks.map(pick => marks[Int(pick) % marks.size]).join("")
  }
}

// An offset from UTC in minutes, which is less than a day.
pub type Zone = Int where -1440 < it < 1440

// Writes a time as the Date header of a sender in this zone would.
pub fn date_header(at: Int, zone: Zone) -> Text {
  local = Moment.from_seconds(at + zone * 60)
  date = time.date(local)
  sign = if zone < 0 { "-" } else { "+" }
  offset = "{sign}{(zone.abs() / 60).zero_pad(2)}{(zone.abs() % 60).zero_pad(2)}"
  "{date.day} {time.month_names[date.month - 1][..3]} {date.year} {clock(local)} {offset}"
}

pub fn clock(moment: Moment) -> Text {
  now = time.time_of_day(moment)
  "{now.hour.zero_pad(2)}:{now.minute.zero_pad(2)}:{now.second.zero_pad(2)}"
}

expect date_header(1_709_251_200, -210) == "29 Feb 2024 20:30:00 -0330"

pub fn pick<T: Copy>(items: [T], choice: u8) -> T { items[Int(choice) % items.size] }

pub const verdicts: List<(Text, TestResult)> = [
  ("passed", :passed),
  ("OK", :passed),
  ("successful", :passed),
  ("successfully", :passed),
  ("failed", :failed),
  ("failure", :failed),
  ("aborted", :aborted),
  ("cancelled", :aborted),
]

// These come from README.md, and mustn't be taken from the program's own lists.
pub const wordings: List<(Text, Event)> = [
  ("restart", :restart),
  ("restarted", :restart),
  ("restarting", :restart),
  ("reboot", :restart),
  ("rebooted", :restart),
  ("rebooting", :restart),
  ("re start", :restart),
  ("re booted", :restart),
  ("cold start", :restart),
  ("warm start", :restart),
  ("self test passed", :self_test(:passed)),
  ("self test failed", :self_test(:failed)),
  ("self test aborted", :self_test(:aborted)),
  ("battery test passed", :self_test(:passed)),
  ("battery test failed", :self_test(:failed)),
  ("battery test aborted", :self_test(:aborted)),
  ("on battery", :on_battery),
  ("transfer to battery", :on_battery),
  ("transferred to battery", :on_battery),
  ("switched to battery", :on_battery),
  ("on mains", :on_mains),
  ("on line power", :on_mains),
  ("on utility power", :on_mains),
  ("no longer on battery", :on_mains),
  ("mains restored", :on_mains),
  ("power restored", :on_mains),
  ("return to mains", :on_mains),
  ("returned to mains", :on_mains),
  ("back to mains", :on_mains),
  ("transfer to mains", :on_mains),
  ("transferred to mains", :on_mains),
  ("switched to mains", :on_mains),
]

// Subjects of each kind of notice, with and without names.
pub const subjects: List<Text> = [
  "On battery",
  "Restarted",
  "Self-test failed after restart",
  "UPS 2 string B on mains",
  "UPS 2 string B restarted",
]
