// The built-in wordings of each event and each result. An event's list ends in the stand-in for a
// site's wordings, so that the same rules apply to those.
import ./clauses { clauses_of, stand_in_for }
import ./phrases { Kind, Phrases }
import ./site { Site }

pub const restart_phrases: List<Text> = [
  "restart",
  "restarted",
  "restarting",
  "reboot",
  "rebooted",
  "rebooting",
  "cold start",
  "coldstart",
  "warm start",
  "warmstart",
  stand_in_for(:restart),
]

pub const test_phrases: List<Text> = [
  "self test",
  "selftest",
  "battery test",
  stand_in_for(:self_test),
]

pub const battery_phrases: List<Text> = [
  "on battery",
  "transfer to battery",
  "transferred to battery",
  "switched to battery",
  stand_in_for(:on_battery),
]

pub const mains_phrases: List<Text> = [
  "on mains",
  "on line power",
  "on utility power",
  "no longer on battery",
  "return to mains",
  "returned to mains",
  "back to mains",
  "transfer to mains",
  "transferred to mains",
  "switched to mains",
  "mains restored",
  "power restored",
  stand_in_for(:on_mains),
]

pub const passed_words: List<Text> = ["passed", "pass", "ok", "successful", "successfully"]
pub const failed_words: List<Text> = ["failed", "fail", "failure"]
pub const aborted_words: List<Text> = ["aborted", "canceled", "cancelled"]

pub const earlier_tests: List<Text> =
  test_phrases.flat_map(phrase => ["last {phrase}", "previous {phrase}"])

const event_phrases: List<Text> = restart_phrases
  + test_phrases
  + battery_phrases
  + mains_phrases
  + passed_words
  + failed_words
  + aborted_words

// Whether the text begins with the built-in wording of an event or of a result.
pub fn starts_with_event(text: Str, site: Site) -> Bool {
  clauses_of(text, site)[0].starts_with_any(event_phrases)
}

pub const built_in_wordings: Phrases = built_in_phrases()

fn built_in_phrases() -> Phrases {
  var phrases = Phrases.new()
  for (kind, list) in [
    (Kind.restart, restart_phrases),
    (Kind.self_test, test_phrases),
    (Kind.on_battery, battery_phrases),
    (Kind.on_mains, mains_phrases),
  ] {
    for phrase in list { phrases.add(phrase.words().map(word => copy word), kind) }
  }

  phrases
}
