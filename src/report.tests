// Checks the whole path from a mailbox's bytes to the report, against a slow model that shares no
// code with the program.
import tasks
import time
import extra/mbox
import ./samples { Filler, Zone }
import ./site { Site }
import ./site_file

fn archive_of(mailbox: [u8], take site: Site = Site {}) -> Archive {
  var archive = Archive.new(site)
  for message in mbox.parse(mailbox) { archive.add(message) }
  archive
}

fn report_of(mailbox: [u8]) -> Text { text_of(archive_of(mailbox), none) }

table Kind     | words: Str          | site_words: Str {
  test_passed  | "Self-test passed"  | "No load check passed"
  test_failed  | "Self-test failed"  | "No load check failed"
  test_aborted | "Self-test aborted" | "No load check aborted"
  battery      | "On battery"        | "No input power detected"
  mains        | "On mains"          | "Recovered from no input power"
  restart      | "Restarted"         | "Recovered from card reset"
  no_event     | "0x0002"            | "No card reset"
}

const site_rules: List<Text> = [
  "self-test: no load check",
  "on battery: no input power",
  "on mains: recovered from no input power",
  "on mains: recovered from card reset",
  "restart: card reset",
  "ups label: Name",
  "string label: Bank",
  "event label: Alarm",
  "filler: not set",
  "same sender: old.a@x = a@x",
  "same sender: old.b@x = b@x",
  "same ups: old east = east",
  "same ups: old west = west",
  "same string: old 2 = 2",
  "same string: old a = a",
  "same string: old 10 = 10",
]

// Which of those rules a mail relies on. It mustn't change the report, but for what's quoted.
data Dialect {
  has_wordings: Bool = false,
  has_labels: Bool = false,
  has_filler: Bool = false,
  has_old_sender: Bool = false,
  has_old_ups: Bool = false,
  has_old_string: Bool = false,
}

fn Dialect.words(self, kind: Kind) -> Text {
  if @has_wordings { kind.site_words } else { kind.words }
}

fn Dialect.name(self, name: Str, is_old: Bool) -> Text {
  if name == "" {
    return if @has_filler { "Not set" } else { "" }
  }

  if is_old { "Old {name}" } else { name }
}

// Each of these is in the report's order, where "" is no name.
const senders: List<Text> = ["a@x", "b@x"]
const ups_names: List<Text> = ["", "EAST", "WEST"]
const string_names: List<Text> = ["", "2", "A", "10"]

data Origin { sender: Text, ups: Text, string: Text }

type Flaw = reply | no_date | two_strings

// One mail, as its sender meant it.
data Sent {
  origin: Origin,
  at: Int,
  subject: Kind,
  event_line: Kind?,
  first_line: Kind?,
  message_id: Bool?,  // There are just two, so that different notices often share one.
  flaw: Flaw?,
  style: Style,
  dialect: Dialect = Dialect {},
}

// How a mail is written, which mustn't change the report.
data Style {
  zone: Zone,
  ups_filler: Filler?,
  string_filler: Filler?,
  has_long_labels: Bool,
  has_other_case: Bool,
}

// The time in each "From " line, which only a restart with no date may use.
const delivered_at = 1_709_294_400

fn Sent.text(self) -> Text {
  sender = "{if @dialect.has_old_sender { "old." } else { "" }}{@origin.sender}"
  ups = @dialect.name(@origin.ups, @dialect.has_old_ups)
  string = @dialect.name(@origin.string, @dialect.has_old_string)
  from = if @style.has_other_case { "UPS <{sender.upper_ascii()}>" } else { sender }
  var text = "From mailer@x Fri Mar  1 12:00:00 2024\nFrom: {from}\nSubject: {@subject_line()}\n"
  if @flaw != :no_date { text.add("Date: {samples.date_header(@at, @style.zone)}\n") }
  if @message_id is some(id) { text.add("Message-ID: <{id}@x>\n") }

  labels = if @dialect.has_labels {
    ("Name", "Bank", "Alarm")
  } else if @style.has_long_labels {
    ("Device", "Battery string", "Event")
  } else {
    ("UPS", "String", "Event")
  }

  text.add("\n{@style.name_line(labels.0, ups, @style.ups_filler)}")
  text.add(@style.name_line(labels.1, string, @style.string_filler))
  if @flaw == :two_strings { text.add("String: Y\nString: Z\n") }
  if @event_line is some(event) { text.add("{labels.2}: {@dialect.words(event)}\n") }
  if @first_line is some(line) {
    text.add("{@dialect.words(line)}\nString Z restarted after a self-test\n")
  }

  text + "\n"
}

fn Sent.subject_line(self) -> Text {
  words = @dialect.words(@subject)
  if @flaw == :reply { "Re: {words}" } else { words }
}

fn Style.name_line(self, label: Str, name: Str, filler: Filler?) -> Text {
  if name != "" {
    return "{label}: {if @has_other_case { name.lower_ascii() } else { name }}\n"
  }

  filler.map(value => "{label}: {value.text()}\n") else ""
}

// What a mail tells the model.
// `quoted` is what's shown in place of a pass that another line contradicts.
data Fact { mail: Int, origin: Origin, at: Int, kind: Kind, quoted: Text? = none }

// What the mail's lines state, with the one that decides first.
fn Sent.statements(self) -> List<Kind> {
  subject: Kind? = if @subject == :no_event { none } else { @subject }
  [@event_line, subject, @first_line].filter_map(kind => kind)
}

fn Sent.facts(self, number: Int) -> List<Fact> {
  statements = @statements()
  fact = Fact {
    mail: number,
    origin: Origin { ..@origin, string: if @flaw == :two_strings { "" } else { @origin.string } },
    at: if @flaw == :no_date { delivered_at } else { @at },
    kind: if statements.has(:restart) { :restart } else { statements.first() else :no_event },
  }

  test_kind = statements.first_where(kind => kind is :test_passed | :test_failed | :test_aborted)
  if fact.kind == :restart and @flaw is none and test_kind is some(kind) {
    [fact, @with_doubt(Fact { ..fact, kind })]
  } else {
    [@with_doubt(fact)]
  }
}

fn Sent.with_doubt(self, fact: Fact) -> Fact {
  if fact.kind != :test_passed { return fact }

  failure = [some(@subject), @first_line, @event_line]
      .filter_map(kind => kind)
      .first_where(kind => kind is :test_failed | :test_aborted)
    else return fact
  Fact { ..fact, quoted: "\"{@dialect.words(failure)}; {@dialect.words(:test_passed)}\"" }
}

table Refusal | words: Str                          | is_fault: Bool {
  reply       | "a reply, a forward or a bounce"    | false
  no_event    | "not a notice"                      | false
  no_date     | "has no readable date and time"     | true
  two_strings | "names more than one UPS or string" | true
  repeated    | "a copy of an earlier notice"       | false
  no_string   | "a restart of no known string"      | false
}

// `facts` has the notices that were read and aren't copies. `refusals` is by mail number.
data Model { mails: List<Sent>, facts: List<Fact> = [], refusals: Map<Int, Refusal> = Map() }

fn Model.of(mails: [Sent]) -> Model {
  var model = Model { mails }
  for index, sent in mails {
    facts = sent.facts(index + 1)
    new_facts = facts.filter(fact => not model.is_copy(sent, fact))
    if sent.refusal(facts[0]) is some(reason) {
      model.refusals[index + 1] = reason
    } else if new_facts.is_empty() {
      model.refusals[index + 1] = :repeated
    } else {
      model.facts.extend(new_facts)
    }
  }

  strings = model.strings()
  for fact in model.facts {
    if fact.kind == :restart and not strings.any(string => fact.restarts(string)) {
      model.refusals[fact.mail] = :no_string
    }
  }

  model
}

fn Sent.refusal(self, fact: Fact) -> Refusal? {
  if @flaw == :reply { return :reply }
  if fact.kind == :no_event { return :no_event }
  if fact.kind != :restart and @flaw == :no_date { return :no_date }
  if fact.kind != :restart and @flaw == :two_strings { return :two_strings }

  none
}

fn Model.is_copy(self, sent: Sent, fact: Fact) -> Bool {
  sent.message_id is not none
    and @facts.any(
      earlier => @mails[earlier.mail - 1].message_id == sent.message_id
        and earlier == Fact { ..fact, mail: earlier.mail }
    )
}

fn Model.strings(self) -> List<Origin> {
  all_origins()
    .filter(origin => @facts.any(fact => fact.origin == origin and fact.kind != :restart))
}

fn all_origins() -> List<Origin> {
  senders.flat_map(sender => ups_names.flat_map(ups => string_names.map(string => Origin {
    sender,
    ups,
    string,
  })))
}

fn Fact.restarts(self, string: Origin) -> Bool {
  @kind == :restart
    and @origin.sender == string.sender
    and Set.of([@origin.ups, string.ups]).count(name => name != "") <= 1
    and Set.of([@origin.string, string.string]).count(name => name != "") <= 1
}

fn Fact.place(self) -> (Int, Int) { (@at, @mail) }

// Returns the first transfer or restart of the notice's string that comes after it.
fn Model.next_after(self, fact: Fact) -> Fact? {
  @facts
    .filter(other => other.place() > fact.place())
    .filter(
      other => other.restarts(fact.origin)
        or (other.origin == fact.origin and other.kind is :battery | :mains)
    )
    .min_by(other => other.place())
}

// Takes one string's notices in time order, and returns each first notice with its reminders.
fn Model.runs(self, own: [Fact], repeat: Minutes?) -> List<List<Fact>> {
  transfers = own.filter(fact => fact.kind is :battery | :mains)
  var runs = List<List<Fact>>()
  for index, fact in transfers {
    if fact.kind == :mains { continue }

    is_reminder = repeat is some(minutes)
      and transfers.get(index - 1) is some(previous)
      and previous.kind == :battery
      and (fact.at - previous.at).ceil_div(60) <= minutes
    if is_reminder { runs[runs.size - 1].push(fact) } else { runs.push([fact]) }
  }

  runs.flat_map(run => @split_by_rule_one(run))
}

// Notices that come before a restart can't be part of an outage that ends after it.
fn Model.split_by_rule_one(self, run: [Fact]) -> List<List<Fact>> {
  end = @next_after(run[run.size - 1]) else return [run]
  cut = run.count(
    fact => @facts.any(
      other => other.restarts(fact.origin) and fact.place() < other.place() < end.place()
    )
  )
  if end.kind == :mains and cut > 0 { [run[..cut], run[cut..]] } else { [run] }
}

fn Model.history(self, string: Origin, repeat: Minutes?) -> Text {
  own = @facts.filter(fact => fact.origin == string).sorted_by(fact => fact.place())
  runs = @runs(own, repeat)
  var tests = "", outages = "", unpaired = "", total = 0, count = 0
  for fact in own {
    run: List<Fact> = runs.first_where(each => each.has(fact)) else [fact]
    if fact != run[0] { continue }

    reminders = run[1..].map(each => "{each.mail}").join(", ")
    repeated = if reminders == "" { "" } else { "; repeated in {reminders}" }
    line = "\n    {written_time(fact.at)}"
    mail = "(mail {fact.mail}{repeated})"
    match (fact.kind, @next_after(run[run.size - 1])) {
      (:test_passed, _) => tests.add("{line}  {fact.quoted else "passed"}  {mail}")
      (:test_failed, _) => tests.add("{line}  FAILED  {mail}")
      (:test_aborted, _) => tests.add("{line}  aborted  {mail}")
      (:battery, some(end)) if end.kind == :mains => {
        outages.add("{line} to {written_time(end.at)}  {written_duration(end.at - fact.at)}")
        outages.add("  (mails {fact.mail} and {end.mail}{repeated})")
        total += end.at - fact.at
        count += 1
      }
      (:battery, some(next)) => {
        what = if next.kind == :restart { "a restart" } else { "on battery again" }
        unpaired.add("{line}  on battery, then {what} in mail {next.mail}  {mail}")
      }
      (:battery, none) => unpaired.add("{line}  on battery, with no later on-mains notice  {mail}")
      (:mains, _) => if not own.any(
        start => start.kind == :battery and @next_after(start) == fact
      ) {
        unpaired.add("{line}  on mains, with no outage open  {mail}")
      }
      (:restart | :no_event, _) => {}
    }
  }

  ups = if string.ups == "" { "" } else { "UPS {string.ups}, " }
  name = if string.string == "" { "no string named" } else { "string {string.string}" }
  "{string.sender}, {ups}{name}\n  Self-tests:{or_none(tests)}\n  Outages:{or_none(outages)}\n"
    + "  Unpaired notices:{or_none(unpaired)}\n"
    + "  Total on battery: {written_duration(total)} in {count.with_noun("outage", "outages")}\n\n"
}

fn or_none(lines: Str) -> Str {
  if lines == "" { " none" } else { lines }
}

fn written_time(at: Int) -> Text {
  "{time.date(Moment.from_seconds(at))} {samples.clock(Moment.from_seconds(at))}"
}

fn written_duration(seconds: Int) -> Text {
  "{seconds / 3600}{samples.clock(Moment.from_seconds(seconds % 3600))[2..]}"
}

fn Model.report(self, repeat: Minutes?) -> Text {
  var unused = ""
  for index, sent in @mails {
    reason = @refusals.get(index + 1) else continue
    unused.add("  mail {index + 1}  {reason.words}: \"{sent.subject_line()}\"\n")
  }

  notice_count = @facts.count(fact => not @refusals.has(fact.mail))
  @strings().map(string => @history(string, repeat)).join("")
    + (if unused == "" { "" } else { "Mails not used\n{unused}\n" })
    + "Read {@mails.size.with_noun("mail", "mails")}, "
    + "with {notice_count.with_noun("notice", "notices")} "
    + "for {@strings().size.with_noun("string", "strings")}. "
    + "Times are UTC, and durations are h:mm:ss.\n"
}

fn expect_model_agrees(mails: [Sent], take site: Site = Site {}, repeat: Minutes? = none) {
  model = Model.of(mails)
  archive = archive_of(mails.map(sent => sent.text()).join(""), site)
  expect text_of(archive, repeat) == model.report(repeat)
  expect archive.has_faults() == model.refusals.any((_, reason) => reason.is_fault)
}

// The years 1901 to 9998, which a Date header can give in any zone.
type Instant = Int where -2_177_452_800 <= it < 253_370_764_800

// A mailbox has three origins and two instants, so that its notices often meet and tie.
data Setting { origins: [u8; 3], instants: [Instant; 2] }

type Second = Int where 0 <= it <= 9

data Draft {
  origin: u8,
  is_at_second_instant: Bool,
  second: Second,
  subject: Kind,
  event_line: Kind?,
  first_line: Kind?,
  message_id: Bool?,
  flaw: u8,
  style: Style,
}

type Step = send(Draft) | send_again(u8, Style)

fn Setting.mails(self, steps: [Step]) -> List<Sent> {
  origins = @origins.map(pick => samples.pick(all_origins(), pick))
  var mails = List<Sent>()
  for step in steps {
    match step {
      :send(draft) => mails.push(Sent {
        origin: samples.pick(origins, draft.origin),
        at: @instants[if draft.is_at_second_instant { 1 } else { 0 }] + draft.second,
        subject: draft.subject,
        event_line: draft.event_line,
        first_line: draft.first_line,
        message_id: draft.message_id,
        flaw: Flaw.all.get(Int(draft.flaw) % 16 - 5),  // Most mails have none.
        style: draft.style,
      })
      :send_again(pick, style) => if not mails.is_empty() {
        mails.push(Sent { ..samples.pick(mails, pick), style })
      }
    }
  }

  mails
}

test "the report matches a simple model" (setting: Setting, steps: List<Step>) {
  expect_model_agrees(setting.mails(steps))
}

test "the report matches the model in any mix of a site's words, with its rules in any order" (
  setting: Setting,
  steps: List<Step>,
  dialects: [Dialect; 7],
  picks: List<u8>,
) {
  var mails = setting.mails(steps)
  for at in 0..mails.size { mails[at].dialect = dialects[at % dialects.size] }

  rules = picks.map(pick => samples.pick(site_rules, pick)) + site_rules
  expect_model_agrees(mails, site_file.parse(rules.join("\n")))
}

test "the report matches the model with reminders, in any mix of a site's words" (
  setting: Setting,
  steps: List<Step>,
  dialects: [Dialect; 7],
  repeat: Minutes,
) {
  // With the instants this far apart, a few seconds decide whether a notice is a reminder.
  first = setting.instants[0]
  second = Instant.of(first + repeat * 60) else (first - repeat * 60)
  var mails = Setting { ..setting, instants: [first, second] }.mails(steps)
  for at in 0..mails.size { mails[at].dialect = dialects[at % dialects.size] }

  expect_model_agrees(mails, site_file.parse(site_rules.join("\n")), repeat)
}

fn plain_mail(origin: Origin, subject: Kind) -> Sent {
  style = Style {
    zone: 0,
    ups_filler: none,
    string_filler: none,
    has_long_labels: false,
    has_other_case: false,
  }

  Sent {
    origin,
    at: 0,
    subject,
    event_line: none,
    first_line: none,
    message_id: none,
    flaw: none,
    style,
  }
}

test "the model agrees on a notice from any origin inside an outage of any other" {
  start = plain_mail(each(all_origins()), :battery)
  for origin in all_origins() {
    for subject in Kind.all {
      expect_model_agrees([
        start,
        Sent { ..start, origin, at: 1, subject },
        Sent { ..start, at: 3, subject: :mains },
      ])
    }
  }
}

test "the model agrees on any notice inside an outage, whichever of them uses the site's words" {
  site = site_file.parse(site_rules.join("\n"))
  own = Dialect {
    has_wordings: true,
    has_labels: true,
    has_filler: true,
    has_old_sender: true,
    has_old_ups: true,
    has_old_string: true,
  }

  start = Sent {
    ..plain_mail(Origin { sender: "a@x", ups: "EAST", string: "A" }, :battery),
    dialect: each(own, Dialect {}),
  }

  (inner, last) = (each(own, Dialect {}), each(own, Dialect {}))
  for origin in all_origins() {
    for subject in Kind.all {
      expect_model_agrees(
        [
          start,
          Sent { ..start, origin, at: 1, subject, dialect: inner },
          Sent { ..start, at: 3, subject: :mains, dialect: last },
        ],
        site,
      )
    }
  }
}

test "the model agrees on any events in a mail's three places, inside an outage" {
  start = plain_mail(all_origins()[1], :battery)
  subject = each(Kind.all)
  for event_line in Kind.all.map(kind => some(kind)) + [none] {
    for first_line in Kind.all {
      expect_model_agrees([
        start,
        Sent { ..start, at: 1, subject, event_line, first_line },
        Sent { ..start, at: 3, subject: :mains },
      ])
    }
  }
}

test "the model agrees on mails that share a Message-ID, and any of their notices" {
  first = Sent {
    ..plain_mail(all_origins()[1], each(Kind.all)),
    event_line: each(none, :restart, :test_failed),
    message_id: true,
  }

  for subject in Kind.all {
    for event_line in Kind.all {
      second = Sent { ..first, subject, event_line }
      expect_model_agrees([first, second, second])
    }
  }
}

// Each is a notice, and how many seconds it comes after the one before it.
const run_steps: List<(Kind, Int)> = [
  (:battery, 59),
  (:battery, 60),
  (:mains, 1),
  (:restart, 1),
  (:test_passed, 1),
]

test "the model agrees on any five notices after an on-battery one, near a reminder's limit" {
  for choices in 0..run_steps.size.pow(5) {
    var mails: List<Sent> = [plain_mail(all_origins()[1], :battery)]
    for place in 0..5 {
      (subject, gap) = run_steps[choices / run_steps.size.pow(place) % run_steps.size]
      mails.push(Sent { ..mails[place], subject, at: mails[place].at + gap })
    }

    expect_model_agrees(mails, repeat: 1)
  }
}

const example: [u8] = embed "../example/alerts.mbox"

test "a damaged mailbox doesn't crash or hang the program" (position: u16, new_byte: u8?) {
  var input = copy example
  index = Int(position) % input.size
  if new_byte is some(byte) { input[index] = byte } else { input.truncate(index) }
  _ = tasks.isolated(
    limits: tasks.Limits { cpu: :total(1s), memory: 1 << 28 },
    () => report_of(input) catch mbox.FormatError(_) { "" },
  )
}
