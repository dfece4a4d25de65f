// Settles which UPS and which string a notice is about, from all the names that its mail gives.
import ./alert { Alert }
import ./aliases { Aliases }
import ./characters { is_garbled }
import ./events { Sentence }
import ./filler
import ./names { names_in }
import ./names_in_passing { Mention }
import ./problem { Problem }
import ./site { Site }

// What a mail calls its UPS, or its string.
pub type Names {
  labeled: List<Text>,
  in_passing: List<Mention>,
  site: read Site,
  aliases: read Aliases,
}

// Returns what the mail calls the UPS and the string of its self-test or transfer.
pub fn of_notice(alert: Alert) -> (Names, Names) {
  sentences = alert.sentences()
  var upses = ups_names(alert, sentences), strings = string_names(alert, sentences)

  // Beside a restart the event is a self-test, and the restart may be of another string or UPS.
  if alert.states_restart() {
    tests = sentences.filter(line => line.states_test())
    if upses.are_several() { upses = ups_names(alert, tests) }
    if strings.are_several() { strings = string_names(alert, tests) }
  }

  (upses, strings)
}

// Returns what the mail calls the UPS and the string of its restart.
pub fn of_restart(alert: Alert) -> (Names, Names) {
  sentences = alert.sentences()

  // Other news, such as "String B has failed", doesn't say which string restarted.
  restarts = sentences.filter(line => line.states_restart())
  (ups_names(alert, sentences), string_names(alert, restarts))
}

fn ups_names(alert: Alert, lines: [read Sentence]) -> Names {
  from alert

  Names {
    labeled: alert.body.ups_names,
    in_passing: lines.flat_map(line => names_in_passing.upses_in(line.text, alert.site)),
    site: alert.site,
    aliases: alert.site.upses,
  }
}

fn string_names(alert: Alert, lines: [read Sentence]) -> Names {
  from alert

  Names {
    labeled: alert.body.string_names,
    in_passing: lines.flat_map(line => names_in_passing.strings_in(line.text, alert.site)),
    site: alert.site,
    aliases: alert.site.strings,
  }
}

// Returns each name that's given, or its replacement, in capitals.
fn Names.given(self) -> List<Text> {
  claim every name in result { not @aliases.replacements.has(name) }

  var written = @labeled.filter(value => not filler.is_on_name_line(value, @site))
  if written.is_empty() {
    written = @in_passing.filter(mention => not @is_filler(mention)).map(mention => mention.name)
  }

  written
    .flat_map(list => names_in(list))
    .filter(name => not filler.is_in_list(name))
    .map(name => @aliases.resolve(name))
}

fn Names.is_filler(self, mention: Mention) -> Bool {
  filler.is_in_passing(mention.name, @site, has_name_line: not @labeled.is_empty())
}

fn Names.are_several(self) -> Bool { Set.of(@given()).size > 1 }

// Returns the one name that's given, or none if none is.
pub fn Names.only(self) -> Text? {
  names = @given()
  if names.any(name => is_garbled(name)) { fail Problem.damaged }

  name = try names.first()
  if names.any(other => other != name) { fail Problem.several_names }

  name
}

// Returns each way in which the mail writes that one name.
pub fn Names.spellings(self) -> List<Text> {
  name = (@only() catch :several_names | :damaged { none }) else return []
  written = (@labeled + @in_passing.map(mention => mention.name)).flat_map(list => names_in(list))
  Set.of(written.filter(each => @aliases.resolve(each) == name)).keys()
}

// Like `only`, but returns none where that fails, if any name line is filler, or if a name in
// passing is filler or isn't certain.
pub fn Names.certain(self) -> Text? {
  if @labeled.any(value => filler.is_on_name_line(value, @site)) { return none }
  if @labeled.is_empty()
      and @in_passing.any(mention => not mention.is_certain or @is_filler(mention)) {
    return none
  }

  @only() catch :several_names | :damaged { none }
}
