# Notes

A link to a limit leads to the cases in which the program falls short of that rule.

## Rules that must always hold
1. An outage is counted only between an on-battery notice and a later on-mains notice for the same
   string, with no restart of that string between them. That holds whether the restart is stated in
   the subject, an `Event:` line or the body's first line, whether its wording is built in or the
   site's, and whether its names are given, missing or filler. See the limits on
   [false outages][false] and [names][names].
2. Every on-battery or on-mains notice is shown exactly once: in one outage, or else as unpaired and
   not counted. A reminder is shown on its own run's line.
3. No outage has a negative duration, and a string's total is exactly the sum of its outages.
4. No real outage or self-test is dropped, and a restart in the same mail never hides a self-test
   that would otherwise be shown. See the limits on [lost outages][lost], [results][results],
   [restarts beside self-tests][beside] and [copies][replies].
5. Every mail either belongs to the history of at least one string in the report, or is listed once
   under "Mails not used" with the reason, and never both. See the limits on
   [joined archives][joined].
6. A self-test is never shown as passed if its subject, first line or an `Event:` line plainly says
   that it failed. See the limits on [results][results] and [site files][site].
7. Names that the site file calls the same never have separate histories, and a restart under either
   breaks an outage under either. See the limits on [site files][site].
8. An empty site file gives the same report as none, in the same time.
9. A site file that's unreadable, or has a bad line, gives exit code 2 and no report. See the limit
   on [repeated options][options].
10. Archives that are joined without a last line break give the same report as with one, unless that
    last line has only ">" marks, which "> " with its space doesn't. The next has to begin with a
    dated "From " line and a header, since an undated one begins no mail after other text.

## Other rules

### Pairing
- Within one second, the mailbox's order says which notice is later. So an outage can last zero
  seconds, and that order also places a restart.
- A self-test ends neither an outage nor a run of reminders, and a copy doesn't prolong a run.
- A transfer that names no string pairs only with others that name none.

### Mails
- A "From " line is dated if it has a day of the month, a time and a year. A byte-order mark before
  one is dropped, even at the start of the mailbox. A header after it is a name of letters, digits,
  `-`, `_` and `.`, and then a colon.
- A reply, a forward or a bounce is never a notice, since its date isn't the event's. It's known by
  a prefix such as "Re:", "AW:" or "Out of Office:", even after tags such as "[EXT]", by "(fwd)", or
  by the type `multipart/report`. See the limits on [plain-text bounces and other prefixes][replies]
  and on [a mail that's pasted into a forward][joined].
- A notice with the Message-ID, date, string and event of an earlier one is a copy, and isn't used.
  A mail with two notices is listed as a copy only if both are. If just one is, the other is used.
- A self-test or a transfer is refused if its mail is damaged, has no single sender or no date with
  a time of day, or names several strings or UPSes. So is a mail whose `Event:` lines disagree, even
  if a `Result:` line denies a transfer.
- A restart isn't refused for those. A name that's in doubt is left out, so that it affects more
  strings, and a missing date or sender is taken from the mailbox's "From " line if that has one.
- Bytes that aren't in a mail's charset count as damage only if they're in a name. A missing last
  line break isn't damage.
- In a restart's mail, only `Event:` lines that state a self-test can disagree, and one such as
  "restart after a self-test", which gives no result, disagrees with none. If the self-test is used,
  the restart counts as a notice even if it's of no known string.

### Events
- No-break spaces, and typeset hyphens, dashes and quotes, are read like plain ones in a sentence.
  The words in a link state no event.
- A denial hides a restart only up to punctuation or a word such as "after", "because" or "and". So
  "No restart is needed" isn't a restart, and "Not on mains after restart" is one.
- "No" before a number isn't a denial of a restart. Nor is it one of any event in "string no 2".
- "Pending" and "unsuccessful" also deny a transfer that they follow, though not from a `Result:`
  line. A denial reaches "on battery" or "on mains" past "backup" and "now", so "On battery backup
  failed" is no notice.
- With a denial after "cleared" or "resolved", as in "On battery, resolved: no", a line states no
  event.

### Results
- A result has to be said of the test. If its clause doesn't name the test, only a subject such as
  "the battery" or "string A has" may come before it there, and not just any linking word. So
  "Self-test: report OK" is quoted, and "Self-test report OK" is a pass.
- A pass is quoted beside "error", "unsuccessful", "incomplete", "fails" or "last self-test".
- Between a test and its result, a site's word for "string" is a linking word, and a sign such as
  "No." is part of its name. A name in passing that a name line outranks is just another word.
- If the event's line gives no result, the body's first line or the subject may. If that says that
  the test didn't pass and a `Result:` line says something else, both are quoted. Whether its own
  result is linked doesn't matter there, so "Self-test of the east wing passed" above `Result: OK`
  is a pass. Of a `Result:` line, only the value is quoted.

### Names
- A name line outranks a name in passing. A line of filler gives way to any name, except in a
  restart, where it outranks them all. So with `String: N/A`, "String B on battery" names string B,
  and "String B restarted" affects every string.
- In passing, a site's filler names nothing, and doesn't narrow a restart. Built-in filler names
  nothing there beside a line of filler, as in "String N/A on battery". See the limit on
  [filler that holds a denial][site].
- A numeral such as Ⅱ or ② counts as a digit, so it's a name and not filler.
- A line such as `UPS: On battery` or `UPS: Restart required` is a sentence, and not a name line.
- The word after "string" isn't a name if it begins the event, has no letter or digit, or is a
  common word such as "is". So "Battery string transfer to battery" names no string. Other words
  are names, so "Battery string went on battery" names a string WENT.
- A list such as "string A and B" or "string A, B" names several. In passing, so do "string 1 to 4",
  "string A or B" and "strings A and B", but what follows a comma has to look like the first name
  and stand alone, so "string 2, 5 minutes ago" names just one. "String 1 - 4" and "string A / B"
  name the first, but a restart that's written that way affects every string.
- If a restart's mail names several strings in passing, and its self-test's lines name none, the
  self-test has none. The same goes, separately, for UPSes.
- Within a name line, a label begins a new field after a space, a comma, a semicolon, `|` or `/`. So
  `Device: Smart-UPS: 2` is one name. See the limit on [the mark that stays in a name][names].
- In HTML, a label such as `String:` takes its value from the next cell of its row, unless that cell
  begins with a label. There, only a site's label may have a space before its colon. See the limit
  on [inner tables][names].

### Site files
- Repeating a built-in wording doesn't lift its exceptions. So with `restart: restart`, "Restart
  required" is still only a mention.
- A site's transfer is denied by a following "no" or "isn't" too, as in "Power failure is no longer
  present". A site's restart isn't denied by what follows it, and no phrase makes it a mention.
- Of two wordings that only overlap, both count. But a self-test's wording inside a site's restart
  wording states no self-test, so rule 4 doesn't cover it. With `restart: Power-on self-test`, that
  mail is only a restart.
- The rest of a site's self-test wording can cast doubt on its last word, so the wordings
  "Diagnostics not OK", "Diagnostics failed to pass" and "Diagnostics incomplete but OK" are quoted.
- A site's wording with " - " in it also matches with other punctuation there, or with none.
- The word after "string" or "UPS" isn't a name if it begins a site's wording. Further inside one,
  it's a name only if it's one letter or has a digit or an @.
- A one-word string label has a plural in "s", so "Banks 1 and 2" names several strings.
- In passing, a name may have several words if the site file gives it as filler or in an alias.
- `Result` and `Test result` are built-in labels, so a site can't give them another use. In a site's
  label, hyphens matter, and where one label ends another, the longer begins the field.
- A line of the site file that isn't UTF-8 is a bad line, even if it's a comment.

[beside]: README.md#restarts-beside-self-tests
[false]: README.md#false-outages
[joined]: README.md#joined-archives
[lost]: README.md#lost-outages
[names]: README.md#names
[options]: README.md#options-and-memory
[replies]: README.md#replies-copies-and-damage
[results]: README.md#wrong-results
[site]: README.md#site-files
