# Notes

## Rules that must always hold
1. An outage is counted only between an on-battery notice and a later on-mains notice for the same
   string, with no restart of that string between them. That holds whether the restart is stated in
   the subject, an `Event:` line or the body's first line, whether its wording is built in or the
   site's, and whether its names are given, missing or filler. It holds with `--repeat` too.
2. No notice belongs to two outages.
3. Every on-battery or on-mains notice that isn't in an outage is reported, and is never counted.
4. No outage has a negative duration.
5. A string's total time on battery is exactly the sum of its counted outages.
6. No real outage or self-test is dropped, and a mail that can't be used is listed with the reason.
   But a restart's mail whose self-test would be refused is only a restart, and isn't listed for it.
7. A restart in the same mail never hides a self-test that would otherwise be shown.
8. Every mail either belongs to the history of at least one string in the report, or is listed once
   under "Mails not used", and never both.
9. Names that the site file calls the same never have separate histories, and a restart under either
   breaks an outage under either.
10. An empty site file gives the same report as none, in the same time.
11. A site file that's unreadable, or has a bad line, gives exit code 2 and no report.
12. Every reminder is shown exactly once, on its own run's line.
13. A self-test is never shown as passed if its subject, first line or an `Event:` line plainly says
    that it failed.
14. Archives that are joined without a last line break give the same report as with one, unless
    that last line has only ">" marks, which "> " with its space doesn't. The next has to begin with
    a dated "From " line and a header, since an undated one begins no mail after other text.

## Other rules
- Of two on-battery notices before one on-mains notice, the later starts the outage, and the earlier
  is unpaired, unless `--repeat` makes the later a reminder. Then the outage starts at their run's
  first notice.
- A reminder comes at most `--repeat` minutes after its string's previous on-battery notice, with no
  on-mains notice of that string between them. A self-test doesn't end a run, and a copy doesn't
  prolong one.
- A run that starts no outage is listed once, under its first notice, with its last notice's reason.
- Within one second, the mailbox's order says which notice is later. So an outage can last zero
  seconds, and that order also places a restart.
- A restart affects every string with its sender, unless both name a UPS or both name a string, and
  the names differ.
- A transfer that names no string pairs with others that name none, even if its UPS has several. So
  without `string label: Bank`, "Bank 1 on battery" and "Bank 2 on mains" make an outage under "no
  string named".
- "Restart scheduled" is a restart, since one may follow unreported.
- "On battery" above a body that says it's for a self-test is a transfer, and is counted.
- A self-test between an on-battery notice and an on-mains notice doesn't end the outage.
- A result has to be said of the test, so "Self-test postponed, mains OK" is quoted. So is a pass
  beside "error", "unsuccessful", "incomplete", "fails" or "last self-test".
- Where a pass comes from a `Result:` line, that line's value is what's quoted after a failing line.
- Between a test and its result, a site's word for "string" is a linking word, and a sign such as
  "No." is part of its name. A name in passing that a name line outranks is just another word.
- If the event's line gives no result, the body's first line or the subject may. If that says that
  the test didn't pass and a `Result:` line says something else, both are quoted. Whether its own
  result is linked doesn't matter there, so "Self-test of the east wing passed" above `Result: OK`
  is a pass.
- A reply, a forward or a bounce is never a notice, since its date isn't the event's. It's known by
  a prefix such as "Re:", "AW:" or "Out of Office:", even after tags such as "[EXT]", or by "(fwd)".
- A notice with the Message-ID, date, string and event of an earlier one is a copy, and isn't used.
  A mail with no Message-ID is never a copy, so archives that overlap list it twice.
- A restart of no known string still counts as a notice if its mail's self-test is used.
- A mail with two notices is listed as a copy only if both are. If just one is, the other is used.
- A last mail with no final line break isn't damaged. So a plain-text mail that's cut off at
  `String: 1`, of `String: 12`, goes to string 1.
- A "From " line is dated if it has a day of the month, a time and a year. A byte-order mark before
  one is dropped, even at the start of the mailbox.
- A header after such a line is a name of letters, digits, `-`, `_` and `.`, and then a colon.
- A date with no time zone, or an unknown one, is in UTC. A date with no time of day is unreadable.
- A self-test or a transfer is refused if its mail is damaged, has no date or single sender, or
  names several strings or UPSes. So is a mail whose `Event:` lines disagree, even if a `Result:`
  line denies a transfer.
- In a restart's mail, only `Event:` lines that state a self-test can disagree, and one such as
  "restart after a self-test", which gives no result, disagrees with none.
- If a restart's mail names several strings in passing, its self-test takes its string only from
  lines that state a self-test, and has none if they name none. The same goes, separately, for
  UPSes.
- Bytes that aren't in a mail's charset count as damage only if they're in a name.
- A restart isn't refused for those. A name that's in doubt is left out, so that it affects more
  strings, and a missing date or sender is taken from the mailbox's "From " line if that has one.
- A name line outranks a name in passing, but filler does so only in a restart. So with
  `String: N/A`, "String B on battery" names string B, and "String B restarted" affects every
  string. Beside such a line, filler in passing, as in "String N/A on battery", names nothing
  either.
- Beside a line that gives a name, a self-test or a transfer ignores a line of filler. A restart
  ignores the name instead, so one with `String: A` and `String: N/A` affects every string.
- A numeral such as Ⅱ or ② counts as a digit, so it's a name and not filler.
- A denial hides a restart only up to punctuation or a word such as "after", "because" or "and". So
  "No restart is needed" isn't a restart, and "Not on mains after restart" is one. "Failed to
  respond controller restarted" is a denial.
- "No" before a number isn't a denial of a restart. Nor is it one of any event in "string no 2".
- A line such as `UPS: On battery` or `UPS: Restart required` is a sentence, and not a name line.
- The words in a link state no event.
- A denial may also follow a transfer, as in "On mains: no" or "Return to mains pending". With a
  denial after "cleared" or "resolved", as in "On battery, resolved: no", a line states no event.
- A denial reaches "on battery" or "on mains" past "backup" and "now", so "On battery backup failed"
  is no notice.
- The word after "string" isn't a name if it begins the event, has no letter or digit, or is a
  common word such as "is". So "Battery string transfer to battery" names no string. Other words
  are names, so "Battery string went on battery" names a string WENT.
- A list such as "string A and B" or "string A, B" names several. In passing, what follows a comma
  has to look like the first name and stand alone, so "string 2, 5 minutes ago" names just one.
- In passing, "string 1 to 4", "string A or B" and "strings A and B" name several too. "String 1 -
  4" and "string A / B" name the first, but a restart that's written that way affects every string.
- Within a name line, a label begins a new field after a space, a comma, a semicolon, `|` or `/`. So
  `Device: Smart-UPS: 2` is one name.
- A line or a table row that begins with another label, or states an event, isn't split into fields.
  So `Site: 4  UPS: East` and `UPS: East  String: A on battery` name no UPS.
- In HTML, a label such as `String:` takes its value from the next cell of its row.
- No-break spaces, and typeset hyphens, dashes and quotes, are read like plain ones in a sentence.
- A site's rule that repeats a built-in one changes nothing. So with `restart: restart`, "Restart
  required" is still only a mention.
- A site's transfer is denied by a following "no" or "isn't" too, as in "Power failure is no longer
  present". A site's restart isn't denied by what follows it, and no phrase makes it a mention.
- Of two wordings that only overlap, both count.
- A self-test's wording inside a site's restart wording states no self-test, so rule 7 doesn't cover
  it. With `restart: Power-on self-test`, that mail is only a restart.
- A site's self-test wording gives a result only by its last word, and only if the next word isn't a
  result. The rest of it can still cast doubt on that word, so the wordings "Diagnostics not OK",
  "Diagnostics failed to pass" and "Diagnostics incomplete but OK" are quoted.
- A site's wording with " - " in it also matches with other punctuation there, or with none.
- The word after "string" or "UPS" isn't a name if it begins a site's wording. Further inside one,
  it's a name only if it's one letter or has a digit or an @.
- A one-word string label has a plural in "s", so "Banks 1 and 2" names several strings.
- A site's filler names nothing in passing either, and a restart that has it there isn't narrowed.
- In passing, a name may have several words if the site file gives it as filler or in an alias.
- `Result` and `Test result` are built-in labels, so a site can't give them another use.
- In a site's label, hyphens matter, and where one label ends another, the longer begins the field.
- A line of the site file that isn't UTF-8 is a bad line, even if it's a comment.
