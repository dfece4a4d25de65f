# Self-Test Mail Ledger

This program tells you which of your UPSes' battery strings have actually carried the load. It reads
an mbox archive of their alert mails. For each string, it prints the self-tests with their results,
the real outages with their durations, and every notice that it couldn't pair.

An outage counts only if an on-battery notice and a later on-mains notice for the same string
enclose it, with no restart of that string between them.

## Running it

Build the program, and give it a mailbox:

    stet build
    tmp/main example/alerts.mbox

That prints this report, which is also in [example/alerts.txt](example/alerts.txt):

    ups1@example.com, string A
      Self-tests:
        2024-03-04 06:00:00  passed  (mail 1)
      Outages:
        2024-03-12 14:02:10 to 2024-03-12 14:19:40  0:17:30  (mails 3 and 4)
      Unpaired notices: none
      Total on battery: 0:17:30 in 1 outage

    ups1@example.com, string B
      Self-tests:
        2024-03-04 06:05:00  FAILED  (mail 2)
      Outages: none
      Unpaired notices:
        2024-04-06 23:50:00  on battery, then a restart in mail 6  (mail 5)
        2024-04-07 00:32:00  on mains, with no outage open  (mail 7)
      Total on battery: 0:00:00 in 0 outages

    Mails not used
      mail 8  not a notice: "Fan filter due"

    Read 8 mails, with 7 notices for 2 strings. Times are UTC, and durations are h:mm:ss.

Mails are numbered by their place in the mailbox. **Read the list of mails not used.** A restart
ends up there, and doesn't break an outage, if its wording isn't known or it writes its string's
name differently, as in `A (rack 4)` for `A`.

If you name no mailbox, the program reads standard input, so you can join several archives:

    cat example/*.mbox | tmp/main

If your UPSes have their own wordings or names, add [`--site FILE`](#teaching-it-a-sites-words). If
they repeat their on-battery notice, add [`--repeat MINUTES`](#reminders).

## What's proved, and what's only tested

The proofs cover what happens to notices after they've been read, and before the report is turned
into text. They don't stop a mail from being lost or misread, and they don't rule out a crash.
[The limits below](#where-these-rules-fall-short) list the mistakes that we know of.

These things are **proved**, with or without `--repeat`:
- Each string with a self-test or a transfer has exactly one history, and there are no others. It
  holds all of that string's notices and the restarts that affect it, and nothing else.
- A counted outage runs from an on-battery notice to a later on-mains notice for the same string,
  with no restart or on-mains notice of that string between them.
- Two such notices always make an outage if no restart or transfer of that string comes between
  them. If the first is a reminder, the outage may start earlier in its run.
- Each on-battery and on-mains notice is in exactly one outage or unpaired entry. The reason given
  for an unpaired entry is true of its last notice.
- An outage's duration is exactly the time from its first on-battery notice to its on-mains notice,
  and is never negative. A string's total is exactly the sum of its outages, and no two overlap.
- In a run, each notice after the first is a reminder of the one before it. A reminder never begins
  a run, except to start an outage after a restart. Without `--repeat`, there are no reminders.
- Every mail is either in some string's history or once in the list of mails not used, and never
  both. That list is in the mailbox's order.
- A notice that has been read is left out only if an earlier one has the same time, string and
  event, or if it's a restart that affects none of the report's strings.
- A well-formed alias is refused just if it would give a name two replacements, or put a name on
  both the left and the right. Any other is recorded, and changes no other name's replacement. No
  notice or history keeps a name or an address that's on the left of a recorded alias.

Everything else is **only tested**, and none of the tests uses real UPS mail:
- Reading a mail's event, result, names, sender and date is tested on generated notices, in many
  wordings and encodings. So are denials, and the rule that a pass never hides a failure.
- A site's wordings, labels and filler have to be read as the built-in ones are. Refusing a site
  file's other bad lines, and giving a name its right replacement, are tested too.
- Spotting copies, ordering the strings, counting notices and printing are tested by comparing whole
  reports with a simple model's, also with `--site` and `--repeat`.
- Splitting a mailbox into mails, the command line and the exit codes have tests of their own.

The rest of this page gives the exact rules, and then their limits.

## The mailbox and the report

An archive needn't end in a line break before it's joined. A dated "From " line begins a mail after
other text too, if a header follows it. After nothing but ">" marks, it's a quotation.

A mail that gives no notice is listed under "Mails not used", with the reason. So is a restart that
affects none of the report's strings, as "a restart of no known string". That isn't counted as a
notice, and doesn't change the exit code. Any other restart is printed only as the reason for an
unpaired entry, so you won't see every mail's number.

The exit code is 0 for a full report, 1 if the report lacks notices that were damaged or unclear,
2 if the command line, the site file or the mailbox can't be read, and 3 if the report can't be
written.

## What a notice looks like

    From: ups1@example.com
    Date: Tue, 12 Mar 2024 14:02:10 +0000
    Subject: UPS alert

    String: A
    Event: on battery

**The time** is the Date header's, so the UPS's clock has to be right.

**The body** is the plain version, if the mail has both that and HTML. But if the plain version has
none of the labeled lines here, and its first line gives no event or name, the HTML is read as if it
were the only one.

**The event** is in the body's `Event:` line. Without one, it's in the subject, or else in the
body's first line that isn't one of the labeled lines here. But a restart in any of those places
outranks the others. The rest of the body isn't searched. Case, hyphens and marks such as `*` don't
matter.

| Event | Wordings |
|-|-|
| Restart | restart, reboot (also -ed and -ing), cold start, warm start |
| Self-test | self-test, battery test |
| On battery | on battery; transfer, transferred or switched to battery |
| On mains | on mains, on line power, on utility power, no longer on battery, mains or power restored; return, returned, back, transfer, transferred or switched to mains |

"On battery" and "on mains" have to end their clause, or be followed by power, backup, now, again,
with, and, at, after, because, due, since or for. So "High temperature on battery pack 2" is no
notice. Any word may follow the other wordings.

A restart or a self-test outranks a transfer in its line. A denial or an aside, such as "failed to
transfer to battery", "on mains: no" or "still on battery", isn't a transfer.

These words deny a transfer that they follow: failed, not, never, aborted, canceled, cancelled,
inhibited, delayed and lost. The word has to come next, or after "has", "is", "was" or "did", or
stand alone after punctuation. So "Transfer to battery did not occur" and "Transfer to mains:
aborted" are no notices, but "Switched to battery, mains lost" and "On mains, not on battery" are
transfers. A `Result:` line that begins with one of those words, even after "did", denies its mail's
transfer too. A `Test result:` line doesn't.

A line that would state on battery, but for a lone "cleared" or "resolved" set off by punctuation,
states on mains, as "Cleared: On battery" does. If that's the subject, an `Event:` line that says on
battery doesn't overrule it. "On battery, overload cleared" is still on battery.

A restart's mail is also a self-test if its subject, an `Event:` line or its first line states one.
It then counts as two notices, each named by its own rules. If the mail names several strings or
UPSes in passing, the self-test takes those only from lines that state a self-test. So "String B
restarted" above "String A self-test failed" shows A's failure. If the self-test would still be
refused, the mail is only a restart.

Some phrases only mention an event. "Restart required", "restart is required", "last restart" and
"will restart when" state no restart, and nor do the same with "reboot", though another wording of
one in that mail still does. In a line that states a transfer, "last" or "previous" directly before
a self-test's wording states no self-test.

**A test's result** is in a `Result:` line, or beside the event. If it isn't plainly passed, failed
or aborted, it's quoted in the UPS's own words. It counts only if nothing but names, numbers,
punctuation and linking words stands between it and the test's wording or its `Result:` label. So
"Self-test of string A completed successfully" is a pass, and "Self-test skipped, battery OK" is
quoted. The linking words are:

> a, the, its, all, of, on, for, at, with, and, has, been, is, was, battery, batteries, string, UPS,
> test, tests, result, results, report, status, complete, completed, done, ended, finished

A name is one that the mail gives its UPS or string, as below, or any word that's one letter or has
a digit or an @.

A pass doesn't count if the subject, the first line or an `Event:` line says that the test failed or
was aborted, even in words that would be quoted. The first such line is then quoted, with "; " and
the passing line after it. A line says so if it has a self-test's wording or the word "test", and
either denies a pass or has failed, fail, fails, failure, aborted, canceled, cancelled,
unsuccessful, incomplete, error or errors without a denial. So does a line of just one of those
words, with or without "Status".

**The string** is known by the sender's address, the UPS's name and the string's name, ignoring
case. The names are in `UPS:` (or `Device:`) and `String:` (or `Battery string:`) lines, or in
passing, as in "UPS 2 string B on battery". Either may be missing, but UPSes that share an address
have to give their names. In passing, a UPS's name has to be one letter, or have a digit or an @. A
restart affects every string with its sender, unless the two name different UPSes or different
strings. So one that names no string affects all of that UPS's strings.

A name line, or a table row that begins like one, may hold several of those four labels, as in
`UPS: East, String: A`. Each begins a new field, and a comma or semicolon before it is dropped.

A name has to be on its label's line, or be the next word after "UPS" or "string". "String No. 2",
"String number 2", "String ID: 2" and "String-2" name string 2 as well, though a restart that's
written that way affects every string. A UPS may also be written `UPS-2`, which isn't the same name
as `UPS 2`. Names in passing are read only in the subject, `Event:` lines and the body's first line.
A restart takes a string's name only from those of them that state the restart. Other forms, such as
"Bank 2", name nothing without a site file. **Check a history with "no string named":** it may mix
several strings.

A name line names nothing if its value has no letter or digit of any alphabet, or if the
whole value, ignoring case, is `n/a`, `none`, `unknown`, `all` or `all strings`. Any other filler,
such as `NA` or `not set`, is taken for a name, unless a site file lists it.

## Reminders

Some UPSes repeat their on-battery notice until mains returns. Ordinarily only the last one starts
the outage, and the others are unpaired. To count from the first, give the longest gap between them:

    tmp/main --repeat 10 example/alerts.mbox

MINUTES is a whole number from 1 to 1440. Any other value gives exit code 2 and no report. The
option works with or without `--site`.

An on-battery notice is then a reminder if it comes at most MINUTES after its string's previous
on-battery notice, with no on-mains notice of that string between them. That previous notice may be
a reminder itself. Exactly MINUTES counts and a second more doesn't, so allow a minute extra if the
UPS's timing drifts. A copy is still unused, and is never a reminder.

A first notice and its reminders make a run, which has one line. If the run's last notice would
start an outage, that outage starts at the first. Otherwise the run is unpaired, under its first
notice's time and mail, with its last notice's reason. The reminders end the line, in time order,
and still count as notices in the report's last line:

    2024-03-12 10:00:00 to 2024-03-12 10:25:00  0:25:00  (mails 1 and 4; repeated in 2, 3)
    2024-03-12 12:00:00  on battery, with no later on-mains notice  (mail 5; repeated in 6)

**An outage still never crosses a restart.** A run that would start one is split at its last
restart. The outage starts at the next on-battery notice, and the notices before that are an
unpaired run. A run that's unpaired anyway isn't split, and its line doesn't show a restart inside
it.

## Teaching it a site's words

    tmp/main --site example/site/rules.txt example/site/alerts.mbox

That prints [example/site/alerts.txt](example/site/alerts.txt). Its site file has each kind of rule:

    # Our controllers
    on battery: Power Failure
    on mains: Power has returned
    restart: Network service started
    self-test: Battery check
    ups label: Name
    string label: Bank
    event label: Alarm
    filler: not set
    same sender: old@example.com = new@example.com
    same ups: UPS-2 = 2
    same string: A (rack 4) = A

The file is UTF-8, with one rule on a line, in any order, and each kind any number of times. Case,
space around the parts, blank lines, lines that begin with `#`, CR LF and a byte-order mark don't
matter. Repeating a rule, or a built-in one, changes nothing.

**Wordings.** The first four kinds add a wording of that event. It's matched as whole words, where
the built-in ones are, with their rules for rank, denials, asides, results and "Cleared". Any word
may follow it, but a denial undoes a transfer, as in "Power failure not detected". Its own words are
never a denial or an aside, so "No input power" can be on battery. Where a line has one wording
inside a longer one, only the longer counts, so "Recovered from power failure" can be on mains. But
a restart's wording always counts, even inside another.

A self-test's wording gives a result only by its last word. So "Diagnostics failed" is a failure,
but "Power failure test" alone is quoted.

**Labels.** A label's lines are read just as `UPS:`, `String:` or `Event:` lines are. A one-word
string label also names a string in passing, as "string" does, so "Bank 2 on battery" names string
2. `filler` adds a value that names nothing, as `N/A` does.

**Aliases.** `same` replaces the whole name or address on the left with the one on the right, in
every mail. That happens before several names, copies, restarts and pairing are judged. Write a name
as the report shows it after "UPS" or "string", in any case. The report then shows the right-hand
name, and quotes subjects as written.

**Mistakes.** An unreadable file or a bad line gives exit code 2 and no report. The message gives
the first bad line as "line N", counting every line from 1, and says what's wrong. A line is bad if:
- its kind is unknown, or its value has no letter or digit.
- its wording or label has anything but letters, digits, spaces and hyphens.
- its alias lacks exactly one `=`, or has a side that's filler or a list of names.
- it contradicts a built-in rule or an earlier line: one wording for two events, one label for two
  uses, two replacements for one name, or filler that's in an alias.
- it puts a name on both the left and the right among aliases of one kind.

## Where these rules fall short

Wording can't always settle what a mail means, and the rules above are kept simple.

### False outages

A false outage may be counted:
- across a restart that's further down the body than its first line, even just below a greeting, a
  line of dashes or a gateway's banner. Hidden HTML or a lone `&zwnj;` counts as that first line,
  and a `format=flowed` line ends where it was wrapped.
- across a restart that's only in the HTML, if the plain version has a labeled line, even
  `String: N/A`, or an event or a name in its first line. The HTML's names and results are then
  lost too.
- across a restart that reads as a denial or a mention, such as "Failed to respond controller
  restarted", "No mains UPS restarted" or "Last restart: just now", or one that follows "Restart
  required" and sends no mail.
- across a restart whose own line names another string, as in "Controller restarted, string B has
  failed", or whose subject, `Event:` line or first line names another UPS.
- across a restart whose names are misread. "String B, A both restarted" and "All strings except
  string B restarted" reach only string B, and "UPS: A restart has occurred" only a UPS A.
- from "On battery" above a body that says it's for a self-test, or from "Previous self-test ran on
  battery", which reads as a transfer.
- from a transfer that's denied in another way, such as "Transfer to battery didn't occur", "… has
  been aborted", "…: not completed", "Transfer to battery power aborted" or `Result: unsuccessful`.
- from other news that has a transfer's words, such as "Alarm on battery and charger".
- between strings whose [names aren't read](#names).
- with `--repeat`, across a return to mains whose notice is missing, if the next outage begins
  within MINUTES of the last on-battery notice. The two are then counted as one.

### Lost outages

A real outage may be lost or cut short:
- by any other mention of a restart, such as "Restart scheduled", "Restart cancelled", "restart not
  required", "Will restart at noon" or "Last restarted in May", even in the body's first line.
- by any other mention of a self-test beside its transfer, as in "On battery (latest self-test OK)".
- by "On battery, overload: cleared", which is on mains, or by "On battery cleared", which is no
  notice. A space, a hyphen or a mark such as `*` doesn't set the word off, so "\*Cleared\* on
  battery" is on battery.
- by any other word after "on battery" or "on mains", as in "On battery mode", which is no notice.
- by "Was on battery and is now on mains", which states both, and so is refused.
- by a return to mains that's only awaited. "On battery until mains restored", "On battery awaiting
  return to mains" and "Shutdown in 5 minutes unless mains restored" are all on mains.
- by an earlier word that reads as an aside or a denial. "Mains fault caused string A transfer to
  battery" and "Room No 2 string A on battery" are no notices.
- by an `Event:` line that's empty or has only a code, since it still outranks the subject.
- by a transfer to mains that's denied in one of those other ways, or by "On mains power lost".
- by a denial that's about something else, as in "Switched to battery lost mains", or in a
  `Result: failed` or `Result: not applicable` that's meant for a self-test.
- by a repeated on-battery notice, since the later one starts the outage, unless `--repeat` makes it
  a reminder.

### Wrong results

A self-test's result:
- is quoted if any other word is in the way, however harmless, as in "Self-test of the east wing
  passed". "Self-test of UPS East passed" is a pass only beside `UPS: East`.
- may be wrong if the word that matters isn't between them. "Battery OK, self-test skipped" is a
  pass, and "Mains failure self-test postponed" is a failure.
- may be wrong if that word is taken for a name. "Self-test E42, UPS OK" is a pass. Without a
  `String:` line, so is "Self-test of string skipped, UPS OK", for a string SKIPPED.
- is a pass if another line tells of its failure in other words, such as "Self-test interrupted" or
  "Battery failed", or further down than the first line.
- isn't shown as a pass beside a line about a test and some other failure, such as "Self-test after
  mains failure" or "Previous self-test failed". Both lines are quoted.
- is listed a second time if its alarm is cleared, as in "Cleared: String A self-test failed".
- is shown for only one string. If a body has a line for each, those after the first aren't read.

### Restarts beside self-tests

In a restart's mail:
- a self-test that would be refused is shown nowhere, and doesn't change the exit code. That
  includes "String B restarted, string A self-test failed", which names two strings in one line.
- a restart of no known string isn't listed if the mail's self-test is used.
- any mention of a self-test is listed as one, unless it's the last or previous one beside a
  transfer. A result that's linked to it is taken for the test's, so "Restarted OK with self-test"
  is a pass.

### Names

- A name isn't read from `Site: 4  UPS: East`, since only a line or a row that begins with a name's
  label and states no event is split into fields. Nor is it read from `String ID: 1` or
  `- String: 1` below the first line, or from an HTML table whose labels are above their values.
- An HTML cell's value is lost if it's in an inner table. That goes for a result too.
- A name takes in the rest of its field. So `String: A  Load: 43%` and `String: A  Result: failed`
  each name a string of their own, and `UPS: East | String: A` names a UPS "EAST |". Likewise, the
  first field of `String: N/A | UPS: East` isn't filler.
- A possessive stays in a name, so "String 1's controller restarted" misses string 1, and "String
  A's self-test failed" goes to a string A'S.
- A word that begins with "ups" and has a digit or an @ names a UPS, even `ups-team@example.com` or
  "Upstream-1". So does a reading or a time after "UPS", as in "UPS 80% charged". A restart may then
  miss its strings, and another notice may be misplaced or refused.
- A name such as `R&D`, `Accident and Emergency` or `Building 4, east wing` is taken for a list, and
  a model in `Device:` beside `UPS:` for a second name. Such a UPS's self-tests and transfers are
  all refused, and an alias can't have a list.
- A last mail that's cut off at `String: 1`, of `String: 12`, goes to string 1.

### Replies, copies and damage

- A bounce or a reply is read as a notice if its subject's prefix isn't known. That includes a
  plain-text "Mail delivery failed", "Returned mail:", "Out of Office AutoReply:", and "Re:" after
  "(External)", "[EXTERNAL] -" or "\*\*\*\*\*SPAM\*\*\*\*\*".
- A mail with no Message-ID is never a copy, so archives that overlap list it twice.
- If every mail has the same Message-ID, a real notice is taken for a copy of one with the same
  date, string and event. That can happen when dates are in whole minutes.
- `Content-Transfer-Encoding: 8-bit`, with that hyphen, counts as damage.

### Times

- A clock that was reset isn't noticed. A restart that's dated 1970 breaks no outage, and an
  on-battery notice that's dated 1970 starts one of decades.
- A time zone that's missing or unknown, such as `MEZ` or `(GMT+01:00)`, is taken for UTC. So an
  outage across a change of clocks is an hour out.
- A restart with no Date takes its "From " line's time for UTC, and so may miss its outage.
- A mailbox that's newest first reverses the notices that share a second. Two outages of zero
  seconds then become one, from the first to the second.

### Joined archives

Where archives are joined:
- without a last line break, the next one's first mail is lost if the last line has only ">" marks,
  or if that mail's "From " line has no date.
- any "From " with a date and a time after it looks like a joint, if the next line looks like a
  header. So "Sent From East on 12 March 2024 10:30" above `String: A` splits its mail in two, and
  so does a header such as `Received: From …` with its date on that line. A mail whose source is
  pasted into a forward is read as a mail of its own, unless it's quoted with ">".
- a subject such as "Message From UPS 2, 12 Mar 2024 10:00: on battery" likewise splits its mail, if
  another header follows it.
- a gzipped archive after a plain one is taken for part of the last mail.

### Site files

With a site file:
- a wording has no patterns or other forms, so "Power failure" misses "Power failures" and "Power:
  failure". Below the body's first line, it's found only in an event's line.
- since any word may follow a wording, "Power failure alarm disabled" and "Power failure cleared"
  are on battery, and "Card reset required" is a restart if "Card reset" is. Add the longer wording
  if it's another event. No rule takes a wording away.
- a result before a wording's last word isn't read. So if "Diagnostics failed today" is a wording,
  "Diagnostics failed today, battery OK" is a pass. End such a wording at its result. Even then, a
  result right after it outranks its own, so "Diagnostics failed OK" is a pass.
- "Power failure: not detected" is on battery, since that denial doesn't stand alone.
- filler that holds a denial still denies its line's event. So with `filler: not set`, "String not
  set restarted" and "String not set on battery" are no notices.
- a comment after a rule is part of it, so `same sender: a@x = b@x # moved` gives "b@x # moved".
- a one-word string label takes the next word for a name wherever it stands. So with
  `string label: Battery`, "On battery power" names a string POWER.
- a label begins a field after any space, so with `ups label: Name`, the line
  `String: A, Host name: x` names two strings.
- an alias holds for every sender and UPS, so it can't rename just one UPS's string A. It replaces
  only names that are read, and "UPS East on battery" still names no UPS. Nothing warns of a rule
  that no mail uses.

### Options and memory

- Only the last of a repeated option counts, so `--site a.txt --site b.txt` doesn't even open a.txt.
- Memory grows with the strings times the restarts that affect them all. 2,000 strings and 5,000
  such restarts from one address take 1.2 GB.
