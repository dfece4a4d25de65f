# Reviews

## 2027-01-07, at 2ce6c23

Ran the built program on over 400 hand-made mailboxes: wordings, names, dates, HTML, site files,
`--repeat` at its edges and across restarts, ties, copies, and archives that were joined, cut short,
linked or quoted in a mail. Also ran 240,000 mails of random words, 1,500 random site files, and
mailboxes of 200,000 mails, which took 1 to 3 s. Nothing panicked, and pairing, reminders and totals
were right for the notices that were read. All the bugs are in splitting and reading mails. None of
this was real UPS mail.

Below, a mail is from `ups1@example.com` on 12 March 2024 in UTC, and quoted text is its subject.
*Mid-outage* means at 10:30, between "String A on battery" at 10:00 and "String A on mains" at
11:00. The exit code was 0 unless it's given.

### Bugs, worst first

1. **Joining archives can lose a mail without a trace.** One archive has "String A on battery" at
   10:00, and "String A self-test passed" at 10:10 with the body `Load 40%\nRegards `. That ends in
   a space, with no line break. The next has "Controller restarted" at 10:30 and "String A on mains"
   at 11:00. Pipe in `cat 1.mbox 2.mbox`.
   - Right: 4 mails and no outage, as without the space. NOTES.md says that archives can be joined
     even if one lacks its last line break, and see its rules 1 and 8.
   - Got: "Read 3 mails" and an outage of 1:00:00. The restart is shown nowhere. A failed self-test
     in its place vanishes too. A final tab, or a last line of just `>`, does the same.

2. **A self-test is shown with a result that it didn't have.**
   - "Self-test: battery bad, UPS OK", "Self-test skipped, battery OK", "Self-test interrupted, UPS
     OK", "Self-test postponed as mains is OK" and "Self-test scheduled successfully" are `passed`.
   - "Self-test postponed due to mains failure" is `FAILED`.
   - "String A self-test completed successfully" above the first line `Self-test result: FAILED` is
     `passed`. So is "String A self-test failed" with `Event: self-test passed`.
   - Right: quote them. README.md quotes what isn't plainly passed or failed, and NOTES.md says that
     a result has to be said of the test. "Self-test postponed, mains OK" is quoted, and so is
     "Self-test failed" with `Result: passed`.

3. **An on-battery notice is read as a return to mains.** Send "String A on battery until mains
   restored" mid-outage, with or without `--repeat 60`.
   - Right: it doesn't end the outage, since it says that the string is on battery.
   - Got: an outage that ends at that mail, and the real on-mains notice unpaired. "String A on
     battery awaiting return to mains" and "String A: shutdown in 5 minutes unless mains restored"
     do the same.

4. **An outage is counted across a restart of its string.** Each of these should break the outage,
   by rule 1. Each leaves 1:00:00 counted, and is listed under "Mails not used".
   - With README.md's own `filler: not set`, "String not set restarted" mid-outage is "not a
     notice". NOTES.md says that filler of several words names nothing in passing, and "String N/A
     restarted" does break the outage. "String not set on battery" is lost too.
   - The transfers have the lines `UPS: East` and `String: A`, and "Controller restarted" has
     `String: N/A | UPS: East`. It's "a restart of no known string", though NOTES.md lets a field
     begin after `|`. With a comma, it works. Likewise, transfers with `UPS: East | String: A` are
     shown under `UPS EAST |`, and a restart with `UPS: East` misses them.
   - Between transfers of string 1, "String 1's controller restarted" is of no known string. The
     same with string A works.

5. **A plain transfer is "not a notice", so its outage is lost.** Send "String A is on battery now"
   at 10:00 and "String A on mains" at 11:00.
   - Right: an outage of 1:00:00. It has README.md's wording, with no denial or aside, and neither
     README.md nor NOTES.md limits what may follow a built-in wording.
   - Got: no outage. The same goes for "String A on battery with 20 minutes left", "String A on
     battery and discharging", "Mains fault caused string A transfer to battery" and "Room No 2
     string A on battery". "String A is on mains now" is missed too, so with `--repeat 1440` two
     outages of 10 minutes, 10 hours apart, were counted as one of 10:10:00.

6. **A mail that's quoted in a forward is counted.** String A is on battery from 10:00 to 11:00. At
   10:05, a person sends the HTML mail "Fwd: last week". Its body is `<pre>` and then, on the same
   line, the source of a "String A on mains" mail of 10:02, from its "From " line on.
   - Right: 3 mails and 1:00:00, since NOTES.md says that a forward is never a notice.
   - Got: 4 mails and 0:02:00. NOTES.md's rule for a "From " line that's stuck to another allows
     this, so the two rules clash.

### For the owner to decide

These follow README.md or NOTES.md, or neither settles them. Each was tried, and could hurt a user.

With no warning in the report:
- **A reset clock.** A restart that's dated 1970, as a controller's may be just after it boots,
  breaks no outage and isn't listed. An on-battery notice dated 1970 gave an outage of 475066:59:40.
- **A restart with no Date** takes the time of its "From " line for UTC. Where that's local time, at
  +0100, the restart fell after the outage, which was counted.
- **One mail for several strings.** With the body lines `String A self-test passed` and
  `String B self-test failed`, B's failure is shown nowhere. Nor is A's in "String B restarted,
  string A self-test failed".
- **A restart is missed, and the outage counted,** if it's below `Hello,` in an on-mains mail, or in
  "Controller restarted, string B has failed" where string B exists.
- **Different strings pair up:** "Bank 1" with "Bank 2", `Site: 4  UPS: East` with
  `Site: 4  UPS: West`, and string 1 with a last mail that's cut off inside `String: 12`.
- **A lost on-mains mail** joins two outages under `--repeat`. With 1440, that gave 10:10:00.
- **A false pass** comes from "Restarted successfully after self-test", from "Diagnostics failed
  today, battery OK" if its first three words are a site's wording, and from "Diagnostics failed OK"
  if its first two are.
- **A false outage** comes from "On battery" above `This is a self-test.` With
  `on battery: Power failure`, "Power failure cleared", "Power failure alarm disabled" and "Power
  failure: not detected" are all on battery.
- **Overlapping archives** with no Message-IDs list each self-test twice.

With a sign of it in the report:
- **Other fields on a name line become part of the name.** `String: A  Load: 43%` and
  `String: A  Load: 41%` are two strings, so their outage is lost. `String: A  Result: failed` is a
  test of `string A RESULT: FAILED`, and so is an HTML row of those four cells.
- **Some UPSes have every transfer and test refused,** with exit code 1: one named `R&D`, `Accident
  and Emergency` or `Building 4, east wing`, or one that gives its model in `Device:` beside `UPS:`.
  An alias for `R&D` is refused too.
- **A restart is listed as unused, and the outage counted,** if it's below a greeting, a line of
  dashes or a gateway's "CAUTION: external mail" banner. So is "No mains UPS restarted", and "UPS: A
  restart has occurred" from UPS 7.
- **An outage is lost or cut short** by "Restart scheduled", "Restart cancelled", "On battery
  (latest self-test OK)" or "On battery, overload: cleared". It's also lost if "String A on battery"
  has an empty `Event:` line, or one with only a code.
- With `string label: Bank`, "Power failure at Bank Street" names a string STREET.

Memory grows with strings times the restarts that affect them all. 2,000 strings and 5,000 such
restarts from one address took 1.2 GB.

## 2027-01-07, second review, at 603cec9

The code is as it was above, so bugs 1 to 6 stand, and the numbers go on from there. This review
looked where that one didn't: multipart mails, charsets and encodings, nested and hidden HTML, forms
of the "From " line, sender and time zone, bounces and auto-replies, words that deny a transfer or
look like a name, a mailbox that's newest first, and repeated options. It ran about 400 hand-made
mailboxes through the built program, and lines of up to 20,000 repeated phrases, each in under a
second. Nothing panicked. Charsets and encodings were read rightly, and so were pairing and totals
for the notices that were read. None of this was real UPS mail. Mails are described as above, and
the exit code was 0 unless it's given.

### Bugs, worst first

7. **A transfer that didn't happen is counted.** Send "String A transfer to battery did not occur"
   at 10:00, and "String A on mains" at 11:00.
   - Right: no outage. README.md says that a denial isn't a transfer, and NOTES.md that a denial may
     follow one. "String A transfer to mains failed" is rightly no notice.
   - Got: an outage of 1:00:00, with no warning. So do "String A transfer to battery inhibited", and
     `Event: transfer to battery` above `Result: failed`.
   - Mid-outage, each of these ends the outage at 0:30:00: "String A transfer to mains not
     completed", "String A transfer to mains aborted", "String A return to mains delayed", "String A
     on line power lost", and `Event: transfer to mains` above `Result: failed`.

8. **An HTML body isn't read if its plain version is blank.** The mail is `multipart/alternative`,
   with an empty `text/plain` part and then a `text/html` part. Mid-outage, its subject is "String A
   on mains" and its HTML is `<p>Controller restarted</p>`.
   - Right: no outage, by rule 1, as when the same HTML is the only part.
   - Got: an outage of 0:30:00, and the restart is shown nowhere. In such mails, `String: A` pairs
     with `String: B`, and `Result: failed` is lost. A plain part that says only "Please view this
     mail in HTML" does the same.

9. **An address that begins with "ups" is taken for a UPS's name.** The transfers have `UPS: East`
   and `String: A`. Mid-outage, "Controller restarted" has the body `Contact ups-team@example.com
   for help.`
   - Right: no outage, as with `power-team@example.com`. That address names no UPS. README.md wants
     a name to be on its label's line, to follow the word "UPS", or to be like `UPS-2`.
   - Got: 1:00:00, and "a restart of no known string". `Sent by ups1@example.com` does the same.
     Above the contact line, "UPS 2 string A self-test failed" is refused as naming several, with
     exit code 1. So is "Upstream-1 feed lost, UPS 2 on battery".

10. **Joining archives loses a mail for a second reason.** As in bug 1, but the first archive ends
    in `Load 40%`, with no space and no line break. The second begins with the line
    `From alerts@example.com Tue Mar 12 10:30:00 CET 2024`.
    - Right: 4 mails and no outage. NOTES.md says that a dated "From " line begins a mail even if
      it's stuck to another line, and that line does begin one after a line break.
    - Got: "Read 3 mails" and 1:00:00. The restart is shown nowhere. The same goes for `UTC` in
      place of `CET`, and for `Tue Mar 12 10:30 2024`, which has no seconds.

11. **Bounces and replies make outages.** At 10:05 and 11:05, `Mailer-Daemon@mx.example.com` sends
    plain-text mails, "Mail delivery failed: returning message to sender". They quote a notice with
    the lines `String: A` and `Event: on battery`, and one with `String: A` and `Event: on mains`.
    - Right: both are unused, since NOTES.md says that a reply or a bounce is never a notice.
    - Got: a history for `mailer-daemon@mx.example.com, string A`, with an outage of 1:00:00.
    - Such mails from a person get an outage too, if their subjects begin with "Out of
      Office AutoReply:", "Returned mail:", "(External) Re:", "[EXTERNAL] - RE:" or
      "\*\*\*\*\*SPAM\*\*\*\*\* Re:". From the UPS's own address, such a reply cut the real outage
      short.

12. **Strings pair up if an HTML cell holds its value in an inner table.** "On battery" at 10:00 has
    `<table><tr><td>String:</td><td><table><tr><td>A</td></tr></table></td></tr></table>`, and "On
    mains" at 11:00 has the same with B.
    - Right: two unpaired notices, as with `<p>A</p>` in that cell. NOTES.md says that a label takes
      its value from the next cell of its row.
    - Got: an outage of 1:00:00 under "no string named". `Result:` loses "failed" in the same way.

13. **A restart in the first line that a reader sees is missed.** Mid-outage, "String A on mains"
    has the HTML `<div style="display:none">UPS notification</div><p>Controller restarted</p>`.
    - Right: no outage, by rule 1.
    - Got: 0:30:00, and the restart is shown nowhere. The same goes for `<p>&zwnj;</p>` in place of
      the `div`, and for a `format=flowed` first line that's wrapped just before "restarted".

### For the owner to decide

These follow README.md or NOTES.md, or neither settles them. Each was tried, and could hurt a user.

With no warning in the report:
- **A mailbox that's newest first** reverses notices that share a second. Two outages of zero
  seconds, a week apart, became one of 168:00:00.
- **An unknown time zone is UTC,** even across a change of clocks. On 31 March, `01:55:00 MEZ` to
  `03:05:00 MESZ` is 10 minutes, and was counted as 1:10:00. So was `(GMT+01:00)` to `(GMT+02:00)`.
- **A restart reaches only string B** in "String B, A both restarted" and "All strings except string
  B restarted". String A's outage was counted.
- **Different strings pair up** if `String ID: 1` or `- String: 1` is below the first line, or if an
  HTML table has its labels in a row above its values.
- **Only the last of a repeated option counts.** `--site a.txt --site b.txt` drops the first file's
  rules, even if it doesn't exist, and `--repeat 0 --repeat 5` is accepted.
- **A gzipped archive** that's joined after a plain one is taken for part of the last mail.
- **"Cleared: String A self-test failed"** is a second failure, and "String A self-test partially
  successful" is a pass.

With a sign of it in the report:
- **A reading after "UPS" is its name,** so the outage is lost between "String A on battery, UPS 80%
  charged" and "String A on mains, UPS 35% charged". So is a time, as in "UPS: 10:00:00 String A on
  battery". "String A's self-test failed" goes to a string `A'S`.
- **"String A on mains, restart not required"** is a restart, and its outage is lost.
- **One Message-ID for every mail, with dates in whole minutes,** makes a copy of a real notice. On
  battery, on mains and on battery, all at 10:00, then on mains at 11:00, gave a total of 0:00:00.
- **A comment after an alias becomes part of it.** `same sender: old@example.com = ups1@example.com
  # moved`, on one line, is accepted, and the history stays split.
- **An archive that begins with a byte-order mark** gives exit code 2, unless it's joined after
  another. A transfer with `Content-Transfer-Encoding: 8-bit` is refused as damaged, with code 1.
