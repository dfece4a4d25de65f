#!/bin/sh
# Runs the built program on 200,000 mails about two strings, newest first. Each string has one run
# of notices a minute apart: A's ends on mains, and B's has a restart after every notice.
set -eu

awk 'function mail(minute, second, subject, string) {
  day = int(minute / 1440)
  printf "From ups@example.com Mon Jan  1 00:00:00 2024\nFrom: ups@example.com\n"
  printf "Date: %d %s 2024 ", day % 31 + 1, substr("JulAug", int(day / 31) * 3 + 1, 3)
  printf "%02d:%02d:%02d +0000\n", int(minute / 60) % 24, minute % 60, second
  printf "Subject: %s\n\nString: %s\n\n", subject, string
}
BEGIN {
  mail(79999, 0, "On mains", "A")
  for (n = 79998; n >= 0; n--) mail(n, 0, "On battery", "A")
  for (n = 59999; n >= 0; n--) {
    mail(n, 30, "Restarted", "B")
    mail(n, 0, "On battery", "B")
  }
}' | "$PROGRAM" --repeat 1 > out

grep -qF "  1333:19:00  (mails 80000 and 1; repeated in 79999, 79998, " out
grep -qF "  on battery, then a restart in mail 80001  (mail 200000; repeated in 199998, " out
grep -q '^Read 200,*000 mails, with 200,*000 notices for 2 strings' out

# Each reminder is shown once, in time order.
awk 'BEGIN {
  for (n = 79999; n >= 2; n--) print n
  for (n = 199998; n >= 80002; n -= 2) print n
}' > expected
sed -n 's/.*; repeated in \(.*\))$/\1/p' out | tr -d , | tr ' ' '\n' | cmp expected -
