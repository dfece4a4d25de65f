#!/bin/sh
# Runs the built program on 200,000 mails about 200 strings that share one sender, newest first.
set -eu

awk 'function mail(year, day, time, subject, string) {
  printf "From ups@example.com Mon Jan  1 00:00:00 2024\nFrom: ups@example.com\n"
  printf "Message-ID: <%d@ups>\nDate: %d Mar %d %s +0000\n", ++id, day, year, time
  printf "Subject: %s\n\nString: %d\n\n", subject, string
}
BEGIN {
  for (year = 2024; year > 2014; year--) for (day = 20; day > 0; day--) for (s = 1; s <= 200; s++) {
    mail(year, day, "12:00:00", "On mains", s)
    mail(year, day, "11:30:00", "Restarted", s)
    mail(year, day, "11:00:00", "On battery", s)
    mail(year, day, "10:01:01", "On mains", s)
    mail(year, day, "10:00:00", "On battery", s)
  }
}' | "$PROGRAM" > out

[ "$(grep -c '^  Total on battery: 3:23:20 in 200 outages$' out)" = 200 ]
[ "$(grep -c 'then a restart' out)" = 40000 ]
grep -q '^Read 200,*000 mails, with 200,*000 notices for 200 strings' out
