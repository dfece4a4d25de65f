#!/bin/sh
# Runs the built program on 200,000 mails in a site's own words, with some 30,000 rules.
set -eu

awk 'BEGIN {
  print "on battery: power failure\non mains: recovered from power failure\nrestart: card reset"
  print "ups label: Name\nstring label: Bank\nsame sender: old@example.com = ups@example.com"
  for (n = 1; n <= 10000; n++) {
    printf "on battery: power alarm %d\nsame string: %d (rack 4) = %d\nfiller: spare %d\n", n, n, n, n
  }
}' > site.txt

awk 'function mail(sender, year, day, time, subject, line) {
  printf "From ups@example.com Mon Jan  1 00:00:00 2024\nFrom: %s@example.com\n", sender
  printf "Message-ID: <%d@ups>\nDate: %d Mar %d %s +0000\n", ++id, day, year, time
  printf "Subject: %s\n\nName : east\n%s\n\n", subject, line
}
BEGIN {
  for (year = 2024; year > 2014; year--) for (day = 20; day > 0; day--) for (s = 1; s <= 200; s++) {
    mail("ups", year, day, "12:00:00", "On mains", "String: " s)
    mail("old", year, day, "11:30:00", "Bank " s " (rack 4) card reset", "")
    mail("ups", year, day, "11:00:00", "Power alarm " s, "Bank: " s)
    mail("ups", year, day, "10:01:01", "Bank " s " recovered from power failure", "")
    mail("old", year, day, "10:00:00", "Power Failure", "Bank: " s " (rack 4)")
  }
}' | "$PROGRAM" --site site.txt > out

[ "$(grep -c '^  Total on battery: 3:23:20 in 200 outages$' out)" = 200 ]
[ "$(grep -c 'then a restart' out)" = 40000 ]
grep -q '^Read 200,*000 mails, with 200,*000 notices for 200 strings' out
