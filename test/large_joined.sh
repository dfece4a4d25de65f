#!/bin/sh
# Runs the built program on 200,000 archives of one mail each, joined with and without their last
# line breaks. One more mail has very long lines.
set -eu

archives() {
  awk -v ending="$1" 'function mail(n, subject, body) {
    printf "From ups@example.com Mon Jan  1 00:00:00 CET 2024\nFrom: ups@example.com\n"
    printf "Date: 1 Mar %d 10:00 +0000\nSubject: %s\n\n", 2000 + int(n / 1000), subject
    printf "String: %d\n%s%s", n % 200, body, ending
  }
  BEGIN {
    for (n = 0; n < 50000; n++) {
      mail(n, "On battery now", "Regards ")
      mail(n, "Transfer to mains aborted", "From me")
      mail(n, "Self-test passed", "Self-test result: FAILED")
      mail(n, "On mains", "Regards\t")
    }

    printf "From ups@example.com Mon Jan  1 00:00:00 2024\nFrom: ups@example.com\n"
    printf "Date: 1 Mar 2024 10:00 +0000\nSubject: Alert\n\nString: north\nSelf-test"
    for (n = 0; n < 100000; n++) printf " of string north,"
    printf " battery OK\n"
    for (n = 0; n < 1000000; n++) printf " From me"
  }'
}

archives '' | "$PROGRAM" > out
archives '\n' | "$PROGRAM" | cmp out -

[ "$(grep -c '^  Total on battery: 0:00:00 in 250 outages$' out)" = 200 ]
[ "$(grep -c '"Self-test result: FAILED; Self-test passed"' out)" = 50000 ]
[ "$(grep -c '  passed  (mail ' out)" = 1 ]
grep -q '^Read 200,*001 mails, with 150,*001 notices for 201 strings' out
