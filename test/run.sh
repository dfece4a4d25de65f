#!/bin/sh
# Runs the built program, $PROGRAM, on the example mailboxes.
set -eu

example=$(dirname "$0")/../example
cp "$example/alerts.mbox" .
"$PROGRAM" alerts.mbox > out
diff "$example/alerts.txt" out

cp "$example/site/rules.txt" "$example/site/alerts.mbox" .
"$PROGRAM" --site rules.txt alerts.mbox > out
diff "$example/site/alerts.txt" out

# A report that couldn't be written isn't a success.
if [ -e /dev/full ]; then
  code=0
  "$PROGRAM" alerts.mbox > /dev/full 2> err || code=$?
  [ "$code" = 3 ]
fi
