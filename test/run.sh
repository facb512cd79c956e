#!/bin/sh
# Tries the built program, $PROGRAM, on real files. It runs in an empty folder.
set -eu
example=$(dirname "$0")/../example

"$PROGRAM" "$example/1976.csv" "$example/2026.csv" "$example/names.csv" > out
diff "$example/report.txt" out

printf 'name\nBriza meda\n' > typo.csv
code=0
"$PROGRAM" typo.csv "$example/2026.csv" "$example/names.csv" > out 2> err || code=$?
test "$code" = 1
test ! -s out
echo "typo.csv:2: \"Briza meda\" isn't in the table" | diff - err

# A report that couldn't be written mustn't look finished.
if [ -w /dev/full ]; then
  code=0
  "$PROGRAM" "$example/1976.csv" "$example/2026.csv" "$example/names.csv" > /dev/full 2> err || code=$?
  test "$code" = 3
  grep -q '^resurvey: the output is incomplete' err
fi
