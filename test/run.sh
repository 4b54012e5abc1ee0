#!/bin/sh
# Tests the output and exit codes of the built program, $PROGRAM. It runs in an empty folder.
set -eu

# Runs a command, saves what it prints in the files out and err, and checks its exit code.
expect_exit() {
  expected_code=$1
  shift
  code=0
  "$@" > out 2> err || code=$?
  if [ "$code" != "$expected_code" ]; then
    echo "$*: expected exit code $expected_code, but got $code: $(cat err)"
    exit 1
  fi
}

expect_text() {
  grep -qF -- "$2" "$1" || { echo "expected '$2' in $1, but got: $(cat "$1")"; exit 1; }
}

printf 'item,lead_days,pack_size,risk_percent,on_hand,on_order\ntea,4,6,5,3,5\n' > items.csv
printf 'item,date,sold,available\ntea,2026-03-01,2,yes\ntea,2026-03-02,0,no\n' > sales.csv
expect_exit 0 "$PROGRAM" items.csv sales.csv
expect_text out 'now: buy 2 packs (12 units)'

expect_exit 1 "$PROGRAM" sales.csv items.csv
expect_text err "there's no column with this name"

expect_exit 2 "$PROGRAM" items.csv missing.csv
expect_text err 'no such file or folder'

# A report that couldn't be written isn't passed off as a success.
expect_exit 3 sh -c '"$PROGRAM" items.csv sales.csv > /dev/full'
expect_text err 'the output is incomplete'

expect_exit 0 "$PROGRAM" --help
expect_text out usage

# The README's commands run as they're written, and it shows just what they print.
project=$(dirname "$0")/..
ln -s "$project/example" example
sed -n 's|^    tmp/main |"$PROGRAM" |p' "$project/README.md" > commands
expect_exit 0 sh -e commands
shown() { sed -n "/^\`\`\`$1\$/,/^\`\`\`\$/p" "$project/README.md" | grep -v '^```'; }
shown text | diff - out

# Each row that it shows is in one of the first example's files.
shown csv | while read -r row; do
  grep -qxF -- "$row" example/*.csv || { echo "no example file has the row $row"; exit 1; }
done
