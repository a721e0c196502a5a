#!/bin/sh
# Tests the output and exit codes of the built program, $PROGRAM. It runs in an empty folder.
set -eu

# Runs a command, saves what it prints in the files out and err, and checks its exit code.
expect_exit() {
  expected_code=$1
  shift
  code=0
  "$@" > out 2> err || code=$?
  if [ "$code" != "$expected_code" ]; then
    echo "$*: expected exit code $expected_code, but got $code: $(cat err)"
    exit 1
  fi
}

expect_text() {
  grep -qF -- "$2" "$1" || { echo "expected '$2' in $1, but got: $(cat "$1")"; exit 1; }
}

printf 'program,amount\nArts,10.50\nArts,4\n' > records.csv
printf 'Program,Awarded\nArts,15\n' > table.csv
echo '{"table": {"rows": ["Program"]}, "always": [{"sum": "amount"}]}' > recipe.json
expect_exit 0 "$PROGRAM" rerun records.csv table.csv recipe.json
expect_text out 'agree: 1 of 1'

expect_exit 2 "$PROGRAM" rerun missing table.csv recipe.json
expect_text err 'no such file or folder'

# Another name for an input is still that input.
echo '{"table": {"rows": ["Program"]}, "always": [{"sum": "amount"}], "choices": {}}' > choices.json
ln -s records.csv soft
ln table.csv hard
for link in soft hard; do
  expect_exit 2 "$PROGRAM" search records.csv table.csv choices.json --out "$link"
  expect_text err 'the recipe would overwrite'
  expect_exit 2 "$PROGRAM" suggest records.csv table.csv choices.json --out "$link"
  expect_text err 'the recipe would overwrite'
done

expect_exit 0 "$PROGRAM" --help
expect_text out usage
