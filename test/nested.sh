#!/bin/sh
# Reruns a recipe on a table of 200,000 nested rows, in which every other subtotal is withheld and
# every total disagrees. Comparing each total with each withheld cell would take minutes.
set -eu

awk -v count=50000 'BEGIN {
  print "region,program,amount" > "records.csv"
  print "Region,Program,Amount" > "table.csv"
  for (at = 0; at < count; at++) {
    printf "R%d,P%d,1\nR%d,P%d,2\n", at, at, at, (at + 1) % count > "records.csv"
    printf "R%d,P%d,1\nR%d,Other,2\n", at, at, at > "table.csv"
    printf "R%d,Total,%s\nTotal,P%d,9\n", at, (at % 2 ? "x" : "9"), at > "table.csv"
  }
  print "Total,,9" > "table.csv"
}'

# Reruns with these rules besides the sum, and expects that some cells disagree.
rerun() {
  echo "{\"table\": {\"rows\": [\"Region\", \"Program\"]}, \"always\": [{\"sum\": \"amount\"}$1]}" > recipe.json
  code=0
  "$PROGRAM" rerun records.csv table.csv recipe.json > out || code=$?
  [ "$code" = 1 ] || { echo "expected exit code 1, but got $code"; exit 1; }
}

expect_lines() {
  found=$(grep -c -- "$2" out || true)
  [ "$found" = "$1" ] || { echo "expected $1 lines with '$2', but got $found"; exit 1; }
}

# Each program's total crosses a withheld subtotal, and the grand total is over them all.
rerun ''
expect_lines 1 'agree: 50000 of 175001$'
expect_lines 50001 'not shown !$'
expect_lines 1 'Region / Program: R0 / P1, R1 / P2, R10 / P11, .*, and 49990 more$'

rerun ', {"others_under": {"heading": "Program", "label": "Other"}}, "totals_leave_out_withheld"'
expect_lines 1 'agree: 100000 of 175001$'
expect_lines 50000 'not shown !$'
expect_lines 0 'In the records but not the table'
expect_lines 0 'Counted as'

"$PROGRAM" rerun records.csv table.csv recipe.json --cell 'r49998 / total' > out
printf 'region,program,amount\nR49998,P49998,1\nR49998,P49999,2\n' | diff - out
