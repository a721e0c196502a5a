#!/bin/sh
# Searches many records for a known recipe, lists a cell's, and then has a missing rule suggested.
# awk makes the records, and works out the table and the list by itself.
# Set RECORDS for a larger run.
set -eu

awk -v count="${RECORDS:-200000}" 'BEGIN {
  srand(1)
  print "id,program,awarded,paid,amount,status,kind" > "records.csv"
  for (id = 1; id <= count; id++) {
    program = int(rand() * 200)
    awarded = 12 * 2014 + int(rand() * 132)
    paid = awarded + int(rand() * 14)
    cents = int(rand() * 50000000)
    status = rand() < 0.1 ? "canceled" : "active"
    kind = int(rand() * 20)
    printf "G%d,P%d,%d-%02d-15,%d-%02d-15,%d.%02d,%s,K%d\n", id, program,
      awarded / 12, awarded % 12 + 1, paid / 12, paid % 12 + 1,
      cents / 100, cents % 100, status, kind > "records.csv"
    if (status == "active" && kind != 2) total[program, int((paid - 3) / 12)] += cents
  }

  printf "Program" > "table.csv"
  for (year = 2015; year <= 2024; year++) printf ",%d", year > "table.csv"
  print ",Total" > "table.csv"
  for (program = 0; program < 200; program++) {
    printf "P%d", program > "table.csv"
    row = 0
    for (year = 2015; year <= 2024; year++) {
      row += total[program, year]
      if (program == year - 2015) printf ",x" > "table.csv"
      else printf ",%d", (total[program, year] + 50000) / 100000 > "table.csv"
    }
    printf ",%d\n", (row + 50000) / 100000 > "table.csv"
  }
}'

leave_out() {
  echo "\"Does $2 count?\": {\"yes\": [], \"no\": [{\"leave_out\": {\"column\": \"$1\", \"is\": [\"$2\"]}}]}"
}

cat > choices.json <<END
{
  "table": {"rows": ["Program"], "columns": "Year", "years": "Year", "unit": "thousands"},
  "always": [{"sum": "amount"}],
  "choices": {
    "Which date?": {"award": [{"date": "awarded"}], "payment": [{"date": "paid"}]},
    "Which year?": {"calendar": [], "fiscal": [{"fiscal_year": {"starts": 4, "named_by": "start"}}]},
    "Once each?": {"yes": [{"once_per": "id"}], "no": []},
    $(leave_out status canceled), $(leave_out kind K1), $(leave_out kind K2),
    $(leave_out kind K3), $(leave_out kind K4)
  }
}
END

"$PROGRAM" search records.csv table.csv choices.json --out recipe.json > searched
for expected in 'agree: 2190 of 2190' 'tried: all 256' 'Which date? payment' 'Which year? fiscal' \
  'Once each? no' 'Does canceled count? no' 'Does K1 count? yes' 'Does K2 count? no'; do
  grep -qF "$expected" searched || { echo "expected '$expected'"; tail -n 20 searched; exit 1; }
done

"$PROGRAM" rerun records.csv table.csv recipe.json > rerun
head -n "$(wc -l < rerun)" searched | diff - rerun

# P7 has a withheld cell, so its total can't be listed, but P70's can.
"$PROGRAM" rerun records.csv table.csv recipe.json --cell 'P70 / Total' > listed
awk -F, 'NR == 1 || ($2 == "P70" && $4 >= "2015-04" && $4 < "2025-04" && $6 == "active" && $7 != "K2")' \
  records.csv | diff - listed
code=0
"$PROGRAM" rerun records.csv table.csv recipe.json --cell 'P7 / Total' > listed 2> refusal || code=$?
[ "$code" = 2 ] && [ ! -s listed ] || { echo "expected no list and exit code 2, but got $code"; exit 1; }
grep -qF 'could give away a withheld cell' refusal

# One cell can hold every record.
printf 'Grants\n1\n' > one.csv
echo '{"table": {}, "always": ["count_records"]}' > one.json
"$PROGRAM" rerun records.csv one.csv one.json --cell Grants > listed
cmp records.csv listed

# Without the question about canceled grants, suggest has to find that rule.
cat > lacking.json <<END
{
  "table": {"rows": ["Program"], "columns": "Year", "years": "Year", "unit": "thousands"},
  "always": [{"sum": "amount"}],
  "choices": {
    "Which date?": {"award": [{"date": "awarded"}], "payment": [{"date": "paid"}]},
    "Which year?": {"calendar": [], "fiscal": [{"fiscal_year": {"starts": 4, "named_by": "start"}}]},
    $(leave_out kind K2)
  }
}
END

"$PROGRAM" suggest records.csv table.csv lacking.json --out suggested.json > suggested
tail -n +3 suggested > rest
diff - rest <<END
Suggestion 1: 2190 of 2190 agree
  Add up amount.
  Take the year from paid.
  Start each year in April, and name it by its start.
  Leave out records whose kind is "K2".
  New: Leave out records whose status is "canceled".

Changes tried: 76
Combinations tried: all 8
END

"$PROGRAM" rerun records.csv table.csv suggested.json > rerun
grep -qF 'agree: 2190 of 2190' rerun
