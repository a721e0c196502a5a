#!/bin/sh
# Runs many records with Turkish capitals, and a few withheld ones, through suggest and others_under.
# Set RECORDS for a larger run.
set -eu
count="${RECORDS:-200000}"

awk -v count="$count" 'BEGIN {
  print "id,program,name,amount"
  for (id = 1; id <= count; id++) printf "İ%d,EĞİTİM,Al Ray,1\n", id
  for (at = 0; at < 19; at++) printf "Y%d,Youth,Secret %d,%d\n", at, at, at ? 0 : 558
}' > records.csv

# The total omits Youth, so leaving out its one large grant by name would fit.
printf 'Program,Amount\nEğitim,%d\nYouth,x\nTotal,%d\n' "$count" "$count" > table.csv
echo '{"table": {"rows": ["Program"]}, "always": [{"sum": "amount"}], "choices": {}}' > choices.json
"$PROGRAM" suggest records.csv table.csv choices.json > suggested
grep 'New:' suggested > changes
diff - changes <<END
  New: Leave out records whose program is "Youth".
  New: Keep only records whose name is "Al Ray".
END

# Here each record has a label of its own, which the table doesn't list.
printf 'Id,Grants\nOther,%d\n' $((count + 19)) > table.csv
echo '{"table": {"rows": ["Id"]},
  "always": ["count_records", {"others_under": {"heading": "Id", "label": "Other"}}]}' > recipe.json
"$PROGRAM" rerun records.csv table.csv recipe.json > rerun
grep -q "^Counted as \"Other\", under Id: Y0, Y1, .*, and $((count + 19 - 100)) more\$" rerun
