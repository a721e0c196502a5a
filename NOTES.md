# Notes

## Open questions
There are none.

## Rules that must always hold
1. One recipe counts the whole table. Rerunning a search's recipe gives exactly the figures that I
   was shown, and rerunning a suggestion's makes exactly as many cells agree as it says.
2. A rounded cell agrees when the exact total would round to it, and at no other time.
3. A withheld cell is never compared or scored, and never gets a figure. A withheld record is one
   that's in a withheld cell, and in no published part of it. Under one recipe, it changes no figure
   or difference that I'm shown, unless it displaces another record under `once_per`. Apart from
   that, all it can do is:
   - count in a published total, and so sway whether that agrees, and which recipe fits best
   - silence the spelling warning
   - have its label or its missing row named, since a name isn't a figure
   - alter the list of changes that `suggest` tries, and which pairings it skips.
4. No recipe that was tried fits better than mine, and none that fits as well is simpler. No pairing
   that was tried, and not skipped, fits better than the first suggestion.
5. Every cell that still disagrees is listed, and no other.
6. The search tries no more combinations than its limit, and tells me if it left any untried.
7. A value that can't be read is never counted as something else.
8. My files are never overwritten by the recipe.
9. No record is in two cells, unless one is a total.
10. A cell's list has just the records that the recipe counts in it, each once, so I can work out
    its figure from them.
11. When `others_under` counts a label that the table doesn't list, the report names it, or says how
    many more there are.
12. No suggestion's new rule names a value that's secret, whether it's shown or saved.

## Other rules
These are the ones that neither SPEC.md nor README.md gives.

### Reading the records
- Amounts are exact, with up to 18 digits before the point and 6 after. They may have thousands
  commas, a leading $, £, € or ¥, and a minus sign or parentheses before that.
- A range of dates, or a date with a remark in place of the time, can't be read. Words after a time
  are taken for its zone, but no number may follow it except an offset such as +01:00.
- An amount or a date that can't be read stops the run, if any combination that's tried uses its
  column. So does a row of the wrong width. Rows with nothing in them are skipped.
- Where i, I, İ and ı are one letter, a separate dot above an i is ignored too.

### Reading the table
- A table is refused if it has no published figure, if it mixes years like 2021-22 with single
  years, or if it has a blank label, other than a row's blank that reads as a total.
- The usual markers for a withheld cell give way to `zero`, whether `withheld` is left out or has
  exactly that list, as a saved recipe does.

### Counting
- A blank amount adds nothing, and a blank date is in no year. Neither is `below` or `after`
  anything. A blank id isn't counted as a distinct value, and `once_per` keeps all such records.
- `once_per` applies after `leave_out` and `keep_only`, and over all the records, even those outside
  the table's years or in a withheld cell. So such a record can displace a later one from a
  published cell. A blank date comes last, and if the table has no years, the first in the file is
  the earliest.
- A total covers the records whose labels each appear somewhere in the table, even if no row has
  that combination of labels.
- `totals_leave_out_withheld` has a total leave out each withheld cell under it, subtotals too, apart
  from any parts of that subtotal that are published.

### Searching and reporting
- A combination whose rules clash, or leave something unsaid, stops the search. It isn't skipped.
  Subtracting the same column twice is a clash.
- The search saves its recipe even if cells disagree, and replaces any earlier file of that name.
- A report shows no exact totals, since subtraction would give a withheld cell exactly. The
  exception is a cell that's marked as exactly zero, and isn't.
- For the warning about decimals, totals are figures too, and every digit after the point counts, so
  `12.` has none.
- A missing row is named by a record's labels after `relabel` and `others_under`, so it may be one
  such as South / Other. A record whose column or year isn't in the table names no row.
- The spelling warning names any value that an `is` in a tried combination names but no record has.
  It looks at all the records, even those in withheld cells.
- The search's advice to try `suggest` comes straight after `Combinations tried`, and before any
  spelling warning. `suggest` gives no such warnings itself.

### Suggesting
- Suggestions, and a change's pairings, are ranked by fit and then by fewest rules, not counting a
  rule that was replaced. Then they go by the list of changes (columns left to right, values as
  first seen, months from January, start before end), and then by the order of the search's
  combinations.
- A change spells its column and value as the records first do, without surrounding spaces. Whether
  a column holds dates goes by the choices' `dates`.
- A suggested `sum` takes the place of another `sum` only. So choices that only count never get one.
- A column of numbers that no tried combination adds up or subtracts has its `leave_out` and
  `keep_only` changes, since it's often a code. That goes even if a suggested `sum` would add it up.
- For secret values, a withheld total holds all the records that it would count if it were
  published, and those of the withheld cells under it. A cell that shares its name with another
  can't be listed, so its records don't make a value public.
- The table's own labels, which are never secret in any column, take in those of its totals and of
  `whole_table`. A year goes by how the table writes it, so FY2022 doesn't make 2022 public.
- `suggest` refuses an `--out` that's one of its inputs, even if it would have had nothing to save.

### Listing a cell
- `--cell` goes by the whole name, so the spaces around each `/` matter, and a year is written as
  the table has it. A line break in a label can be given as it is, or as the list of differences has
  it.
- Whatever stops `--cell` from making its list, the message begins with the name that was asked for,
  and there's no notice that the files differ from the search's.
- A cell's list drops the file's byte-order mark. A value is quoted if it has a comma, a quote or a
  line break, if it begins with a byte-order mark, or if it's `\.` alone on its line.
