# Notes

## Open questions
- **May a suggestion name an amount from a withheld cell?** The list of changes goes by all the
  records, and a column of amounts with up to 20 values gives changes like any other. Say a withheld
  cell has one grant, of 558, and the published total leaves it out. Then one suggestion is `Leave
  out records whose amount is "558"`, and a reader could guess that this is the withheld figure.
  Here it's shown. The alternative is no `leave_out` or `keep_only` for a column of amounts.
- **Should a `sum` take the place of `count_records` or `count_distinct`?** Here it only takes the
  place of another `sum`, and clashes with those two. So if the choices only count, adding up a
  column is never suggested.

## Rules that must always hold
1. One recipe counts the whole table, and rerunning it gives exactly the figures that I was shown.
2. A rounded cell agrees when the exact total would round to it, and at no other time.
3. A withheld cell never sways the result, is never compared or scored, and never gets a figure. The
   only exceptions are that its records count in published totals, can displace others under
   `once_per`, can silence the spelling warning, can have their missing rows and labels named, and
   go into the list of changes that `suggest` tries.
4. No recipe that was tried fits better than mine, and none that fits as well is simpler.
5. Every cell that still disagrees is listed, and no other.
6. The search tries no more combinations than its limit, and tells me if it left any untried.
7. A value that can't be read is never counted as something else, and my files are never overwritten
   by the recipe.
8. Under one recipe, and `once_per` aside, a record that's in a withheld cell, and in no published
   part of it, changes no figure or difference that I'm shown. At most it changes whether a total
   agrees, has its missing row or label named, or alters the list of changes. A name isn't a figure.
9. No record is in two cells, unless one is a total.
10. A suggestion's rules, when rerun, make exactly as many cells agree as it says.
11. No pairing that was tried fits better than the first suggestion.

## Other rules
- The best fit has the fewest cells that disagree, and then the smallest sum of their differences. So
  a longer recipe that only narrows a difference beats a shorter one.
- The simplest recipe has the fewest rules. After that, the answers that staff listed first win.
- A published total is evidence, even if it covers a withheld cell.
- Labels, markers and column names are compared without regard to case or surrounding spaces. The
  ids of `once_per` and `count_distinct` do depend on case.
- Amounts are exact, with up to 18 digits before the point and 6 after. They may have thousands
  commas, a leading $, £, € or ¥, and a minus sign or parentheses before that. A decimal comma isn't
  supported.
- An amount or a date that can't be read stops the run, if any combination that's tried uses its
  column. So does a row of the wrong width. Rows with nothing in them are skipped.
- A blank amount adds nothing, and a blank date is in no year. Neither is `below` or `after`
  anything. A blank id isn't counted as a distinct value, and `once_per` keeps all such records.
- A date with a time counts on the day that's written, whatever its zone. A range of dates, or
  a date with a remark in place of the time, can't be read. Words after a time are taken for its
  zone, but no number may follow it except an offset such as +01:00.
- `once_per` applies after `leave_out` and `keep_only`, and over all the records, even those outside
  the table's years or in a withheld cell. So such a record can displace a later one from a
  published cell. Earliest is by the day that gives a record its year, with blanks last, and then by
  file order. It ignores the time of day, and if the table has no years, it's the first in the file.
- A year such as 2021-22 is the one that starts in 2021, whatever `named_by` says. A table can't mix
  those with single years.
- A total covers the records whose labels each appear somewhere in the table, even if no row has
  that combination of labels.
- `totals_leave_out_withheld` has a total leave out each withheld cell under it, subtotals too, apart
  from any parts of that subtotal that are published.
- Without `rounded_to`, 12 is rounded to ones and 12.0 to tenths. So a table whose trailing zeros
  were dropped by a spreadsheet needs `rounded_to`.
- Exact totals aren't shown, since subtraction would give a withheld cell exactly. The exception is
  a cell that's marked as exactly zero, and isn't.
- A combination whose rules clash, or leave something unsaid, stops the search. It isn't skipped.
  Subtracting the same column twice is a clash. It stops `suggest` too, which only skips a pairing
  that its own change makes clash.
- A marker that's under both `withheld` and `zero` is refused. But the usual markers for a withheld
  cell give way to `zero`, whether `withheld` is left out or has exactly that list, as a saved
  recipe does.
- A table with no published figure is refused. So is one with a blank label, other than a row's
  blank that reads as a total.
- The search saves its recipe even if cells disagree, and replaces any earlier file of that name.
- A rerun on files that differ from the search's says so first, and carries on.
- The report names up to 10 values under each heading that the table has no place for, and any value
  that an `is` in the choices names but no record has. That spelling warning looks at all the
  records, even those in withheld cells, though it sways no figure or score.
- A missing row is named by a record's labels after `relabel` and `others_under`, so it may be one
  such as South / Other. A record whose column or year isn't in the table names no row.
- The search's advice to try `suggest` comes straight after `Combinations tried`, and before any
  spelling warning. `suggest` gives no such warnings itself.
- Suggestions, and a change's pairings, are ranked by fit and then by fewest rules, not counting a
  rule that was replaced. Then they go by the list of changes (columns left to right, values as
  first seen, months from January, start before end), and then by the order of the search's
  combinations.
- A change spells its column and value as the records first do, without surrounding spaces. Whether
  a column holds dates goes by the choices' `dates`.
- `suggest` refuses an `--out` that's one of its inputs, even if it would have had nothing to save.
