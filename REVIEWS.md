# Reviews

## 2027-01-09, at bb7c6b5
One bug, which only affects Turkish and Azerbaijani text.

### What I tried
- 2,000 generated searches against a model of my own, with every unit and kind of rounding, exact
  halves, fiscal years, `once_per`, `others_under` and awkward quoting. The differences, the exit
  code, the rerun and one cell's list matched each time. 8,000 damaged copies gave no panic.
- Files that were cut short, in other encodings, or had stray quotes, odd dates or malformed JSON.
  Cell names with slashes, dashes, line breaks and other alphabets.
- `--out` through symbolic and hard links, onto redirected input and to a full disk, and a cell's
  list piped back in. No input was overwritten.
- A million records, 234,000 cells, six row headings with every total, 300 columns, 70 questions and
  a list of 200,000 ids. No run took over 10 seconds.

### Bug: labels that differ only in case don't match if they have a Turkish i
    records.csv       table.csv         recipe.json
    program,amount    Program,Amount    {"table": {"rows": ["Program"]},
    EĞİTİM,558        Eğitim,558         "always": [{"sum": "amount"},
    Music,4           Other,4             {"others_under": {"heading": "Program", "label": "Other"}}]}

**The right answer:** `rerun` finds that both cells agree, and exits with 0. EĞİTİM is Eğitim in
capitals, and NOTES.md says that labels are compared without regard to case. ÉDUCATION and Éducation
do match.

**What it did:** it gave 0 for Eğitim and 562 for Other, and exited with 1. Nothing says that a label
went unmatched. If Eğitim's figure is `x`, the difference for Other is +558, which is the withheld
figure, and `--cell Other` lists that grant. And `--cell EĞİTİM` says "no cell has that name", though
the ticket says that case doesn't matter.

### For the owner to decide
These follow the rules as they're written, but could hurt someone. The first four give away a
withheld figure.
1. **`others_under` hides a misspelled label.** With `Youth and Family,x` and `Other,0` in the table,
   a record `Youth & Family,558` shows as Other's difference, +558. The line that names unlisted
   labels is left out under this rule, so nothing warns of it. A `Total` line at the foot of the
   records, or a second header under `count_records`, goes into Other just as silently.
2. **A wrong recipe moves a withheld grant into view.** With Youth / 2021 withheld and Youth / 2022
   at 0, a grant of 558 that was awarded in 2021 and paid in 2022 shows as +558 by payment date. So
   a report or a list may not be safe to publish just because it marks the withheld cells.
3. **A suggestion can name a withheld amount or person.** Take a table with `Arts,100`, `Sport,200`,
   `Youth,x` and `Total,300`, and one grant for each, whose columns `awarded` and `paid` are equal.
   Summing `paid`, it suggests `Leave out records whose awarded is "558"`. With a column of names, it
   suggests `Leave out records whose name is "Jo Bloggs"`.
4. **A footnote mark is read as a negative figure.** `Youth,(1)` is taken for -1, so the report gives
   Youth's 558, unless `(1)` is listed under `withheld`.
5. **A note under the table is a withheld row.** After the line `Source: grants office,` at its foot,
   `--cell Total` is refused as giving away a withheld cell, though the table has none.
6. **A cell's list isn't safe to open in a spreadsheet or a terminal.** `=1+1` and escape codes come
   out as they are, and the lists are meant for readers.
7. **`once_per` ignores the time of day.** Of one id's records at 16:00 and then 09:00 on one day, it
   keeps the first, while the report says "the earliest". A record in a withheld cell can also
   displace a published one, which then disagrees with no hint of why.
8. **One `withheld` in the records' amounts stops the run,** even if that record is in a withheld
   cell.
9. **Two messages mislead.** For years like 2021-22, the recipe can print "name it by its end" while
   the start is used, and 2020-21 is reported as the unlisted year "2020". Giving the choices in
   place of the recipe says only "line 4: line 4: the name at column 3 isn't allowed here".

## 2027-01-09, second review, at f7cd5db
No new bug. The one with Turkish capitals is still there, since no code has changed.

### What I tried
- 1,500 generated cases of `search` and `suggest` under short limits, against a model of my own. They
  had nested rows with gaps, withheld subtotals, `whole_table`, every rule, and names in mixed case.
  The recipe, the other answers, the number of changes, the suggestions' scores, the saved suggestion
  and the exit code matched each time. 424 of them had a suggestion.
- Rules with odd JSON values, the largest amounts, invisible characters, bad arguments, and a full or
  closed standard output. 40 searches saved to one file at once, among runs that were set to be
  killed, and the recipe was whole.
- A 4.5 GB file of records, a 50 MB value, 4,000 columns, a million combinations, a question with
  1,000 answers, and eight row headings with every total. All took under 15 seconds, but for item 9.

### For the owner to decide
These are new. They follow the rules as they're written, but could hurt someone. The first three
report full agreement that the records don't bear out.
1. **A missing figure passes as withheld.** A table that's cut off after `Sport,`, or that leaves a
   cell blank for zero, gives "1 of 1" and exit code 0, though Sport's records have 558. The report
   does count the cell as withheld.
2. **A dropped zero makes the test ten times looser.** In millions, with `Arts,12` beside `Sport,3.1`,
   records of 12,400,000 agree with Arts. Nothing says that the figures differ in precision.
3. **Currencies are added together.** Records of `$50` and `¥50` agree with a table's `£100`.
4. **Lists narrow down a withheld figure.** In thousands, `Arts,1`, `Sport,2`, `Youth,x` and `Total,4`
   allow Youth up to 2,499. `--cell` gives Arts as 1,499 and Sport as 2,499, which leaves it 501 at
   most. The report holds back exact totals for this very reason.
5. **Leaving out one id can leave out another.** With the ids `a0Bx` and `a0BX`, `once_per` sees two
   grants, but `leave_out` of `a0BX` drops both, with no warning.
6. **An invisible character hides a value.** A status of `canceled` followed by U+200B is counted
   despite `leave_out`, with no warning if another record is plain `canceled`. A label with one is
   reported as "In the records but not the table: Arts", which looks just like the table's Arts.
7. **Some exports are misread without a warning.** `1.250`, with a point for thousands, is 1.25. And
   `2022-03-31T23:00:00Z`, which is how an export in UTC writes 1 April in London, goes in the fiscal
   year before. No rule can mend either.
8. **`suggest` can offer "Add up amount. New: Subtract amount."** With 25 programs, of which the table
   has 24 at 0 though each has a grant, that's Suggestion 1, at "24 of 25 agree".
9. **Two kinds of search are costly.** Leaving out 10,000 ids under `always` took 2.9 GB for 4,096
   combinations, against 19 MB without them. README.md warns of that, but the program doesn't. And
   with eight row headings whose totals come first, `totals_leave_out_withheld` took a search of 256
   combinations from 1.5 to 49 seconds.
10. **Small things.** `--cell Arts --cell Sport` lists only Sport, and exits with 0. The date
    `2022/03/31` is refused because `"dates" gives no order`, though no order would read it. NOTES.md
    says a little too much in two places: the spelling warning skips an answer that `--limit` left
    untried, and the message for a list that meets a full disk doesn't give the cell's name.
