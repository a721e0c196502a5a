# Notes

## Open questions
- **What does "fits best" mean?** SPEC.md doesn't say. Here it's the fewest cells that disagree, and
  then the smallest sum of their differences. So a longer recipe that only narrows a difference
  beats a shorter one.
- **What does "simplest" mean?** Here it's the fewest rules. After that, the answers that staff
  listed first win.
- **Is a published total evidence, if it covers a withheld cell?** Here it is, since it was
  published. Figures are only shown as finely as the table shows them, but where the table lets a
  reader estimate a withheld cell by subtraction, so does the report.

## Rules that must always hold
1. One recipe counts the whole table, and rerunning it gives exactly the figures that I was shown.
2. A rounded cell agrees when the exact total would round to it, and at no other time.
3. A withheld cell never sways the result, and never gets a figure.
4. No recipe that was tried fits better than mine, and none that fits as well is simpler.
5. Every cell that still disagrees is listed, and no other.
6. The search tries no more combinations than its limit, and tells me if it left any untried.
7. A value that can't be read is never counted as something else, and my files are never overwritten
   by the recipe.
