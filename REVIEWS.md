# Reviews

## 2027-01-08, at 53cb7e1
There are two bugs, both in `collect`. No spreadsheet program was at hand, so I edited the workbooks'
XML as one would. Both cases start from `build examples/plan.hc -o sent.xlsx`, and then run:

    collect examples/plan.hc ret.xlsx --sent sent.xlsx -o new.hc

### Bug 1: an inserted row zeroes the last input, and loses its edits
**Input.** In a copy of sent.xlsx, insert a row above row 41 of Inputs, which moves the salaries to
C42:E42. Change Senior's, now in D42, to 115000, and save that as ret.xlsx.

**Right answer.** Refuse with 1 and write nothing, as it does for a row inserted above any of rows 1
to 40. README.md says that inserted rows are refused, and rule 8 that no edit is lost silently. No
label has moved, but nobody emptied a cell either: the copy's formulas still read all three salaries.

**What it did.** It exits with 0 and gives no warning. The 115000 is lost, and new.hc's budget is 0.

    salary[Junior]: 72000 -> 0 (ret.xlsx)
    salary[Senior]: 110000 -> 0 (ret.xlsx)
    salary[Lead]: 155000 -> 0 (ret.xlsx)
    3 edits

The same happens if the last input is a single number, or varies only by month. If it's
`input hires[month] = 0`, a 3 that's typed into the moved row gives just `0 edits`.

### Bug 2: one changed cell in SENT hides the edits to a whole column or row
**Input.** In ret.xlsx, change Inputs!N14, which is `hires[Apps, Junior, 2027-12]`, from 1 to 5. In
sent.xlsx, type `tbd` in Inputs!N13, which is another team's cell.

**Right answer.** Refuse with 2, as it does for `tbd` in M13. NOTES.md says that SENT is refused if a
block has a cell with no number, and rule 8 that no edit is lost silently.

**What it did.** It prints `0 edits`, gives no warning, and exits with 0. It also loses the edit if:
- SENT's N13 is emptied, or holds `=0`. With either of those in M13, it lists `1 -> 5`.
- SENT has `tbd` in E41, and ret.xlsx has 160000 there.
- The model is `departments A, B, C` and `input x[department] = 1, 2, 3`, SENT has `tbd` in C7, which
  is its last row, and ret.xlsx has 9 there.

### For the owner to decide
Each of these is documented or could be deliberate, but could hurt a user. I saw them all.
- **A copy from an earlier round undoes the planner's changes.** Raise a salary to 75000, build SENT
  again, and collect an untouched copy of the old workbook. It accepts `75000 -> 72000` as an edit.
  Should a copy of another build be refused?
- **An added team or month is ignored as a note.** `Data`, 4, 2 in B10:D10, just below `opening`,
  gives `0 edits` and no warning. So do `2028-01` in O12 and 4 in O14. Should it warn?
- **Some changes to Results get no warning:** `=12` typed over a formula, a number typed over one
  after renaming the sheet, or a number in a block's last row after inserting a row above the block.
- **`collect` gives no binary warning.** With `y = rounddown(100 * r)`, an edit of r from 30% to 29%
  passes quietly. Only a later `check` or `build` says that a spreadsheet may show 28.
- **A decimal comma can read as a list.** With two grades, `input y[grade] = 2,5%` is 200% and 5%.
- **A listed `sum` is refused for a team that it doesn't list.** `sum(1 / (x - 4), Eng)` divides by
  zero if x is 4 for Sales.
- **NOTES.md's two open questions.** With a rolled-up average, `sum(average, Eng, Apps)` drops Apps
  without a word. A sum of 32 scattered teams and `grade` is refused, and the message doesn't mention
  the way around that.
- **Plans that don't round are much slower.** test/large.sh's plan builds in 4 s, in 15 s without its
  two `round`s, and in 95 s if attrition is then 0.833333333333333%, as `=10%/12` would be collected.

### What else I tried, and found nothing wrong with
- 3,200 listed sums on 400 random organizations, by team and rolled up, with repeats and overlaps,
  against totals that were worked out separately.
- 1,500 random inputs and edits through `collect -o` and a new build, with overriding rows, comments,
  CR LF, a byte-order mark and no last line break. 13 were refused for a heading, as documented.
- 1,200 workbooks that were cut short or had a bit flipped. Each was refused with 2 or read correctly.
- Saved numbers at a float's limits, odd names, a department named `"grade"`, and formulas near the
  limits on length and depth.
- A clash among 40 workbooks, the same one twice, collecting again into the new model, a model from a
  pipe, and an output that's a symbolic or hard link to the model.
