# Reviews

## 2027-01-08, at 53cb7e1
There are two bugs, both in `collect`. No spreadsheet program was at hand, so I edited the workbooks'
XML as one would. Both cases start from `build examples/plan.hc -o sent.xlsx`, and then run:

    collect examples/plan.hc ret.xlsx --sent sent.xlsx -o new.hc

### Bug 1: an inserted row zeroes the last input, and loses its edits
**Input.** In a copy of sent.xlsx, insert a row above row 41 of Inputs, which moves the salaries to
C42:E42. Change Senior's, now in D42, to 115000, and save that as ret.xlsx.

**Right answer.** Refuse with 1 and write nothing, as it does for a row inserted above any of rows 1
to 40. README.md says that inserted rows are refused, and rule 8 that no edit is lost silently. No
label has moved, but nobody emptied a cell either: the copy's formulas still read all three salaries.

**What it did.** It exits with 0 and gives no warning. The 115000 is lost, and new.hc's budget is 0.

    salary[Junior]: 72000 -> 0 (ret.xlsx)
    salary[Senior]: 110000 -> 0 (ret.xlsx)
    salary[Lead]: 155000 -> 0 (ret.xlsx)
    3 edits

The same happens if the last input is a single number, or varies only by month. If it's
`input hires[month] = 0`, a 3 that's typed into the moved row gives just `0 edits`.

### Bug 2: one changed cell in SENT hides the edits to a whole column or row
**Input.** In ret.xlsx, change Inputs!N14, which is `hires[Apps, Junior, 2027-12]`, from 1 to 5. In
sent.xlsx, type `tbd` in Inputs!N13, which is another team's cell.

**Right answer.** Refuse with 2, as it does for `tbd` in M13. NOTES.md says that SENT is refused if a
block has a cell with no number, and rule 8 that no edit is lost silently.

**What it did.** It prints `0 edits`, gives no warning, and exits with 0. It also loses the edit if:
- SENT's N13 is emptied, or holds `=0`. With either of those in M13, it lists `1 -> 5`.
- SENT has `tbd` in E41, and ret.xlsx has 160000 there.
- The model is `departments A, B, C` and `input x[department] = 1, 2, 3`, SENT has `tbd` in C7, which
  is its last row, and ret.xlsx has 9 there.

### For the owner to decide
Each of these is documented or could be deliberate, but could hurt a user. I saw them all.
- **A copy from an earlier round undoes the planner's changes.** Raise a salary to 75000, build SENT
  again, and collect an untouched copy of the old workbook. It accepts `75000 -> 72000` as an edit.
  Should a copy of another build be refused?
- **An added team or month is ignored as a note.** `Data`, 4, 2 in B10:D10, just below `opening`,
  gives `0 edits` and no warning. So do `2028-01` in O12 and 4 in O14. Should it warn?
- **Some changes to Results get no warning:** `=12` typed over a formula, a number typed over one
  after renaming the sheet, or a number in a block's last row after inserting a row above the block.
- **`collect` gives no binary warning.** With `y = rounddown(100 * r)`, an edit of r from 30% to 29%
  passes quietly. Only a later `check` or `build` says that a spreadsheet may show 28.
- **A decimal comma can read as a list.** With two grades, `input y[grade] = 2,5%` is 200% and 5%.
- **A listed `sum` is refused for a team that it doesn't list.** `sum(1 / (x - 4), Eng)` divides by
  zero if x is 4 for Sales.
- **NOTES.md's two open questions.** With a rolled-up average, `sum(average, Eng, Apps)` drops Apps
  without a word. A sum of 32 scattered teams and `grade` is refused, and the message doesn't mention
  the way around that.
- **Plans that don't round are much slower.** test/large.sh's plan builds in 4 s, in 15 s without its
  two `round`s, and in 95 s if attrition is then 0.833333333333333%, as `=10%/12` would be collected.

### What else I tried, and found nothing wrong with
- 3,200 listed sums on 400 random organizations, by team and rolled up, with repeats and overlaps,
  against totals that were worked out separately.
- 1,500 random inputs and edits through `collect -o` and a new build, with overriding rows, comments,
  CR LF, a byte-order mark and no last line break. 13 were refused for a heading, as documented.
- 1,200 workbooks that were cut short or had a bit flipped. Each was refused with 2 or read correctly.
- Saved numbers at a float's limits, odd names, a department named `"grade"`, and formulas near the
  limits on length and depth.
- A clash among 40 workbooks, the same one twice, collecting again into the new model, a model from a
  pipe, and an output that's a symbolic or hard link to the model.

## 2027-01-08, a second review, at 2d244d1
There are three more bugs, all in `collect`. In each, the planner tidies the workbook before sending
it, and leaves its numbers alone. README.md advises keeping SENT as it was built, but these changes
lose edits with exit 0 and no warning. I edited the XML too, for want of a spreadsheet program. The
commands are those above, and ret.xlsx is a copy of the tidied sent.xlsx.

### Bug 3: a blank column or row in SENT hides the edits beyond it
**Input.** In sent.xlsx, insert a blank column on Inputs before I, between June and July. In ret.xlsx,
change D14 to 3, O14 to 5 and J35 to 10%.

**Right answer.** Refuse with 2. NOTES.md says that SENT is refused if its blocks have moved, and
rule 8 that no edit is lost silently.

**What it did.** It lists only February's `1 -> 3`, and `1 edit`. December's hires and July's
promotion rate are lost. It also loses edits if:
- SENT's heading I12 is retyped as a date, with no column inserted, and ret.xlsx has 5 in N14.
- The model is `departments A, B, C` and `input x[department] = 1, 2, 3`, SENT has a blank row between
  A and B, and ret.xlsx has 9 for C. It prints `0 edits`.

### Bug 4: renaming SENT's Inputs sheet loses every edit
**Input.** In sent.xlsx, rename the sheet Inputs to `Inputs 2027`. In ret.xlsx, change N14 to 5 and
D41 to 115000.

**Right answer.** Refuse with 2. NOTES.md and TICKET.md both say so of a returned workbook with no
Inputs sheet.

**What it did.** It prints `0 edits`, and new.hc is the same as the model. It also prints `0 edits` if
only SENT's sheet is renamed, or if the new name is `inputs`.

### Bug 5: rewording the last input's title or heading in SENT hides its edits
**Input.** In sent.xlsx, change Inputs!A39 from `salary (line 14)` to `Annual salary`, or to
`salary (line 14) - ask HR`. In ret.xlsx, change N14 to 5 and D41 to 115000.

**Right answer.** Refuse with 2, as it does if the title in A29 is reworded. Rule 8 says that no edit
is lost silently.

**What it did.** It lists only the hire, and `1 edit`. The salary is lost. With bug 3's small model,
changing the heading `department` in B4 to `Team` loses the 9 for C, and it prints `0 edits`.

### More on bug 1
Deleting row 41 of a returned workbook also collects all three salaries as 0.

### For the owner to decide
- **A withdrawn edit stays.** Collect `1 -> 3` for Apps in February. The head then puts February back
  to 1, and makes March 3. Collecting that into the new model, with the same SENT, lists only March,
  so both months have 3. Collecting into the original model avoids it. Should README.md say so?
- **A number that's typed into SENT is never collected.** With 115000 in D41 of SENT and of its copy,
  it prints `0 edits`, and the model keeps 110000. Should it refuse a SENT that has changed since
  `build`? That question covers bugs 2 to 5 too.
- **A whole-number format outlives an edit.** With `input hires = 0`, the cell for `fte = hires * 40%`
  has a format with no places. So if a head types 1, a spreadsheet would show 0.4 as 0.
- **A modest plan reaches the limit on digits.** Take 50 teams of 10 to 59 people, 60 months, and
  `headcount = start * 98.5% + 1`. Then `sum(headcount / start, department)` is refused.
- **The binary warning's advice fails for large amounts.** `rounddown(round(pay * r, 9))`, for
  100_000_000 and 29%, is still told to try `round(..., 9)`.
- **An attachment can take a lot of memory.** A returned workbook of 1 MB, with a file of zeros in it,
  takes 1 GB to collect.

### What else I tried, and found nothing wrong with
- 30,000 random models, a third of them garbled. None panicked or failed the cells' check. For each of
  the 11,390 that compiled, `show` ran, and `trace` gave the same for one cell as for its printed name.
- How the times of all five commands grow, on ten shapes of model, up to 160,000 teams or 40,000
  inputs. Also `show`, `trace` and a running allocation of rent on the large plan.
- Two builds to one file at once, a kill while saving, and a limit on file size. None damaged the file.
- Outputs that lead to the model through a linked folder or `..`, devices, and names that aren't UTF-8.
- Members named like titles, headings, months or Excel's escapes, through `collect -o` and a new build.
- Workbooks at three levels of compression, with empty files, folders and another workbook inside.
- Signs, precedence and odd numerals in formulas, negative numbers in `show`, and bad cells for `trace`.
