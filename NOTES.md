# Notes

## Rules that must always hold
1. Every generated cell has the same exact value as its model entry, when its formula is calculated
   in exact fractions. If binary arithmetic may visibly differ, that's only a warning.
2. A subtotal never includes both a department and that department's own children, and it counts
   each team below it once. This is about the entries that a `sum` or a `rollup` adds up. A formula
   may do as it likes with a chosen subtotal, such as `rollup(x)[Eng]`, even inside a `sum`.
3. Each input has one editable cell, and every formula that depends on it refers to that cell.
4. No two entries share a cell.
5. A promotion never makes or loses a person.
6. A refusal, including that of a model with a mistake in it, writes nothing and prints nothing on
   standard output. No failed run ever damages a file.
7. In the model that `collect` writes, each edited entry has exactly its edited number, and every
   other input entry and every formula is as it was. The order of the returned workbooks never changes
   that model.
8. No edit is lost silently. A plain number that a head changes or adds on Inputs, Results or Workings
   is collected, already in the model, warned of or refused.
9. The order of a `sum`'s list never changes the total.

## Other rules
These are the rules that neither SPEC.md nor README.md gives.

### Models
- Every entry of an input needs a number, and two rows can't have the same heading.
- Names are case-sensitive, and no two departments or grades can share one.
- Nothing stops a headcount from being negative or fractional. That's up to the model's formulas.
- Division by zero is a mistake unless it's in a branch of `if` that isn't taken. A block on Workings
  is calculated for all its entries, so the `if` has to be inside the `sum`, `rollup` or `promote`.
- A circular definition is a mistake even in a branch that isn't taken, since an edit could take it.
- Lines end with LF or CR LF. Any other line break, such as a lone CR, is refused even in a comment.
- `90,000` is refused, since it could be a list. `5000-25` reads as a month, so subtract with spaces.

### Limits
- What Excel can't hold is refused: a number written with over 15 significant digits, a value outside
  a float's range, and a sheet, a formula or a label beyond its limits. Such a written number is
  refused even in a branch that isn't taken.
- A value that needs over about 5,000 digits to stay exact is refused, and so is a formula that's
  nested over about 250 deep, or has about 8,192 names, numbers and symbols. So a `sum` can list
  about 4,000 departments.
- A `sum` over grades, by team and month, lists each grade's cell, so it's refused above 255 grades.
- A workbook over 4 GiB is refused. That's the only limit on a model's total size, and allows about
  153 million entries. Memory may run out before that.

### Workbooks
- An input with dimensions has a cell for each entry, even if one number fills them all.
- A number in a formula stays in the formula. Make it an input if it should be editable.
- Sheets aren't protected. Only inputs are unlocked, so protecting a sheet leaves just them editable.
- Results are shown whole if all of a block's values are, to four places if all are below 1, and
  otherwise to two. The cells keep their full values.
- The binary warning is for a difference of more than both a millionth and one part in a billion.
  It assumes that a spreadsheet rounds a float's shortest decimal, and corrects no noise.

### Saving
- `build` replaces the file that it's given, edits and all, but won't overwrite its own model. The
  same model always gives the same bytes.
- `build` and `collect` save before they print. If only the printing fails, they exit with 3 and the
  new file is in place.

### What `collect` reads
- A number's sixteenth digit rounds it away from zero if it's 5 or more.
- These hold no number: TRUE, FALSE, text that's empty or looks like a number, a formula with no
  saved result, and a number outside a float's range.
- A workbook is damaged if any file in it fails its checksum. One with a password, or in the Zip64
  format that's meant for over 4 GiB, isn't read.
- A SENT with no Inputs sheet is refused with 2 if another sheet has that one's title or an input's,
  or if a formula on Results or Workings reads any third sheet, even a deleted one. Otherwise it was
  built with no inputs, whatever MODEL has now.
- A SENT whose Results or Workings was renamed isn't refused for that. The sheet is known by its
  title, and each copy that lacks it under its built name gets a warning.
- A returned workbook that lacks SENT's Inputs sheet is refused with 2.

### What `collect` reports
- A bad file is reported before a mistake in MODEL, and that in place of any other refusal.
- An entry is no longer an input's if the input's dimensions have changed. That's only refused where
  there's an edit, but an input cell with no number is always refused. So is an input that has no row
  labels and is all empty, even if it was sent as 0.
- Titles and headings are labels too. If a workbook's labels have moved, its inputs aren't read, but
  the other workbooks' refusals are still reported.
- A plain number over a formula gets its warning even if it's the same number. A formula that's
  emptied or replaced by text gets none. Nor do the numbers on an Inputs sheet whose labels have moved.

### What `collect` writes
- A default stays a default, even if later rows leave it one entry. In
  `salary[grade] = 50; Senior: 90`, an edit to Junior becomes a new row.
- In NEW, numbers are written as `show` writes them, so `60_000` may become `65000`. A space goes
  before one that would read as thousands, as in `1, 200`.
- New lines follow the input's last row, with its indent and its line ending. Each edit gets a row of
  its own, and those from one row of the sheet share a line. A whole row of the sheet becomes one
  list, if it has a heading and no row has that yet.
- If an overridden row already has an edit's heading, the edit goes in a list along one dimension,
  which repeats its neighbors' numbers.
