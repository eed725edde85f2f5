# Notes

## Open questions
- **What is "the same exact value" in a spreadsheet?** Spreadsheets calculate in binary, to about 15
  digits. We take it to mean that each cell's formula, calculated in exact fractions, equals its
  model entry. If binary arithmetic may visibly differ, we warn and still write the workbook. Should
  that be refused? Ordinary plans can get the warning, as `round(31 * 1.5%, 2)` does, and a real
  spreadsheet may well correct that noise. No workbook has been tried in one.
- **How large a model should be accepted?** We refuse only what the file can't hold, which is over
  about 153 million entries. Each takes about 450 bytes of memory, so a smaller model can still run
  out of it. A lower limit would catch more mistyped years, and might refuse a real plan.
- **Can a department that has children have people of its own?** We say no. Numbers belong to teams,
  which are the departments with no children. Give a head office a team of its own.
- **Should edits to a workbook come back to the model?** They don't, and `build` replaces the file
  that it's given, along with any edits in it.

## Rules that must always hold
1. Every generated cell has the same exact value as its model entry.
2. A subtotal never includes both a department and that department's own children, and it counts
   each team below it once. This is about the entries that a `sum` or a `rollup` adds up. A formula
   may do as it likes with a chosen subtotal, such as `rollup(x)[Eng]`, even inside a `sum`.
3. Each input has one editable cell, and every formula that depends on it refers to that cell.
4. No two entries share a cell.
5. A promotion never makes or loses a person.
6. A model with a mistake in it writes no workbook, and a failed run never damages the old one.

## Other rules
- An input with dimensions has a cell for each entry, even if one number fills them all. Every entry
  needs a number, and two rows can't have the same heading.
- A number in a formula stays in the formula. Make it an input if it should be editable.
- Sheets aren't protected. Only inputs are unlocked, so protecting a sheet leaves just them editable.
- Names are case-sensitive, and no two departments or grades can share one.
- Nothing stops a headcount from being negative or fractional. That's up to the model's formulas.
- Division by zero is a mistake unless it's in a branch of `if` that isn't taken. A block on Workings
  is calculated for all its entries, so the `if` has to be inside the `sum`, `rollup` or `promote`.
- A circular definition is a mistake even in a branch that isn't taken, since an edit could take it.
- Lines end with LF or CR LF. Any other line break, such as a lone CR, is refused even in a comment.
- `90,000` is refused, since it could be a list. `5000-25` reads as a month, so subtract with spaces.
- What Excel can't hold is refused: a number written with over 15 significant digits, a value outside
  a float's range, and a sheet, a formula or a label beyond its limits. So is a file over 4 GiB.
- A written number that's outside a float's range is refused even in a branch that isn't taken.
- A value that needs over about 5,000 digits to stay exact is refused, and so is a formula that's
  nested over about 250 deep.
- The binary warning is for a difference of more than both a millionth and one part in a billion.
  It assumes that a spreadsheet rounds a float's shortest decimal, and corrects no noise.
- Results are shown whole if all of a block's values are, to four places if all are below 1, and
  otherwise to two. The cells keep their full values.
- `build` saves before it prints its summary. If only the printing fails, it exits with 3 and the
  new workbook is in place.
- A `sum` over grades, by team and month, lists each grade's cell, so it's refused above 255 grades.
- `build` won't overwrite its own model, and the same model always gives the same bytes.
