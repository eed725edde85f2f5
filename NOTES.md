# Notes

## Open questions
- **What is "the same exact value" in a spreadsheet?** Spreadsheets calculate in binary, to about 15
  digits. We take it to mean that each cell's formula, calculated in exact fractions, equals its
  model entry.
- **Can a department that has children have people of its own?** We say no. Numbers belong to teams,
  which are the departments with no children. Give a head office a team of its own.

## Rules that must always hold
1. Every generated cell has the same exact value as its model entry.
2. A subtotal never includes both a department and that department's own children, and it counts
   each team below it once.
3. Each input has one editable cell, and every formula that depends on it refers to that cell.
4. No two entries share a cell.
5. A promotion never makes or loses a person.
6. A model with a mistake in it writes no workbook, and a failed run never damages the old one.
