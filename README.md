# headcount

Planners want to review a headcount plan in twenty lines, while department heads want a spreadsheet
that they can edit. This command gives them both. It compiles a model, written as formulas over
departments, grades and months, into an .xlsx workbook of ordinary cells. When the heads send their
copies back, it collects their edits into the model.

This is a whole model:

```
departments Company(Engineering(Platform, Apps), Sales)
grades Junior, Senior
months 2027-01 .. 2027-12

input opening[department, grade] = Platform: 14, 9; Apps: 22, 11; Sales: 12, 5
input hires[department, grade, month] = 0; Apps, Junior: 1; Sales, Senior, 2027-03: 2
input promotion_rate = 4%
input salary[grade] = 72_000, 110_000

start = previous(headcount, opening)
headcount = start + hires + promote(round(start * promotion_rate))
budget = rollup(sum(headcount * salary / 12, grade))
```

## From a model to a workbook and back
Run `stet build` in this folder to make the program, tmp/main. The commands below use
examples/plan.hc, which is a larger version of the model above.

First, build the workbook. Send copies of it to the department heads, and keep the original.

```console
$ tmp/main build examples/plan.hc -o tmp/sent.xlsx
tmp/sent.xlsx: 235 inputs and 1,085 formulas match the model exactly
```

Each variable is a labeled block, titled with its formula and its line in the model. The **Inputs**
sheet has the yellow cells to edit, and **Results** has the named formulas. **Workings** has the
parts of formulas that need cells of their own, such as what a `sum` adds up.

Suppose that the head of Apps wants three junior hires in February. They would type 3 in Inputs!D14,
and send their copy back. To make such a copy without a spreadsheet, build it from a changed model.

```console
$ sed 's/Apps, Junior: 1/&; Apps, Junior, 2027-02: 3/' examples/plan.hc > tmp/apps.hc
$ tmp/main build tmp/apps.hc -o tmp/apps.xlsx
tmp/apps.xlsx: 235 inputs and 1,085 formulas match the model exactly
```

Now collect the copy. This lists the edit, and writes a new model that has one more row.

```console
$ tmp/main collect examples/plan.hc tmp/apps.xlsx --sent tmp/sent.xlsx -o tmp/new.hc
hires[Apps, Junior, 2027-02]: 1 -> 3 (tmp/apps.xlsx)
1 edit
$ grep 2027-02 tmp/new.hc
  Apps, Junior, 2027-02: 3
```

## Looking inside a model
`trace` says where a number comes from. Give it an entry, or a cell such as `'Results!F47'`.

```console
$ tmp/main trace tmp/new.hc 'cost[Apps, Junior, 2027-02]'
cost[Apps, Junior, 2027-02] is 144000
model: cost = headcount * salary / 12 (line 20)
cell:  Results!D60 =D42*Inputs!$C$41/12
reads:
  Results!D42  headcount[Apps, Junior, 2027-02]  24
  Inputs!C41   salary[Junior]                    72000
read by:
  Workings!C32  (sum(cost, grade, month))[Apps]  3487750
```

An entry on Workings is named by its formula in parentheses, as in `'(sum(people, month))[Sales]'`.

`check` lists each variable's dimensions and cells, as in `tmp/main check examples/plan.hc`. `show`
prints the blocks that you name, or all of them, as in `tmp/main show examples/plan.hc people budget`.
With `--formulas`, it prints their formulas in place of their values.

Every command exits with 1 for a mistake in the model or a refused edit, 2 for a bad command line or
a file that can't be read, 3 if the output can't be written, and 4 if the cells or a new model fail
their check, which would be a bug.

## The language
A statement starts at the left margin and goes on over indented lines. Statements come in any order,
and `#` starts a comment. Put a department or a grade in quotes if it isn't one word.

Numbers belong to **teams**, the departments with no children. Grades are listed from lowest to
highest. A model only declares the dimensions that it uses.

An **input** lists its dimensions, and then gives rows, on their own lines or separated by `;`. A row
names some members, and gives one number for everything that it leaves open, or a list along the one
dimension that it leaves open. The first row needn't name any. Later rows override earlier ones.

A **formula** has the dimensions of its parts, so it doesn't list any.

| Write | For |
|-|-|
| `+ - * /`, `min(a, b, …)`, `max(a, b, …)` | arithmetic, and the least or the greatest of some values |
| `round(x)`, `roundup(x, 2)`, `rounddown(x)` | rounding as in a spreadsheet, to 0 places or those given |
| `if(a < b, x, y)` | a choice, by `<`, `<=`, `=`, `<>`, `>=` or `>` |
| `previous(x, first)` | x in the month before, or `first` in the first month |
| `below(x, edge)`, `above(x, edge)` | x in the next grade down or up, or `edge` if there's none |
| `promote(x)` | each grade's net change when x people move up one. Nobody leaves the top grade |
| `sum(x, grade, month)` | a total over the listed dimensions |
| `sum(x, Eng, West)`, `sum(x, Eng, grade)` | a total for the listed departments together, and over any listed dimensions |
| `rollup(x)` | x for every department, with a subtotal for each that has children |
| `x[Senior, 2027-03]`, `rollup(x)[Sales]` | x at the chosen members |

A `sum` may list departments from any level, in any order, but not along with `department`. Each
stands for its teams, or for its own entry if x is rolled up. One that's repeated, or is below another
in the list, adds nothing more, so `sum(x, Eng, Apps)` is `sum(x, Eng)`. A department that's named
`department`, `grade` or `month` goes in quotes there.

A spreadsheet's SUM takes at most 255 ranges, so a `sum` that needs more is refused. Listing 32
scattered teams and `grade` does, with 8 grades by month. To get round that, add up in two steps:
`sum(sum(x, grade), A, B)` is the same total as `sum(x, A, B, grade)`, in fewer ranges.

A rolled-up value can't be added up over `department`, rolled up again, or mixed with a value by
team. For an average at each level, divide one rollup by another.

**That protection stops at a chosen subtotal.** `rollup(x)[Eng]` no longer varies by department, so a
formula can use it anywhere, as shares and allocations need to. Nothing warns you if that counts a
team twice. With `departments Co(Eng(Plat, Apps), Sales)` and `input x[department] = 1, 2, 4`:

| Formula | Gives | Because |
|-|-|-|
| `sum(x, department)` | 7 | each team counts once |
| `rollup(x)[Eng] + x[Apps]` | 5 | Apps counts twice |
| `sum(x + rollup(x)[Eng], department)` | 16 | Eng's 3 is added to each of the three teams |

## Collecting edits
`collect MODEL RETURNED... --sent SENT` compares each returned copy with SENT, the workbook that you
sent out. It lists each input cell whose number differs, with the copies that changed it.

A cell belongs to the entry that its labels name, so you can go on changing MODEL meanwhile. Your
changes stay, and an edit that MODEL already has is skipped. Numbers are rounded to 15 significant
digits, a formula counts as its saved result, and an emptied cell as 0. Added sheets and text in
spare cells are ignored.

A plain number on a copy's Inputs, Results or Workings that isn't in an input cell, such as one for an
added team or over a formula, isn't collected. Each gets a warning on standard error, and so does a
copy that lacks SENT's Results or Workings.

`-o NEW` also writes MODEL's text with the edits in it. A number that stands for one entry is changed
where it stands, and other edits become rows at the end of their input. All other text stays as it
is. NEW can't be one of the files that are read.

It refuses, and writes nothing, in these cases. It reports all of the first five together.
- An entry has two different new numbers, from two workbooks or from a workbook and MODEL.
- An edit is to an entry that's no longer an input's in MODEL.
- An input cell holds no number, such as text or an error.
- An input has no row labels, as with a single number, and all its cells in a copy are empty. That
  can't be told from an inserted or deleted row, so type 0 if you mean it.
- A label has moved, as after sorting or inserting rows.
- MODEL has a mistake, or would with the edits. That includes needing a second row with the same
  heading, where a later row overrides the first and no list can hold the edit.

**SENT's blocks have to stay as they were built.** It's refused with 2 if its Inputs sheet has been
renamed, a block there has been moved or split, or an input cell holds anything but a plain number.
You can save it again, and add sheets and notes, by one rule:

> A note on Inputs can't be a plain number, or continue a block's labels: to the left of its headings,
> just after the last of them, or just below its last row label.

Such a note can't be told from a damaged block, so it's refused too, with a cell to look at.

**`collect` has these limits:**
- A changed formula on Results or Workings, even `=12`, gets no warning.
- A number that's changed in SENT itself isn't an edit. Change it in the model, and build again.
- A copy from an earlier build offers its old numbers as edits.
- A withdrawn edit stays once it's collected, so collect corrected copies into the original model.

## How far to trust it
**No workbook has been opened in a real spreadsheet,** such as Excel or LibreOffice. The returned
workbooks in the tests imitate theirs, and none was saved by either.

**Spreadsheets calculate in binary,** to about 15 digits, which can tip a rounding or a comparison.
So `build` and `check` also recalculate in binary, and warn of the first cell that visibly differs.
That covers the model's own inputs, and not later edits.

### What is proved
The proofs and the checks start from the model as it was read, and stop at the workbook in memory.
src/rules.stet states the main claims, and src/meaning.stet says what they take a formula to mean.

- Adding, subtracting, multiplying, dividing, comparing and the three roundings give the exact
  answers, at any size.
- Every entry of the model has the value that its definition gives from the other entries. An
  input's comes from the last row that covers it.
- A `sum` adds up each entry along its dimensions once, and a `rollup` each team at or below its
  department once. Neither adds up a department along with one that's below it. A formula can still
  count a team twice, with a chosen subtotal as above, or as in `sum(x, Eng) + sum(x, Apps)`.
- A `sum` that lists departments covers each of their teams once, and no other, whatever the list's
  order. For a rolled-up value, it adds each listed department's own entry, unless that department is
  below another in the list.
- `promote(x)` moves people up exactly one grade, and its changes add up to zero over the grades, for
  any number of grades and any values. It doesn't stop more people leaving a grade than are in it.
- Every entry has exactly one cell, and no two share one. Within a block, entries go down and across
  in the order that their members were declared. Every block fits on its sheet.
- Packing a total's rows into ranges, such as C5:C9, covers each of those rows once, and no others.
- Only a workbook or a new model that has passed its check below is saved, and only after testing
  that the output isn't one of the files that were read. Without `-o`, `collect` saves nothing.
- A model with more entries than a 4 GiB file could hold is refused before its entries are listed.
- SENT's Inputs sheet is only accepted if each plain number on it was found as an input cell.
- These hold for the labels and input cells that `collect` finds in SENT:
  - It only accepts a workbook that has each of those labels in place, and something in each input
    that has no row labels.
  - It notices each of those cells whose number differs. Unless it refuses, that number becomes an
    edit or is in MODEL already.
  - Its search of an Inputs sheet for other plain numbers finds just those.
  - Every edit comes from a workbook, and none replaces a number that MODEL has changed since SENT.
  - The rule that accepts, skips or refuses a cell's new numbers gives the same answer in any order.

### What is checked on every run
Writing the cells isn't proved, so every workbook is checked before anything is shown or saved. It's
proved that a workbook only passes if all of these hold:
- Every entry's cell holds its exact value, and each formula, read back from its text and calculated
  from the other cells, gives that value. That's for the model's own inputs, so a branch of `if`
  that isn't taken only has its references checked.
- Each formula refers to the cells of the entries that it depends on, and to no others.
- Each input's cell is an editable number. No other cell is editable, and no cell but an entry's
  holds a number.

Writing a new model's text isn't proved either. `collect` compiles it, and it's proved that it only
passes if each edited entry has exactly its edited number, and every other input entry, the
dimensions and each formula's text are as in MODEL.

Each time a fraction is reduced, the program checks that the canceled factor divides exactly.

### What is only tested
- Tests cover reading the model, including its members, its inputs' rows and each `sum`'s list. They
  check that a valid model compiles, and that each kind of mistake is refused.
- They cover inferring dimensions, so that a result has all the entries that it should, and a formula
  only names entries that exist.
- They cover the check's own reader and calculator for cell formulas, and its list of a formula's
  references.
- They check that fractions are in lowest terms, and how they're written as decimals.
- They cover the labels and the .xlsx encoding. test/run.sh has a checksum of the example's workbook,
  which catches any change to its bytes.
- test/workbooks.py recalculates whole saved files, before and after editing their inputs, and
  compares the values with a second implementation's.
- **It isn't proved that `collect` finds every edit.** Tests cover reading the workbooks, rounding their
  numbers, and finding SENT's labels and the entry that each input cell belongs to. They also cover
  the warnings, and refusing a SENT that has lost its Inputs sheet or an input cell's plain number.
- test/collect.py compares `collect` with a second implementation. It checks what's printed, that it
  accepts what it should, that NEW keeps all other text, and that the workbooks' order doesn't change
  that text.
- Simulated crashes check that a save leaves the old file or the new one.
- test/growth.py checks that the time to build grows in step with a model's size.

To run all the proofs and tests, use `stet prove --thorough` and `stet test --thorough --scripts`.

## Speed
A plan of 400 teams, 8 grades and 60 months has 1.2 million cells, and takes about 4 s and 550 MB.
Collecting a copy of it with 192,000 edits takes about 7 s and 1 GB, and each further copy under 1 s.
That plan rounds its leavers and promotions each month. Without rounding, exact values grow long, and
it takes 15 s to build, or 95 s with a rate that has 15 digits.
