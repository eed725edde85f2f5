#!/bin/sh
# Builds a large company's plan: 400 teams, 8 grades and 60 months, which is over a million cells.
# Then it collects a copy in which every hire has been edited.
set -eu

awk 'BEGIN {
  printf "departments Company("
  for (division = 0; division < 20; division++) {
    printf "%sD%d(", (division ? ", " : ""), division
    for (team = 0; team < 20; team++) printf "%sT%d_%d", (team ? ", " : ""), division, team
    printf ")"
  }
  print ")"
}' > large.hc

cat >> large.hc <<'END'
grades L1, L2, L3, L4, L5, L6, L7, L8
months 2027-01 .. 2031-12
input opening[department, grade] = 25
input hires[department, grade, month] = 1
input attrition = 1.5%
input promotion_rate = 2%
input salary[grade] = 60_000, 75_000, 90_000, 110_000, 130_000, 160_000, 200_000, 250_000
start = previous(headcount, opening)
headcount = start + hires - round(start * attrition, 2) + promote(round(start * promotion_rate))
cost = headcount * salary / 12
budget = rollup(sum(cost, grade))
people = rollup(headcount)
END

"$PROGRAM" build large.hc -o large.xlsx > out
echo 'large.xlsx: 195,210 inputs and 1,019,340 formulas match the model exactly' | diff - out

sed 's/month] = 1/month] = 2/' large.hc > edited.hc
"$PROGRAM" build edited.hc -o edited.xlsx > out
"$PROGRAM" collect large.hc edited.xlsx --sent large.xlsx -o new.hc > out
test "$(tail -n 1 out)" = '192,000 edits'
test "$(wc -l < new.hc)" -eq $(($(wc -l < large.hc) + 400 * 8))

# Totals of every division, and of 31 scattered teams, whose 8 grades take 248 ranges.
cat >> large.hc <<END
office = sum(cost, $(seq -s ', ' -f 'T%g_3' 0 19), $(seq -s ', ' -f 'T%g_7' 0 10), grade)
gap = sum(cost, $(seq -s ', ' -f 'D%g' 0 19), T0_0, grade, month) - sum(budget, Company, month)
END

"$PROGRAM" trace large.hc gap > out
test "$(head -n 1 out)" = 'gap is 0'
