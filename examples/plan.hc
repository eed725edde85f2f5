# Next year's headcount and payroll.
departments Company(Engineering(Platform, Apps), Sales(East, West), "People & Finance")
grades Junior, Senior, Lead
months 2027-01 .. 2027-12

input opening[department, grade] =
  Platform: 14, 9, 2; Apps: 22, 11, 3; East: 12, 5, 1; West: 8, 4, 1; "People & Finance": 3, 2, 1
input hires[department, grade, month] = 0
  Apps, Junior: 1
  Platform, Senior, 2027-03: 2
  West, Junior: 0, 0, 2, 0, 0, 2, 0, 0, 2, 0, 0, 0
input attrition = 2.5%
input promotion_rate[grade, month] = 0; Junior, 2027-04: 15%; Senior, 2027-10: 10%
input salary[grade] = 72_000, 110_000, 155_000

start = previous(headcount, opening)
leavers = round(start * attrition)
headcount = start + hires - leavers + promote(round((start - leavers) * promotion_rate))
cost = headcount * salary / 12
people = rollup(sum(headcount, grade))
budget = rollup(sum(cost, grade, month))
cost_per_head = budget / (sum(people, month) / 12)
