test "a subtotal covers the teams below a department, at any depth" {
  var org = Org.new()
  company = org.add("Company", none)
  engineering = org.add("Engineering", company)
  platform = org.add("Platform", engineering)
  apps = org.add("Apps", engineering)
  finance = org.add("Finance", company)
  foundation = org.add("Foundation", none)

  expect org.teams_within(company) == [platform, apps, finance]
  expect org.teams_within(engineering) == [platform, apps]
  expect org.teams_within(apps) == [apps]
  expect org.teams_within(foundation) == [foundation]
  expect org.depth(apps) == 2 and org.depth(foundation) == 0
}

test "listed departments count once, however they overlap and in any order" {
  var org = Org.new()
  company = org.add("Company", none)
  engineering = org.add("Engineering", company)
  platform = org.add("Platform", engineering)
  apps = org.add("Apps", engineering)
  finance = org.add("Finance", company)
  foundation = org.add("Foundation", none)

  expect org.outermost([finance, apps, platform, apps]) == [platform, apps, finance]
  expect org.outermost([apps, foundation, engineering]) == [engineering, foundation]
  expect org.outermost([apps, company]) == [company]
  expect org.teams_within_any([apps, foundation, engineering]) == [platform, apps, foundation]
  expect org.teams_within_any([company, apps, company]) == [platform, apps, finance]
}
