// The positions of the departments in `sample_org`.
const company = 0
const engineering = 1
const platform = 2
const apps = 3
const finance = 4
const foundation = 5

fn sample_org() -> Org {
  var org = Org.new()
  expect org.add("Company", none) == company
  expect org.add("Engineering", company) == engineering
  expect org.add("Platform", engineering) == platform
  expect org.add("Apps", engineering) == apps
  expect org.add("Finance", company) == finance
  expect org.add("Foundation", none) == foundation
  org
}

test "a subtotal covers the teams below a department, at any depth" {
  org = sample_org()
  expect org.teams_within(company) == [platform, apps, finance]
  expect org.teams_within(engineering) == [platform, apps]
  expect org.teams_within(apps) == [apps]
  expect org.teams_within(foundation) == [foundation]
  expect org.depth(apps) == 2 and org.depth(foundation) == 0
}

test "listed departments count once, however they overlap and in any order" {
  org = sample_org()
  expect org.outermost([finance, apps, platform, apps]) == [platform, apps, finance]
  expect org.outermost([apps, foundation, engineering]) == [engineering, foundation]
  expect org.outermost([apps, company]) == [company]
  expect org.teams_within_any([apps, foundation, engineering]) == [platform, apps, foundation]
  expect org.teams_within_any([company, apps, company]) == [platform, apps, finance]
}
