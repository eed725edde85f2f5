// Reads the statements that declare a model's departments, grades and months.
part of dimensions

// Reads a `departments`, `grades` or `months` statement. Returns false for any other.
pub fn Dimensions.declare(edit self, statement: [Token]) -> Bool {
  var input = Reader.new(statement)
  offset = input.offset()
  axis = Axis.all.first_where(axis => input.peek().spelling() == "{axis.name}s") else return false
  if @count(axis) > 0 { fail problem(offset, "the {axis.name}s are declared twice") }
  _ = input.next()
  match axis {
    :department => {
      var org = Org.new()
      @read_departments(edit input, edit org, none) catch TooDeep {} {
        fail problem(input.offset(), "the departments are nested too deeply")
      }

      @set_org(org)
    }
    :grade => @read_grades(edit input)
    :month => @read_months(edit input)
  }

  input.demand_end()
  true
}

fn Dimensions.read_departments(edit self, edit input: Reader, edit org: Org, parent: Size?) {
  max_depth 250  // A cell can't be indented further.

  loop {
    name = @read_new_name(edit input, Member { axis: :department, position: org.departments.size })
    department = org.add(name, parent)
    if input.eat("(") {
      @read_departments(edit input, edit org, department)
      input.demand(")")
    }

    if not input.eat(",") { return }
  }
}

fn Dimensions.set_org(edit self, take org: Org) {
  var teams = List<Size>(), ranks = Map<Size, Size>()
  for position, department in org.departments {
    invariant teams.size == org.teams_before(position)

    if department.is_team() {
      ranks[position] = teams.size
      teams.push(position)
    }
  }

  (@org, @teams, @team_ranks) = (org, teams, ranks)
}

fn Dimensions.read_grades(edit self, edit input: Reader) {
  loop {
    name = @read_new_name(edit input, Member { axis: :grade, position: @grades.size })
    @grades.push(name)
    if not input.eat(",") { return }
  }
}

fn Dimensions.read_months(edit self, edit input: Reader) {
  offset = input.offset()
  first = read_month(edit input)
  input.demand("..")
  last = read_month(edit input)
  if last < first { fail problem(offset, "the last month is before the first") }
  for month in first..=last {
    name = "{(month / 12).zero_pad(4)}-{(month % 12 + 1).zero_pad(2)}"
    @register(name, Member { axis: :month, position: @months.size }, offset)
    @months.push(name)
  }
}

// Returns the number of months since the start of year 0.
fn read_month(edit input: Reader) -> Int {
  if input.peek().kind is :month and input.peek().text.cut('-') is (before, some(after)) {
    if before.to_int() is some(year) and after.to_int() is some(month) and 1 <= month <= 12 {
      _ = input.next()
      return year * 12 + month - 1
    }
  }

  fail input.expected("a month such as 2027-01")
}

fn Dimensions.read_new_name(edit self, edit input: Reader, member: Member) -> Text {
  if input.peek().kind is not :word | :quoted {
    fail input.expected("the name of a {member.axis.name}")
  }

  token = input.next()
  @register(token.text, member, token.offset)
  token.text
}

// Names are unique across the axes, so that `cost[Senior]` needn't say which axis it means.
fn Dimensions.register(edit self, name: Str, member: Member, offset: Size) {
  if @members.get(name) is some(other) {
    fail problem(offset, "`{name}` is already a {other.axis.name}")
  }

  @members[name] = member
}
