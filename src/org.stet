// The tree of departments. A department is known by its position, and comes after its parent.

// A team is a department with no children. Only teams have numbers of their own.
pub data Department { name: Text, parent: Size?, is_team: Bool }

pub type Org { pub readonly departments: List<Department> }
  claim every at, department in @departments {
    if department.parent is some(parent) { parent < at and not @departments[parent].is_team }
  }
  claim every at, department in @departments {
    department.is_team or @departments.any(child => child.parent == at)
  }

// Whether `member` is `head`, or is anywhere below it.
pub spec fn is_within(departments: [Department], member: Int, head: Int) -> Bool {
  decreases member
  claim if result { 0 <= head <= member }

  if not 0 <= member < departments.size { return false }
  member == head
    or (departments[member].parent is some(parent)
      and parent < member
      and is_within(departments, parent, head))
}

spec fn has_children(departments: [Department], head: Int) -> Bool {
  departments.any(child => child.parent is some(parent) and parent == head)
}

pub spec fn Org.has_team(self, position: Int) -> Bool {
  0 <= position < @departments.size and @departments[position].is_team
}

pub spec fn Org.has_team_within(self, member: Int, head: Int) -> Bool {
  is_within(@departments, member, head) and not has_children(@departments, member)
}

pub spec fn Org.teams_before(self, position: Int) -> Int {
  range_list(0, position).count(earlier => @has_team(earlier))
}

pub fn Org.new() -> Org { Org { departments: [] } }

// Returns the new department's position.
pub fn Org.add(edit self, name: Str, parent: Size?) -> Size {
  require if parent is some(at) { at < @departments.size }

  if parent is some(at) { @departments[at].is_team = false }
  @departments.push(Department { name, parent, is_team: true })
  @departments.size - 1
}

// The number of departments above this one.
pub fn Org.depth(self, member: Size) -> Size {
  if @departments[member].parent is some(parent) { @depth(parent) + 1 } else { 0 }
}

// Returns the departments that the subtotal of `head` adds up.
pub fn Org.teams_within(self, head: Size) -> List<Size> {
  // They're exactly the childless departments at or below `head`, once each.
  claim every member in result {
    is_within(@departments, member, head) and not has_children(@departments, member)
  }

  claim every member in 0..@departments.size {
    if is_within(@departments, member, head) and not has_children(@departments, member) {
      result.has(member)
    }
  }

  claim every i in 1..result.size { result[i - 1] < result[i] }

  // The harm: a department is never counted along with one that's below it, at any depth.
  claim every upper in result {
    every lower in result { lower == upper or not is_within(@departments, lower, upper) }
  }

  var is_inside = List<Bool>(), teams = List<Size>()
  for at, department in @departments {
    invariant is_inside.size == at
    invariant every done in 0..at { is_inside[done] == is_within(@departments, done, head) }
    invariant every team in teams { team < at and is_inside[team] and @departments[team].is_team }

    inside = at == head or (department.parent is some(parent) and is_inside[parent])
    is_inside.push(inside)
    if inside and department.is_team { teams.push(at) }
  }

  prove every upper in teams {
    every lower in teams { lower == upper or not is_within(@departments, lower, upper) }
  } by {
    nothing_is_below_a_team(@departments, lower, upper)
  }

  teams
}

pub proof fn nothing_is_below_a_team(departments: [Department], member: Int, head: Int) {
  decreases member
  claim if is_within(departments, member, head) and member != head {
    has_children(departments, head)
  }

  if 0 <= member < departments.size and departments[member].parent is some(parent) {
    if parent < member { nothing_is_below_a_team(departments, parent, head) }
  }
}
