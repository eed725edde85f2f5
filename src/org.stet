// The tree of departments. A department is known by its position, and comes after its parent.

pub data Department { name: Text, parent: Size?, last_child: Size? = none }

// A team is a department with no children. Only teams have numbers of their own.
pub fn Department.is_team(self) -> Bool { @last_child is none }

pub type Org { pub readonly departments: List<Department> }
  claim every at, department in @departments {
    if department.parent is some(parent) {
      parent < at and @departments[parent].last_child is some(last) and at <= last
    }
  }
  claim every at, department in @departments {
    if department.last_child is some(last) {
      last < @departments.size and @departments[last].parent == at
    }
  }

// Whether `member` is `head`, or is anywhere below it.
pub spec fn is_within(departments: [Department], member: Int, head: Int) -> Bool {
  decreases member
  claim if result { 0 <= head <= member }

  if not 0 <= member < departments.size { return false }
  member == head
    or (departments[member].parent is some(parent)
      and parent < member
      and is_within(departments, parent, head))
}

spec fn has_children(departments: [Department], head: Int) -> Bool {
  departments.any(child => child.parent is some(parent) and parent == head)
}

pub spec fn Org.has_team(self, position: Int) -> Bool {
  0 <= position < @departments.size and @departments[position].is_team()
}

pub spec fn Org.has_team_within(self, member: Int, head: Int) -> Bool {
  is_within(@departments, member, head) and not has_children(@departments, member)
}

// Whether `member` is listed, and no department above it is.
pub spec fn Org.is_outermost(self, member: Size, listed: [Size]) -> Bool {
  member < @departments.size
    and listed.has(member)
    and every head in listed { head == member or not is_within(@departments, member, head) }
}

pub spec fn Org.teams_before(self, position: Int) -> Int {
  range_list(0, position).count(earlier => @has_team(earlier))
}

pub fn Org.new() -> Org { Org { departments: [] } }

// Returns the new department's position.
pub fn Org.add(edit self, name: Str, parent: Size?) -> Size {
  require if parent is some(at) { at < @departments.size }

  if parent is some(at) { @departments[at].last_child = @departments.size }
  @departments.push(Department { name, parent })
  @departments.size - 1
}

// The number of departments above this one.
pub fn Org.depth(self, member: Size) -> Size {
  if @departments[member].parent is some(parent) { @depth(parent) + 1 } else { 0 }
}

// Returns the departments that the subtotal of `head` adds up.
pub fn Org.teams_within(self, head: Size) -> List<Size> {
  require head < @departments.size

  // They're exactly the childless departments at or below `head`, once each.
  claim every member in result {
    is_within(@departments, member, head) and not has_children(@departments, member)
  }

  claim every member in 0..@departments.size {
    if is_within(@departments, member, head) and not has_children(@departments, member) {
      result.has(member)
    }
  }

  claim every i in 1..result.size { result[i - 1] < result[i] }

  // The harm: a department is never counted along with one that's below it, at any depth.
  claim every upper in result {
    every lower in result { lower == upper or not is_within(@departments, lower, upper) }
  }

  // The search starts at `head`, and only goes as far as the children of what it has found.
  var is_inside = List<Bool>(), teams = List<Size>(), at = head, end = head + 1
  while at < end {
    invariant head <= at and head < end <= @departments.size and is_inside.size == at - head
    invariant every done in head..at {
      is_inside[done - head] == is_within(@departments, done, head)
    }

    invariant every team in teams {
      head <= team < at and is_inside[team - head] and @departments[team].is_team()
    }

    invariant @has_children_before(head, at, end)

    department = @departments[at]
    inside = at == head
      or (department.parent is some(parent) and parent >= head and is_inside[parent - head])
    is_inside.push(inside)
    if inside {
      if department.last_child is some(last) { end = max(end, last + 1) } else { teams.push(at) }
    }

    at += 1
  }

  prove every member in 0..@departments.size {
    if is_within(@departments, member, head) { member < at }
  } by {
    @nothing_is_beyond(head, at, member)
  }

  prove every upper in teams {
    every lower in teams { lower == upper or not is_within(@departments, lower, upper) }
  } by {
    nothing_is_below_a_team(@departments, lower, upper)
  }

  teams
}

// Returns the listed departments that aren't below another of them, in the order that they were
// declared.
pub fn Org.outermost(self, listed: [Size]) -> List<Size> {
  claim every member: Size { result.has(member) == @is_outermost(member, listed) }
  claim result.all_distinct(member => member) and result.is_sorted()

  heads = Set.of(listed)
  heads.keys().filter(member => not @is_below_any(member, heads)).sorted()
}

fn Org.is_below_any(self, member: Size, heads: Set<Size>) -> Bool {
  claim member < @departments.size
  claim result == any head in heads { head != member and is_within(@departments, member, head) }

  parent = @departments[member].parent else return false
  heads.has(parent) or @is_below_any(parent, heads)
}

// Returns the teams of all the listed departments together.
pub fn Org.teams_within_any(self, listed: [Size]) -> List<Size> {
  claim every team: Size {
    result.has(team) == any head in listed { @has_team_within(team, head) }
  } by {
    @has_an_outermost(team, listed)
  }

  claim result.all_distinct(team => team)

  heads = @outermost(listed)
  var teams = List<Size>()
  for at, head in heads {
    invariant every team: Size {
      teams.has(team) == any done in heads[..at] { @has_team_within(team, done) }
    }

    within = @teams_within(head)
    prove every team in within {
      every done in heads[..at] { not @has_team_within(team, done) }
    } by {
      heads_are_nested(@departments, team, head, done)
    }

    teams.append(within)
  }

  teams
}

// Whether each department within `head` that's before `searched` has all its children before `end`.
spec fn Org.has_children_before(self, head: Int, searched: Int, end: Int) -> Bool {
  every at, department in @departments {
    if at < searched and is_within(@departments, at, head) and department.last_child is some(last) {
      last < end
    }
  }
}

proof fn Org.nothing_is_beyond(self, head: Int, end: Int, member: Int) {
  require head < end, @has_children_before(head, end, end)
  decreases member
  claim if is_within(@departments, member, head) { member < end }

  if 0 <= member < @departments.size and @departments[member].parent is some(parent) {
    @nothing_is_beyond(head, end, parent)
  }
}

pub proof fn nothing_is_below_a_team(departments: [Department], member: Int, head: Int) {
  decreases member
  claim if is_within(departments, member, head) and member != head {
    has_children(departments, head)
  }

  if 0 <= member < departments.size and departments[member].parent is some(parent) {
    if parent < member { nothing_is_below_a_team(departments, parent, head) }
  }
}

// Of two departments that share a member, one is within the other.
pub proof fn heads_are_nested(departments: [Department], member: Int, a: Int, b: Int) {
  decreases member
  claim if is_within(departments, member, a) and is_within(departments, member, b) {
    is_within(departments, a, b) or is_within(departments, b, a)
  }

  if 0 <= member < departments.size and departments[member].parent is some(parent) {
    if parent < member { heads_are_nested(departments, parent, a, b) }
  }
}

// Keeping just the outermost of the listed departments loses nobody.
pub proof fn Org.has_an_outermost(self, member: Size, listed: [Size]) {
  decreases member
  claim if any head in listed { is_within(@departments, member, head) } {
    any head in listed {
      is_within(@departments, member, head) and @is_outermost(head, listed)
    }
  }

  if member < @departments.size and @departments[member].parent is some(parent) {
    @has_an_outermost(parent, listed)
  }
}
