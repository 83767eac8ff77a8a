// The table of every assignment and each read that it can reach. A pair's position in the table is
// the number of its coverage bit.
import ./layout
import ./program { AssignmentId, Program, ReadId }
import ./search { Search }

pub data Pair { assignment: AssignmentId, read: ReadId }

pub spec fn Pair.has_one_variable(self, program: Program) -> Bool {
  program.assignments.get(@assignment) is some(from)
    and program.reads.get(@read) is some(to)
    and from.variable == to.variable
}

pub data Row { start: Size, end: Size } where start <= end

pub data Pairs {
  all: List<Pair>,  // They're in order of variable, then assignment, then read.
  rows: List<Row>,  // This says where each assignment's pairs are.
}

pub spec fn Pairs.has_any_of(self, assignment: Int) -> Bool {
  any pair in @all { pair.assignment == assignment }
}

// A row is empty exactly when its assignment has no pair.
pub spec fn Pairs.has_true_rows(self, program: Program) -> Bool {
  @rows.size == program.assignments.size
    and every id, row in @rows { (row.start < row.end) == @has_any_of(id) }
}

// Both of its ends are of one variable, and a test can get to its assignment.
spec fn Pair.is_sound(self, program: Program, is_reachable: [Bool]) -> Bool {
  @has_one_variable(program)
    and program.assignments.get(@assignment) is some(site)
    and is_reachable.get(site.address) == true
}

// A loop over each variable's assignments has passed this one, once it's `done` into that variable.
spec fn is_passed(program: Program, assignment: Int, variable: Int, done: Int) -> Bool {
  program.assignments.get(assignment) is some(site)
    and (site.variable < variable
      or (site.variable == variable
        and program.variables.get(variable) is some(current)
        and current.assignments.get(done - 1) is some(latest)
        and assignment <= latest))
}

pub fn Pairs.new(program: Program, edit search: Search) -> Pairs {
  proved require identical(search.program, program)
  claim identical(search.program, program) and search.is_reachable == old search.is_reachable
  claim every pair in result.all { pair.is_sound(program, search.is_reachable) }
  claim result.has_true_rows(program)

  var pairs = Pairs {
    all: [],
    rows: List.filled(program.assignments.size, Row { start: 0, end: 0 }),
  }

  for id, variable in program.variables {
    invariant identical(search.program, program) and search.is_reachable == old search.is_reachable
    invariant pairs.has_true_rows(program)
    invariant every pair in pairs.all { pair.is_sound(program, old search.is_reachable) }
    invariant every pair in pairs.all { is_passed(program, pair.assignment, id, 0) }

    for done, assignment in variable.assignments {
      invariant identical(search.program, program)
        and search.is_reachable == old search.is_reachable
      invariant pairs.has_true_rows(program)
      invariant every pair in pairs.all { pair.is_sound(program, old search.is_reachable) }
      invariant every pair in pairs.all { is_passed(program, pair.assignment, id, done) }

      prove not pairs.has_any_of(assignment)
      spec earlier = pairs.all
      start = pairs.all.size
      search.from(assignment)
      prove search.is_reachable == old search.is_reachable
      prove every read in search.found() {
        (Pair { assignment, read }).is_sound(program, old search.is_reachable)
      }

      for read in search.found() {
        invariant earlier.is_prefix_of(pairs.all)
        invariant every at in start..pairs.all.size { pairs.all[at].assignment == assignment }

        pairs.all.push(Pair { assignment, read })
      }

      pairs.all[start..].sort_by_int(pair => pair.read)
      prove if start < pairs.all.size { pairs.all[start].assignment == assignment }
      pairs.rows[assignment] = Row { start, end: pairs.all.size }
    }
  }

  pairs
}

pub spec fn Pairs.is_unread(self, program: Program, is_reachable: [Bool], assignment: Int) -> Bool {
  program.assignments.get(assignment) is some(site)
    and not layout.is_global_line(program, site.address)
    and is_reachable.get(site.address) == true
    and not @has_any_of(assignment)
}

// They're by variable and then as in the source, so none is there twice.
spec fn is_in_order(program: Program, assignments: [AssignmentId]) -> Bool {
  every j in 0..assignments.size {
    every i in 0..j {
      program.assignments.get(assignments[i]) is some(a)
        and program.assignments.get(assignments[j]) is some(b)
        and (a.variable < b.variable
          or (a.variable == b.variable and assignments[i] < assignments[j]))
    }
  }
}

// Returns the assignments that a test can get to and that have no pair, in the order of the pairs.
// A `global` line isn't one, since a global has to be given a first value.
pub fn Pairs.unread(self, program: Program, is_reachable: [Bool]) -> List<AssignmentId> {
  proved require program.is_well_formed() and @has_true_rows(program)
  claim every named in result { @is_unread(program, is_reachable, named) }
  claim every other in 0..program.assignments.size {
    if @is_unread(program, is_reachable, other) {
      any named in result { named == other }
    }
  }

  claim is_in_order(program, result)

  var unread = List<AssignmentId>()
  for id, variable in program.variables {
    for done, assignment in variable.assignments {
      invariant is_in_order(program, unread)
      invariant every named in unread {
        @is_unread(program, is_reachable, named) and is_passed(program, named, id, done)
      }

      invariant every other in 0..program.assignments.size {
        if @is_unread(program, is_reachable, other) and is_passed(program, other, id, done) {
          any named in unread { named == other }
        }
      }

      address = program.assignments[assignment].address
      if program.is_global_line(address) or not is_reachable[address] { continue }
      if @rows[assignment].start == @rows[assignment].end { unread.push(assignment) }
    }
  }

  unread
}

// Returns the position of a pair.
pub fn Pairs.find(self, pair: Pair) -> Size? {
  claim if result is some(at) { at < @all.size and @all[at] == pair }

  row = @rows[pair.assignment]
  at = row.start + @all[row.start..row.end].partition_point(other => other.read < pair.read)
  if at < row.end and @all[at] == pair { at } else { none }
}
