// The table of every assignment and each read that it can reach. A pair's position in the table is
// the number of its coverage bit.
import ./program { AssignmentId, Program, ReadId }
import ./search { Search }

pub data Pair { assignment: AssignmentId, read: ReadId }

pub spec fn Pair.has_one_variable(self, program: Program) -> Bool {
  program.assignments.get(@assignment) is some(from)
    and program.reads.get(@read) is some(to)
    and from.variable == to.variable
}

pub data Row { start: Size, end: Size } where start <= end

pub data Pairs {
  all: List<Pair>,  // They're in order of variable, then assignment, then read.
  rows: List<Row>,  // This says where each assignment's pairs are.
}

pub fn Pairs.new(program: Program, edit search: Search) -> Pairs {
  proved require identical(search.program, program)
  claim identical(search.program, program)
  claim every pair in result.all { pair.has_one_variable(program) }

  var pairs = Pairs {
    all: [],
    rows: List.filled(program.assignments.size, Row { start: 0, end: 0 }),
  }

  for variable in program.variables {
    for assignment in variable.assignments {
      start = pairs.all.size
      search.from(assignment)
      for read in search.found() { pairs.all.push(Pair { assignment, read }) }
      pairs.all[start..].sort_by_int(pair => pair.read)
      pairs.rows[assignment] = Row { start, end: pairs.all.size }
    }
  }

  pairs
}

// Returns the assignments that a test can get to and that have no pair, in the order of the pairs.
// A `global` line isn't one, since a global has to be given a first value.
pub fn Pairs.unread(self, program: Program, is_reachable: [Bool]) -> List<AssignmentId> {
  var unread = List<AssignmentId>()
  for variable in program.variables {
    for assignment in variable.assignments {
      address = program.assignments[assignment].address
      if address < program.test_address() or not is_reachable[address] { continue }
      if @rows[assignment].start == @rows[assignment].end { unread.push(assignment) }
    }
  }

  unread
}

// Returns the position of a pair.
pub fn Pairs.find(self, pair: Pair) -> Size? {
  claim if result is some(at) { at < @all.size and @all[at] == pair }

  row = @rows[pair.assignment]
  at = row.start + @all[row.start..row.end].partition_point(other => other.read < pair.read)
  if at < row.end and @all[at] == pair { at } else { none }
}
