// Finds the routines that a variable's value can survive a call of, and a way through each.
//
// A routine is *open* if there's a way from its start to a return that doesn't assign the variable,
// and that only calls open routines. No call can assign its caller's local, so for a local, every
// routine that can return is open.
import ./flow { Flow }
import ./program { Address, Program, RoutineId, VariableId }
import ./routes { Detour }

// How to get from an instruction to a return.
type Way = unknown | blocked | by(Address) | here

pub type Passages {
  pub readonly is_open: List<Bool>,
  may_assign: List<Bool>,      // It, or something that it calls, assigns the global.
  assigners: List<RoutineId>,  // These are the routines for which `may_assign` is true.
  can_return: List<Bool>,
  ways: List<Way>,
}

// Until `avoid` is called, every routine that can return is open.
pub fn Passages.new(program: Program, flow: Flow) -> Passages {
  var passages = Passages {
    is_open: List.filled(program.routines.size, false),
    may_assign: List.filled(program.routines.size, false),
    assigners: [],
    can_return: [],
    ways: List.filled(program.code.size, Way.unknown),
  }

  passages.search(program, flow, List.filled_by(program.routines.size, id => RoutineId(id)), [])
  passages.can_return = passages.is_open
  passages
}

// Switches to this variable. It only searches the routines that may assign it.
pub fn Passages.avoid(edit self, program: Program, flow: Flow, variable: VariableId) {
  while @assigners.pop() is some(routine) {
    @may_assign[routine] = false
    @is_open[routine] = @can_return[routine]
  }

  if not program.is_global(variable) { return }
  assignments = program.variables[variable].assignments.map(id => program.assignments[id].address)
  var pending = copy assignments
  while pending.pop() is some(address) {
    routine = program.origins[address].routine else continue
    if @may_assign[routine] { continue }
    @may_assign[routine] = true
    @assigners.push(routine)
    pending.extend(flow.calls_of[routine])
  }

  @search(program, flow, @assigners, assignments)
}

// Searches backward from the returns of these routines, which have to include all their callers.
// A call is stepped over only once its routine is known to be open, so no way through a recursive
// routine depends on itself.
fn Passages.search(
  edit self,
  program: Program,
  flow: Flow,
  routines: [RoutineId],
  blocked: [Address],
) {
  var queue = Deque<Address>()
  for id in routines {
    @is_open[id] = false
    for address in program.routines[id].start..program.routines[id].end {
      if flow.exits[address] is :leave(_) {
        @ways[address] = :here
        queue.push_back(address)
      } else {
        @ways[address] = :unknown
      }
    }
  }

  for address in blocked { @ways[address] = :blocked }

  while queue.pop_front() is some(address) {
    flow.each_before(address, @is_open, before => {
      if @ways[before] is :unknown {
        @ways[before] = :by(address)
        queue.push_back(before)
      }
    })

    :enter(routine) = program.code[address] else continue
    @is_open[routine] = true
    for call in flow.calls_of[routine] {
      if @ways[call] is :unknown and @ways[call + 1] is :by(_) | :here {
        @ways[call] = :by(call + 1)
        queue.push_back(call)
      }
    }
  }
}

// Returns a detour for each routine that may assign the variable, and that these steps or the
// detours themselves step over.
pub fn Passages.detours(self, program: Program, steps: [Address]) -> List<Detour> {
  var routines = Set.of(@stepped_over(program, steps)), pending = routines.keys()
  var detours = List<Detour>()
  while detours.size < pending.size {
    routine = pending[detours.size]
    way = @way_through(program, routine)
    for callee in @stepped_over(program, way) {
      if routines.add(callee) { pending.push(callee) }
    }

    detours.push(Detour { routine, steps: way })
  }

  detours
}

fn Passages.stepped_over(self, program: Program, steps: [Address]) -> List<RoutineId> {
  var routines = List<RoutineId>()
  for i in 1..steps.size {
    if steps[i] == steps[i - 1] + 1 and program.code[steps[i - 1]] is :call(routine, _) {
      if @may_assign[routine] { routines.push(routine) }
    }
  }

  routines
}

// Returns the way from a routine's start to one of its returns.
fn Passages.way_through(self, program: Program, routine: RoutineId) -> List<Address> {
  require @may_assign[routine], @is_open[routine]

  var address = program.routines[routine].start
  var way: List<Address> = [address]
  while @ways[address] is :by(next) {
    way.push(next)
    address = next
  }

  way
}
