// Finds the routines that a variable's value can survive a call of, and a way through each.
//
// A routine is *open* if there's a way from its start to a return that doesn't assign the variable,
// and that only calls open routines. No call can assign its caller's local, so for a local, every
// routine that can return is open.
part proofs/passages

import ./flow { Flow }
import ./layout
import ./numbering
import ./program { Address, Program, RoutineId, VariableId }
import ./routes { Detour, Rank }
import ./semantics

// How to get from an instruction to a return.
type Way = unknown | blocked | by(Address, ProofOnly<Rank>) | here

pub type Passages {
  pub readonly is_open: List<Bool>,
  may_assign: List<Bool>,      // It, or something that it calls, assigns the global.
  assigners: List<RoutineId>,  // These are the routines for which `may_assign` is true.
  can_return: List<Bool>,
  ways: List<Way>,
}
  claim every routine, is_assigner in @may_assign {
    if is_assigner {
      any id in @assigners { id == routine }
    }
  }

// Returns a way on to `next`. Its rank, which is only for proofs, is above that of the way from
// there, and of the way through any routine that this instruction calls.
inline fn way_by(program: Program, ways: [Way], address: Address, next: Address) -> Way {
  :by(
    next,
    proof_only(Rank { height: max(height(ways, next), callee_height(program, ways, address) + 1) }),
  )
}

// Until `avoid` is called, every routine that can return is open.
pub fn Passages.new(program: Program, flow: Flow) -> Passages {
  proved require flow.describes(program)

  var passages = Passages {
    is_open: List.filled(program.routines.size, false),
    may_assign: List.filled(program.routines.size, false),
    assigners: [],
    can_return: [],
    ways: List.filled(program.code.size, Way.unknown),
  }

  passages.search(program, flow, List.filled_by(program.routines.size, id => RoutineId(id)), [])
  passages.can_return = passages.is_open
  passages
}

// Switches to this variable. It only searches the routines that may assign it.
pub fn Passages.avoid(edit self, program: Program, flow: Flow, variable: VariableId) {
  proved require flow.describes(program)
  claim @avoids(program, variable)

  while @assigners.pop() is some(routine) {
    @may_assign[routine] = false
    @is_open[routine] = @can_return[routine]
  }

  if not program.is_global(variable) { return }
  assignments = program.variables[variable].assignments.map(id => program.assignments[id].address)
  prove every address in 0..program.code.size {
    if semantics.assigns(program, address, variable) {
      any listed in assignments { listed == address }
    }
  } by {
    numbering.assignment_is_listed(program, address, variable)
  }

  var pending = copy assignments
  while pending.pop() is some(address) {
    invariant every cause in 0..program.code.size {
      if @is_cause(program, cause, variable) {
        not @is_in_non_assigner(program, cause) or any waiting in pending { waiting == cause }
      }
    }

    routine = program.origins[address].routine else continue
    if @may_assign[routine] { continue }
    @may_assign[routine] = true
    @assigners.push(routine)
    pending.extend(flow.calls_of[routine])
  }

  @search(program, flow, @assigners, assignments)
}

// Searches backward from the returns of these routines, which have to include all their callers.
// A call is stepped over only once its routine is known to be open, so no way through a recursive
// routine depends on itself.
fn Passages.search(
  edit self,
  program: Program,
  flow: Flow,
  routines: [RoutineId],
  blocked: [Address],
) {
  proved require flow.describes(program)
  proved require every id in 0..@may_assign.size {
    if @may_assign[id] {
      any listed in routines { listed == id }
    }
  }

  proved require every address in blocked { program.code.get(address) is not some(:leave(_)) }
  claim @may_assign == old @may_assign
  claim @has_sound_ways(program)
  claim every address in blocked { not @has_way(address) }

  var queue = Deque<Address>()
  for done, id in routines {
    invariant every queued in queue.items() {
      @has_way(queued) and flow.exits.get(queued) is some(:leave(_))
    }

    invariant every reset in routines[..done] {
      @is_open.get(reset) == false and every address in 0..@ways.size {
        if layout.is_in(program, address, reset) { @is_reset(program, address) }
      }
    }

    @is_open[id] = false
    for address in program.routines[id].start..program.routines[id].end {
      invariant every queued in queue.items() {
        @has_way(queued) and flow.exits.get(queued) is some(:leave(_))
      }

      if flow.exits[address] is :leave(_) {
        @ways[address] = :here
        queue.push_back(address)
      } else {
        @ways[address] = :unknown
      }
    }
  }

  prove every address in 0..@ways.size {
    if @is_in_assigner(program, address) { @is_reset(program, address) }
  }

  for address in blocked { @ways[address] = :blocked }

  prove every address in 0..@ways.size {
    if @is_in_assigner(program, address) {
      @is_reset(program, address) or @ways[address] is :blocked
    }
  }

  while queue.pop_front() is some(address) {
    invariant @is_searching(program, queue.items(), blocked)

    flow.each_before(address, @is_open, before => {
      invariant @is_searching(program, queue.items(), blocked) and @has_way(address)

      if @ways[before] is :unknown {
        @ways[before] = way_by(program, @ways, before, address)
        queue.push_back(before)
      }
    })

    :enter(routine) = program.code[address] else continue
    @is_open[routine] = true
    for call in flow.calls_of[routine] {
      invariant @is_searching(program, queue.items(), blocked)

      if @ways[call] is :unknown and @ways[call + 1] is :by(_, _) | :here {
        @ways[call] = way_by(program, @ways, call, call + 1)
        queue.push_back(call)
      }
    }
  }
}

// Returns a detour for each routine that may assign the variable, and that these steps or the
// detours themselves step over.
pub fn Passages.detours(
  self,
  program: Program,
  variable: VariableId,
  path: [Address],
) -> List<Detour> {
  proved require program.is_well_formed() and @avoids(program, variable)
  claim every detour in result {
    detour.is_allowed(program) and detour.avoids(program, variable)
  }

  claim routes.never_circle(program, result)
  claim if variable < program.global_count {
    routes.has_detours(program, path, result, variable)
      and every detour in result { routes.has_detours(program, detour.steps, result, variable) }
  }

  proof only_assigners_can_assign(self, program, variable, program.routines.size)
  var needed = Set.of(@stepped_over(program, path)), pending = needed.keys()
  var detours = List<Detour>()
  while detours.size < pending.size {
    invariant detours.size <= pending.size
    invariant every routine in needed { pending.has(routine) }
    invariant @has_all_passed(program, path, needed)
    invariant every i, detour in detours {
      detour.routine == pending[i]
        and @is_detour(program, detour)
        and @has_all_passed(program, detour.steps, needed)
    }

    detour = @detour(program, pending[detours.size])
    for callee in @stepped_over(program, detour.steps) {
      if needed.add(callee) { pending.push(callee) }
    }

    detours.push(detour)
  }

  prove every routine in needed {
    any detour in detours { detour.routine == routine }
  }

  prove every detour in detours { @has_all_passed(program, detour.steps, needed) }
  prove every routine in 0..program.routines.size {
    if variable < program.global_count and semantics.can_assign(program, routine, variable) {
      @is_assigner(routine)
    }
  }

  detours
}

fn Passages.stepped_over(self, program: Program, path: [Address]) -> List<RoutineId> {
  claim every routine: RoutineId {
    if semantics.passes(program, path, routine) and @is_assigner(routine) { result.has(routine) }
  }

  var routines = List<RoutineId>()
  for i in 1..path.size {
    if path[i] == path[i - 1] + 1 and program.code[path[i - 1]] is :call(routine, _) {
      if @may_assign[routine] { routines.push(routine) }
    }
  }

  routines
}

// Returns the way from a routine's start to one of its returns.
fn Passages.detour(self, program: Program, routine: RoutineId) -> Detour {
  require @may_assign[routine], @is_open[routine]
  proved require program.is_well_formed() and @has_sound_ways(program)
  claim result.routine == routine and @is_detour(program, result)

  start = program.routines[routine].start
  var address = start, way: List<Address> = [start]
  while @ways[address] is :by(next, _) {
    invariant way.size > 0 and way[0] == start and way[way.size - 1] == address
    invariant every i in 1..way.size { semantics.goes_on(program, way[i - 1], way[i]) }
    invariant every step in way {
      @has_way(step)
        and layout.is_in(program, step, routine)
        and height(@ways, step) <= height(@ways, start)
    }

    way.push(next)
    address = next
  }

  Detour { routine, steps: way, rank: proof_only(Rank { height: height(@ways, start) }) }
}
