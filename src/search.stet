// Finds the reads that an assignment's value can reach, by a breadth-first search that stops at
// every other assignment to its variable.
//
// A local's value stays in its own call. A global's can also return to any caller, and go into any
// routine that's called. But once the search has gone into a routine it never returns from it,
// since that could take it to the wrong caller. It gets past that call by stepping over it, if the
// routine is open (see passages.stet).
import ./flow { Flow }
import ./passages { Passages }
import ./program { Address, AssignmentId, Program, ReadId, VariableId }
import ./routes { Route }

// What's known about an instruction. Each `_in` field has the last round in which it was true, so
// starting a new round clears them all, and a search costs only as much as it visits.
data Mark {
  // A round for these lasts as long as the variable stays the same.
  assigns_in: u32 = 0,
  reads_in: u32 = 0,
  read: ReadId = 0,
  live_in: u32 = 0,  // A value that gets here can be read before this call returns.

  // A round for these is one search.
  visited_in: u32 = 0,
  visited_outside_in: u32 = 0,  // It was visited by a step that wasn't inside a call.
  found_by: u32 = 0,            // If it reads the variable, this is the first step that got here.
}

// `is_inside` says whether the search went into a call on its way here.
data Step { address: Address, is_inside: Bool, previous: u32 }

// The part of a Search that changes at each step.
type Trail {
  marks: List<Mark>,
  steps: List<Step> = [],
  is_global: Bool = false,
  variable_round: u32 = 0,
  round: u32 = 0,
}

pub type Search {
  program: read Program,
  flow: read Flow,
  passages: Passages,
  pub readonly is_reachable: List<Bool>,
  variable: VariableId? = none,
  trail: Trail,
}
  claim @flow.describes(@program)
  claim if @variable is some(variable) { @passages.avoids(@program, variable) }

pub fn Search.new(program: Program, flow: Flow) -> Search {
  proved require flow.describes(program)

  passages = Passages.new(program, flow)
  is_reachable = flow.reachable(program, passages.is_open)
  trail = Trail { marks: List.filled(program.code.size, Mark {}) }
  Search { program, flow, passages, is_reachable, trail }
}

// Calls `found` once with each read that this assignment can reach. It's quickest to search from
// all of one variable's assignments together.
pub fn Search.from(edit self, assignment: AssignmentId, found: fn(ReadId)) {
  site = @program.assignments[assignment]
  if not @is_reachable[site.address] { return }
  if @variable != site.variable { @switch_to(site.variable) }

  // The assignment isn't marked as visited, since it may read its own value the next time around.
  @trail.round += 1
  @trail.steps.clear()
  @trail.steps.push(Step { address: site.address, is_inside: false, previous: 0 })
  var at = 0
  while at < @trail.steps.size {
    if at == 0 or not @trail.assigns(@trail.steps[at].address) { @go_on(at, found) }
    at += 1
  }
}

// Returns a route to a read that the latest search found.
pub fn Search.route_to(self, read: ReadId) -> Route {
  claim result.avoids(@program, @program.reads[read].variable)

  site = @program.reads[read]
  mark = @trail.marks[site.address]
  if @variable != site.variable or mark.visited_in != @trail.round {
    panic("the latest search didn't find this read")
  }

  var steps = List<Address>(), at = mark.found_by
  while at != 0 {
    steps.push(@trail.steps[at].address)
    at = @trail.steps[at].previous
  }

  steps.push(@trail.steps[0].address)
  steps.reverse()
  detours = @passages.detours(@program, site.variable, steps)
  route = Route { steps, detours }
  if not route.avoids(@program, site.variable) { panic("a route passes another assignment") }
  route
}

fn Search.switch_to(edit self, id: VariableId) {
  @variable = id
  @passages.avoid(@program, @flow, id)
  edit trail = @trail
  trail.is_global = @program.is_global(id)
  trail.variable_round += 1

  variable = @program.variables[id]
  for assignment in variable.assignments {
    trail.marks[@program.assignments[assignment].address].assigns_in = trail.variable_round
  }

  var pending = List<Address>()
  for read in variable.reads {
    address = @program.reads[read].address
    trail.marks[address].reads_in = trail.variable_round
    trail.marks[address].read = read
    pending.push(address)
  }

  // Marking where the value is live keeps each search from wandering past its last read.
  while pending.pop() is some(address) {
    if trail.marks[address].live_in == trail.variable_round { continue }
    trail.marks[address].live_in = trail.variable_round
    @flow.each_before(address, @passages.is_open, before => {
      if not trail.assigns(before) { pending.push(before) }
    })

    if trail.is_global and @program.code[address] is :enter(routine) {
      pending.extend(@flow.calls_of[routine])
    }
  }
}

inline fn Search.go_on(edit self, at: Size, found: fn(ReadId)) {
  edit trail = @trail
  Step { address, is_inside, .. } = trail.steps[at]
  @flow.each_after(address, @passages.is_open, next => trail.visit(at, next, is_inside, found))
  if not trail.is_global { return }

  routines = @program.routines
  @flow.each_callee(address, routine => trail.visit(at, routines[routine].start, true, found))
  if not is_inside and @flow.exits[address] is :leave(routine) {
    if routines[routine].is_entry { trail.visit(at, @program.test_address(), false, found) }
    for call in @flow.calls_of[routine] {
      if @is_reachable[call] { trail.visit(at, call + 1, false, found) }
    }
  }
}

fn Trail.assigns(self, address: Address) -> Bool { @marks[address].assigns_in == @variable_round }

inline fn Trail.visit(
  edit self,
  previous: Size,
  address: Address,
  is_inside: Bool,
  found: fn(ReadId),
) {
  edit mark = @marks[address]
  if is_inside or not @is_global {
    if mark.live_in != @variable_round or mark.visited_in == @round { return }
  } else {
    // A step that can still return may get further than an earlier one that couldn't.
    if mark.visited_outside_in == @round { return }
    mark.visited_outside_in = @round
  }

  if mark.reads_in == @variable_round and mark.visited_in != @round {
    mark.found_by = u32(@steps.size)
    found(mark.read)
  }

  mark.visited_in = @round
  @steps.push(Step { address, is_inside, previous: u32(previous) })
}
