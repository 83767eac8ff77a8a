// Finds the reads that an assignment's value can reach, by a breadth-first search that stops at
// every other assignment to its variable.
//
// A local's value stays in its own call. A global's can also return to any caller, and go into any
// routine that's called. But once the search has gone into a routine it never returns from it,
// since that could take it to the wrong caller. It gets past that call by stepping over it, if the
// routine is open (see passages.stet).
part proofs/search

import ./flow { Flow }
import ./numbering
import ./passages { Passages }
import ./program { Address, AssignmentId, Program, ReadId, RoutineId, VariableId }
import ./routes { Route }
import ./semantics

// What's known about an instruction. Each `_in` field has the last round in which it was true, so
// starting a new round clears them all, and a search costs only as much as it visits.
data Mark {
  // A round for these lasts as long as the variable stays the same.
  assigns_in: u32 = 0,
  reads_in: u32 = 0,
  read: ReadId = 0,
  live_in: u32 = 0,  // A value that gets here can be read before this call returns.

  // A round for these is one search.
  visited_in: u32 = 0,
  visited_outside_in: u32 = 0,  // It was visited by a step that wasn't inside a call.
  found_by: u32 = 0,            // If it reads the variable, this is the first step that got here.
}

// `is_inside` says whether the search went into a call on its way here.
data Step { address: Address, is_inside: Bool, previous: u32 }

// The part of a Search that changes at each step.
type Trail {
  marks: List<Mark>,
  returned_in: List<u32>,  // For each routine, the last round in which the search returned from it.
  steps: List<Step> = [],
  found: List<ReadId> = [],
  is_global: Bool = false,
  variable_round: u32 = 0,
  round: u32 = 0,
}

pub type Search {
  pub readonly program: read Program,
  flow: read Flow,
  passages: Passages,
  pub readonly is_reachable: List<Bool>,
  pub readonly source: AssignmentId? = none,  // This is where the latest search started.
  variable: VariableId? = none,
  trail: Trail,
}
  claim @flow.describes(@program)
  claim every mark in @trail.marks { mark.reads_in <= @trail.variable_round }
  claim if @variable is some(variable) {
    @passages.avoids(@program, variable) and @trail.is_marked_for(@program, variable)
  }
  claim if @source is some(assignment) {
    @program.assignments.get(assignment) is some(site)
      and @variable == site.variable
      and @trail.steps.first()?.address == site.address
      and @trail.has_sound_steps(@program, site.variable)
  }

pub fn Search.new(program: Program, flow: Flow) -> Search {
  proved require flow.describes(program)
  claim identical(result.program, program)

  passages = Passages.new(program, flow)
  is_reachable = flow.reachable(program, passages.is_open)
  trail = Trail {
    marks: List.filled(program.code.size, Mark {}),
    returned_in: List.filled(program.routines.size, 0),
  }

  Search { program, flow, passages, is_reachable, trail }
}

// Finds the reads that this assignment can reach. It's quickest to search from all of one
// variable's assignments together.
pub fn Search.from(edit self, assignment: AssignmentId) {
  claim identical(@program, old @program)
  claim @source == assignment or @source is none
  claim @is_reachable == old @is_reachable
  claim @is_reachable[@program.assignments[assignment].address] or @found().is_empty()
  claim every read in @found() {
    @program.reads.get(read)?.variable == @program.assignments[assignment].variable
  }

  // Its work is in proportion to the code. It gets to an instruction at most twice, inside a call
  // and outside one, and tries two ways on from it. A call adds a way back, and an entry two ways.
  tested claim Trail.visit.calls.size <= 5 * @program.code.size

  @source = none
  @trail.found.clear()
  site = @program.assignments[assignment]
  if not @is_reachable[site.address] { return }
  if @variable != site.variable { @switch_to(site.variable) }

  // The assignment isn't marked as visited, since it may read its own value the next time around.
  @trail.round += 1
  @trail.steps.clear()
  @trail.steps.push(Step { address: site.address, is_inside: false, previous: 0 })
  @source = assignment
  var at = 0
  while at < @trail.steps.size {
    invariant every read in @trail.found { @program.reads.get(read)?.variable == site.variable }

    if at == 0 or not @trail.assigns(@trail.steps[at].address) { @go_on(at) }
    at += 1
  }
}

// Returns each read that the latest search found, once.
pub fn Search.found(self) -> [ReadId] { @trail.found }

// Returns a route to a read that the latest search found.
pub fn Search.route_to(self, read: ReadId) -> Route {
  claim @source is some(assignment) and result.is_right(@program, assignment, read)

  // A mark may be left from an earlier search, so its step has to be at this read still.
  site = @program.reads[read]
  var at = @trail.marks[site.address].found_by
  if @source is none
      or @variable != site.variable
      or at == 0
      or @trail.steps.get(at)?.address != site.address {
    panic("the latest search didn't find this read")
  }

  // The path is collected backward.
  var path: List<Address> = [site.address]
  while at != 0 {
    invariant at < @trail.steps.size
      and path.first() == site.address
      and path.last() == @trail.steps[at].address
    invariant at != 0 or path.size >= 2
    invariant every i in 1..path.size {
      (i == path.size - 1 and at == 0) or not semantics.assigns(@program, path[i], site.variable)
    }

    invariant if @trail.steps[at].is_inside { never_returns(@program, path[1..]) }
    invariant every i in 1..path.size {
      semantics.goes_on(@program, path[i], path[i - 1])
        or (@trail.is_global and semantics.goes_back(@program, path[i], path[i - 1]))
        or (@trail.is_global
          and semantics.goes_in(@program, path[i], path[i - 1])
          and never_returns(@program, path[1..i]))
    }

    at = @trail.steps[at].previous
    path.push(@trail.steps[at].address)
  }

  path.reverse()
  detours = @passages.detours(@program, site.variable, path)
  Route { steps: path, detours }
}

// Does the work that all the searches for one variable share.
fn Search.switch_to(edit self, id: VariableId) {
  proved require @source is none
  claim @variable == id and @source is none and identical(@program, old @program)

  @variable = id
  @passages.avoid(@program, @flow, id)
  @trail.mark_sites(@program, id)
  @trail.mark_live(@program, @flow, @passages.is_open, id)
}

// Forgets the last variable's marks, and marks this one's assignments and reads.
fn Trail.mark_sites(edit self, program: Program, id: VariableId) {
  proved require program.is_well_formed()
  proved require every mark in @marks { mark.reads_in <= @variable_round }
  claim every mark in @marks { mark.reads_in <= @variable_round }
  claim @is_marked_for(program, id)

  @is_global = program.is_global(id)
  @variable_round += 1

  variable = program.variables[id]
  prove every address in 0..program.code.size {
    if semantics.assigns(program, address, id) {
      any listed in variable.assignments {
        numbering.names(program.assignments, listed, address, id)
      }
    }
  } by {
    numbering.assignment_is_listed(program, address, id)
  }

  for assignment in variable.assignments {
    @marks[program.assignments[assignment].address].assigns_in = @variable_round
  }

  for read in variable.reads {
    edit mark = @marks[program.reads[read].address]
    mark.reads_in = @variable_round
    mark.read = read
  }
}

// Marks where the variable is live, by going back from its reads as far as the assignments that
// `mark_sites` marked. That keeps each search from wandering past its last read.
fn Trail.mark_live(edit self, program: Program, flow: Flow, is_open: [Bool], id: VariableId) {
  var pending = program.variables[id].reads.map(read => program.reads[read].address)
  while pending.pop() is some(address) {
    if @marks[address].live_in == @variable_round { continue }
    @marks[address].live_in = @variable_round
    flow.each_before(address, is_open, before => {
      if not @assigns(before) { pending.push(before) }
    })

    if @is_global and program.code[address] is :enter(routine) {
      pending.extend(flow.calls_of[routine])
    }
  }
}

// Visits each instruction that the value can get to next from this step.
inline fn Search.go_on(edit self, at: Size) {
  proved require @can_go_on(at)

  edit trail = @trail
  Step { address, is_inside, .. } = trail.steps[at]
  @flow.each_after(address, @passages.is_open, next => trail.visit(at, next, is_inside))
  if not trail.is_global { return }

  routines = @program.routines
  @flow.each_callee(address, routine => trail.visit(at, routines[routine].start, true))
  if not is_inside and @flow.exits[address] is :leave(routine) { @go_back(at, routine) }
}

// Visits each place to which this step, one of the routine's returns, can take a global's value.
inline fn Search.go_back(edit self, at: Size, routine: RoutineId) {
  proved require @can_go_on(at) and @trail.is_global and not @trail.steps[at].is_inside
  proved require @flow.exits.get(@trail.steps[at].address) is some(:leave(own)) and own == routine

  // All of a routine's returns lead to the same places, and the first has the shortest route.
  if @trail.returned_in[routine] == @trail.round { return }
  @trail.returned_in[routine] = @trail.round

  if @program.routines[routine].is_entry { @trail.visit(at, @program.test_address(), false) }
  for call in @flow.calls_of[routine] {
    if @is_reachable[call] { @trail.visit(at, call + 1, false) }
  }
}

fn Trail.assigns(self, address: Address) -> Bool { @marks[address].assigns_in == @variable_round }

inline fn Trail.visit(edit self, previous: Size, address: Address, is_inside: Bool) {
  edit mark = @marks[address]
  if is_inside or not @is_global {
    if mark.live_in != @variable_round or mark.visited_in == @round { return }
  } else {
    // A step that can still return may get further than an earlier one that couldn't.
    if mark.visited_outside_in == @round { return }
    mark.visited_outside_in = @round
  }

  if mark.reads_in == @variable_round and mark.visited_in != @round {
    mark.found_by = u32(@steps.size)
    @found.push(mark.read)
  }

  mark.visited_in = @round
  @steps.push(Step { address, is_inside, previous: u32(previous) })
}
