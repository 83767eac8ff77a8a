// Where control can go from each instruction, and where it can come from. Conditions aren't
// evaluated, so a branch can always go either way.
import ./layout
import ./program { Address, Program, RoutineId }

// The searches read this in place of the instruction, which is several times as large.
pub type Exit =
  | next
  | fork(Address)  // To this address, or to the next.
  | jump(Address)
  | call(RoutineId)
  | leave(RoutineId)
  | any_entry

pub data Flow {
  exits: List<Exit>,
  jumps_to: List<List<Address>>,  // For each address, the forks and jumps that name it.
  calls_of: List<List<Address>>,  // For each routine, the instructions that call it.
  entries: List<RoutineId>,
}

// Its tables are true of this program, and no call is missing from them.
pub spec fn Flow.describes(self, program: Program) -> Bool {
  program.is_well_formed()
    and @exits.size == program.code.size
    and @has_true_exits(program)
    and every id in @entries {
      program.routines.get(id) is some(routine) and routine.is_entry
    }
}

spec fn Flow.has_true_exits(self, program: Program) -> Bool {
  every address, exit in @exits {
    program.code.get(address) is some(instruction) and match exit {
      :next => instruction is :move(_, _) | :compute(_, _, _, _) | :receive(_) | :enter(_)
      :fork(to) => instruction is :branch(_, _, _, label) and label == to
      :jump(to) => instruction is :jump(label) and label == to
      :call(routine) => instruction is :call(callee, _)
        and callee == routine
        and @calls_of.get(routine) is some(calls)
        and any call in calls { call == address }
      :leave(routine) => instruction is :leave(_) and layout.is_in(program, address, routine)
      :any_entry => instruction is :test
    }
  }
    and every to, jumps in @jumps_to {
      every from in jumps {
        @exits.get(from) is some(:fork(label) | :jump(label)) and label == to
      }
    }
    and every routine, calls in @calls_of {
      every call in calls {
        @exits.get(call) is some(:call(callee)) and callee == routine
      }
    }
}

pub fn Flow.new(program: Program) -> Flow {
  proved require program.is_well_formed()
  claim result.describes(program)

  var flow = Flow {
    exits: [],
    jumps_to: List.filled(program.code.size, List<Address>()),
    calls_of: List.filled(program.routines.size, List<Address>()),
    entries: [],
  }

  for address, instruction in program.code {
    invariant flow.exits.size == address and flow.has_true_exits(program)

    exit: Exit = match instruction {
      :move(_, _) | :compute(_, _, _, _) | :receive(_) | :enter(_) => :next
      :branch(_, _, _, to) => :fork(to)
      :jump(to) => :jump(to)
      :call(routine, _) => :call(routine)
      :leave(_) => :leave(program.origins[address].routine else panic("a return is in a routine"))
      :test => :any_entry
    }

    flow.exits.push(exit)
    if exit is :fork(to) | :jump(to) { flow.jumps_to[to].push(Address(address)) }
    if exit is :call(routine) { flow.calls_of[routine].push(Address(address)) }
  }

  for id, routine in program.routines {
    if routine.is_entry { flow.entries.push(RoutineId(id)) }
  }

  flow
}

// Visits what can come next in the same call. It steps over a call only if its routine is open.
pub inline fn Flow.each_after(self, address: Address, is_open: [Bool], visit: fn(Address)) {
  match @exits[address] {
    :next => visit(address + 1)
    :fork(to) => {
      visit(address + 1)
      visit(to)
    }
    :jump(to) => visit(to)
    :call(routine) => if is_open[routine] { visit(address + 1) }
    :leave(_) | :any_entry => {}
  }
}

// This is the reverse of `each_after`.
pub inline fn Flow.each_before(self, address: Address, is_open: [Bool], visit: fn(Address)) {
  if address > 0 {
    match @exits[address - 1] {
      :next | :fork(_) => visit(address - 1)
      :call(routine) => if is_open[routine] { visit(address - 1) }
      :jump(_) | :leave(_) | :any_entry => {}
    }
  }

  for from in @jumps_to[address] { visit(from) }
}

// Visits the routines that this instruction can call.
pub inline fn Flow.each_callee(self, address: Address, visit: fn(RoutineId)) {
  if @exits[address] is :call(routine) { visit(routine) }
  if @exits[address] is :any_entry {
    for entry in @entries { visit(entry) }
  }
}

// Returns, for each address, whether a test could get there.
pub fn Flow.reachable(self, program: Program, can_return: [Bool]) -> List<Bool> {
  var is_reached = List.filled(@exits.size, false), pending: List<Address> = [0]
  while pending.pop() is some(address) {
    if is_reached[address] { continue }
    is_reached[address] = true
    @each_after(address, can_return, next => pending.push(next))
    @each_callee(address, routine => pending.push(program.routines[routine].start))
  }

  is_reached
}
