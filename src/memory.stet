// The machine's variables, each with the number of its last writer. They're in one stack: first the
// globals, then the locals of each call that's waiting, and on top those of the running call.
import ./program { Address, AssignmentId, Routine, Target, VariableId }

// A value that a test set has no writer, since it came from none of the program's assignments.
pub data Cell { value: Int, writer: AssignmentId? }

// A call's locals are the cells from `start` on, the first of which holds `first_local`.
pub data Frame { start: Size, first_local: VariableId }

pub data Caller { frame: Frame, resume_at: Address }

// It can't be copied, so no code can go back to an earlier one.
pub unique type Memory {
  pub readonly cells: List<Cell?>,  // A local's is none until it's assigned.
  pub readonly global_count: Size,
  pub readonly frame: Frame,
  pub readonly callers: List<Caller>,
}
  // The frames are stacked in the order of their calls, above the globals.
  claim @global_count <= @frame.start <= @cells.size
  claim every caller in @callers { @global_count <= caller.frame.start <= @frame.start }
  claim every j in 0..@callers.size {
    every i in 0..j { @callers[i].frame.start <= @callers[j].frame.start }
  }

// What the running call finds in this variable.
pub spec fn Memory.held(self, variable: Int) -> Cell? {
  if variable < @global_count { return @cells.get(variable) else none }
  if variable < @frame.first_local { return none }
  @cells.get(@frame.start + variable - @frame.first_local) else none
}

// The variable now holds this value and writer, and nothing else has changed.
pub spec fn Memory.is_after_set(self, before: Memory, target: Target, value: Int) -> Bool {
  @held(target.variable) is some(cell)
    and cell.value == value
    and cell.writer == target.assignment
    and @global_count == before.global_count
    and @frame == before.frame
    and @callers == before.callers
    and @cells.size == before.cells.size
    and @cells[@global_count..@frame.start] == before.cells[@global_count..@frame.start]
    and every other: VariableId {
      other == target.variable or @held(other) == before.held(other)
    }
}

// A call has begun, in new cells, and only its parameters are assigned.
pub spec fn Memory.is_after_enter(
  self,
  before: Memory,
  routine: Routine,
  arguments: [Int],
  resume_at: Int,
) -> Bool {
  @global_count == before.global_count
    and @callers.size == before.callers.size + 1
    and before.callers.is_prefix_of(@callers)
    and @callers[before.callers.size].frame == before.frame
    and @callers[before.callers.size].resume_at == resume_at
    and @frame.start == before.cells.size
    and @frame.first_local == routine.first_local
    and before.cells.is_prefix_of(@cells)
    and @cells.size == @frame.start + routine.local_count
    and arguments.size == routine.parameter_count <= routine.local_count
    and (every at in @frame.start + arguments.size..@cells.size { @cells[at] is none })
    and every i, value in arguments {
      @cells[@frame.start + i] is some(cell)
        and cell.value == value
        and cell.writer == routine.first_assignment + i
    }
}

// The running call's cells are gone, and its caller has its frame back.
pub spec fn Memory.is_after_leave(self, before: Memory, resume_at: Int) -> Bool {
  before.callers.last() is some(caller)
    and caller.frame == @frame
    and caller.resume_at == resume_at
    and @callers == before.callers[..before.callers.size - 1]
    and @global_count == before.global_count
    and @cells == before.cells[..before.frame.start]
}

pub fn Memory.new(global_count: u32) -> Memory {
  claim result.cells.size == global_count and result.cells.all(cell => cell is none)
  claim result.global_count == global_count and result.callers.is_empty()

  Memory {
    cells: List.filled(global_count, none),
    global_count,
    frame: Frame { start: global_count, first_local: global_count },
    callers: [],
  }
}

// Each call takes one place on the stack, and so does each of its locals.
pub inline fn Memory.stack_size(self) -> Int { @callers.size + @cells.size - @global_count }

inline fn Memory.position(self, variable: VariableId) -> Int {
  require variable < @global_count or variable >= @frame.first_local

  if variable < @global_count { variable } else { @frame.start + variable - @frame.first_local }
}

pub inline fn Memory.get(self, variable: VariableId) -> Cell? {
  // A call sees the globals and its own locals, and never a waiting call's.
  claim if variable < @global_count {
    result == @cells[variable]
  } else {
    variable >= @frame.first_local
      and result == @cells[@frame.start + variable - @frame.first_local]
  }

  @cells[@position(variable)]
}

pub inline fn Memory.set(edit self, target: Target, value: Int) {
  claim @get(target.variable) == Cell { value, writer: target.assignment }
  claim @global_count == old @global_count
  claim @frame == old @frame and @callers == old @callers and @cells.size == old @cells.size
  claim every at in 0..@cells.size {
    if at != @position(target.variable) { @cells[at] == (old @cells)[at] }
  }

  // No waiting call's local changes, even if it has the same name in the same routine.
  claim every at in @global_count..min(@frame.start, @cells.size) { @cells[at] == (old @cells)[at] }

  @cells[@position(target.variable)] = Cell { value, writer: target.assignment }
}

// Gives a global a value from outside the program.
pub fn Memory.set_from_test(edit self, global: VariableId, value: Int) {
  require global < @global_count

  // With no writer, no assignment can get the credit for a read of this value.
  claim @held(global) == Cell { value, writer: none }

  // No other variable changes, in any call.
  claim @global_count == old @global_count
  claim @frame == old @frame and @callers == old @callers and @cells.size == old @cells.size
  claim every at in 0..@cells.size { at == global or @cells[at] == (old @cells)[at] }

  @cells[global] = Cell { value, writer: none }
}

// Starts a call, whose parameters hold the arguments, and whose other locals are unassigned.
pub inline fn Memory.enter(edit self, routine: Routine, arguments: [Int], resume_at: Address) {
  require arguments.size == routine.parameter_count <= routine.local_count
  claim @global_count == old @global_count
  claim @callers == old @callers + [Caller { frame: old @frame, resume_at }]
  claim @frame == Frame { start: old @cells.size, first_local: routine.first_local }
  claim @cells.size == @frame.start + routine.local_count and @cells[..@frame.start] == old @cells
  claim every at in @frame.start + arguments.size..@cells.size { @cells[at] is none }
  claim every i, value in arguments {
    @cells[@frame.start + i] is some(cell)
      and cell.value == value
      and cell.writer == routine.first_assignment + i
  }

  @callers.push(Caller { frame: @frame, resume_at })
  @frame = Frame { start: @cells.size, first_local: routine.first_local }
  for i, value in arguments {
    @cells.push(Cell { value, writer: AssignmentId(routine.first_assignment + i) })
  }

  @cells.grow_by(routine.local_count - arguments.size, none)
}

// Ends the running call, and returns the address at which its caller goes on.
pub inline fn Memory.leave(edit self) -> Address {
  claim @global_count == old @global_count
  claim old @callers == @callers + [Caller { frame: @frame, resume_at: result }]
  claim @cells == (old @cells)[..old @frame.start]

  caller = @callers.pop() else panic("only a routine returns, and something called it")
  @cells.truncate(@frame.start)
  @frame = caller.frame
  caller.resume_at
}
