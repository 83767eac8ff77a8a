// Runs tests on the machine, and records each pair that they exercise.
import ./coverage { Coverage }
import ./layout
import ./memory { Memory }
import ./numbering
import ./pairs { Pair }
import ./program { Address, Comparison, Operand, Operator, Program, Routine, RoutineId, VariableId }
import ./suite { Action, Test }

pub type Fault = unassigned(VariableId) | overflow | division_by_zero | too_many_steps | stack_full

pub type Problem = wrong_result(actual: Int, expected: Int) | stopped(Fault, at: Address)

// `line` is the call's line in the file of tests.
pub data Failure { line: Int, problem: Problem }

// A stack of this many places can take about 970 MB. A local and a call each take 16 bytes, in two
// lists that keep their room, so a test can fill each of those in turn.
pub const default_max_stack = 30_000_000

// These apply to each test.
pub data Limits { max_steps: Int? = none, max_stack: Int = default_max_stack }

type Machine {
  memory: Memory,
  address: Address = 0,
  steps_left: Int,
  max_stack: Int,
  returned: Int = 0,          // This is the result of the call that ended last.
  arguments: List<Int> = [],  // Every call reuses this list.
}

// Each test gets a new machine. It stops at the first call that goes wrong.
pub fn run(program: Program, test: Test, limits: Limits, edit coverage: Coverage) fails Failure {
  proved require numbering.is_right(program)

  // Apart from settings, the memory only changes in `new`, `begin_call` and `step`, whose claims
  // say how.
  claim never uses Memory.new except [Machine.new]
  claim never uses Memory.set except [Machine.new, Machine.step]
  claim never uses Memory.enter except [begin_call]
  claim never uses Memory.leave except [Machine.step]

  claim Machine.new.calls.size == 1
  claim coverage.keeps(old coverage)

  // It makes the test's calls and settings in order, and only goes on from a call that returned
  // what it expected.
  claim before Machine.call(_, _, entry, arguments, _) {
    test.actions.get(actions_done()) is some(:call(listed))
      and listed.entry == entry
      and listed.arguments == arguments
      and latest_action_passed(test)
  }

  claim before Memory.set_from_test(_, global, value) {
    test.actions.get(actions_done()) == Action.set(global, value) and latest_action_passed(test)
  }

  // So a test only passes if each of its calls did.
  claim if succeeds {
    actions_done() == test.actions.size and latest_action_passed(test)
  }

  // A setting never fails its test, and a call that returns only does if another number was
  // expected of it.
  claim if fails { Machine.call failed _ or not latest_action_passed(test) }

  var machine = Machine.new(program, limits)
  for done, action in test.actions {
    invariant actions_done() == done and latest_action_passed(test)

    match action {
      :set(global, value) => machine.memory.set_from_test(global, value)
      :call(call) => {
        actual = machine.call(program, call.entry, call.arguments, edit coverage) catch fault {
          fail Failure { line: call.line, problem: :stopped(fault, machine.address) }
        }

        if call.expected is some(expected) and actual != expected {
          fail Failure { line: call.line, problem: :wrong_result(actual, expected) }
        }
      }
    }
  }
}

spec fn actions_done() -> Int { Machine.call.calls.size + Memory.set_from_test.calls.size }

// If the latest action was a call, it returned what the test expected of it.
spec fn latest_action_passed(test: Test) -> Bool {
  if test.actions.get(actions_done() - 1) is some(:call(listed)) {
    last Machine.call returned actual
      and if listed.expected is some(expected) { actual == expected }
  }
}

fn Machine.new(program: Program, limits: Limits) -> Machine {
  proved require numbering.is_right(program)

  // There's nothing in memory but globals, as their declarations wrote them.
  claim result.memory.callers.is_empty()
  claim result.memory.cells.size == result.memory.global_count == program.global_count
  claim has_only_first_values(program, result.memory)

  var first = Memory.new(program.global_count)
  for instruction in program.code[..program.test_address()] {
    :move(global, :number(value)) = instruction else panic("a global starts as a number")
    first.set(global, value)
  }

  Machine {
    memory: first,
    steps_left: limits.max_steps else Int.max_value(),
    max_stack: limits.max_stack,
  }
}

spec fn has_only_first_values(program: Program, memory: Memory) -> Bool {
  every global, held in memory.cells {
    if held is some(cell) {
      cell.writer is some(writer)
        and program.assignments.get(writer) is some(site)
        and site.variable == global
        and layout.is_global_line(program, site.address)
        and program.code.get(site.address) is some(:move(_, :number(value)))
        and value == cell.value
    }
  }
}

// Runs an entry until it returns. Calls go on the machine's own stack, so any depth is safe.
fn Machine.call(
  edit self,
  program: Program,
  entry: RoutineId,
  arguments: [Int],
  edit coverage: Coverage,
) -> Int fails Fault {
  proved require numbering.is_right(program)
  claim coverage.keeps(old coverage)

  routine = program.routines[entry]
  @address = begin_call(edit @memory, routine, arguments, resume_at: program.test_address())
  while program.code[@address] is not :test {
    if @steps_left == 0 { fail :too_many_steps }
    @steps_left -= 1
    @step(program, edit coverage)
  }

  @returned
}

// Returns the address of the routine's first statement. It takes just the memory, since a method
// that edits the Machine would have to copy the Machine's list of arguments at each call.
inline fn begin_call(
  edit memory: Memory,
  routine: Routine,
  arguments: [Int],
  resume_at: Address,
) -> Address {
  claim memory.is_after_enter(old memory, routine, arguments, resume_at)
  claim result == routine.start + 1

  memory.enter(routine, arguments, resume_at)
  routine.start + 1
}

// Runs the instruction at `address`.
inline fn Machine.step(edit self, program: Program, edit coverage: Coverage) fails Fault {
  proved require numbering.is_right(program)
  require @address < program.code.size
  claim covers_only_reads_at(program, old @address, old @memory, old coverage, coverage)

  // Each operand's pair is covered, up to any operand that's unassigned, even if the step fails.
  claim every i, operand in program.code[old @address].operands() {
    if program.code[old @address].operands()[..i]
        .all(earlier => value_of(earlier, old @memory) is not none) {
      is_recorded(operand, old @memory, coverage)
    }
  }

  // Only the instruction's own target changes, and it gets this instruction as its writer.
  claim if succeeds { has_run(program, old self, self) } else { @memory == old @memory }

  // It only fails for one of the machine's own reasons, and otherwise goes on as the code says.
  claim succeeds == can_run(program, old self)
  claim if succeeds { next_address(program, old self) == @address }

  // No waiting call's local changes.
  claim every at in @memory.global_count..(old @memory).frame.start {
    @memory.cells.get(at) == (old @memory).cells.get(at)
  }

  // No statement grows the stack past its limit.
  claim @memory.stack_size() <= max((old @memory).stack_size(), @max_stack)

  var next = @address + 1
  match program.code[@address] {
    :move(target, source) => @memory.set(target, read(source, @memory, edit coverage))
    :compute(target, left, operator, right) => {
      a = read(left, @memory, edit coverage)
      b = read(right, @memory, edit coverage)
      @memory.set(target, apply(a, operator, b))
    }
    :branch(left, comparison, right, to) => {
      a = read(left, @memory, edit coverage)
      b = read(right, @memory, edit coverage)
      if holds(a, comparison, b) { next = to }
    }
    :jump(to) => next = to
    :call(routine, operands) => {
      @arguments.clear()
      for operand in operands {
        invariant covers_only_reads_at(program, @address, @memory, old coverage, coverage)

        @arguments.push(read(operand, @memory, edit coverage))
      }

      callee = program.routines[routine]
      if @memory.stack_size() + 1 + callee.local_count > @max_stack { fail :stack_full }
      next = begin_call(edit @memory, callee, @arguments, resume_at: next)
    }
    :receive(target) => @memory.set(target, @returned)
    :leave(operand) => {
      @returned = read(operand, @memory, edit coverage)
      next = @memory.leave()
    }
    :enter(_) | :test => panic("a call does the work of :enter, and :test ends the loop")
  }

  @address = next
}

// No pair is uncovered. One is only newly covered if the report would place its read at this
// address, and its assignment wrote what's in that read's variable.
spec fn covers_only_reads_at(
  program: Program,
  address: Int,
  memory: Memory,
  before: Coverage,
  after: Coverage,
) -> Bool {
  after.pairs == before.pairs and every bit, pair in after.pairs.all {
    if after.is_covered(bit) != before.is_covered(bit) {
      after.is_covered(bit)
        and program.reads.get(pair.read) is some(site)
        and site.address == address
        and memory.held(site.variable) is some(cell)
        and cell.writer == pair.assignment
    }
  }
}

spec fn value_of(operand: Operand, memory: Memory) -> Int? {
  match operand {
    :number(number) => number
    :variable(variable, _) => memory.held(variable)?.value
  }
}

// If the operand reads a value that has a writer, then the pair of those two is covered.
spec fn is_recorded(operand: Operand, memory: Memory, coverage: Coverage) -> Bool {
  if operand is :variable(variable, read_id)
      and memory.held(variable) is some(cell)
      and cell.writer is some(writer) {
    any bit, pair in coverage.pairs.all {
      coverage.is_covered(bit) and pair.read == read_id and pair.assignment == writer
    }
  }
}

spec fn can_run(program: Program, machine: Machine) -> Bool {
  instruction = program.code.get(machine.address) else return false
  instruction.operands().all(operand => value_of(operand, machine.memory) is not none)
    and match instruction {
      :compute(_, left, operator, right) => value_of(left, machine.memory) is some(a)
        and value_of(right, machine.memory) is some(b)
        and apply(a, operator, b) returns _
      :call(id, _) => program.routines.get(id) is some(routine)
        and machine.memory.stack_size() + routine.local_count < machine.max_stack
      else => true
    }
}

spec fn next_address(program: Program, machine: Machine) -> Int? {
  match try program.code.get(machine.address) {
    :branch(left, comparison, right, to) => {
      (a, b) = (try value_of(left, machine.memory), try value_of(right, machine.memory))
      if holds(a, comparison, b) { to } else { machine.address + 1 }
    }
    :jump(to) => to
    :call(id, _) => (try program.routines.get(id)).start + 1
    :leave(_) => (try machine.memory.callers.last()).resume_at
    else => machine.address + 1
  }
}

// What one instruction does to the variables and their writers.
spec fn has_run(program: Program, before: Machine, after: Machine) -> Bool {
  (was, now) = (before.memory, after.memory)
  instruction = program.code.get(before.address) else return false
  match instruction {
    :move(target, source) =>
      value_of(source, was) is some(value) and now.is_after_set(was, target, value)
    :compute(target, left, operator, right) => value_of(left, was) is some(a)
      and value_of(right, was) is some(b)
      and apply(a, operator, b) returns value
      and now.is_after_set(was, target, value)
    :receive(target) => now.is_after_set(was, target, before.returned)
    :branch(_, _, _, _) | :jump(_) => now == was
    :call(id, operands) => program.routines.get(id) is some(routine)
      and now.is_after_enter(was, routine, after.arguments, before.address + 1)
      and after.address == routine.start + 1
      and after.arguments.size == operands.size
      and every i, operand in operands { value_of(operand, was) == after.arguments[i] }
    :leave(operand) =>
      value_of(operand, was) == after.returned and now.is_after_leave(was, after.address)
    :enter(_) | :test => false
  }
}

// This is the only place where a pair is recorded.
inline fn read(operand: Operand, memory: Memory, edit coverage: Coverage) -> Int fails Fault {
  // The only pair that becomes covered is this read's, with the writer of the value that it
  // returns.
  claim every bit, pair in coverage.pairs.all {
    if coverage.is_covered(bit) and not (old coverage).is_covered(bit) {
      succeeds
        and operand is :variable(variable, read_id)
        and pair.read == read_id
        and memory.get(variable) is some(cell)
        and cell.value == result
        and cell.writer == pair.assignment
    }
  }

  // And that pair always is covered afterward, unless a test set the value, which makes no pair.
  claim if succeeds and operand is :variable(variable, read_id) {
    memory.get(variable) is some(cell)
      and if cell.writer is some(writer) {
        any bit, pair in coverage.pairs.all {
          coverage.is_covered(bit) and pair.read == read_id and pair.assignment == writer
        }
      }
  }

  match operand {
    :number(number) => number
    :variable(variable, read_id) => {
      cell = memory.get(variable) else fail :unassigned(variable)
      if cell.writer is some(writer) { coverage.record(writer, read_id) }
      cell.value
    }
  }
}

inline fn apply(a: Int, operator: Operator, b: Int) -> Int fails Fault {
  if b == 0 and operator is :divide | :remainder { fail :division_by_zero }
  answer: Int? = match operator {
    :add => a.checked_add(b)
    :subtract => a.checked_sub(b)
    :multiply => a.checked_mul(b)
    :divide => a.checked_div(b)
    :remainder => if b == -1 { 0 } else { a % b }  // The smallest Int's quotient would overflow.
  }

  answer else fail :overflow
}

inline fn holds(a: Int, comparison: Comparison, b: Int) -> Bool {
  match comparison {
    :equal => a == b
    :unequal => a != b
    :at_most => a <= b
    :at_least => a >= b
    :less => a < b
    :greater => a > b
  }
}
