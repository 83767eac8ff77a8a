// Runs tests on the machine, and records each pair that they exercise.
import ./coverage { Coverage }
import ./memory { Memory }
import ./program { Address, Comparison, Operand, Operator, Program, RoutineId, VariableId }
import ./suite { Test }

pub type Fault = unassigned(VariableId) | overflow | division_by_zero | too_many_steps

pub type Problem = wrong_result(actual: Int, expected: Int) | stopped(Fault, at: Address)

// `line` is the call's line in the file of tests.
pub data Failure { line: Int, problem: Problem }

type Machine {
  memory: Memory,
  address: Address = 0,
  steps_left: Int,
  arguments: List<Int> = [],  // Every call reuses this list.
}

// Each test gets a new machine. It stops at the first call that goes wrong.
pub fn run(program: Program, test: Test, max_steps: Int?, edit coverage: Coverage) fails Failure {
  var machine = Machine {
    memory: Memory.new(program.global_count),
    steps_left: max_steps else Int.max_value(),
  }

  for instruction in program.code[..program.global_count] {
    :move(global, :number(value)) = instruction else panic("a global starts as a number")
    machine.memory.set(global, value)
  }

  for call in test.calls {
    actual = machine.call(program, call.entry, call.arguments, edit coverage) catch fault {
      fail Failure { line: call.line, problem: :stopped(fault, machine.address) }
    }

    if call.expected is some(expected) and actual != expected {
      fail Failure { line: call.line, problem: :wrong_result(actual, expected) }
    }
  }
}

// Runs an entry until it returns. Calls go on the machine's own stack, so any depth is safe.
fn Machine.call(
  edit self,
  program: Program,
  entry: RoutineId,
  arguments: [Int],
  edit coverage: Coverage,
) -> Int fails Fault {
  @memory.enter(program.routines[entry], arguments, resume_at: program.test_address())
  @address = program.routines[entry].start + 1
  var returned = 0
  loop {
    instruction = program.code[@address]
    if instruction is :test { return returned }
    if @steps_left == 0 { fail :too_many_steps }
    @steps_left -= 1

    var next = @address + 1
    match instruction {
      :move(target, source) => @memory.set(target, read(source, @memory, edit coverage))
      :compute(target, left, operator, right) => {
        a = read(left, @memory, edit coverage)
        b = read(right, @memory, edit coverage)
        @memory.set(target, apply(a, operator, b))
      }
      :branch(left, comparison, right, to) => {
        a = read(left, @memory, edit coverage)
        b = read(right, @memory, edit coverage)
        if holds(a, comparison, b) { next = to }
      }
      :jump(to) => next = to
      :call(routine, operands) => {
        @arguments.clear()
        for operand in operands { @arguments.push(read(operand, @memory, edit coverage)) }
        @memory.enter(program.routines[routine], @arguments, resume_at: next)
        next = program.routines[routine].start + 1
      }
      :receive(target) => @memory.set(target, returned)
      :leave(operand) => {
        returned = read(operand, @memory, edit coverage)
        next = @memory.leave()
      }
      :enter(_) | :test => panic("a call does the work of :enter, and :test ends the loop")
    }

    @address = next
  }
}

// This is the only place where a pair is recorded.
inline fn read(operand: Operand, memory: Memory, edit coverage: Coverage) -> Int fails Fault {
  // The only pair that becomes covered is this read's, with the writer of the value that it
  // returns.
  claim every bit, pair in coverage.pairs.all {
    if coverage.is_covered(bit) and not (old coverage).is_covered(bit) {
      succeeds
        and operand is :variable(variable, read_id)
        and pair.read == read_id
        and memory.get(variable) is some(cell)
        and cell.value == result
        and cell.writer == pair.assignment
    }
  }

  // And that pair always is covered afterward.
  claim if succeeds and operand is :variable(variable, read_id) {
    memory.get(variable) is some(cell) and any bit, pair in coverage.pairs.all {
      coverage.is_covered(bit) and pair.read == read_id and pair.assignment == cell.writer
    }
  }

  match operand {
    :number(number) => number
    :variable(variable, read_id) => {
      cell = memory.get(variable) else fail :unassigned(variable)
      coverage.record(cell.writer, read_id)
      cell.value
    }
  }
}

inline fn apply(a: Int, operator: Operator, b: Int) -> Int fails Fault {
  if b == 0 and operator is :divide | :remainder { fail :division_by_zero }
  answer: Int? = match operator {
    :add => a.checked_add(b)
    :subtract => a.checked_sub(b)
    :multiply => a.checked_mul(b)
    :divide => a.checked_div(b)
    :remainder => if b == -1 { 0 } else { a % b }  // The smallest Int's quotient would overflow.
  }

  answer else fail :overflow
}

inline fn holds(a: Int, comparison: Comparison, b: Int) -> Bool {
  match comparison {
    :equal => a == b
    :unequal => a != b
    :at_most => a <= b
    :at_least => a >= b
    :less => a < b
    :greater => a > b
  }
}
