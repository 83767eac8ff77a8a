// A program for the invented machine, as the assembler leaves it.
//
// The code begins with an assignment for each global's first value, and then one `:test`
// instruction, which stands for whatever a test may do. The routines follow, each from its `:enter`
// to the `:leave` of its `end` line. Everything is numbered from 0, in the order of the source.

import ./layout
import ./numbering

pub type Address = u32  // A position in the code.
pub type RoutineId = u32
pub type VariableId = u32    // The globals come first, and then each routine's locals.
pub type AssignmentId = u32  // This is the number that a variable keeps of its last writer.
pub type ReadId = u32

// Everything that's numbered takes at least two bytes of source, so up to this size all fit in a
// u32.
pub const max_source_bytes = (1 << 32) - 1

pub data Target { variable: VariableId, assignment: AssignmentId }
pub type Operand = number(Int) | variable(VariableId, ReadId)

pub table Operator | symbol: Str {
  add              | "+"
  subtract         | "-"
  multiply         | "*"
  divide           | "/"
  remainder        | "%"
}

// A symbol comes before any shorter one that it starts with.
pub table Comparison | symbol: Str {
  equal              | "=="
  unequal            | "!="
  at_most            | "<="
  at_least           | ">="
  less               | "<"
  greater            | ">"
}

// An instruction reads its operands before it assigns. `x = f()` is a `:call` and then a
// `:receive`, because all of f runs between its reads and its assignment.
pub type Instruction =
  | move(Target, Operand)
  | compute(Target, Operand, Operator, Operand)
  | branch(Operand, Comparison, Operand, Address)
  | jump(Address)
  | call(RoutineId, List<Operand>)
  | receive(Target)
  | enter(RoutineId)  // Assigns the parameters.
  | leave(Operand)
  | test  // Calls any entry, which returns to this same instruction.

// They're in the order in which it reads them.
pub spec fn Instruction.operands(self) -> [Operand] {
  match self {
    :move(_, operand) | :leave(operand) => [operand]
    :compute(_, left, _, right) | :branch(left, _, right, _) => [left, right]
    :call(_, arguments) => arguments
    :jump(_) | :receive(_) | :enter(_) | :test => []
  }
}

pub spec fn Instruction.reads(self, variable: Int) -> Bool {
  any operand in @operands() { operand is :variable(named, _) and named == variable }
}

pub spec fn Instruction.assigns(self, routines: [Routine], variable: Int) -> Bool {
  match self {
    :move(target, _) | :compute(target, _, _, _) | :receive(target) => target.variable == variable
    :enter(id) => routines.get(id) is some(routine)
      and 0 <= variable - routine.first_local < routine.parameter_count
    :branch(_, _, _, _) | :jump(_) | :call(_, _) | :leave(_) | :test => false
  }
}

// Where an instruction came from. Those before the first routine have no routine.
pub data Origin { line: Int, text: Text, routine: RoutineId? }

// An assignment or a read. An instruction that names a variable twice has one read of it.
pub data Site { address: Address, variable: VariableId }

pub data Variable { name: Text, assignments: List<AssignmentId> = [], reads: List<ReadId> = [] }

// The parameters are its first locals, and its first assignments.
pub data Routine {
  name: Text,
  is_entry: Bool,
  start: Address,
  end: Address,  // This is one past its last instruction.
  parameter_count: u32,
  first_local: VariableId,
  local_count: u32,
  first_assignment: AssignmentId,
}

// Says what's wrong with passing it this many arguments, if anything is.
pub fn Routine.argument_problem(self, count: Int) -> Text? {
  if count == @parameter_count { return none }
  "{@name} takes {Int(@parameter_count).with_noun("argument", "arguments")}, not {count}"
}

pub data Program {
  code: List<Instruction> = [],
  origins: List<Origin> = [],  // There's one for each instruction.
  routines: List<Routine> = [],
  routine_ids: Map<Text, RoutineId> = Map(),
  variables: List<Variable> = [],
  assignments: List<Site> = [],
  reads: List<Site> = [],
  global_count: u32 = 0,
  global_ids: Map<Text, VariableId> = Map(),
}

pub spec fn Program.is_well_formed(self) -> Bool {
  numbering.is_right(self) and numbering.is_settled(self) and layout.is_right(self)
}

pub fn Program.is_global(self, variable: VariableId) -> Bool { variable < @global_count }

// The `:test` instruction follows the globals' assignments.
pub fn Program.test_address(self) -> Address { @global_count }

// The instruction at this address comes from a `global` line.
pub fn Program.is_global_line(self, address: Address) -> Bool { address < @test_address() }
