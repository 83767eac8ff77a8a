// Turns source text into a Program. README.md describes the language.
import ./layout
import ./numbering
import ./program {
  Address, AssignmentId, Comparison, Instruction, Operand, Operator, Origin, Program, Routine,
  RoutineId, Site, Target, Variable, VariableId,
}
import ./syntax { Line, SyntaxError }

// A jump or a call, which names something that may come later in the source.
data Reference { address: Address, name: Text }

type Assembler {
  program: Program = Program {},
  calls: List<Reference> = [],

  // These describe the routine that's being read.
  routine: RoutineId? = none,
  locals: Map<Text, VariableId> = Map(),
  labels: Map<Text, Address> = Map(),
  jumps: List<Reference> = [],
}
  claim numbering.is_right(@program)
  claim @program.origins.size == @program.code.size
  claim if @routine is some(id) {
    is_partway(@program, id, @labels, @jumps)
  } else {
    layout.is_right(@program) and @labels.is_empty() and @jumps.is_empty()
  }
  claim every name, id in @program.global_ids {
    @program.variables.get(id) is some(known) and known.name == name
  }
  claim every name, id in @locals {
    @program.variables.get(id) is some(known) and known.name == name
  }

// The earlier routines are finished, and each of this one's jumps is waiting for one of its labels.
spec fn is_partway(
  program: Program,
  id: Int,
  labels: Map<Text, Address>,
  jumps: [Reference],
) -> Bool {
  start = program.routines.get(id)?.start else return false
  id == program.routines.size - 1
    and layout.is_right_up_to(program, id, start)
    and every _, address in labels { start <= address <= program.code.size }
    and every jump in jumps { start <= jump.address }
    and every address in start..program.code.size {
      layout.is_in(program, address, id)
        and if program.code[address] is :jump(_) | :branch(_, _, _, _) {
          any jump in jumps { jump.address == address }
        }
    }
}

pub fn assemble(source: Str) -> Program {
  require source.size <= program.max_source_bytes
  claim if succeeds { result.is_well_formed() }

  // Each instruction has the number and the text of one line of the source.
  claim if succeeds {
    result.origins.size == result.code.size
      and every origin in result.origins { syntax.is_line(source, origin.line, origin.text) }
  }

  var assembler = Assembler {}
  syntax.each_line(source, (edit line) => {
    invariant numbering.is_settled(assembler.program)
    invariant every origin in assembler.program.origins {
      syntax.is_line(source, origin.line, origin.text)
    }

    if assembler.routine is some(routine) {
      assembler.statement(edit line, routine)
    } else {
      assembler.declaration(edit line)
    }
  })

  if assembler.routine is some(id) {
    routine = assembler.program.routines[id]
    fail assembler.error_at(routine.start, "{routine.name} has no 'end'")
  }

  if not assembler.program.routines.any(routine => routine.is_entry) {
    fail SyntaxError { line: 1, message: "the program has no entry for a test to call" }
  }

  assembler.resolve_calls()
  take assembler.program
}

// The instructions that have been added all come from this line.
spec fn adds_only(before: [Origin], after: [Origin], line: Line) -> Bool {
  before.is_prefix_of(after) and every i in before.size..after.size {
    after[i].line == line.number and after[i].text == line.text()
  }
}

fn Assembler.declaration(edit self, edit line: Line) {
  proved require @routine is none
  proved require numbering.is_settled(@program)
  claim if succeeds { numbering.is_settled(@program) }
  claim adds_only(old @program.origins, @program.origins, old line)

  if line.eat_keyword("global") {
    @global(edit line)
  } else if line.eat_keyword("routine") {
    @begin_routine(edit line, is_entry: false)
  } else if line.eat_keyword("entry") {
    @begin_routine(edit line, is_entry: true)
  } else {
    fail line.error("expected 'global', 'routine' or 'entry'")
  }
}

fn Assembler.global(edit self, edit line: Line) {
  proved require @routine is none and numbering.is_settled(@program)

  if not @program.routines.is_empty() { fail line.error("globals come before the first routine") }
  name = line.name()
  if @program.global_ids.has(name) { fail line.error("there's already a variable called {name}") }
  line.skip("=")
  value = line.integer()

  @program.global_ids[name] = @new_variable(name)
  @program.global_count += 1
  @emit(line, :move(@target(name), :number(value)))
}

fn Assembler.begin_routine(edit self, edit line: Line, is_entry: Bool) {
  proved require @routine is none and numbering.is_settled(@program)

  if @program.routines.is_empty() { @emit(line, :test) }
  name = line.name()
  if @program.routine_ids.has(name) { fail line.error("there's already a routine called {name}") }
  line.skip("(")
  parameters = line.items((edit rest) => rest.name())

  routine = Routine {
    name,
    is_entry,
    start: @next_address(),
    end: @next_address(),  // `end_routine` sets this and `local_count`.
    parameter_count: u32(parameters.size),
    first_local: VariableId(@program.variables.size),
    local_count: 0,
    first_assignment: AssignmentId(@program.assignments.size),
  }

  for done, parameter in parameters {
    invariant @program.variables.size == routine.first_local + done
    invariant @program.assignments.size == routine.first_assignment + done
    invariant numbering.has_own_parameters(@program, routine, done)

    if @program.global_ids.has(parameter) or @locals.has(parameter) {
      fail line.error("there's already a variable called {parameter}")
    }

    _ = @target(parameter)
  }

  id = RoutineId(@program.routines.size)
  @routine = id
  @program.routine_ids[name] = id
  @program.routines.push(routine)
  @emit(line, :enter(id))
}

fn Assembler.end_routine(edit self, id: RoutineId) {
  proved require @routine == id and @program.routines[id].start < @program.code.size
  proved require @program.code.last() is some(:leave(_))
  proved require every _, address in @labels { address < @program.code.size }

  for done, jump in @jumps {
    invariant every earlier in @jumps[..done] {
      @program.code.get(earlier.address) is some(:jump(to) | :branch(_, _, _, to))
        and @program.routines[id].start <= to < @program.code.size
    }

    address = @labels.get(jump.name)
      else fail @error_at(jump.address, "this routine has no label called {jump.name}")
    match edit @program.code[jump.address] {
      :jump(to) | :branch(_, _, _, to) => to = address
      else => panic("only a jump or a branch names a label")
    }
  }

  for name, local in @locals {
    variable = @program.variables[local]
    if variable.assignments.is_empty() {
      fail @error_at(@program.reads[variable.reads[0]].address, "{name} is never assigned")
    }
  }

  @program.routines[id].end = @next_address()
  @program.routines[id].local_count = u32(@locals.size)
  @routine = none
  @locals = Map()
  @labels = Map()
  @jumps.clear()
}

fn Assembler.resolve_calls(edit self) {
  for call in @calls {
    id = @program.routine_ids.get(call.name)
      else fail @error_at(call.address, "there's no routine called {call.name}")
    :call(routine, arguments) =
      edit @program.code[call.address] else panic("only a call names a routine")
    if @program.routines[id].argument_problem(arguments.size) is some(problem) {
      fail @error_at(call.address, problem)
    }

    routine = id
  }
}

fn Assembler.statement(edit self, edit line: Line, routine: RoutineId) {
  proved require @routine == routine
  proved require numbering.is_settled(@program)
  claim if succeeds { numbering.is_settled(@program) }
  claim adds_only(old @program.origins, @program.origins, old line)

  if line.eat_keyword("end") {
    line.finish()  // If this is `end = 1`, the routine isn't complete enough to be checked.
    @emit(line, :leave(:number(0)))
    @end_routine(routine)
  } else if line.eat_keyword("return") {
    value: Operand = if line.is_finished() { :number(0) } else { @operand(edit line) }
    @emit(line, :leave(value))
  } else if line.eat_keyword("goto") {
    @emit(line, :jump(@label(edit line)))
  } else if line.eat_keyword("if") {
    @branch(edit line)
  } else if line.eat_keyword("routine") or line.eat_keyword("entry") {
    fail line.error("expected 'end' before the next routine")
  } else {
    name = line.name()
    if line.eat(":") {
      if @labels.has(name) { fail line.error("there's already a label called {name}") }
      @labels[name] = @next_address()
    } else if line.eat("(") {
      @call(edit line, name)
    } else {
      line.skip("=")
      @assignment(edit line, name)
    }
  }
}

fn Assembler.branch(edit self, edit line: Line) {
  proved require @routine is not none and numbering.is_settled(@program)

  left = @operand(edit line)
  comparison = eat_comparison(edit line) else fail line.error("expected a comparison")
  right = @operand(edit line)
  if not line.eat_keyword("goto") { fail line.error("expected 'goto'") }
  @emit(line, :branch(left, comparison, right, @label(edit line)))
}

fn Assembler.assignment(edit self, edit line: Line, assigned: Str) {
  proved require @routine is not none and numbering.is_settled(@program)

  left: Operand = if line.is_at_integer() {
    :number(line.integer())
  } else {
    name = line.name()
    if line.eat("(") {
      @call(edit line, name)
      @emit(line, :receive(@target(assigned)))
      return
    }

    @read(name)
  }

  if eat_operator(edit line) is some(operator) {
    right = @operand(edit line)
    @emit(line, :compute(@target(assigned), left, operator, right))
  } else {
    @emit(line, :move(@target(assigned), left))
  }
}

fn Assembler.call(edit self, edit line: Line, name: Str) {
  proved require @routine is not none and numbering.is_settled(@program)

  arguments = line.items((edit rest) => @operand(edit rest))
  @calls.push(Reference { address: @next_address(), name })
  @emit(line, :call(0, arguments))  // `resolve_calls` fills in the routine.
}

// Reads the name of a label, and returns a placeholder that `end_routine` replaces.
fn Assembler.label(edit self, edit line: Line) -> Address {
  proved require @routine is not none

  @jumps.push(Reference { address: @next_address(), name: line.name() })
  0
}

fn Assembler.operand(edit self, edit line: Line) -> Operand {
  if line.is_at_integer() { :number(line.integer()) } else { @read(line.name()) }
}

// Notes that the next instruction reads this variable.
fn Assembler.read(edit self, name: Str) -> Operand {
  claim result is :variable(id, _) and @program.variables[id].name == name

  variable = @variable(name)
  site = Site { address: @next_address(), variable }
  if @program.variables[variable].reads.last() is some(read) and @program.reads[read] == site {
    return :variable(variable, read)
  }

  new_read = u32(@program.reads.size)
  @program.reads.push(site)
  @program.variables[variable].reads.push(new_read)
  :variable(variable, new_read)
}

// Notes that the next instruction assigns this variable.
fn Assembler.target(edit self, name: Str) -> Target {
  claim @program.variables[result.variable].name == name

  variable = @variable(name)
  assignment = AssignmentId(@program.assignments.size)
  @program.assignments.push(Site { address: @next_address(), variable })
  @program.variables[variable].assignments.push(assignment)
  Target { variable, assignment }
}

// Any name that isn't a global's is a local's.
fn Assembler.variable(edit self, name: Str) -> VariableId {
  if (@locals.get(name) else @program.global_ids.get(name)) is some(known) { return known }
  local = @new_variable(name)
  @locals[name] = local
  local
}

fn Assembler.new_variable(edit self, name: Str) -> VariableId {
  @program.variables.push(Variable { name })
  VariableId(@program.variables.size - 1)
}

fn Assembler.next_address(self) -> Address { Address(@program.code.size) }

fn Assembler.emit(edit self, line: Line, take instruction: Instruction) {
  proved require @routine is not none or instruction is :move(_, _) | :test
  proved require if instruction is :jump(_) | :branch(_, _, _, _) {
    @jumps.last()?.address == @program.code.size
  }

  proved require numbering.is_own(@program, @program.code.size, instruction)
  proved require every site in @program.assignments {
    site.address < @program.code.size or instruction.assigns(@program.routines, site.variable)
  }

  proved require every site in @program.reads {
    site.address < @program.code.size or instruction.reads(site.variable)
  }

  @program.code.push(instruction)
  @program.origins.push(Origin { line: line.number, text: line.text(), routine: @routine })
}

fn Assembler.error_at(self, address: Address, message: Str) -> SyntaxError {
  SyntaxError { line: @program.origins[address].line, message }
}

fn eat_operator(edit line: Line) -> Operator? {
  for operator in Operator.all {
    if line.eat(operator.symbol) { return operator }
  }

  none
}

fn eat_comparison(edit line: Line) -> Comparison? {
  for comparison in Comparison.all {
    if line.eat(comparison.symbol) { return comparison }
  }

  none
}
