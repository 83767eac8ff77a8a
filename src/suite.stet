// Reads a file of tests. README.md describes the format.
import ./program { Program, RoutineId, VariableId }
import ./syntax { Line, SyntaxError }

pub data Call { line: Int, entry: RoutineId, arguments: List<Int>, expected: Int? }
pub type Action = call(Call) | set(global: VariableId, value: Int)
pub data Test { name: Text, actions: List<Action> }

pub fn parse(source: Str, program: Program) -> List<Test> {
  var tests = List<Test>()
  syntax.each_line(source, (edit line) => {
    name = line.name()
    if line.eat("(") {
      if tests.is_empty() { fail line.error("expected 'test' before the first call") }
      tests[tests.size - 1].actions.push(:call(parse_call(edit line, name, program)))
    } else if line.eat("=") {
      if tests.is_empty() { fail line.error("expected 'test' before the first setting") }
      global = program.global_ids.get(name) else fail line.error("there's no global called {name}")
      tests[tests.size - 1].actions.push(:set(global, line.integer()))
    } else if name == "test" {
      tests.push(Test { name: line.quoted(), actions: [] })
    } else {
      fail line.error("expected 'test' or a call")
    }
  })

  tests
}

fn parse_call(edit line: Line, name: Str, program: Program) -> Call {
  entry = program.routine_ids.get(name) else fail line.error("there's no routine called {name}")
  routine = program.routines[entry]
  if not routine.is_entry {
    fail line.error("{name} isn't an entry, so a test can't call it")
  }

  arguments = line.items((edit rest) => rest.integer())
  if routine.argument_problem(arguments.size) is some(problem) { fail line.error(problem) }
  expected: Int? = if line.eat("==") { line.integer() } else { none }
  Call { line: line.number, entry, arguments, expected }
}
