// Reads a file of tests. README.md describes the format.
import ./program { Program, RoutineId }
import ./syntax { Line, SyntaxError }

pub data Call { line: Int, entry: RoutineId, arguments: List<Int>, expected: Int? }
pub data Test { name: Text, calls: List<Call> }

pub fn parse(source: Str, program: Program) -> List<Test> {
  var tests = List<Test>()
  syntax.each_line(source, (edit line) => {
    name = line.name()
    if line.eat("(") {
      if tests.is_empty() { fail line.error("expected 'test' before the first call") }
      tests[tests.size - 1].calls.push(parse_call(edit line, name, program))
    } else if name == "test" {
      tests.push(Test { name: line.quoted(), calls: [] })
    } else {
      fail line.error("expected 'test' or a call")
    }
  })

  tests
}

fn parse_call(edit line: Line, name: Str, program: Program) -> Call {
  entry = program.routine_ids.get(name) else fail line.error("there's no routine called {name}")
  routine = program.routines[entry]
  if not routine.is_entry {
    fail line.error("{name} isn't an entry, so a test can't call it")
  }

  arguments = line.items((edit rest) => rest.integer())
  if routine.argument_problem(arguments.size) is some(problem) { fail line.error(problem) }
  expected: Int? = if line.eat("==") { line.integer() } else { none }
  Call { line: line.number, entry, arguments, expected }
}
