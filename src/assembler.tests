import random
import ./helpers { mistake_in }
import ./sketch

const sample = """
  global sum = -5

  entry main(n)
  again:              # a label takes no instruction
    n = twice(n, n)
    sum = sum + n
    if n <= 9 goto again
  end

  routine twice(a, b)
    return a
  end
  """

test "a program, worked by hand" {
  assembled = assemble(sample)
  expected: List<Instruction> = [
    :move(Target { variable: 0, assignment: 0 }, :number(-5)),
    :test,
    :enter(0),
    :call(1, [:variable(1, 0), :variable(1, 0)]),
    :receive(Target { variable: 1, assignment: 2 }),
    :compute(Target { variable: 0, assignment: 3 }, :variable(0, 1), :add, :variable(1, 2)),
    :branch(:variable(1, 3), :at_most, :number(9), 3),
    :leave(:number(0)),
    :enter(1),
    :leave(:variable(2, 4)),
    :leave(:number(0)),
  ]

  expect assembled.code == expected
  expect assembled.origins[2..].map(origin => origin.line) == [3, 5, 5, 6, 7, 8, 10, 11, 12]
  expect assembled.variables.map(variable => variable.name).join(" ") == "sum n a b"
  expect assembled.routines[1].first_local == 2 and assembled.routines[1].first_assignment == 4
}

fn problem(lines: Str) -> Text { mistake_in(lines, source => assemble(source)) }

test "a mistake in a declaration is named, with its line" {
  expect problem("") == "1: the program has no entry for a test to call"
  expect problem("routine f(); end") == "1: the program has no entry for a test to call"
  expect problem("x = 1") == "1: expected 'global', 'routine' or 'entry'"
  expect problem("global x") == "1: expected '='"
  expect problem("global x = 1; global x = 2") == "2: there's already a variable called x"
  expect problem("global x = 1; entry f(x); end") == "2: there's already a variable called x"
  expect problem("entry f(x, x); end") == "1: there's already a variable called x"
  expect problem("entry f(); end; global x = 1") == "3: globals come before the first routine"
  expect problem("entry f(); end; routine f(); end") == "3: there's already a routine called f"
  expect problem("entry f(); return") == "1: f has no 'end'"
  expect problem("entry f(); entry g(); end") == "2: expected 'end' before the next routine"
}

test "a mistake in a statement is named, with its line" {
  expect problem("entry f(); a:; a:; end") == "3: there's already a label called a"
  expect problem("entry f(); a:; end; entry g(); goto a; end")
    == "5: this routine has no label called a"
  expect problem("entry f(x); end; entry g(); return x; end") == "4: x is never assigned"
  expect problem("entry f(); g(); end") == "2: there's no routine called g"
  expect problem("entry f(x); f(1, 2); end") == "2: f takes 1 argument, not 2"
  expect problem("entry f(x); if x goto a; end") == "2: expected a comparison"
  expect problem("entry f(x); if x < 1 a; end") == "2: expected 'goto'"
  expect problem("entry f(x); x = 1 + 2 + 3; end") == "2: expected the end of the line"
}

test "a label or a variable called end is blamed on its own line" {
  expect problem("entry f(); goto a; end = 1; a:; end") == "3: expected the end of the line"
  expect problem("entry f(); a:; y = x; end:; x = 1; goto a; end")
    == "4: expected the end of the line"
}

test "a malformed line in a valid program is the one that's named" (seed: u64) {
  var rng = random.new(seed)
  source = sketch.source(sketch.generate(edit rng))
  lines = source.lines()

  // It begins like a real line, so the assembler may have acted on it before it sees the mistake.
  for start in lines {
    for rest in [" ?", " = =", "::"] {
      at = rng.below(lines.size + 1)
      malformed = "{start}{rest}"
      var damaged = copy lines
      damaged.insert(at, malformed)
      expect problem(damaged.join("\n")).cut(':').0 == "{at + 1}"
    }
  }
}

test "a damaged program is assembled or refused, with no panic" (position: u16, byte: u8?) {
  var source = copy sample.bytes
  index = Int(position) % source.size
  if byte is some(new_byte) { source[index] = new_byte } else { source.truncate(index) }
  _ = problem(source.utf8_lossy())
}
