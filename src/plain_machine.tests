// A slow model of the machine. Each call has a Map of its own for its locals, each value carries
// the line that assigned it, and the pairs that are seen go in a Set.
import random { Rng }
import ./plain_pairs { LinePair }
import ./sketch { Statement, Value, line_of }

data Tagged { value: Int, line: Int? }  // A value that a test set came from no line.
data Stop { problem: Text }

type PlainMachine {
  statements: List<Statement>,
  globals: Map<Text, Tagged>,
  steps_left: Int,
  seen: Set<LinePair>,
}

// A test's source, and what the model says that it does.
pub data Trial { source: Text, problem: Text?, seen: Set<LinePair> }

// Makes up a test that expects the model's results. If a call goes wrong, it's the last line.
pub fn random_trial(statements: [Statement], max_steps: Int, edit rng: Rng) -> Trial {
  var model = PlainMachine.new(statements, max_steps), source = "test \"\"\n"
  has_settings = rng.chance(0.5)
  if has_settings { source += model.random_settings(edit rng) }
  for _ in 0..rng.between(1, 8) {
    header = rng.below(statements.size)
    at = statements[..=header].find_last_where(each => each is :header(true, _)) else continue
    :header(_, parameters) = statements[at] else panic("it was just found")
    arguments = parameters.map(_ => rng.between(-1, 3))
    source += "r{at}({arguments.map(argument => "{argument}").join(", ")})"
    expected = model.call(at, arguments) catch stop {
      return Trial { source: source + "\n", problem: stop.problem, seen: model.seen }
    }

    source += " == {expected}\n"
    if has_settings { source += model.random_settings(edit rng) }
  }

  Trial { source, problem: none, seen: model.seen }
}

fn PlainMachine.new(statements: [Statement], max_steps: Int) -> PlainMachine {
  var globals = Map<Text, Tagged>()
  for at, statement in statements {
    if statement is :global(name, value) { globals[name] = Tagged { value, line: line_of(at) } }
  }

  PlainMachine { statements, globals, steps_left: max_steps, seen: Set() }
}

// Makes up to two settings, and returns their lines.
fn PlainMachine.random_settings(edit self, edit rng: Rng) -> Text {
  var source = ""
  for _ in 0..rng.below(3) {
    name = sketch.globals[rng.below(sketch.globals.size)]
    value = rng.between(-1, 3)
    @globals[name] = Tagged { value, line: none }
    source += "{name} = {value}\n"
  }

  source
}

fn PlainMachine.call(edit self, header: Int, arguments: [Int]) -> Int fails Stop {
  :header(_, parameters) = copy @statements[header] else panic("a call names a header")
  var locals = Map<Text, Tagged>(), at = header + 1
  for i, name in parameters {
    locals[name] = Tagged { value: arguments[i], line: line_of(header) }
  }

  loop {
    line = line_of(at)
    statement = copy @statements[at]
    at += 1
    @step(line)
    match statement {
      :set(name, source) => @assign(edit locals, name, @read(locals, source, line), line)
      :compute(name, left, symbol, right) => {
        value = calculate(@read(locals, left, line), symbol, @read(locals, right, line), line)
        @assign(edit locals, name, value, line)
      }
      :branch(left, symbol, right, to) => {
        if compare(@read(locals, left, line), symbol, @read(locals, right, line)) { at = to }
      }
      :goto(to) => at = to
      :call(target, callee, values) => {
        value = @call(callee, values.map(argument => @read(locals, argument, line)))
        if target is some(name) {
          @step(line)
          @assign(edit locals, name, value, line)
        }
      }
      :give(value) => return @read(locals, value, line)
      :end => return 0
      :global(_, _) | :header(_, _) => panic("a routine has neither inside it")
    }
  }
}

fn PlainMachine.step(edit self, line: Int) {
  if @steps_left == 0 { fail Stop { problem: "too_many_steps at {line}" } }
  @steps_left -= 1
}

fn PlainMachine.read(edit self, locals: Map<Text, Tagged>, source: Value, line: Int) -> Int {
  match source {
    :number(number) => number
    :name(name) => {
      held = (@globals.get(name) else locals.get(name))
        else fail Stop { problem: "{name} at {line}" }
      if held.line is some(from) { @seen.add((name, from, line)) }
      held.value
    }
  }
}

fn PlainMachine.assign(
  edit self,
  edit locals: Map<Text, Tagged>,
  name: Str,
  value: Int,
  line: Int,
) {
  edit scope = if @globals.has(name) { @globals } else { locals }
  scope[name] = Tagged { value, line }
}

fn calculate(a: i128, symbol: Str, b: i128, line: Int) -> Int {
  if b == 0 and symbol is "/" | "%" { fail Stop { problem: "division_by_zero at {line}" } }
  exact = match symbol {
    "+" => a + b
    "-" => a - b
    "*" => a * b
    "/" => a / b
    else => a % b
  }

  Int.of(exact) else fail Stop { problem: "overflow at {line}" }
}

fn compare(a: Int, symbol: Str, b: Int) -> Bool {
  if a == b { return symbol is "==" | "<=" | ">=" }
  symbol == "!=" or symbol.starts_with(if a < b { "<" } else { ">" })
}
