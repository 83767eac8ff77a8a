// A slow model of the machine. Each call has a Map of its own for its locals, each value carries
// the line that assigned it, and the pairs that are seen go in a Set.
import ./plain_pairs { LinePair }
import ./sketch { Statement, Value, line_of }

data Tagged { value: Int, line: Int }
pub data Stop { problem: Text }

pub type PlainMachine {
  statements: List<Statement>,
  globals: Map<Text, Tagged>,
  steps_left: Int,
  pub readonly seen: Set<LinePair>,
}

pub fn PlainMachine.new(statements: [Statement], max_steps: Int) -> PlainMachine {
  var globals = Map<Text, Tagged>()
  for at, statement in statements {
    if statement is :global(name, value) { globals[name] = Tagged { value, line: line_of(at) } }
  }

  PlainMachine { statements, globals, steps_left: max_steps, seen: Set() }
}

pub fn PlainMachine.call(edit self, header: Int, arguments: [Int]) -> Int fails Stop {
  :header(_, parameters) = copy @statements[header] else panic("a call names a header")
  var locals = Map<Text, Tagged>(), at = header + 1
  for i, name in parameters {
    locals[name] = Tagged { value: arguments[i], line: line_of(header) }
  }

  loop {
    line = line_of(at)
    statement = copy @statements[at]
    at += 1
    @step(line)
    match statement {
      :set(name, source) => @assign(edit locals, name, @read(locals, source, line), line)
      :compute(name, left, symbol, right) => {
        value = calculate(@read(locals, left, line), symbol, @read(locals, right, line), line)
        @assign(edit locals, name, value, line)
      }
      :branch(left, symbol, right, to) => {
        if compare(@read(locals, left, line), symbol, @read(locals, right, line)) { at = to }
      }
      :goto(to) => at = to
      :call(target, callee, values) => {
        value = @call(callee, values.map(argument => @read(locals, argument, line)))
        if target is some(name) {
          @step(line)
          @assign(edit locals, name, value, line)
        }
      }
      :give(value) => return @read(locals, value, line)
      :end => return 0
      :global(_, _) | :header(_, _) => panic("a routine has neither inside it")
    }
  }
}

fn PlainMachine.step(edit self, line: Int) {
  if @steps_left == 0 { fail Stop { problem: "too_many_steps at {line}" } }
  @steps_left -= 1
}

fn PlainMachine.read(edit self, locals: Map<Text, Tagged>, source: Value, line: Int) -> Int {
  match source {
    :number(number) => number
    :name(name) => {
      held = (@globals.get(name) else locals.get(name))
        else fail Stop { problem: "{name} at {line}" }
      @seen.add((name, held.line, line))
      held.value
    }
  }
}

fn PlainMachine.assign(
  edit self,
  edit locals: Map<Text, Tagged>,
  name: Str,
  value: Int,
  line: Int,
) {
  edit scope = if @globals.has(name) { @globals } else { locals }
  scope[name] = Tagged { value, line }
}

fn calculate(a: i128, symbol: Str, b: i128, line: Int) -> Int {
  if b == 0 and symbol is "/" | "%" { fail Stop { problem: "division_by_zero at {line}" } }
  exact = match symbol {
    "+" => a + b
    "-" => a - b
    "*" => a * b
    "/" => a / b
    else => a % b
  }

  Int.of(exact) else fail Stop { problem: "overflow at {line}" }
}

fn compare(a: Int, symbol: Str, b: Int) -> Bool {
  if a == b { return symbol is "==" | "<=" | ">=" }
  symbol == "!=" or symbol.starts_with(if a < b { "<" } else { ">" })
}
