// Random programs, in a form of their own, so that the models which the tests compare against share
// nothing with the real code. They use few names and jump anywhere, so loops, recursion, dead code
// and reads of unassigned locals are all common.
import random { Rng }

pub type Value = number(Int) | name(Text)

// A jump names a statement by its position, and a call names its routine's `:header` that way.
pub type Statement =
  | global(Text, Int)
  | header(is_entry: Bool, parameters: List<Text>)
  | set(Text, Value)
  | compute(Text, Value, Text, Value)
  | branch(Value, Text, Value, Int)
  | goto(Int)
  | call(Text?, Int, List<Value>)
  | give(Value)
  | end

pub const globals: List<Text> = ["g", "h"]
pub const locals: List<Text> = ["a", "b"]

// Each statement has a line before it, for its label.
pub fn line_of(at: Int) -> Int { 2 * at + 2 }

pub fn Statement.assigns(self, name: Str) -> Bool {
  match self {
    :global(to, _) | :set(to, _) | :compute(to, _, _, _) | :call(some(to), _, _) => to == name
    :header(_, parameters) => parameters.any(parameter => parameter == name)
    else => false
  }
}

pub fn Statement.operands(self) -> List<Value> {
  match self {
    :set(_, value) | :give(value) => [value]
    :compute(_, left, _, right) | :branch(left, _, right, _) => [left, right]
    :call(_, _, arguments) => arguments
    else => []
  }
}

pub fn Statement.reads(self, name: Str) -> Bool { @operands().has(:name(name)) }

pub fn generate(edit rng: Rng) -> List<Statement> {
  body_size = rng.between(2, 9)
  parameter_counts = List.filled_by(rng.between(1, 4), _ => rng.between(0, 2))
  var statements = globals.map(name => Statement.global(name, rng.below(3)))
  for routine, parameter_count in parameter_counts {
    statements.push(:header(routine == 0 or rng.chance(0.3), copy locals[..parameter_count]))
    first = statements.size
    for _ in 0..body_size {
      to = first + rng.below(body_size + 1)
      callee = rng.below(parameter_counts.size)
      header = globals.size + callee * (body_size + 2)
      statements.push(any_statement(edit rng, to, header, parameter_counts[callee]))
    }

    // The assembler refuses a local that's never assigned.
    place = if rng.chance(0.7) { 0 } else { rng.below(body_size - 1) }
    for i, local in locals[parameter_count..] {
      statements[first + place + i] = :set(local, :number(rng.below(3)))
    }

    statements.push(:end)
  }

  statements
}

fn any_statement(edit rng: Rng, to: Int, header: Int, argument_count: Size) -> Statement {
  name = pick(edit rng, globals + locals)
  left = any_value(edit rng)
  right = any_value(edit rng)
  arguments = List.filled_by(argument_count, _ => any_value(edit rng))
  match rng.below(14) {
    0..=1 => :set(name, left)
    2..=4 => :compute(name, left, pick(edit rng, ["+", "+", "-", "-", "*", "/", "%"]), right)
    5..=8 => :branch(left, pick(edit rng, ["==", "!=", "<", "<=", ">", ">="]), right, to)
    9 => :goto(to)
    10 => :call(name, header, arguments)
    11..=12 => :call(none, header, arguments)
    else => :give(left)
  }
}

fn any_value(edit rng: Rng) -> Value {
  if rng.chance(0.25) { return :number(rng.between(-1, 3)) }
  :name(pick(edit rng, globals + locals))
}

fn pick(edit rng: Rng, choices: [Text]) -> Text { choices[rng.below(choices.size)] }

fn Value.source(self) -> Text {
  match self {
    :number(number) => "{number}"
    :name(name) => name
  }
}

pub fn source(statements: [Statement]) -> Text {
  var text = ""
  for at, statement in statements {
    text += if statement is :global(_, _) | :header(_, _) { "\n" } else { "l{at}:\n" }
    text += match statement {
      :global(name, value) => "global {name} = {value}"
      :header(true, parameters) => "entry r{at}({parameters.join(", ")})"
      :header(false, parameters) => "routine r{at}({parameters.join(", ")})"
      :set(name, value) => "{name} = {value.source()}"
      :compute(name, left, symbol, right) => "{name} = {left.source()} {symbol} {right.source()}"
      :branch(left, symbol, right, to) => "if {left.source()} {symbol} {right.source()} goto l{to}"
      :goto(to) => "goto l{to}"
      :call(target, header, arguments) => {
        call = "r{header}({arguments.map(argument => argument.source()).join(", ")})"
        if target is some(name) { "{name} = {call}" } else { call }
      }
      :give(value) => "return {value.source()}"
      :end => "end"
    }

    text += "\n"
  }

  text
}
