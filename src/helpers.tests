// What the tests of several modules share. The slow models use none of this, since it calls the
// real code.
import ./assembler
import ./flow { Flow }
import ./pairs { Pair, Pairs }
import ./plain_pairs { LinePair }
import ./program { Program }
import ./search { Search }
import ./syntax { SyntaxError }

// A short sample is written on one line, with a semicolon for each line break.
pub fn as_lines(sample: Str) -> Text { sample.replace(";", "\n") }

// Returns the mistake that `parse` finds in a sample's lines, as "2: expected a name", or "none".
pub fn mistake_in<T>(sample: Str, parse: fn(Str) -> T fails SyntaxError) -> Text {
  _ = parse(as_lines(sample)) catch e { return "{e.line}: {e.message}" }
  "none"
}

// Assembles a program and finds its pairs. They go to a closure, since a Search borrows the rest.
pub fn with_pairs<T: Owned, E>(
  source: Str,
  use: fn(Program, Pairs, edit Search) -> T fails E,
) -> T {
  assembled = assembler.assemble(source)
  graph = Flow.new(assembled)
  var finder = Search.new(assembled, graph)
  table = Pairs.new(assembled, edit finder)
  use(assembled, table, edit finder)
}

// Returns a pair as the models name it.
pub fn line_pair(assembled: Program, pair: Pair) -> LinePair {
  from = assembled.assignments[pair.assignment]
  to = assembled.reads[pair.read]
  name = assembled.variables[from.variable].name
  (name, assembled.origins[from.address].line, assembled.origins[to.address].line)
}
