// Writes what the commands print.
import io
import ./pairs { Pair, Pairs }
import ./program { Program }

pub fn list(program: Program, pairs: Pairs, is_reachable: [Bool], add: fn([u8]) fails io.Error) {
  for pair in pairs.all { add("{describe(program, pair)}\n") }
  add(left_out(program, is_reachable))
  add("{pairs.all.size.with_noun("pair", "pairs")}\n")
}

fn describe(program: Program, pair: Pair) -> Text {
  assignment = program.assignments[pair.assignment]
  from = program.origins[assignment.address].line
  to = program.origins[program.reads[pair.read].address].line
  "{program.variables[assignment.variable].name}: line {from} -> line {to}"
}

// Dead code has no pairs, so without this note it would look fully covered.
fn left_out(program: Program, is_reachable: [Bool]) -> Text {
  var lines = List<Int>()
  for site in program.assignments + program.reads {
    if not is_reachable[site.address] { lines.push(program.origins[site.address].line) }
  }

  if lines.is_empty() { return "" }
  lines.sort()
  lines.dedup()
  numbers = lines.map(line => "{line}").join(", ")
  "left out, since no test can get there: {if lines.size == 1 { "line" } else { "lines" }} {numbers}\n"
}
