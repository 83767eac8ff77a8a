// Writes what the commands print.
import io
import printf
import ./coverage { Coverage }
import ./machine { Failure }
import ./pairs { Pair, Pairs }
import ./program { Program }
import ./search { Search }

pub fn list(program: Program, pairs: Pairs, is_reachable: [Bool], add: fn([u8]) fails io.Error) {
  for pair in pairs.all { add("{describe(program, pair)}\n") }
  add(left_out(program, is_reachable))
  add("{pairs.all.size.with_noun("pair", "pairs")}\n")
}

pub fn missing(program: Program, coverage: Coverage, search: Search, add: fn([u8]) fails io.Error) {
  for bit, pair in coverage.pairs.all {
    if not coverage.is_covered(bit) { add("missing {describe(program, pair)}\n") }
  }

  add(left_out(program, search.is_reachable))
}

pub fn failure(program: Program, file: Str, test_name: Str, failure: Failure) -> Text {
  problem = match failure.problem {
    :wrong_result(actual, expected) => "expected {expected}, but got {actual}"
    :stopped(fault, address) => {
      what = match fault {
        :unassigned(variable) => "reads {program.variables[variable].name} before it's assigned"
        :overflow => "overflows 64 bits"
        :division_by_zero => "divides by zero"
        :too_many_steps => "would exceed --max-steps"
      }

      "line {program.origins[address].line} {what}"
    }
  }

  printf.replace_control_chars("failed \"{test_name}\" at {file}:{failure.line}: {problem}") + "\n"
}

pub fn totals(test_count: Int, failed_count: Int, coverage: Coverage) -> Text {
  tests = test_count.with_noun("test", "tests")
  pairs = coverage.pairs.all.size.with_noun("pair", "pairs")
  "{test_count - failed_count} of {tests} passed, {coverage.covered_count()} of {pairs} covered\n"
}

fn describe(program: Program, pair: Pair) -> Text {
  assignment = program.assignments[pair.assignment]
  from = program.origins[assignment.address].line
  to = program.origins[program.reads[pair.read].address].line
  "{program.variables[assignment.variable].name}: line {from} -> line {to}"
}

// Dead code has no pairs, so without this note it would look fully covered.
fn left_out(program: Program, is_reachable: [Bool]) -> Text {
  var lines = List<Int>()
  for site in program.assignments + program.reads {
    if not is_reachable[site.address] { lines.push(program.origins[site.address].line) }
  }

  if lines.is_empty() { return "" }
  lines.sort()
  lines.dedup()
  numbers = lines.map(line => "{line}").join(", ")
  "left out, since no test can get there: {if lines.size == 1 { "line" } else { "lines" }} {numbers}\n"
}
