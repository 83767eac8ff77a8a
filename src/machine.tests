import random
import ./helpers { as_lines, line_pair, with_pairs }
import ./plain_machine
import ./plain_pairs { LinePair }
import ./sketch

data Outcome { problems: List<Text>, covered: List<LinePair> }

fn outcome(source: Str, tests: Str, max_steps: Int? = none) -> Outcome {
  with_pairs(source, (assembled, table, edit _) => {
    var seen = Coverage.new(table, assembled.reads.size), problems = List<Text>()
    for test in suite.parse(tests, assembled) {
      run(assembled, test, Limits { max_steps }, edit seen) catch failure {
        problems.push(describe(assembled, failure.problem))
      }
    }

    var covered = List<LinePair>()
    for bit, pair in table.all {
      if seen.is_covered(bit) { covered.push(line_pair(assembled, pair)) }
    }

    Outcome { problems, covered: covered.sorted() }
  })
}

fn describe(assembled: Program, problem: Problem) -> Text {
  match problem {
    :wrong_result(actual, _) => "returned {actual}"
    :stopped(:unassigned(id), at) =>
      "{assembled.variables[id].name} at {assembled.origins[at].line}"
    :stopped(fault, at) => "{fault} at {assembled.origins[at].line}"
  }
}

// Runs one test, and returns its covered pairs as "x 2>5", and then its problem if it has one.
// Semicolons separate the lines.
fn summary(source: Str, calls: Str, max_steps: Int? = none) -> Text {
  found = outcome(as_lines(source), as_lines("test \"\"; {calls}"), max_steps)
  (found.covered.map(((name, from, to)) => "{name} {from}>{to}") + found.problems).join(", ")
}

test "running both lines of a pair doesn't cover it, even if the values are equal" {
  source = "entry f(c); x = 1; if c == 0 goto a; x = 1; a:; return x; end"
  expect summary(source, "f(1) == 1") == "c 1>3, x 4>6"
  expect summary(source, "f(1); f(0)") == "c 1>3, x 2>6, x 4>6"
}

test "a recursive call's assignment doesn't become its caller's last writer" {
  source = "entry f(n); x = 1; if n == 0 goto inner; f(0); a:; return x; inner:; x = 2; end"
  expect summary(source, "f(1) == 1") == "n 1>3, x 2>6"
}

test "a local doesn't keep its value from an earlier call" {
  expect summary("entry f(n); if n == 0 goto a; x = 1; a:; return x; end", "f(1); f(0)")
    == "n 1>2, x 3>5, x at 5"
}

test "a global lasts from one call to the next, but not into the next test" {
  source = "global g = 7; entry set(); g = 1; end; entry get(); return g; end"
  expect summary(source, "set(); get() == 1") == "g 3>6"
  expect summary(source, "set(); test \"next\"; get() == 7") == "g 1>6"
}

test "a read of a value that a test set covers no pair, even if the number is the same" {
  source = "global g = 7; entry set(); g = 1; end; entry get(); return g; end"
  value = each(1, 7, 9)
  expect summary(source, "g = {value}; get() == {value}; get() == {value}") == ""
  expect summary(source, "set(); g = {value}; get() == {value}") == ""

  // The program's own values still count, before the setting and after it.
  expect summary(source, "get() == 7; g = {value}; get() == {value}") == "g 1>6"
  expect summary(source, "g = {value}; set(); get() == 1") == "g 3>6"
  expect summary(source, "g = {value}; test \"next\"; get() == 7") == "g 1>6"
}

test "a setting costs no pair of another global, or of a value that's computed from it" {
  source = "global g = 1; global h = 2; entry f(); g = g + h; return g; end"
  expect summary(source, "g = 5; f() == 7") == "g 4>5, h 2>4"
}

test "a test stops at its first wrong result" {
  expect summary("entry f(a); return a; end; entry g(b); return b; end", "f(3) == 4; g(1)")
    == "a 1>2, returned 3"
}

// Returns what goes wrong in a test of an entry that returns its argument.
fn echo_problems(calls: [Text]) -> List<Text> {
  outcome("entry f(a)\nreturn a\nend", "test \"\"\n{calls.join("\n")}").problems
}

test "a result has to be exactly the expected number, at zero and at the edges" {
  numbers = [Int.min_value(), -(1 << 32), -2, -1, 0, 1, 2, 1 << 32, Int.max_value()]
  for actual in numbers {
    for expected in numbers {
      problems: List<Text> = if actual == expected { [] } else { ["returned {actual}"] }
      expect echo_problems(["f({actual}) == {expected}"]) == problems
    }
  }
}

test "a wrong result fails its test, whatever was expected" (expected: Int, other: Int) {
  right = "f({expected}) == {expected}"
  expect echo_problems([right]).is_empty()
  for actual in [other, expected +% 1, expected -% 1, ~expected] {
    if actual == expected { continue }
    wrong = "f({actual}) == {expected}"
    expect echo_problems([wrong, right]) == ["returned {actual}"]
    expect echo_problems([right, "f({other})", wrong]) == ["returned {actual}"]
  }
}

test "an assignment that faults gives nothing a value" {
  expect summary("entry f(a); b = 1 / a; return b; end", "f(0)") == "a 1>2, division_by_zero at 2"
}

test "the limit on steps is exact" {
  source = "entry f(); x = g(); end; routine g(); end"
  expect summary(source, "f()", 4) == ""
  expect summary(source, "f()", 3) == "too_many_steps at 3"
  expect summary("entry f(); a:; goto a; end", "f()", 1000) == "too_many_steps at 3"
}

test "arithmetic at its edges" {
  (low, high) = (Int.min_value(), Int.max_value())
  expect apply(-7, :divide, 2) == -3 and apply(-7, :remainder, 2) == -1
  expect apply(low, :remainder, -1) == 0
  expect apply(1, each(Operator.divide, Operator.remainder), 0) fails :division_by_zero
  expect apply(low, each(Operator.add, Operator.multiply, Operator.divide), -1) fails :overflow
  expect apply(high, :subtract, -1) fails :overflow
}

test "random tests of a random program get the model's results and coverage" (seed: u64) {
  var rng = random.new(seed)
  max_steps = 150
  for _ in 0..20 {
    statements = sketch.generate(edit rng)
    var tests = "", problems = List<Text>(), covered = Set<LinePair>()
    for _ in 0..3 {
      trial = plain_machine.random_trial(statements, max_steps, edit rng)
      tests += trial.source
      if trial.problem is some(problem) { problems.push(problem) }
      covered.add_all(trial.seen)
    }

    expect outcome(sketch.source(statements), tests, max_steps)
      == Outcome { problems, covered: covered.keys().sorted() }
  }
}
