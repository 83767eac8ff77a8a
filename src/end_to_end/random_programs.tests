// What `cover` prints for random programs, which is mostly compared with the slow models.
import random
import server/scenarios
import ../main { run_cover, run_tool }
import ../plain_excuses
import ../plain_machine
import ../plain_pairs { LinePair }
import ../sketch

with scenarios

// Returns the place of each failure that `cover` printed, as "file:2:".
fn failures_in(output: Str) -> List<Text> {
  output.lines().filter_map(line => Text(try line.strip_prefix("failed \"\" at ")).cut(' ').0)
}

fn missing_pairs_in(output: Str) -> List<LinePair> {
  output.lines().filter_map(line => {
    ["missing", name, _, from, _, _, to] = line.words().list() else return none
    (name.trim_suffix(":"), try from.to_int(), try to.to_int())
  })
}

fn unread_in(output: Str) -> List<(Text, Int)> {
  output.lines().filter_map(line => {
    ["unread", name, "line", number] = line.words().list() else return none
    (name.trim_suffix(":"), try number.to_int())
  })
}

// Returns the routes or the drafts that `cover` printed, without their blank lines.
fn blocks_in(output: Str) -> List<Text> {
  rest = output.lines().filter(line => not line.starts_with("failed ")).join("\n")
  var blocks = rest.split_text("\n\n").map(block => Text(block))
  _ = blocks.pop()
  blocks
}

// Returns the lines that are about excuses.
fn remarks_in(output: Str) -> List<Text> {
  remarks = output.lines().filter(line => line.cut(' ').0 is "excused" | "stale" | "needless")
  remarks.map(line => Text(line))
}

test "cover agrees with the models on random tests in several files" (seed: u64) {
  var rng = random.new(seed)
  statements = sketch.generate(edit rng)
  var files = Map<Text, Text>(), failures = List<Text>(), covered = Set<LinePair>(), test_count = 0
  for name in ["one", "two", "three"] {
    var source = ""
    for _ in 0..rng.below(3) {
      trial = plain_machine.random_trial(statements, 150, edit rng)
      source += trial.source
      test_count += 1
      covered.add_all(trial.seen)
      if trial.problem is not none { failures.push("{name}:{source.count("\n")}:") }
    }

    files[name] = source
  }

  all = plain_pairs.all(statements)
  missing = all.filter(pair => not covered.has(pair))
  printed = run_tool("cover p one two three --max-steps 150", [
    ("p", sketch.source(statements)),
    ("one", files["one"]),
    ("two", files["two"]),
    ("three", files["three"]),
  ])
  expect failures_in(printed.stdout) == failures
  expect missing_pairs_in(printed.stdout).sorted() == missing
  expect unread_in(printed.stdout) == plain_pairs.unread(statements)

  passed = "{test_count - failures.size} of {test_count.with_noun("test", "tests")} passed"
  pairs = "{covered.size} of {all.size.with_noun("pair", "pairs")} covered"
  expect printed.stdout.lines().last() == "{passed}, {pairs}"
  expect printed.exit_code == if failures.size > 0 { 3 } else if missing.size > 0 { 1 } else { 0 }
}

test "cover agrees with the model on random excuses in several files" (seed: u64) {
  var rng = random.new(seed)
  statements = plain_excuses.repetitive_program(edit rng)
  source = sketch.source(statements)
  trial = plain_machine.random_trial(statements, 150, edit rng)

  // With no tests, every pair has a route.
  untested = run_cover(source).stdout
  (all, routes) = (missing_pairs_in(untested), blocks_in(untested))
  expect all.sorted() == plain_pairs.all(statements)

  drafts = all.map(pair => plain_excuses.draft(statements, pair))
  given = plain_excuses.random_files(plain_excuses.random_excuses(drafts, edit rng), edit rng)
  var files: List<(Str, [u8])> = [("p", source), ("t", trial.source)], options = "--max-steps 150"
  for file in given {
    files.push((file.name, file.source))
    options += " --excuses {file.name}"
  }

  expected = plain_excuses.judge(statements, all, trial, given)
  missing_routes = expected.missing.map(at => Text(routes[at]))
  covered = "{trial.seen.size} of {all.size.with_noun("pair", "pairs")} covered"
  for (option, blocks) in [("", missing_routes), ("--draft", expected.drafts)] {
    printed = run_tool("cover p t {options} {option}", files)
    expect blocks_in(printed.stdout) == blocks
    expect remarks_in(printed.stdout) == expected.excused + expected.unneeded
    expect printed.stdout.ends_with(" passed, {covered}, {expected.excused.size} excused\n")
    expect printed.exit_code == expected.exit_code
  }
}

test "a pasted draft excuses its own pair and no other, even after lines move" (seed: u64) {
  var rng = random.new(seed)
  source = sketch.source(plain_excuses.repetitive_program(edit rng))
  moved = "# moved\n" + source.replace("\n", "  # a comment\n\n").replace(" = ", "=")
  drafts = blocks_in(run_cover(source, options: "--draft").stdout)
  all = missing_pairs_in(run_cover(moved).stdout)
  var pasted = List<Text>(), expected = ""
  for at, (name, from, to) in all {
    pasted.push(drafts[at].replace(`""`, "\"{at}\""))
    expected += "excused {name}: line {from} -> line {to}: {at}\n"
  }

  // If a draft named another's pair, it would give the reason in one of these orders.
  for ordered in [pasted, pasted.reversed()] {
    printed = run_cover(moved, offered: ordered.join("\n"))
    expect printed.exit_code == 0 and printed.stdout.starts_with(expected)
  }
}
