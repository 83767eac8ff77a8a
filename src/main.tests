// Runs the real main on a simulated machine. The tests that do so are in end_to_end/, by topic.
import random
import server/scenarios { CommandResult, run_command, start_command }
import ./plain_excuses
import ./plain_machine
import ./plain_pairs { LinePair }
import ./sketch
import ./end_to_end/samples { checkout }

// Runs the command on a new machine that has only these files, each a name and its contents.
pub fn run_tool(arguments: Str, files: [(Str, [u8])] = []) -> CommandResult {
  var printed = CommandResult {}
  scenarios.run(main, autostart: false, files: files, () => { printed = run_command(arguments) })
  printed
}

// In what this prints, the program's file is called p.
pub fn run_list(source: Str) -> CommandResult { run_tool("list p", [("p", source)]) }

// The program's file is called p, the tests' t and the excuses' e.
pub fn run_cover(
  source: Str,
  tests: Str = "",
  offered: Str? = none,
  options: Str = "",
) -> CommandResult {
  var files: List<(Str, [u8])> = [("p", source), ("t", tests)], arguments = "cover p t"
  if offered is some(text) {
    files.push(("e", text))
    arguments += " --excuses e"
  }

  run_tool("{arguments} {options}", files)
}

pub fn refusal(message: Str) -> CommandResult {
  CommandResult { exit_code: 2, stderr: "defuse: {message}\n" }
}

// Returns the place of each failure that `cover` printed, as "file:2:".
fn failures_in(output: Str) -> List<Text> {
  output.lines().filter_map(line => Text(try line.strip_prefix("failed \"\" at ")).cut(' ').0)
}

fn missing_pairs_in(output: Str) -> List<LinePair> {
  output.lines().filter_map(line => {
    ["missing", name, _, from, _, _, to] = line.words().list() else return none
    (name.trim_suffix(":"), try from.to_int(), try to.to_int())
  })
}

fn unread_in(output: Str) -> List<(Text, Int)> {
  output.lines().filter_map(line => {
    ["unread", name, "line", number] = line.words().list() else return none
    (name.trim_suffix(":"), try number.to_int())
  })
}

test "cover agrees with the models on random tests in several files" (seed: u64) with scenarios {
  var rng = random.new(seed)
  statements = sketch.generate(edit rng)
  var files = Map<Text, Text>(), failures = List<Text>(), covered = Set<LinePair>(), test_count = 0
  for name in ["one", "two", "three"] {
    var source = ""
    for _ in 0..rng.below(3) {
      trial = plain_machine.random_trial(statements, 150, edit rng)
      source += trial.source
      test_count += 1
      covered.add_all(trial.seen)
      if trial.problem is not none { failures.push("{name}:{source.count("\n")}:") }
    }

    files[name] = source
  }

  all = plain_pairs.all(statements)
  missing = all.filter(pair => not covered.has(pair))
  printed = run_tool("cover p one two three --max-steps 150", [
    ("p", sketch.source(statements)),
    ("one", files["one"]),
    ("two", files["two"]),
    ("three", files["three"]),
  ])
  expect failures_in(printed.stdout) == failures
  expect missing_pairs_in(printed.stdout).sorted() == missing
  expect unread_in(printed.stdout) == plain_pairs.unread(statements)

  passed = "{test_count - failures.size} of {test_count.with_noun("test", "tests")} passed"
  pairs = "{covered.size} of {all.size.with_noun("pair", "pairs")} covered"
  expect printed.stdout.lines().last() == "{passed}, {pairs}"
  expect printed.exit_code == if failures.size > 0 { 3 } else if missing.size > 0 { 1 } else { 0 }
}

test "a reader that goes away ends the tool with 141" with scenarios {
  scenarios.run(main, autostart: false, files: [("p", checkout)], () => {
    process = start_command("list p")
    process.close_output()
    expect process.wait_for_exit(1m) == 141
  })
}

// Returns the routes or the drafts that `cover` printed, without their blank lines.
fn blocks_in(output: Str) -> List<Text> {
  rest = output.lines().filter(line => not line.starts_with("failed ")).join("\n")
  var blocks = rest.split_text("\n\n").map(block => Text(block))
  _ = blocks.pop()
  blocks
}

// Returns the lines that are about excuses.
fn remarks_in(output: Str) -> List<Text> {
  remarks = output.lines().filter(line => line.cut(' ').0 is "excused" | "stale" | "needless")
  remarks.map(line => Text(line))
}

test "cover agrees with the model on random excuses in several files" (seed: u64) with scenarios {
  var rng = random.new(seed)
  statements = plain_excuses.repetitive_program(edit rng)
  source = sketch.source(statements)
  trial = plain_machine.random_trial(statements, 150, edit rng)

  // With no tests, every pair has a route.
  untested = run_cover(source).stdout
  (all, routes) = (missing_pairs_in(untested), blocks_in(untested))
  expect all.sorted() == plain_pairs.all(statements)

  drafts = all.map(pair => plain_excuses.draft(statements, pair))
  given = plain_excuses.random_files(plain_excuses.random_excuses(drafts, edit rng), edit rng)
  var files: List<(Str, [u8])> = [("p", source), ("t", trial.source)], options = "--max-steps 150"
  for file in given {
    files.push((file.name, file.source))
    options += " --excuses {file.name}"
  }

  expected = plain_excuses.judge(statements, all, trial, given)
  missing_routes = expected.missing.map(at => Text(routes[at]))
  covered = "{trial.seen.size} of {all.size.with_noun("pair", "pairs")} covered"
  for (option, blocks) in [("", missing_routes), ("--draft", expected.drafts)] {
    printed = run_tool("cover p t {options} {option}", files)
    expect blocks_in(printed.stdout) == blocks
    expect remarks_in(printed.stdout) == expected.excused + expected.unneeded
    expect printed.stdout.ends_with(" passed, {covered}, {expected.excused.size} excused\n")
    expect printed.exit_code == expected.exit_code
  }
}

test "a pasted draft excuses its own pair and no other, even after lines move" (seed: u64)
    with scenarios {
  var rng = random.new(seed)
  source = sketch.source(plain_excuses.repetitive_program(edit rng))
  moved = "# moved\n" + source.replace("\n", "  # a comment\n\n").replace(" = ", "=")
  drafts = blocks_in(run_cover(source, options: "--draft").stdout)
  all = missing_pairs_in(run_cover(moved).stdout)
  var pasted = List<Text>(), expected = ""
  for at, (name, from, to) in all {
    pasted.push(drafts[at].replace(`""`, "\"{at}\""))
    expected += "excused {name}: line {from} -> line {to}: {at}\n"
  }

  // If a draft named another's pair, it would give the reason in one of these orders.
  for ordered in [pasted, pasted.reversed()] {
    printed = run_cover(moved, offered: ordered.join("\n"))
    expect printed.exit_code == 0 and printed.stdout.starts_with(expected)
  }
}

const prize = """
  global sales = 0
  entry pay(price)
    sales = sales + 1
    if sales < 1000 goto done
    sales = 0
    price = price / 2
  done:
    return price
  end
  """

// Each global has the name of an entry, and one has the word that starts a test.
const namesakes = """
  global test = 1
  global rate = 2
  entry test()
    return test
  end
  entry rate()
    return rate
  end
  """

test "a setting reaches the thousandth sale" with scenarios {
  tests = """
    test "ordinary sales"
      pay(2000) == 2000
      pay(300) == 300
    test "the thousandth sale is half price"
      sales = 999
      pay(2000) == 1000
      pay(2000) == 2000
    """
  expect run_cover(prize, tests)
    == CommandResult { stdout: "2 of 2 tests passed, 7 of 7 pairs covered\n" }
}

test "settings take effect in order, whatever their globals are called" with scenarios {
  tests = """
    test "in order"
      rate() == 2
      rate = 7
      rate=-9223372036854775808  # the later one counts
      test() == 1
      rate() == -9223372036854775808
      test = 5
      test() == 5
      rate() == -9223372036854775808
    """
  expect run_cover(namesakes, tests)
    == CommandResult { stdout: "1 of 1 test passed, 2 of 2 pairs covered\n" }
}

test "no setting outlasts its test, and a test of only settings passes" with scenarios {
  tests = """
    test "only settings"
      test = 8
      rate = 9
    test "starts afresh"
      test() == 1
      rate() == 2
      rate = 3
    """
  next = "test \"and so does the next file\"\n  rate() == 2\n"
  expect run_tool("cover p t next", [("p", namesakes), ("t", tests), ("next", next)])
    == CommandResult { stdout: "3 of 3 tests passed, 2 of 2 pairs covered\n" }
}

test "a setting neither counts toward --max-steps nor starts the count again" with scenarios {
  tests = """
    test "two steps"
      test() == 1
      test = 4
      test = 5
      rate() == 2
      rate = 6
    test "three steps"
      test()
      test = 4
      rate()
      rate()
    """
  expected = """
    failed "three steps" at t:11: line 7 would exceed --max-steps
    1 of 2 tests passed, 2 of 2 pairs covered

    """
  expect run_cover(namesakes, tests, options: "--max-steps 2")
    == CommandResult { exit_code: 3, stdout: expected }
}

test "a call after a setting fails at its own line" with scenarios {
  tests = """
    test "ordinary sales"
      pay(2000) == 2000
      pay(300) == 300
    test "one short"
      sales = 998
      pay(2000) == 1000
    """
  expected = """
    failed "one short" at t:6: expected 1000, but got 2000
    missing sales: line 5 -> line 3
        assign     5  sales = 0
        return     8  return price
        test       2  entry pay(price)
        read       3  sales = sales + 1

    missing price: line 2 -> line 6
        assign     2  entry pay(price)
        false      4  if sales < 1000 goto done
        read       6  price = price / 2

    missing price: line 6 -> line 8
        assign     6  price = price / 2
        read       8  return price

    1 of 2 tests passed, 4 of 7 pairs covered

    """
  expect run_cover(prize, tests) == CommandResult { exit_code: 3, stdout: expected }
}

test "no test runs if a setting is bad" with scenarios {
  expect run_cover(prize, "test \"would fail\"\n  pay(1) == 2\ntest \"a local\"\n  price = 5\n")
    == refusal("t:4: there's no global called price")
  expect run_cover(prize, "# too early\nsales = 999\ntest \"a\"\n  pay(1)\n")
    == refusal("t:2: expected 'test' before the first setting")
  expect run_cover(prize, "test \"a\"\n  pay(1)\n  sales = 998 + 1\n")
    == refusal("t:3: expected the end of the line")
}
