// Runs the real main on a simulated machine. The tests that do so are in end_to_end/, by topic.
import random
import server/scenarios { CommandResult, run_command, start_command }
import ./plain_excuses
import ./plain_machine
import ./plain_pairs { LinePair }
import ./sketch
import ./end_to_end/samples {
  adder, checkout, fee_excuse, fee_tests, fees, fewer_fee_tests, repeats,
}

// Runs the command on a new machine that has only these files, each a name and its contents.
pub fn run_tool(arguments: Str, files: [(Str, [u8])] = []) -> CommandResult {
  var printed = CommandResult {}
  scenarios.run(main, autostart: false, files: files, () => { printed = run_command(arguments) })
  printed
}

// In what this prints, the program's file is called p.
pub fn run_list(source: Str) -> CommandResult { run_tool("list p", [("p", source)]) }

// The program's file is called p, the tests' t and the excuses' e.
pub fn run_cover(
  source: Str,
  tests: Str = "",
  offered: Str? = none,
  options: Str = "",
) -> CommandResult {
  var files: List<(Str, [u8])> = [("p", source), ("t", tests)], arguments = "cover p t"
  if offered is some(text) {
    files.push(("e", text))
    arguments += " --excuses e"
  }

  run_tool("{arguments} {options}", files)
}

pub fn refusal(message: Str) -> CommandResult {
  CommandResult { exit_code: 2, stderr: "defuse: {message}\n" }
}

// Returns the place of each failure that `cover` printed, as "file:2:".
fn failures_in(output: Str) -> List<Text> {
  output.lines().filter_map(line => Text(try line.strip_prefix("failed \"\" at ")).cut(' ').0)
}

fn missing_pairs_in(output: Str) -> List<LinePair> {
  output.lines().filter_map(line => {
    ["missing", name, _, from, _, _, to] = line.words().list() else return none
    (name.trim_suffix(":"), try from.to_int(), try to.to_int())
  })
}

fn unread_in(output: Str) -> List<(Text, Int)> {
  output.lines().filter_map(line => {
    ["unread", name, "line", number] = line.words().list() else return none
    (name.trim_suffix(":"), try number.to_int())
  })
}

test "cover agrees with the models on random tests in several files" (seed: u64) with scenarios {
  var rng = random.new(seed)
  statements = sketch.generate(edit rng)
  var files = Map<Text, Text>(), failures = List<Text>(), covered = Set<LinePair>(), test_count = 0
  for name in ["one", "two", "three"] {
    var source = ""
    for _ in 0..rng.below(3) {
      trial = plain_machine.random_trial(statements, 150, edit rng)
      source += trial.source
      test_count += 1
      covered.add_all(trial.seen)
      if trial.problem is not none { failures.push("{name}:{source.count("\n")}:") }
    }

    files[name] = source
  }

  all = plain_pairs.all(statements)
  missing = all.filter(pair => not covered.has(pair))
  printed = run_tool("cover p one two three --max-steps 150", [
    ("p", sketch.source(statements)),
    ("one", files["one"]),
    ("two", files["two"]),
    ("three", files["three"]),
  ])
  expect failures_in(printed.stdout) == failures
  expect missing_pairs_in(printed.stdout).sorted() == missing
  expect unread_in(printed.stdout) == plain_pairs.unread(statements)

  passed = "{test_count - failures.size} of {test_count.with_noun("test", "tests")} passed"
  pairs = "{covered.size} of {all.size.with_noun("pair", "pairs")} covered"
  expect printed.stdout.lines().last() == "{passed}, {pairs}"
  expect printed.exit_code == if failures.size > 0 { 3 } else if missing.size > 0 { 1 } else { 0 }
}

test "a reader that goes away ends the tool with 141" with scenarios {
  scenarios.run(main, autostart: false, files: [("p", checkout)], () => {
    process = start_command("list p")
    process.close_output()
    expect process.wait_for_exit(1m) == 141
  })
}

test "an excused pair is no longer missing" with scenarios {
  expected = """
    excused fee: line 2 -> line 8: express can't be both 0 and not 0
    1 of 1 test passed, 7 of 8 pairs covered, 1 excused

    """
  expect run_cover(fees, fee_tests, fee_excuse) == CommandResult { stdout: expected }
}

test "from global, to any and a routine called any, where the first reason wins" with scenarios {
  source = """
    global sum = 0
    entry begin()
      sum = 0
    end
    entry add(n)
      sum = sum + n
    end
    entry any()
      return sum
    end
    """
  tests = "test \"sale\"\n  any() == 0\n  begin()\n  add(2)\n  add(3)\n  any() == 5\n"
  offered = """
    # Agreed at review.
    excuse sum "empty sales are refused, see #12"
      from begin: sum = 0
      to any: return sum   # the routine
    excuse sum "a later reason"
      from begin 1 of 1: sum = 0
      to any
    excuse sum "every sale starts with begin"
      from global
      to any
    """
  expected = """
    excused sum: line 1 -> line 6: every sale starts with begin
    excused sum: line 3 -> line 9: empty sales are refused, see #12
    1 of 1 test passed, 5 of 7 pairs covered, 2 excused

    """
  expect run_cover(source, tests, offered) == CommandResult { stdout: expected }
}

test "an earlier to any gives the reason, and control characters are replaced" with scenarios {
  offered = """
    excuse c "a\tb\u{1b}"
      from f: c = a + b
      to any
    excuse c "later"
      from f: c = a + b
      to f: return c
    """
  expect run_cover(adder, offered: offered).stdout.lines().last_items(2) == [
    "excused c: line 2 -> line 3: a\u{fffd}b\u{fffd}",
    "0 of 0 tests passed, 0 of 3 pairs covered, 1 excused",
  ]
}

test "the totals count the excused pairs even if the file is empty" with scenarios {
  expect run_cover(adder, "test \"a\"\nf(1, 2)", offered: "")
    == CommandResult { stdout: "1 of 1 test passed, 3 of 3 pairs covered, 0 excused\n" }
}

test "no test runs if the excuses can't be read" with scenarios {
  pasted = """
    # missing b: line 1 -> line 2
    excuse b ""
      from f: entry f(a, b)
      to f: c = a + b
    """
  tests = "test \"wrong\"\n  f(1, 2) == 4\n"
  expect run_cover(adder, tests, pasted) == refusal("e:2: an excuse needs a reason")
  expect run_cover(adder, tests, options: "--excuses absent")
    == refusal("absent: no such file or folder")
}

test "an excuse survives moved lines, and is stale once its line is gone" with scenarios {
  source = "# Lines have moved.\n"
    + fees.replace("  fee = 0", "  spare = 1\n  fee = 0").replace("fee = fee - 400", "fee=fee-400")
  offered = """
    {fee_excuse}
    excuse fee "the old price"
      from pay: fee = 800
      to pay: return fee
    """
  expected = """
    missing fee: line 6 -> line 12
        assign     6  fee = 900
        true       8  if member == 0 goto done
        read      12  return fee

    excused fee: line 4 -> line 10: express can't be both 0 and not 0
    unread spare: line 3
    stale excuse at e:5: it names no pair
    1 of 1 test passed, 6 of 8 pairs covered, 1 excused

    """
  expect run_cover(source, fewer_fee_tests, offered)
    == CommandResult { exit_code: 1, stdout: expected }
}

test "an excuse outlives its reason, and to any takes in later reads, as README.md warns"
    with scenarios {
  changed = fees.replace("  if express == 0 goto done\n", "")
  tests = fee_tests.replace("pay(0, 1)", "pay(0, 0)")
  expected = """
    excused fee: line 2 -> line 7: express can't be both 0 and not 0
    1 of 1 test passed, 6 of 7 pairs covered, 1 excused

    """
  expect run_cover(changed, tests, fee_excuse) == CommandResult { stdout: expected }

  offered = "excuse c \"only returned\"\n  from f: c = a + b\n  to any\n"
  expect run_cover(adder.replace("return c", "d = c\nreturn c"), offered: offered).stdout
    .contains("excused c: line 2 -> line 3: only returned\nexcused c: line 2 -> line 4: only")
}

test "stale and needless excuses are named in file order, and the exit code is 4" with scenarios {
  tests = "test \"one\"\n  f(1, 1) == 8\n  f(0, 1) == 8\n"
  offered = """
    excuse x "a can't be both 0 and 1"
      from f: entry f(a,x)
      to f: return x
    excuse x "written when there was one such line"
      from f: x = x + g
      to any
    excuse x "tested since"
      from f 2 of 2: x = x + g
      to any
    excuse x "written when there were three"
      from f 1 of 3: x = x + g
      to f 2 of 3: x = x + g
    excuse x "callers pass only 0 or 1"
      from f 1 of 2: x = x + g
      to f 2 of 2: x = x + g
    excuse y "its routine is gone"
      from old: y = 1
      to old: return y
    """
  expected = """
    excused x: line 2 -> line 9: a can't be both 0 and 1
    excused x: line 4 -> line 7: callers pass only 0 or 1
    stale excuse at e:4: it names no pair
    needless excuse at e:7: tests cover it
    stale excuse at e:10: it names no pair
    stale excuse at e:16: it names no pair
    1 of 1 test passed, 8 of 10 pairs covered, 2 excused

    """
  expect run_cover(repeats, tests, offered) == CommandResult { exit_code: 4, stdout: expected }
}

test "even a test that fails makes an excuse needless" with scenarios {
  tests = "test \"wrong\"\n  f(1, 2) == 4\n"
  offered = """
    excuse a "not sold yet"
      from f: entry f(a, b)
      to f: c = a + b
    """
  expected = """
    failed "wrong" at t:2: expected 4, but got 3
    needless excuse at e:1: tests cover it
    0 of 1 test passed, 3 of 3 pairs covered, 0 excused

    """
  expect run_cover(adder, tests, offered) == CommandResult { exit_code: 3, stdout: expected }
}

test "each copy of an excuse is judged by itself, after the notes" with scenarios {
  source = "entry f(a, b)\nif a == 0 goto l\nreturn a\nl:\nreturn\nb = 1\nend"
  partly = "excuse a \"r\"\nfrom f: entry f(a, b)\nto any\n"
  tested = partly.replace("any", "f: if a == 0 goto l")
  unread = partly.replace("excuse a", "excuse b")
  local = "excuse a \"r\"\nfrom global\nto any\n"
  expected = """
    excused a: line 1 -> line 3: r
    unread b: line 1
    left out, since no test can get there: line 6
    needless excuse at e\u{fffd}:7: tests cover it
    needless excuse at e\u{fffd}:10: tests cover it
    stale excuse at e\u{fffd}:13: it names no pair
    stale excuse at e\u{fffd}:16: it names no pair
    1 of 1 test passed, 1 of 2 pairs covered, 1 excused

    """
  printed = run_tool("cover p t --excuses e\u{1b}", [
    ("p", source),
    ("t", "test \"a\"\nf(0, 0)"),
    ("e\u{1b}", partly.repeat(2) + tested.repeat(2) + unread + local),
  ])
  expect printed == CommandResult { exit_code: 4, stdout: expected }
}

test "files of excuses add up, and the first that's given has the reason" with scenarios {
  later = """
    excuse fee "said again"
      from pay: fee = 0
      to pay: fee = fee - 400
    excuse fee "tested by hand"
      from pay: fee = 900
      to pay: return fee
    """
  expected = """
    excused fee: line 2 -> line 8: express can't be both 0 and not 0
    excused fee: line 4 -> line 10: tested by hand
    1 of 1 test passed, 6 of 8 pairs covered, 2 excused

    """
  printed = run_tool("cover p t --excuses z --excuses a", [
    ("p", fees),
    ("t", fewer_fee_tests),
    ("z", fee_excuse),
    ("a", later),
  ])
  expect printed == CommandResult { stdout: expected }
}

test "an unneeded excuse is named by its own file, as often as that's given" with scenarios {
  expected = """
    excused fee: line 2 -> line 8: express can't be both 0 and not 0
    stale excuse at old:3: it names no pair
    needless excuse at new:1: tests cover it
    stale excuse at old:3: it names no pair
    1 of 1 test passed, 7 of 8 pairs covered, 1 excused

    """
  printed = run_tool("cover --excuses old p t --excuses empty --excuses new --excuses old", [
    ("p", fees),
    ("t", fee_tests),
    ("old", "# from last year\n\nexcuse tax \"gone\"\n  from global\n  to any\n"),
    ("empty", ""),
    ("new", "excuse fee \"by hand\"\n  from pay: fee = 900\n  to any\n{fee_excuse}"),
  ])
  expect printed == CommandResult { exit_code: 4, stdout: expected }
}

test "a file of excuses that's missing is refused, though a good one follows" with scenarios {
  printed = run_tool("cover p t --excuses mislaid --excuses e", [
    ("p", fees),
    ("t", fee_tests),
    ("e", fee_excuse),
  ])
  expect printed == refusal("mislaid: no such file or folder")
}

test "an excuse can't run on into the next file" with scenarios {
  lines = fee_excuse.lines()
  printed = run_tool("cover p t --excuses top --excuses rest", [
    ("p", fees),
    ("t", fee_tests),
    ("top", "{lines[0]}\n{lines[1]}\n"),
    ("rest", "{lines[2]}\n"),
  ])
  expect printed == refusal("top:1: the file ends before this excuse does")
}

test "drafts take the place of routes" with scenarios {
  tests = "test \"one\"\n  f(1, 1) == 8\n"
  expected = """
    # missing g: line 1 -> line 7
    excuse g ""
      from global
      to f 2 of 2: x=x+g

    # missing x: line 2 -> line 7
    excuse x ""
      from f: entry f(a, x)
      to f 2 of 2: x=x+g

    # missing x: line 2 -> line 9
    excuse x ""
      from f: entry f(a, x)
      to f: return x

    # missing x: line 4 -> line 7
    excuse x ""
      from f 1 of 2: x = x + g
      to f 2 of 2: x=x+g

    # missing x: line 7 -> line 9
    excuse x ""
      from f 2 of 2: x=x+g
      to f: return x

    1 of 1 test passed, 5 of 10 pairs covered

    """
  expect run_cover(repeats, tests, options: "--draft")
    == CommandResult { exit_code: 1, stdout: expected }
}

test "an excused pair gets no draft" with scenarios {
  tests = "test \"nothing\"\n"
  offered = """
    excuse a "not sold yet"
      from f: entry f(a, b)
      to f: c = a + b
    excuse c "nor this"
      from f: c = a + b
      to any
    """
  expected = """
    # missing b: line 1 -> line 2
    excuse b ""
      from f: entry f(a, b)
      to f: c = a + b

    excused a: line 1 -> line 2: not sold yet
    excused c: line 2 -> line 3: nor this
    1 of 1 test passed, 0 of 3 pairs covered, 2 excused

    """
  expect run_cover(adder, tests, offered, options: "--draft")
    == CommandResult { exit_code: 1, stdout: expected }
}

test "a draft keeps its line's tabs, and can be pasted whatever the source's line ends"
    with scenarios {
  source = """
    \u{feff}entry any(to)\r
    again:\r
      if 0 < 1 goto done\r
      to\t= any(to)  # a comment\u{c}\r
      goto again\r
    done:\r
    end
    """
  drafts = run_cover(source, options: "--draft").stdout.cut_text("0 of 0 tests").0
  expect drafts.ends_with("  from any: to\t= any(to)\n  to any: to\t= any(to)\n\n")

  pasted = run_cover(source, offered: drafts.replace(`""`, `"why"`))
  expect pasted.exit_code == 0 and pasted.stdout.ends_with("0 of 2 pairs covered, 2 excused\n")
}

// Returns the routes or the drafts that `cover` printed, without their blank lines.
fn blocks_in(output: Str) -> List<Text> {
  rest = output.lines().filter(line => not line.starts_with("failed ")).join("\n")
  var blocks = rest.split_text("\n\n").map(block => Text(block))
  _ = blocks.pop()
  blocks
}

// Returns the lines that are about excuses.
fn remarks_in(output: Str) -> List<Text> {
  remarks = output.lines().filter(line => line.cut(' ').0 is "excused" | "stale" | "needless")
  remarks.map(line => Text(line))
}

test "cover agrees with the model on random excuses in several files" (seed: u64) with scenarios {
  var rng = random.new(seed)
  statements = plain_excuses.repetitive_program(edit rng)
  source = sketch.source(statements)
  trial = plain_machine.random_trial(statements, 150, edit rng)

  // With no tests, every pair has a route.
  untested = run_cover(source).stdout
  (all, routes) = (missing_pairs_in(untested), blocks_in(untested))
  expect all.sorted() == plain_pairs.all(statements)

  drafts = all.map(pair => plain_excuses.draft(statements, pair))
  given = plain_excuses.random_files(plain_excuses.random_excuses(drafts, edit rng), edit rng)
  var files: List<(Str, [u8])> = [("p", source), ("t", trial.source)], options = "--max-steps 150"
  for file in given {
    files.push((file.name, file.source))
    options += " --excuses {file.name}"
  }

  expected = plain_excuses.judge(statements, all, trial, given)
  missing_routes = expected.missing.map(at => Text(routes[at]))
  covered = "{trial.seen.size} of {all.size.with_noun("pair", "pairs")} covered"
  for (option, blocks) in [("", missing_routes), ("--draft", expected.drafts)] {
    printed = run_tool("cover p t {options} {option}", files)
    expect blocks_in(printed.stdout) == blocks
    expect remarks_in(printed.stdout) == expected.excused + expected.unneeded
    expect printed.stdout.ends_with(" passed, {covered}, {expected.excused.size} excused\n")
    expect printed.exit_code == expected.exit_code
  }
}

// A file of excuses, and what it's refused with after its name.
table Offer | problem: Str {
  good      | ""
  empty     | ""
  absent    | ": no such file or folder"
  not_text  | ": it isn't UTF-8 text"
  malformed | ":1: expected 'excuse'"
  cut_short | ":1: the file ends before this excuse does"
}

const offer_files: [(Str, [u8])] = [
  ("p", fees),
  ("t", "test \"wrong\"\npay(0, 0) == 1\n"),
  ("good", fee_excuse),
  ("empty", ""),
  ("not_text", [u8(0xff)]),
  ("malformed", "to any\n"),
  ("cut_short", "excuse fee \"why\"\nfrom global\n"),
]

test "the first bad file of excuses stops the run, wherever it's given" with scenarios {
  given = [each(Offer.all), each(Offer.all), each(Offer.all)]
  options = given.map(offer => "--excuses {offer.name}").join(" ")
  printed = run_tool("cover p t {options}", offer_files)
  if given.first_where(offer => not offer.problem.is_empty()) is some(bad) {
    expect printed == refusal("{bad.name}{bad.problem}")
  } else {
    expect printed.exit_code == 3
  }

  // The tests' files are read before any of these.
  expect run_tool("cover {options} p mislaid", offer_files)
    == refusal("mislaid: no such file or folder")
}

test "a pasted draft excuses its own pair and no other, even after lines move" (seed: u64)
    with scenarios {
  var rng = random.new(seed)
  source = sketch.source(plain_excuses.repetitive_program(edit rng))
  moved = "# moved\n" + source.replace("\n", "  # a comment\n\n").replace(" = ", "=")
  drafts = blocks_in(run_cover(source, options: "--draft").stdout)
  all = missing_pairs_in(run_cover(moved).stdout)
  var pasted = List<Text>(), expected = ""
  for at, (name, from, to) in all {
    pasted.push(drafts[at].replace(`""`, "\"{at}\""))
    expected += "excused {name}: line {from} -> line {to}: {at}\n"
  }

  // If a draft named another's pair, it would give the reason in one of these orders.
  for ordered in [pasted, pasted.reversed()] {
    printed = run_cover(moved, offered: ordered.join("\n"))
    expect printed.exit_code == 0 and printed.stdout.starts_with(expected)
  }
}

const prize = """
  global sales = 0
  entry pay(price)
    sales = sales + 1
    if sales < 1000 goto done
    sales = 0
    price = price / 2
  done:
    return price
  end
  """

// Each global has the name of an entry, and one has the word that starts a test.
const namesakes = """
  global test = 1
  global rate = 2
  entry test()
    return test
  end
  entry rate()
    return rate
  end
  """

test "a setting reaches the thousandth sale" with scenarios {
  tests = """
    test "ordinary sales"
      pay(2000) == 2000
      pay(300) == 300
    test "the thousandth sale is half price"
      sales = 999
      pay(2000) == 1000
      pay(2000) == 2000
    """
  expect run_cover(prize, tests)
    == CommandResult { stdout: "2 of 2 tests passed, 7 of 7 pairs covered\n" }
}

test "settings take effect in order, whatever their globals are called" with scenarios {
  tests = """
    test "in order"
      rate() == 2
      rate = 7
      rate=-9223372036854775808  # the later one counts
      test() == 1
      rate() == -9223372036854775808
      test = 5
      test() == 5
      rate() == -9223372036854775808
    """
  expect run_cover(namesakes, tests)
    == CommandResult { stdout: "1 of 1 test passed, 2 of 2 pairs covered\n" }
}

test "no setting outlasts its test, and a test of only settings passes" with scenarios {
  tests = """
    test "only settings"
      test = 8
      rate = 9
    test "starts afresh"
      test() == 1
      rate() == 2
      rate = 3
    """
  next = "test \"and so does the next file\"\n  rate() == 2\n"
  expect run_tool("cover p t next", [("p", namesakes), ("t", tests), ("next", next)])
    == CommandResult { stdout: "3 of 3 tests passed, 2 of 2 pairs covered\n" }
}

test "a setting neither counts toward --max-steps nor starts the count again" with scenarios {
  tests = """
    test "two steps"
      test() == 1
      test = 4
      test = 5
      rate() == 2
      rate = 6
    test "three steps"
      test()
      test = 4
      rate()
      rate()
    """
  expected = """
    failed "three steps" at t:11: line 7 would exceed --max-steps
    1 of 2 tests passed, 2 of 2 pairs covered

    """
  expect run_cover(namesakes, tests, options: "--max-steps 2")
    == CommandResult { exit_code: 3, stdout: expected }
}

test "a call after a setting fails at its own line" with scenarios {
  tests = """
    test "ordinary sales"
      pay(2000) == 2000
      pay(300) == 300
    test "one short"
      sales = 998
      pay(2000) == 1000
    """
  expected = """
    failed "one short" at t:6: expected 1000, but got 2000
    missing sales: line 5 -> line 3
        assign     5  sales = 0
        return     8  return price
        test       2  entry pay(price)
        read       3  sales = sales + 1

    missing price: line 2 -> line 6
        assign     2  entry pay(price)
        false      4  if sales < 1000 goto done
        read       6  price = price / 2

    missing price: line 6 -> line 8
        assign     6  price = price / 2
        read       8  return price

    1 of 2 tests passed, 4 of 7 pairs covered

    """
  expect run_cover(prize, tests) == CommandResult { exit_code: 3, stdout: expected }
}

test "no test runs if a setting is bad" with scenarios {
  expect run_cover(prize, "test \"would fail\"\n  pay(1) == 2\ntest \"a local\"\n  price = 5\n")
    == refusal("t:4: there's no global called price")
  expect run_cover(prize, "# too early\nsales = 999\ntest \"a\"\n  pay(1)\n")
    == refusal("t:2: expected 'test' before the first setting")
  expect run_cover(prize, "test \"a\"\n  pay(1)\n  sales = 998 + 1\n")
    == refusal("t:3: expected the end of the line")
}
