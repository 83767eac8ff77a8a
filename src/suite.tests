import ./assembler
import ./helpers { mistake_in }

fn parsed(source: Str) -> List<Test> {
  routines = "routine helper()\nend\nentry f(x)\nend\nentry test()\nend"
  parse(source, assembler.assemble("global g = 0\nglobal test = 0\n{routines}"))
}

test "tests and their calls" {
  actions: List<Action> = [
    :call(Call { line: 2, entry: 1, arguments: [-1], expected: 5 }),
    :call(Call { line: 3, entry: 2, arguments: [], expected: none }),
  ]

  expect parsed("test \"order #1\" # note\n f(-1) == 5\n test()\ntest \"\"")
    == [Test { name: "order #1", actions }, Test { name: "", actions: [] }]
  expect parsed("").is_empty()
}

test "settings keep their places among the calls" {
  actions: List<Action> = [
    :set(1, Int.min_value()),
    :call(Call { line: 3, entry: 2, arguments: [], expected: none }),
    :set(0, Int.max_value()),
    :set(0, 7),
  ]

  source = """
    test "a"
      test=-9223372036854775808# note
      test()
    g\t=\t9223372036854775807
      g = 007
    """
  expect parsed(source) == [Test { name: "a", actions }]
}

fn problem(lines: Str) -> Text { mistake_in(lines, source => parsed(source)) }

test "a mistake is named, with its line" {
  expect problem("f(1)") == "1: expected 'test' before the first call"
  expect problem("tset \"a\"") == "1: expected 'test' or a call"
  expect problem(each("test a", "test \"a")) == "1: expected '\"'"
  expect problem("test \"a\"\ng()") == "2: there's no routine called g"
  expect problem("test \"a\"\nhelper()") == "2: helper isn't an entry, so a test can't call it"
  expect problem("test \"a\"\nf()") == "2: f takes 1 argument, not 0"
  expect problem("test \"a\"\nf(1) ==") == "2: expected a number"
  expect problem("test \"a\"\nf(1) = 2") == "2: expected the end of the line"
}

test "a setting needs a test, a global and one number" {
  expect problem(each("g = 1", "test = 1")) == "1: expected 'test' before the first setting"
  for name in ["x", "f", "G"] {
    expect problem("test \"a\"\n{name} = 1") == "2: there's no global called {name}"
  }

  for rest in ["", "# 1", "g", "f(1)", "+1", "- 1", "1x", "= 1", "\"b\""] {
    expect problem("test \"a\"\ntest ={rest}") == "2: expected a number"
  }

  for rest in ["1 + 1", "1 2", "1.5", "1,000", "1 == 1"] {
    expect problem("test \"a\"\ng = {rest}") == "2: expected the end of the line"
  }

  for rest in ["9223372036854775808", "-9223372036854775809"] {
    expect problem("test \"a\"\ng = {rest}") == "2: the number doesn't fit in 64 bits"
  }
}
