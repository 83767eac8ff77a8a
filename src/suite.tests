import ./assembler

fn parsed(source: Str) -> List<Test> {
  parse(source, assembler.assemble("routine helper()\nend\nentry f(x)\nend\nentry test()\nend"))
}

test "tests and their calls" {
  calls = [
    Call { line: 2, entry: 1, arguments: [-1], expected: 5 },
    Call { line: 3, entry: 2, arguments: [], expected: none },
  ]

  expect parsed("test \"order #1\" # note\n f(-1) == 5\n test()\ntest \"\"")
    == [Test { name: "order #1", calls }, Test { name: "", calls: [] }]
  expect parsed("").is_empty()
}

fn problem(source: Str) -> Text {
  _ = parsed(source) catch e { return "{e.line}: {e.message}" }
  "none"
}

test "a mistake is named, with its line" {
  expect problem("f(1)") == "1: expected 'test' before the first call"
  expect problem("tset \"a\"") == "1: expected 'test' or a call"
  expect problem(each("test a", "test \"a")) == "1: expected '\"'"
  expect problem("test \"a\"\ng()") == "2: there's no routine called g"
  expect problem("test \"a\"\nhelper()") == "2: helper isn't an entry, so a test can't call it"
  expect problem("test \"a\"\nf()") == "2: f takes 1 argument, not 0"
  expect problem("test \"a\"\nf(1) ==") == "2: expected a number"
  expect problem("test \"a\"\nf(1) = 2") == "2: expected the end of the line"
}
