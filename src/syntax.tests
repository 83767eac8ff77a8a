fn integers(source: Str) -> List<(Int, Int)> {
  var found = List<(Int, Int)>()
  each_line(source, (edit line) => found.push((line.number, line.integer())))
  found
}

fn names(source: Str) -> List<Text> {
  var found = List<Text>()
  each_line(source, (edit line) => {
    line.skip("(")
    found = line.items((edit rest) => rest.name())
  })

  found
}

test "blank lines, comments, CR LF and a byte-order mark are skipped" {
  expect integers("\u{feff}1\r\n\n  # é\n\t-2 # 3") == [(1, 1), (4, -2)]
}

table Ending | characters: Str {
  lf         | "\n"
  cr_lf      | "\r\n"
  cr         | "\r"
}

test "however its lines end, a file is read whole or refused" (lines: List<(Int, Bool, Ending)>) {
  var source = ""
  for (number, has_comment, ending) in lines {
    source += "{number}{if has_comment { " # note" } else { "" }}{ending.characters}"
  }

  found = integers(source) catch _ {
    expect lines.any(((_, _, ending)) => ending is :cr)
    return
  }

  expect found.map(((_, number)) => number) == lines.map(((number, _, _)) => number)
}

test "every 64-bit number can be written" (number: Int) {
  expect integers("{number}") == [(1, number)]
}

test "a bad number is refused" {
  expect integers(each("-", "- 1", "1x", "x", "+1")) fails SyntaxError {
    line: 1,
    message: "expected a number",
  }

  expect integers(each("9223372036854775808", "-9223372036854775809")) fails SyntaxError {
    line: 1,
    message: "the number doesn't fit in 64 bits",
  }

  expect integers("1\n2 3") fails SyntaxError { line: 2, message: "expected the end of the line" }
}

test "lists of names" {
  expect names("()").is_empty()
  expect names("( a,_b2 , ending )") == ["a", "_b2", "ending"]
  expect names(each("(a,)", "(2a)", "(", "(é)")) fails SyntaxError {
    line: 1,
    message: "expected a name",
  }

  expect names(each("(a b)", "(a")) fails SyntaxError { line: 1, message: "expected ',' or ')'" }
  expect names("(end)") fails SyntaxError { line: 1, message: "'end' can't be a name" }
}
