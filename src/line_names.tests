import ./assembler

const source = """
  global g = 0
  entry f(x)
    x = x + 1
    x = entryf(x)
    x=x\t+1  # again
    entryf(x)
    return x
    x = x + 1
  end
  routine entryf(x)
    x = x + 1
  end
  """

fn line_of(routine: Str, text: Str, place: Int = 1, count: Int = 1) -> Int? {
  assembled = assembler.assemble(source)
  LineIndex.new(assembled).find(LineName { routine, text, place, count })
}

test "alike lines are counted within their routine, whether or not a test can get to them" {
  expect line_of("f", "x = x + 1", 1, 3) == 3
  expect line_of("f", "x = x + 1", 2, 3) == 5
  expect line_of("f", "x\t=x+  1", 3, 3) == 8
  expect line_of("entryf", "x = x + 1") == 11
}

test "a name holds only while its count is exact" {
  expect line_of("f", "x = x + 1", 1, each(1, 2, 4)) is none
}

test "an unknown routine or line has no number" {
  expect line_of("gone", "return x") is none
  expect line_of("entryf", "return x") is none
  expect line_of("f", each("return X", "return", "global g = 0")) is none
}

test "a call that assigns is one line" { expect line_of("f", "x = entryf(x)") == 4 }

test "a header is one of its routine's lines, and a call can be like it" {
  expect line_of("entryf", "routine entryf(x)") == 10
  expect line_of("f", "entry f(x)", 1, 2) == 2
  expect line_of("f", "entry f(x)", 2, 2) == 6
}

test "each line is found by its own name" {
  assembled = assembler.assemble(source)
  index = LineIndex.new(assembled)
  for address in assembled.test_address() + 1..assembled.code.size {
    expect index.find(index.name_of(Address(address))) == assembled.origins[address].line
  }
}
