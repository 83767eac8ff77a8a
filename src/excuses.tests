import ./helpers { mistake_in }

test "comments, spacing, line ends and quotes are as in test files" {
  source = "\u{feff}# agreed\r\n\texcuse x\" see #12 \" # a\r\n\n# b\n"
    + "from  f\t2 of 3 :x = 1 # c\nto g: return x"
  subject = Subject {
    variable: "x",
    from: :line(LineName { routine: "f", text: "x = 1", place: 2, count: 3 }),
    to: :line(LineName { routine: "g", text: "return x", place: 1, count: 1 }),
  }

  expect parse(source, "e") == [Excuse { file: "e", first_line: 2, reason: " see #12 ", subject }]
  expect parse(each("", "# none yet\n"), "e").is_empty()
}

fn subjects(source: Str) -> List<Subject> { parse(source, "e").map(excuse => excuse.subject) }

test "from global and to any" {
  expect subjects("excuse g \"r\"\nfrom global # a\nto any # b: c")
    == [Subject { variable: "g", from: :global, to: :any_read }]
}

test "the format's own words can be names" {
  word = each("any", "excuse", "from", "to", "of", "globals")
  name = LineName { routine: word, text: "?" }
  numbers = each("", " 1 of 1")
  expect subjects("excuse {word} \"r\"\nfrom {word}{numbers}: ?\nto {word}{numbers}: ?")
    == [Subject { variable: word, from: :line(name), to: :line(name) }]
}

fn problem(lines: Str) -> Text { mistake_in(lines, source => parse(source, "e")) }

test problem {
  `from global`                               => "1: expected 'excuse'"
  `excuse "r"`                                => "1: expected a name"
  `excuse x`                                  => `1: expected '"'`
  `excuse x "r`                               => `1: expected '"'`
  `excuse x "r" "s"`                          => "1: expected the end of the line"
  `excuse x "r"; to any`                      => "2: expected 'from'"
  `excuse x "r"; from any`                    => "2: expected ':'"
  `excuse x "r"; from global: x = 1`          => "2: expected the end of the line"
  `excuse x "r"; from f: # x = 1`             => "2: expected one of the routine's lines"
  `excuse x "r"; from f 1: x = 1`             => "2: expected 'of'"
  `excuse x "r"; from f 1 of: x = 1`          => "2: expected a number"
  `excuse x "r"; from global; excuse y "s"`   => "3: expected 'to'"
  `excuse x "r"; from global; to global`      => "3: 'global' can't be a name"
  `excuse x "r"; from global; to f`           => "3: expected ':'"
  `excuse x "r"; from global; to any 1 of 1`  => "3: expected ':'"
  `excuse x "r"; from global; to any; to any` => "4: expected 'excuse'"
}

test "a blank reason is refused" {
  reason = each("", " \t", "\u{a0}")
  expect problem("excuse x \"{reason}\"; from global; to any") == "1: an excuse needs a reason"
}

test "a place outside 1 to its count is refused" {
  numbers = each("0 of 1", "3 of 2", "-1 of 2", "0 of 0", "1 of -1")
  message = "a line can't be {numbers}"
  expect problem("excuse x \"r\"; from f {numbers}: x = 1; to any") == "2: {message}"
  expect problem("excuse x \"r\"; from global; to f {numbers}: f(x)") == "3: {message}"
}

test "an excuse that's cut short is reported at its first line" {
  rest = each("", "; from global", "; from global;; # to any;")
  expect problem("excuse x \"r\"; from global; to any; excuse y \"s\"{rest}")
    == "4: the file ends before this excuse does"
}
