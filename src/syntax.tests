fn integers(source: Str) -> List<(Int, Int)> {
  var found = List<(Int, Int)>()
  each_line(source, (edit line) => found.push((line.number, line.integer())))
  found
}

fn names(source: Str) -> List<Text> {
  var found = List<Text>()
  each_line(source, (edit line) => {
    line.skip("(")
    found = line.items((edit rest) => rest.name())
  })

  found
}

test "blank lines, comments, CR LF and a byte-order mark are skipped" {
  expect integers("\u{feff}1\r\n\n  # é\n\t-2 # 3") == [(1, 1), (4, -2)]
}

table Ending          | characters: Str {
  lf                  | "\n"
  cr_lf               | "\r\n"
  cr                  | "\r"
  vertical_tab        | "\u{b}"
  form_feed           | "\u{c}"
  next_line           | "\u{85}"
  line_separator      | "\u{2028}"
  paragraph_separator | "\u{2029}"
}

test "however its lines end, a file is read whole or refused" (lines: List<(Int, Bool, Ending)>) {
  var source = ""
  for (number, has_comment, ending) in lines {
    source += "{number}{if has_comment { " # note" } else { "" }}{ending.characters}"
  }

  found = integers(source) catch _ {
    expect lines.any(((_, _, ending)) => ending is not :lf | :cr_lf)
    return
  }

  expect found.map(((_, number)) => number) == lines.map(((number, _, _)) => number)
}

// Returns what the line is refused for ending with, if its words don't matter.
fn refused_ending(text: Str) -> Text? {
  each_line("first\n{text}\nlast", (edit line) => { _ = line.rest() }) catch e {
    expect e.line == 2
    return e.message.trim_prefix("a line has to end with LF or CR LF, not ")
  }

  none
}

const break_names: Map<Char, Text> = Map.of_pairs([
  ('\u{b}', "U+000B"),
  ('\u{c}', "U+000C"),
  ('\u{85}', "U+0085"),
  ('\u{2028}', "U+2028"),
  ('\u{2029}', "U+2029"),
])

// Returns the characters from the first to the last that isn't one of `spaces`.
fn inside(line: [Char], spaces: [Char]) -> List<Char> {
  first = line.find_where(c => not spaces.has(c)) else return []
  last = line.find_last_where(c => not spaces.has(c)) else return []
  copy line[first..=last]
}

test "a short line is refused exactly when it has a break inside it" {
  spaces = " \t\r\u{c}".char_list()
  alphabet = "x#\"\u{a0} \t\r".char_list() + break_names.keys()
  for a in alphabet {
    for b in alphabet {
      for c in alphabet {
        for d in alphabet {
          line = [a, b, c, d]
          rare = inside(line, spaces + break_names.keys()).filter_map(each => break_names.get(each))
          expected: Text? = if inside(line, spaces).has('\r') { "CR alone" } else { rare.first() }
          expect refused_ending("{a}{b}{c}{d}") == expected
        }
      }
    }
  }
}

test "no other character is taken for a break" {
  for code in 0..0x3100 {
    c = Char.of(u32(code)) else panic("these are below the surrogates")
    if c is not '\n' | '\r' { expect refused_ending("# a{c}b") == break_names.get(c) }
  }
}

test "every 64-bit number can be written" (number: Int) {
  expect integers("{number}") == [(1, number)]
}

test "a bad number is refused" {
  expect integers(each("-", "- 1", "1x", "x", "+1")) fails SyntaxError {
    line: 1,
    message: "expected a number",
  }

  expect integers(each("9223372036854775808", "-9223372036854775809")) fails SyntaxError {
    line: 1,
    message: "the number doesn't fit in 64 bits",
  }

  expect integers("1\n2 3") fails SyntaxError { line: 2, message: "expected the end of the line" }
}

test "lists of names" {
  expect names("()").is_empty()
  expect names("( a,_b2 , ending )") == ["a", "_b2", "ending"]
  expect names(each("(a,)", "(2a)", "(", "(é)")) fails SyntaxError {
    line: 1,
    message: "expected a name",
  }

  expect names(each("(a b)", "(a")) fails SyntaxError { line: 1, message: "expected ',' or ')'" }
  expect names("(end)") fails SyntaxError { line: 1, message: "'end' can't be a name" }
}
