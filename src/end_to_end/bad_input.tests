// The files and options that are refused before any test runs.
import server/scenarios { CommandResult }
import ../main { refusal, run_cover, run_list, run_tool }
import ./samples { checkout, checkout_tests }

with scenarios

fn hidden_break(place: Str, code: Str) -> CommandResult {
  refusal("{place}: a line has to end with LF or CR LF, not {code}")
}

test "a program that can't be read is refused" {
  expect run_list("entry f()\n  goto nowhere\nend\n")
    == refusal("p:2: this routine has no label called nowhere")
  expect run_tool("list binary", [("binary", [u8(0xff)])]) == refusal("binary: it isn't UTF-8 text")
  expect run_tool("list absent") == refusal("absent: no such file or folder")
  expect run_tool("list").exit_code == 2
}

test "no test runs unless every file and option is valid" {
  bad = "test \"a\"\ncheckout(1)\n"
  expect run_tool("cover p t bad", [("p", checkout), ("t", checkout_tests), ("bad", bad)])
    == refusal("bad:2: checkout takes 3 arguments, not 1")
  expect run_tool("cover p absent", [("p", checkout)]) == refusal("absent: no such file or folder")
  expect run_tool("cover p", [("p", checkout)]).exit_code == 2
  expect run_cover(checkout, checkout_tests, options: "--max-steps 0").exit_code == 2
  expect run_cover(checkout, checkout_tests, options: "--max-stack 0").exit_code == 2
}

test "a carriage return after a comment doesn't hide the call that follows it" {
  mixed = "test \"member\"\ncheckout(2000, 1, 0)  # first\rcheckout(1, 0, 0) == 2\n"
  expect run_tool("cover p t mixed", [("p", checkout), ("t", checkout_tests), ("mixed", mixed)])
    == hidden_break("mixed:2", "CR alone")
}

test "a rare line break in a comment doesn't hide a check, a statement or an excuse" {
  source = "entry f(a)\n  return a\nend\n"
  expect run_cover(source, "test \"two checks\"\n  f(1) == 1 # c\u{2028}  f(1) == 2\n")
    == hidden_break("t:2", "U+2028")
  expect run_cover(source, offered: "# gone\u{85}excuse x \"why\"\u{85}from global\u{85}to any\n")
    == hidden_break("e:1", "U+0085")

  expect run_list("entry f(a)\n  # then double it\u{c}  a = a * 2\n  return a\nend\n")
    == hidden_break("p:2", "U+000C")
}

test "a rare line break at the start or the end of a line isn't inside it" {
  source = "\u{c}\nentry f(a)\n  return a\nend\n"
  tests = "test \"ends of lines\" # a\u{2028}\n  f(1) == 1 # b\u{85}\n"
  expect run_cover(source, tests, "# none yet\u{2029}\n# nor here\u{b}\n")
    == CommandResult { stdout: "1 of 1 test passed, 1 of 1 pair covered, 0 excused\n" }
}

test "U+2028 isn't whitespace beside a CR, and a no-break space isn't beside a rare break" {
  source = "entry f(a)\n  return a\nend\n"
  expect run_cover(source, "test \"a\"\n  f(1) == 1 # c\r\u{2028}\n")
    == hidden_break("t:2", "CR alone")
  expect run_cover(source, "test \"a\"\n  f(1) == 1\n", "# none yet\u{2029}\u{a0}\n")
    == hidden_break("e:1", "U+2029")
}

test "a read of a misspelled name is refused" {
  expect run_list("entry pay(price)\n  total = price - discont\n  return total\nend\n")
    == refusal("p:2: discont is never assigned")
}
