// The excuses that `--draft` prints.
import server/scenarios { CommandResult }
import ../main { run_cover }
import ./samples { adder, repeats }

with scenarios

test "drafts take the place of routes" {
  tests = "test \"one\"\n  f(1, 1) == 8\n"
  expected = """
    # missing g: line 1 -> line 7
    excuse g ""
      from global
      to f 2 of 2: x=x+g

    # missing x: line 2 -> line 7
    excuse x ""
      from f: entry f(a, x)
      to f 2 of 2: x=x+g

    # missing x: line 2 -> line 9
    excuse x ""
      from f: entry f(a, x)
      to f: return x

    # missing x: line 4 -> line 7
    excuse x ""
      from f 1 of 2: x = x + g
      to f 2 of 2: x=x+g

    # missing x: line 7 -> line 9
    excuse x ""
      from f 2 of 2: x=x+g
      to f: return x

    1 of 1 test passed, 5 of 10 pairs covered

    """
  expect run_cover(repeats, tests, options: "--draft")
    == CommandResult { exit_code: 1, stdout: expected }
}

test "an excused pair gets no draft" {
  tests = "test \"nothing\"\n"
  offered = """
    excuse a "not sold yet"
      from f: entry f(a, b)
      to f: c = a + b
    excuse c "nor this"
      from f: c = a + b
      to any
    """
  expected = """
    # missing b: line 1 -> line 2
    excuse b ""
      from f: entry f(a, b)
      to f: c = a + b

    excused a: line 1 -> line 2: not sold yet
    excused c: line 2 -> line 3: nor this
    1 of 1 test passed, 0 of 3 pairs covered, 2 excused

    """
  expect run_cover(adder, tests, offered, options: "--draft")
    == CommandResult { exit_code: 1, stdout: expected }
}

test "a draft keeps its line's tabs, and can be pasted whatever the source's line ends" {
  source = """
    \u{feff}entry any(to)\r
    again:\r
      if 0 < 1 goto done\r
      to\t= any(to)  # a comment\u{c}\r
      goto again\r
    done:\r
    end
    """
  drafts = run_cover(source, options: "--draft").stdout.cut_text("0 of 0 tests").0
  expect drafts.ends_with("  from any: to\t= any(to)\n  to any: to\t= any(to)\n\n")

  pasted = run_cover(source, offered: drafts.replace(`""`, `"why"`))
  expect pasted.exit_code == 0 and pasted.stdout.ends_with("0 of 2 pairs covered, 2 excused\n")
}
