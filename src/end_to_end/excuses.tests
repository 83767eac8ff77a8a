// Which pairs an excuse names, and when it's stale or needless.
import server/scenarios { CommandResult }
import ../main { refusal, run_cover, run_tool }
import ./samples { adder, fee_excuse, fee_tests, fees, fewer_fee_tests, repeats }

with scenarios

test "an excused pair is no longer missing" {
  expected = """
    excused fee: line 2 -> line 8: express can't be both 0 and not 0
    1 of 1 test passed, 7 of 8 pairs covered, 1 excused

    """
  expect run_cover(fees, fee_tests, fee_excuse) == CommandResult { stdout: expected }
}

test "from global, to any and a routine called any, where the first reason wins" {
  source = """
    global sum = 0
    entry begin()
      sum = 0
    end
    entry add(n)
      sum = sum + n
    end
    entry any()
      return sum
    end
    """
  tests = "test \"sale\"\n  any() == 0\n  begin()\n  add(2)\n  add(3)\n  any() == 5\n"
  offered = """
    # Agreed at review.
    excuse sum "empty sales are refused, see #12"
      from begin: sum = 0
      to any: return sum   # the routine
    excuse sum "a later reason"
      from begin 1 of 1: sum = 0
      to any
    excuse sum "every sale starts with begin"
      from global
      to any
    """
  expected = """
    excused sum: line 1 -> line 6: every sale starts with begin
    excused sum: line 3 -> line 9: empty sales are refused, see #12
    1 of 1 test passed, 5 of 7 pairs covered, 2 excused

    """
  expect run_cover(source, tests, offered) == CommandResult { stdout: expected }
}

test "an earlier to any gives the reason, and control characters are replaced" {
  offered = """
    excuse c "a\tb\u{1b}"
      from f: c = a + b
      to any
    excuse c "later"
      from f: c = a + b
      to f: return c
    """
  expect run_cover(adder, offered: offered).stdout.lines().last_items(2) == [
    "excused c: line 2 -> line 3: a\u{fffd}b\u{fffd}",
    "0 of 0 tests passed, 0 of 3 pairs covered, 1 excused",
  ]
}

test "the totals count the excused pairs even if the file is empty" {
  expect run_cover(adder, "test \"a\"\nf(1, 2)", offered: "")
    == CommandResult { stdout: "1 of 1 test passed, 3 of 3 pairs covered, 0 excused\n" }
}

test "no test runs if the excuses can't be read" {
  pasted = """
    # missing b: line 1 -> line 2
    excuse b ""
      from f: entry f(a, b)
      to f: c = a + b
    """
  tests = "test \"wrong\"\n  f(1, 2) == 4\n"
  expect run_cover(adder, tests, pasted) == refusal("e:2: an excuse needs a reason")
  expect run_cover(adder, tests, options: "--excuses absent")
    == refusal("absent: no such file or folder")
}

test "an excuse survives moved lines, and is stale once its line is gone" {
  source = "# Lines have moved.\n"
    + fees.replace("  fee = 0", "  spare = 1\n  fee = 0").replace("fee = fee - 400", "fee=fee-400")
  offered = """
    {fee_excuse}
    excuse fee "the old price"
      from pay: fee = 800
      to pay: return fee
    """
  expected = """
    missing fee: line 6 -> line 12
        assign     6  fee = 900
        true       8  if member == 0 goto done
        read      12  return fee

    excused fee: line 4 -> line 10: express can't be both 0 and not 0
    unread spare: line 3
    stale excuse at e:5: it names no pair
    1 of 1 test passed, 6 of 8 pairs covered, 1 excused

    """
  expect run_cover(source, fewer_fee_tests, offered)
    == CommandResult { exit_code: 1, stdout: expected }
}

test "an excuse outlives its reason, and to any takes in later reads, as README.md warns" {
  changed = fees.replace("  if express == 0 goto done\n", "")
  tests = fee_tests.replace("pay(0, 1)", "pay(0, 0)")
  expected = """
    excused fee: line 2 -> line 7: express can't be both 0 and not 0
    1 of 1 test passed, 6 of 7 pairs covered, 1 excused

    """
  expect run_cover(changed, tests, fee_excuse) == CommandResult { stdout: expected }

  offered = "excuse c \"only returned\"\n  from f: c = a + b\n  to any\n"
  expect run_cover(adder.replace("return c", "d = c\nreturn c"), offered: offered).stdout
    .contains("excused c: line 2 -> line 3: only returned\nexcused c: line 2 -> line 4: only")
}

test "stale and needless excuses are named in file order, and the exit code is 4" {
  tests = "test \"one\"\n  f(1, 1) == 8\n  f(0, 1) == 8\n"
  offered = """
    excuse x "a can't be both 0 and 1"
      from f: entry f(a,x)
      to f: return x
    excuse x "written when there was one such line"
      from f: x = x + g
      to any
    excuse x "tested since"
      from f 2 of 2: x = x + g
      to any
    excuse x "written when there were three"
      from f 1 of 3: x = x + g
      to f 2 of 3: x = x + g
    excuse x "callers pass only 0 or 1"
      from f 1 of 2: x = x + g
      to f 2 of 2: x = x + g
    excuse y "its routine is gone"
      from old: y = 1
      to old: return y
    """
  expected = """
    excused x: line 2 -> line 9: a can't be both 0 and 1
    excused x: line 4 -> line 7: callers pass only 0 or 1
    stale excuse at e:4: it names no pair
    needless excuse at e:7: tests cover it
    stale excuse at e:10: it names no pair
    stale excuse at e:16: it names no pair
    1 of 1 test passed, 8 of 10 pairs covered, 2 excused

    """
  expect run_cover(repeats, tests, offered) == CommandResult { exit_code: 4, stdout: expected }
}

test "even a test that fails makes an excuse needless" {
  tests = "test \"wrong\"\n  f(1, 2) == 4\n"
  offered = """
    excuse a "not sold yet"
      from f: entry f(a, b)
      to f: c = a + b
    """
  expected = """
    failed "wrong" at t:2: expected 4, but got 3
    needless excuse at e:1: tests cover it
    0 of 1 test passed, 3 of 3 pairs covered, 0 excused

    """
  expect run_cover(adder, tests, offered) == CommandResult { exit_code: 3, stdout: expected }
}

test "each copy of an excuse is judged by itself, after the notes" {
  source = "entry f(a, b)\nif a == 0 goto l\nreturn a\nl:\nreturn\nb = 1\nend"
  partly = "excuse a \"r\"\nfrom f: entry f(a, b)\nto any\n"
  tested = partly.replace("any", "f: if a == 0 goto l")
  unread = partly.replace("excuse a", "excuse b")
  local = "excuse a \"r\"\nfrom global\nto any\n"
  expected = """
    excused a: line 1 -> line 3: r
    unread b: line 1
    left out, since no test can get there: line 6
    needless excuse at e\u{fffd}:7: tests cover it
    needless excuse at e\u{fffd}:10: tests cover it
    stale excuse at e\u{fffd}:13: it names no pair
    stale excuse at e\u{fffd}:16: it names no pair
    1 of 1 test passed, 1 of 2 pairs covered, 1 excused

    """
  printed = run_tool("cover p t --excuses e\u{1b}", [
    ("p", source),
    ("t", "test \"a\"\nf(0, 0)"),
    ("e\u{1b}", partly.repeat(2) + tested.repeat(2) + unread + local),
  ])
  expect printed == CommandResult { exit_code: 4, stdout: expected }
}
