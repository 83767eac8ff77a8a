// How `cover` reports the tests that fail.
import server/scenarios { CommandResult }
import ../main { run_cover, run_tool }
import ./samples { checkout, checkout_tests }

with scenarios

test "each kind of failure is reported, and the other tests still run" {
  source = """
    entry divide(a, b)
      c = a / b
    end
    entry spin()
    again:
      goto again
    end
    entry early()
      x = x
    end
    """
  tests = """
    test "wrong\u{1b}"
      divide(1, 1) == 1
    test "zero"
      divide(1, 0)
    test "large"
      divide(-9223372036854775808, -1)
    test "endless"
      spin()
    test "early"
      early()
    test "fine"
      divide(1, 1) == 0
    """
  expected = """
    failed "wrong\u{fffd}" at t:2: expected 1, but got 0
    failed "zero" at t:4: line 2 divides by zero
    failed "large" at t:6: line 2 overflows 64 bits
    failed "endless" at t:8: line 6 would exceed --max-steps
    failed "early" at t:10: line 9 reads x before it's assigned
    unread c: line 2
    unread x: line 9
    1 of 6 tests passed, 2 of 2 pairs covered

    """
  expect run_cover(source, tests, options: "--max-steps 100")
    == CommandResult { exit_code: 3, stdout: expected }
}

test "a wrong result fails where 0 or a negative number was expected" {
  tests = """
    test "zero"
      f(1) == 0
    test "negative"
      f(1) == -1
    test "right"
      f(0) == 0
      f(-1) == -1
    """
  expected = """
    failed "zero" at t:2: expected 0, but got 1
    failed "negative" at t:4: expected -1, but got 1
    1 of 3 tests passed, 1 of 1 pair covered

    """
  expect run_cover("entry f(a)\n  return a\nend\n", tests)
    == CommandResult { exit_code: 3, stdout: expected }
}

test "--max-stack counts each call and each of its locals" {
  // checkout has four locals, and total has three.
  expect run_cover(checkout, checkout_tests, options: "--max-stack 9").exit_code == 1
  short = run_cover(checkout, checkout_tests, options: "--max-stack 8")
  expect short.exit_code == 3 and short.stdout.count(": line 9 would exceed --max-stack\n") == 2
}

test "a failure in one file doesn't stop the tests of the next" {
  expected = """
    failed "first" at early:2: expected 1, but got 2000
    failed "last" at late:4: expected 2, but got 2000
    3 of 5 tests passed, 13 of 13 pairs covered

    """
  member = "test \"member\"\ncheckout(2000, 1, 0) == 1800\n"
  printed = run_tool("cover p early empty t late", [
    ("p", checkout),
    ("early", "test \"first\"\ncheckout(2000, 0, 0) == 1\n"),
    ("empty", ""),
    ("t", checkout_tests),
    ("late", "{member}test \"last\"\ncheckout(2000, 0, 0) == 2\n"),
  ])
  expect printed == CommandResult { exit_code: 3, stdout: expected }
}

test "division rounds toward zero, and fails only for zero or an overflow" {
  source = """
    entry quot(a, b)
      c = a / b
      return c
    end
    entry rem(a, b)
      c = a % b
      return c
    end
    """
  tests = """
    test "signs"
      quot(-7, 2) == -3
      rem(-7, 2) == -1
      rem(7, -2) == 1
      rem(-9223372036854775808, -1) == 0
    test "zero"
      rem(1, 0)
    test "large"
      quot(-9223372036854775808, -1)
    """
  expected = """
    failed "zero" at t:7: line 6 divides by zero
    failed "large" at t:9: line 2 overflows 64 bits
    1 of 3 tests passed, 6 of 6 pairs covered

    """
  expect run_cover(source, tests) == CommandResult { exit_code: 3, stdout: expected }
}

test "a test that fills the stack leaves the next one all of it" {
  source = """
    entry down(n)
      if n == 0 goto done
      n = n - 1
      down(n)
    done:
    end
    """
  tests = """
    test "one too deep"
      down(3)
    test "just fits"
      down(2) == 0
    """
  expected = """
    failed "one too deep" at t:2: line 4 would exceed --max-stack
    1 of 2 tests passed, 3 of 3 pairs covered

    """
  expect run_cover(source, tests, options: "--max-stack 6")
    == CommandResult { exit_code: 3, stdout: expected }
}
