// Tests that set a global.
import server/scenarios { CommandResult }
import ../main { refusal, run_cover, run_tool }

with scenarios

const prize = """
  global sales = 0
  entry pay(price)
    sales = sales + 1
    if sales < 1000 goto done
    sales = 0
    price = price / 2
  done:
    return price
  end
  """

// Each global has the name of an entry, and one has the word that starts a test.
const namesakes = """
  global test = 1
  global rate = 2
  entry test()
    return test
  end
  entry rate()
    return rate
  end
  """

test "a setting reaches the thousandth sale" {
  tests = """
    test "ordinary sales"
      pay(2000) == 2000
      pay(300) == 300
    test "the thousandth sale is half price"
      sales = 999
      pay(2000) == 1000
      pay(2000) == 2000
    """
  expect run_cover(prize, tests)
    == CommandResult { stdout: "2 of 2 tests passed, 7 of 7 pairs covered\n" }
}

test "settings take effect in order, whatever their globals are called" {
  tests = """
    test "in order"
      rate() == 2
      rate = 7
      rate=-9223372036854775808  # the later one counts
      test() == 1
      rate() == -9223372036854775808
      test = 5
      test() == 5
      rate() == -9223372036854775808
    """
  expect run_cover(namesakes, tests)
    == CommandResult { stdout: "1 of 1 test passed, 2 of 2 pairs covered\n" }
}

test "no setting outlasts its test, and a test of only settings passes" {
  tests = """
    test "only settings"
      test = 8
      rate = 9
    test "starts afresh"
      test() == 1
      rate() == 2
      rate = 3
    """
  next = "test \"and so does the next file\"\n  rate() == 2\n"
  expect run_tool("cover p t next", [("p", namesakes), ("t", tests), ("next", next)])
    == CommandResult { stdout: "3 of 3 tests passed, 2 of 2 pairs covered\n" }
}

test "a setting neither counts toward --max-steps nor starts the count again" {
  tests = """
    test "two steps"
      test() == 1
      test = 4
      test = 5
      rate() == 2
      rate = 6
    test "three steps"
      test()
      test = 4
      rate()
      rate()
    """
  expected = """
    failed "three steps" at t:11: line 7 would exceed --max-steps
    1 of 2 tests passed, 2 of 2 pairs covered

    """
  expect run_cover(namesakes, tests, options: "--max-steps 2")
    == CommandResult { exit_code: 3, stdout: expected }
}

test "a call after a setting fails at its own line" {
  tests = """
    test "ordinary sales"
      pay(2000) == 2000
      pay(300) == 300
    test "one short"
      sales = 998
      pay(2000) == 1000
    """
  expected = """
    failed "one short" at t:6: expected 1000, but got 2000
    missing sales: line 5 -> line 3
        assign     5  sales = 0
        return     8  return price
        test       2  entry pay(price)
        read       3  sales = sales + 1

    missing price: line 2 -> line 6
        assign     2  entry pay(price)
        false      4  if sales < 1000 goto done
        read       6  price = price / 2

    missing price: line 6 -> line 8
        assign     6  price = price / 2
        read       8  return price

    1 of 2 tests passed, 4 of 7 pairs covered

    """
  expect run_cover(prize, tests) == CommandResult { exit_code: 3, stdout: expected }
}

test "no test runs if a setting is bad" {
  expect run_cover(prize, "test \"would fail\"\n  pay(1) == 2\ntest \"a local\"\n  price = 5\n")
    == refusal("t:4: there's no global called price")
  expect run_cover(prize, "# too early\nsales = 999\ntest \"a\"\n  pay(1)\n")
    == refusal("t:2: expected 'test' before the first setting")
  expect run_cover(prize, "test \"a\"\n  pay(1)\n  sales = 998 + 1\n")
    == refusal("t:3: expected the end of the line")
}
