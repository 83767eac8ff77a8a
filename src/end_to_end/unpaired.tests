// The `unread` lines, and the two notes on lines that are left out.
import server/scenarios { CommandResult }
import ../main { run_cover, run_list }
import ./samples { checkout, checkout_tests }

with scenarios

test "list names the lines that no test can get to" {
  expect run_list("entry f(x)\nreturn x\nx = x + 1\nend\nroutine unused(y)\nend\n").stdout
    == "x: line 1 -> line 2\nleft out, since no test can get there: lines 3, 5\n1 pair\n"
}

test "cover names the lines that no test can get to, even if they only read, and exits with 0" {
  source = """
    entry f(x)
      return x
      if x < 0 goto last
      f(x)
      f(1)
    last:
      return x
    end
    """
  expected = """
    left out, since no test can get there: lines 3, 4, 7
    1 of 1 test passed, 1 of 1 pair covered

    """
  expect run_cover(source, "test \"a\"\nf(1) == 1\n") == CommandResult { stdout: expected }
}

test "the lines that are left out come after the failures and the missing pairs" {
  expected = """
    failed "a" at t:2: line 2 divides by zero
    missing x: line 2 -> line 3
        assign     2  x = 1 / 0
        read       3  return x

    left out, since no test can get there: line 4
    0 of 1 test passed, 0 of 1 pair covered

    """
  expect run_cover("entry f()\nx = 1 / 0\nreturn x\nx = 2\nend\n", "test \"a\"\nf()\n")
    == CommandResult { exit_code: 3, stdout: expected }
}

test "a call that never returns isn't said to be out of a test's reach" {
  expected = """
    failed "a" at t:2: line 2 would exceed --max-steps
    left out, since no test can get there: line 3
    never assigns, since its call can't return: line 2
    0 of 1 test passed, 1 of 1 pair covered

    """
  expect run_cover(
    "entry f(n)\nx = f(n)\nreturn x\nend\n",
    "test \"a\"\nf(1)\n",
    options: "--max-steps 9",
  ) == CommandResult { exit_code: 3, stdout: expected }
}

test "a discount that's assigned to a misspelled name is unread" {
  expected = "unread discont: line 6\n2 of 2 tests passed, 12 of 12 pairs covered\n"
  typo = checkout.replace("discount = 10", "discont = 10")
  expect run_cover(typo, checkout_tests) == CommandResult { stdout: expected }
}

test "unused parameters and overwritten values are unread, in the order of the pairs" {
  source = """
    global rate = 0
    entry pay(price, member, coupon)
      total = 0
      rate = 10
      reset()
      total = price - rate
      return total
    end
    routine reset()
      rate = 0
    end
    """
  expected = """
    rate: line 10 -> line 6
    price: line 2 -> line 6
    total: line 6 -> line 7
    unread rate: line 4
    unread member: line 2
    unread coupon: line 2
    unread total: line 3
    3 pairs

    """
  expect run_list(source) == CommandResult { stdout: expected }
}

test "a global line is never unread, and nor is an assignment that has a pair" {
  source = """
    global saved = 0
    global spare = 7
    entry keep(n)
      saved = n
    end
    entry fetch(twice)
      x = 1
      if twice == 0 goto done
      x = saved
    done:
      return x
    end
    """
  expected = """
    saved: line 1 -> line 9
    saved: line 4 -> line 9
    n: line 3 -> line 4
    twice: line 6 -> line 8
    x: line 7 -> line 11
    x: line 9 -> line 11
    6 pairs

    """
  expect run_list(source) == CommandResult { stdout: expected }
}

test "a read that no test can get to doesn't count, and no assignment is named twice" {
  source = """
    entry f(n)
      y = 1
      x = spin(n)
      z = y
      return x
    end
    routine spin(k)
    again:
      goto again
    end
    routine old(m)
    end
    """
  expected = """
    n: line 1 -> line 3
    unread y: line 2
    unread k: line 7
    left out, since no test can get there: lines 4, 5, 11
    never assigns, since its call can't return: line 3
    1 pair

    """
  expect run_list(source) == CommandResult { stdout: expected }
}

test "unread lines follow the routes, and a pair that's only missing isn't one" {
  source = """
    entry f(a)
      x = 1
      x = g(a)
      status = g(0)
      if a == 0 goto done
      x = 3
    done:
      return x
    end
    routine g(b)
      x = b
      return b
    end
    """
  expected = """
    missing x: line 6 -> line 8
        assign     6  x = 3
        read       8  return x
    
    unread x: line 2
    unread status: line 4
    unread x: line 11
    1 of 1 test passed, 5 of 6 pairs covered

    """
  expect run_cover(source, "test \"zero\"\n  f(0) == 0\n")
    == CommandResult { exit_code: 1, stdout: expected }
}
