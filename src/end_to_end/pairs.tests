// The pairs that `list` prints, and the routes that `cover` gives for the missing ones.
import server/scenarios { CommandResult }
import ../main { run_cover, run_list, run_tool }
import ./samples { checkout, checkout_tests }

with scenarios

test "list prints every pair" {
  expected = """
    discount: line 4 -> line 20
    discount: line 6 -> line 20
    discount: line 15 -> line 20
    price: line 3 -> line 9
    is_member: line 3 -> line 5
    coupon: line 3 -> line 8
    amount: line 9 -> line 10
    coupon: line 13 -> line 14
    price: line 19 -> line 20
    price: line 19 -> line 22
    saving: line 20 -> line 21
    saving: line 21 -> line 22
    amount: line 22 -> line 23
    13 pairs

    """
  expect run_list(checkout) == CommandResult { stdout: expected }
}

test "tests of every branch still miss the member's discount" {
  expected = """
    missing discount: line 6 -> line 20
        assign     6  discount = 10
        pass       8  redeem(coupon)
        enter      9  amount = total(price)
        read      20  saving = price * discount
      to pass redeem:
        true      14  if coupon != 2027 goto done
        return    17  end

    2 of 2 tests passed, 12 of 13 pairs covered

    """
  expect run_cover(checkout, checkout_tests) == CommandResult { exit_code: 1, stdout: expected }
}

test "a test in a second file covers the last pair" {
  more = "test \"a member with no coupon\"\ncheckout(2000, 1, 0) == 1800\n"
  expect run_tool("cover p t more", [("p", checkout), ("t", checkout_tests), ("more", more)])
    == CommandResult { stdout: "3 of 3 tests passed, 13 of 13 pairs covered\n" }
}

test "a route shows a way through each call that could assign its global, at any depth" {
  source = """
    global rate = 0
    entry buy(n)
      rate = 10
      outer(n)
      show()
    end
    routine outer(n)
      inner(n)
    end
    routine inner(n)
      if n == 0 goto done
      rate = 25
    done:
    end
    routine show()
      if 1 < 2 goto next
    next:
      return rate
    end
    """
  tests = """
    test "coupon"
      buy(1) == 0
    """
  expected = """
    missing rate: line 3 -> line 18
        assign     3  rate = 10
        pass       4  outer(n)
        enter      5  show()
        either    16  if 1 < 2 goto next
        read      18  return rate
      to pass outer:
        pass       8  inner(n)
        return     9  end
      to pass inner:
        true      11  if n == 0 goto done
        return    14  end

    1 of 1 test passed, 4 of 5 pairs covered

    """
  expect run_cover(source, tests) == CommandResult { exit_code: 1, stdout: expected }
}

test "a recursive call's assignment doesn't cover a pair with its caller's read" {
  source = """
    entry f(n)
      x = 1
      if n == 0 goto inner
      f(0)
    done:
      return x
    inner:
      x = 2
      if n != 0 goto done
    end
    """
  tests = """
    test "recursion"
      f(1) == 1
    """
  expected = """
    missing x: line 8 -> line 6
        assign     8  x = 2
        true       9  if n != 0 goto done
        read       6  return x

    1 of 1 test passed, 3 of 4 pairs covered

    """
  expect run_cover(source, tests) == CommandResult { exit_code: 1, stdout: expected }
}

test "the shortest route may pass a read of an unassigned local, as README.md warns" {
  source = """
    entry f(a)
      x = 1
      if a == 0 goto skip
      y = 2
    skip:
      z = y
      return x
    end
    """
  tests = """
    test "the short way"
      f(0) == 1
    """
  expected = """
    failed "the short way" at t:2: line 6 reads y before it's assigned
    missing x: line 2 -> line 7
        assign     2  x = 1
        true       3  if a == 0 goto skip
        read       7  return x

    missing y: line 4 -> line 6
        assign     4  y = 2
        read       6  z = y

    unread z: line 6
    0 of 1 test passed, 1 of 3 pairs covered

    """
  expect run_cover(source, tests) == CommandResult { exit_code: 3, stdout: expected }
}
