// The pairs that `list` prints, and the routes that `cover` gives for the missing ones.
import server/scenarios { CommandResult }
import ../main { run_cover, run_list, run_tool }
import ./samples { checkout, checkout_tests }

with scenarios

test "list prints every pair" {
  expected = """
    discount: line 4 -> line 20
    discount: line 6 -> line 20
    discount: line 15 -> line 20
    price: line 3 -> line 9
    is_member: line 3 -> line 5
    coupon: line 3 -> line 8
    amount: line 9 -> line 10
    coupon: line 13 -> line 14
    price: line 19 -> line 20
    price: line 19 -> line 22
    saving: line 20 -> line 21
    saving: line 21 -> line 22
    amount: line 22 -> line 23
    13 pairs

    """
  expect run_list(checkout) == CommandResult { stdout: expected }
}

test "tests of every branch still miss the member's discount" {
  expected = """
    missing discount: line 6 -> line 20
        assign     6  discount = 10
        pass       8  redeem(coupon)
        enter      9  amount = total(price)
        read      20  saving = price * discount
      to pass redeem:
        true      14  if coupon != 2027 goto done
        return    17  end

    2 of 2 tests passed, 12 of 13 pairs covered

    """
  expect run_cover(checkout, checkout_tests) == CommandResult { exit_code: 1, stdout: expected }
}

test "a test in a second file covers the last pair" {
  more = "test \"a member with no coupon\"\ncheckout(2000, 1, 0) == 1800\n"
  expect run_tool("cover p t more", [("p", checkout), ("t", checkout_tests), ("more", more)])
    == CommandResult { stdout: "3 of 3 tests passed, 13 of 13 pairs covered\n" }
}
