# These two take both ways of every branch.

test "a guest with no coupon pays in full"
  checkout(2000, 0, 0) == 2000

test "a member with a coupon saves a quarter"
  checkout(2000, 1, 2027) == 1500
