# This covers every pair that can be covered.

test "fees"
  pay(0, 1) == 0
  pay(1, 0) == 900
  pay(1, 1) == 500
