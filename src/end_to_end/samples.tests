// The programs, tests and excuses that several files of tests use.

pub const checkout: Str = embed "../../examples/checkout.routines"
pub const checkout_tests: Str = embed "../../examples/checkout.cases"

pub const fees: Str = embed "../../examples/fees.routines"
pub const fee_tests: Str = embed "../../examples/fees.cases"
pub const fee_excuse: Str = embed "../../examples/fees.excuses"

// These miss the pair of `fee = 900` and `return fee`.
pub const fewer_fee_tests = fee_tests.replace("  pay(1, 0) == 900\n", "")

pub const adder = "entry f(a, b)\n  c = a + b\n  return c\nend\n"

// Its two assignments to x are alike.
pub const repeats = """
  global g = 7
  entry f(a, x)
    if a == 0 goto one
    x = x + g
  one:
    if a == 1 goto two
    x=x+g  # again
  two:
    return x
  end
  """
