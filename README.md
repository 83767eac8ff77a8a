# defuse

Lists which assignments can reach which reads in a program for a small invented machine, runs its
tests, and shows the pairs that no test has exercised, each with a route that a new test could take.

    stet build -o tmp/defuse
    tmp/defuse list examples/checkout.routines
    tmp/defuse cover examples/checkout.routines examples/checkout.cases

The example's tests take both ways of every branch, yet the member's discount never gets to the total:

    missing discount: line 6 -> line 20
        assign     6  discount = 10
        pass       8  redeem(coupon)
        enter      9  amount = total(price)
        read      20  saving = price * discount
      to pass redeem:
        true      14  if coupon != 2027 goto done
        return    17  end

    2 of 2 tests passed, 12 of 13 pairs covered

So the test to add is a member with no coupon, `checkout(2000, 1, 0) == 1800`.

`cover` takes one or more files of tests. With `--max-steps N` it fails a test that runs more than N
statements, which stops an endless loop or recursion. It exits with 0 if every test passed and every
pair is covered, 1 if a pair is missing, 2 for a bad file or option or for output that can't be
written, and 3 if a test failed.

## Reading a route
A route shows its two ends, and each branch, call and return between them. Conditions aren't
evaluated, so it may ask for some that can't all hold.

| Word | What happens at that line |
|-|-|
| `assign`, `read` | The route starts, or ends. |
| `true`, `false` | The condition has to be true, or false. |
| `pass` | The call runs and comes back. If it could assign the variable, a way through that doesn't is shown under `to pass`. |
| `enter` | The route goes on inside the routine that's called. |
| `return`, `resume` | The routine returns, and its caller goes on after this call. |
| `test` | The test calls this entry next. |

## The machine
A program has its globals first, and then its routines. Each line is one of these, and `#` starts a
comment. `a` and `b` stand for variables or numbers.

| Line | Meaning |
|-|-|
| `global x = 5` | A variable that all routines share. This line is its first assignment. |
| `entry f(x, y)` | Starts a routine that tests may call. This line assigns the parameters. |
| `routine f(x, y)` | Starts one that only other routines may call. |
| `x = a`, `x = a + b` | Assigns. The operators are `+ - * / %`. |
| `f(a, b)`, `x = f(a, b)` | Calls a routine. `x` is assigned after it returns. |
| `name:`, `goto name` | A label, and a jump to one in the same routine. |
| `if a < b goto name` | The comparisons are `== != < <= > >=`. |
| `return a`, `return` | Returns `a`, or 0. |
| `end` | Ends the routine, and returns 0 if it's reached. |

Any variable that isn't a global is local to one call. Values are signed 64-bit integers. A test fails
if one overflows, if it divides by zero, or if it reads a local that isn't assigned yet.

A test is a name and some calls of entries, each of which may say what it should return. Every test
starts with the globals' first values.

    test "a member with no coupon saves a tenth"
      checkout(2000, 1, 0) == 1800

## What's proved
- A read covers the pair of itself and the last writer that's stored with the value it gets, and no
  other pair. No pair starts out covered, and recording one never uncovers another.
- Assigning a variable stores the value with its writer, and changes nothing else. A call starts with
  only its parameters assigned, it can't read or change the locals of a call that's waiting, and
  returning leaves those as they were.

These cover the machine's memory and its coverage bits. That each statement hands them the right
variable and number is only tested.

**Checked on every run:** no step of a suggested route, or of its `to pass` parts, is another assignment
to the variable, and every pair that a test exercises is one that was listed. The program stops if
either check fails.

**Only tested:** everything else, by examples and against plain models on random programs. That includes
that the listed pairs are exactly the possible ones, that each printed route can be followed and has a
`to pass` for every call that needs one, and the machine's results.

## Speed
On one core, the machine ran about 300 million statements a second while recording pairs, or 30 million
recursive calls. Each assignment is searched as far as its value could matter, which for a global may be
the whole program. Listing the pairs of 900,000 lines of short-lived locals took 0.4 s, of 160,000 lines
with 200 globals 2.4 s, and of 650,000 lines with 1,000 globals 42 s.
