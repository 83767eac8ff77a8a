# defuse

`defuse` is a command that finds the values which a program's tests never carry to where they're used, even if
those tests take every branch. It works on programs for a small invented machine. It finds each *pair* of an
assignment and a read that the assigned value can reach. It then runs your tests, and shows each pair that none
of them covered, with a route through the code that a new test could aim for.

## A first example
This program is examples/checkout.routines, with its lines numbered:

     1  global discount = 0    # percent
     2
     3  entry checkout(price, is_member, coupon)
     4    discount = 0
     5    if is_member == 0 goto pay
     6    discount = 10
     7  pay:
     8    redeem(coupon)
     9    amount = total(price)
    10    return amount
    11  end
    12
    13  routine redeem(coupon)
    14    if coupon != 2027 goto done
    15    discount = 25
    16  done:
    17  end
    18
    19  routine total(price)
    20    saving = price * discount
    21    saving = saving / 100
    22    amount = price - saving
    23    return amount
    24  end

Its two tests, in examples/checkout.cases, take both ways of every branch:

    test "a guest with no coupon pays in full"
      checkout(2000, 0, 0) == 2000

    test "a member with a coupon saves a quarter"
      checkout(2000, 1, 2027) == 1500

Build the tool from the top of this project with `stet build -o tmp/defuse`, and give it both files:

    $ tmp/defuse cover examples/checkout.routines examples/checkout.cases
    missing discount: line 6 -> line 20
        assign     6  discount = 10
        pass       8  redeem(coupon)
        enter      9  amount = total(price)
        read      20  saving = price * discount
      to pass redeem:
        true      14  if coupon != 2027 goto done
        return    17  end

    2 of 2 tests passed, 12 of 13 pairs covered

No test has carried the member's discount from line 6 to the total at line 20. The route says that it gets
there if the coupon isn't 2027. So the test to add is a member with no coupon, `checkout(2000, 1, 0) == 1800`.

## Commands, options and exit codes
`defuse list PROGRAM` prints every pair, and runs nothing. `defuse cover PROGRAM TESTS...` runs one or more files
of tests, and reports the tests that fail and the pairs that are missing. `cover` takes these options:

| Option | What it does |
|-|-|
| `--max-steps N` | Fails a test that runs more than N statements. Without it, an endless loop runs until it's interrupted. |
| `--max-stack N` | Fails a test that has more than N calls and locals at once, which stops endless recursion. N is 30 million unless you set it, and that many can take [about 970 MB](#speed-and-memory). |
| `--excuses FILE` | Doesn't count the pairs that this file [excuses](#excusing-pairs) as missing. |
| `--draft` | Prints each missing pair as an excuse to paste, in place of its route. |

The exit code is the first of these that applies:

| Code | What happened |
|-|-|
| 141 | The output was cut short by a closed pipe, as with `head`. |
| 2 | A file or an option is bad, or the output can't be written. |
| 3 | A test failed. |
| 1 | A pair is missing. |
| 4 | An excuse is stale or needless. |
| 0 | None of those happened. |

## Writing a program
A program has its globals first, and then its routines. Each line is one of these, and `#` starts a
comment. `a` and `b` stand for variables or numbers.

| Line | Meaning |
|-|-|
| `global x = 5` | A variable that all routines share. This line is its first assignment. |
| `entry f(x, y)` | Starts a routine that tests may call. This line assigns the parameters. |
| `routine f(x, y)` | Starts one that only other routines may call. |
| `x = a`, `x = a + b` | Assigns. The operators are `+ - * / %`. |
| `f(a, b)`, `x = f(a, b)` | Calls a routine. `x` is assigned after it returns. |
| `name:`, `goto name` | A label, and a jump to one in the same routine. |
| `if a < b goto name` | The comparisons are `== != < <= > >=`. |
| `return a`, `return` | Returns `a`, or 0. |
| `end` | Ends the routine, and returns 0 if it's reached. |

Any variable that isn't a global is local to one call. Values are signed 64-bit integers. A test fails
if one overflows, if it divides by zero, or if it reads a local that isn't assigned yet.

## Writing tests
A test is a name and some calls of entries, each of which may say what it should return. Every test
starts with the globals' first values.

    test "a member with no coupon saves a tenth"
      checkout(2000, 1, 0) == 1800

To reach a state directly, a test may also set any global to a number, before, between or after its calls:

    test "the thousandth sale is half price"
      sales = 999
      pay(2000) == 1000

The global keeps that value until the program assigns it, the test sets it again or the test ends. A setting
isn't a statement for `--max-steps`. Its value comes from none of the program's assignments, so **a read of
it covers no pair**, even if the global already held that number. What the program assigns after that counts
as usual.

## Reading a route
A route shows its two ends, and each branch, call and return between them.

| Word | What happens at that line |
|-|-|
| `assign`, `read` | The route starts, or ends. |
| `true`, `false` | The condition has to be true, or false. |
| `either` | Both ways lead to the next statement, so the condition doesn't matter. |
| `pass` | The call runs and comes back. If it could assign the variable, a way through that doesn't is shown under `to pass`. |
| `enter` | The route goes on inside the routine that's called. |
| `return`, `resume` | The routine returns, and its caller goes on after this call. |
| `test` | The test calls this entry next. |

**A route is the shortest one, and a test may not be able to follow it.** Conditions aren't evaluated, so it may
ask for some that can't all hold, or even for `1 < 0` to be true. It may also pass a read of an unassigned local,
so that a test which follows it fails. In each case, a longer route may still work.

## Assignments that have no pair
A value that goes nowhere has no pair to miss. So both commands name each assignment that a test can get
to and that nothing can read, whatever the tests cover. If line 6 of the checkout example is misspelled as
`discont = 10`, `cover` prints:

    unread discont: line 6
    2 of 2 tests passed, 12 of 12 pairs covered

Each unused parameter gets such a line too, with its header's number, but a `global` line never does.

Code that no test can get to has no pairs, so a read there doesn't count. Both commands name those lines in a
note. A second note names each `x = f()` that a test can get to, but whose call can't return. None of this
changes the totals or the exit code, since no new test could cure it.

## Excusing pairs
Some pairs can never be covered. In examples/fees.routines, the 0 from line 2 could only get to line 8 if
`express` were both 0 and not 0:

     1  entry pay(express, member)
     2    fee = 0
     3    if express == 0 goto discount
     4    fee = 900
     5  discount:
     6    if member == 0 goto done
     7    if express == 0 goto done
     8    fee = fee - 400    # members pay less
     9  done:
    10    return fee
    11  end

Excuse such pairs, with reasons, and `cover` can gate a build. First, have `--draft` print each missing pair as
an excuse:

    $ tmp/defuse cover examples/fees.routines examples/fees.cases --draft
    # missing fee: line 2 -> line 8
    excuse fee ""
      from pay: fee = 0
      to pay: fee = fee - 400

    1 of 1 test passed, 7 of 8 pairs covered

That exits with 1. Paste the drafts that no test should cover into a file, and give each a reason, since a
blank one is refused. This is examples/fees.excuses:

    excuse fee "express can't be both 0 and not 0"
      from pay: fee = 0
      to pay: fee = fee - 400

With that file, `cover` exits with 0:

    $ tmp/defuse cover examples/fees.routines examples/fees.cases --excuses examples/fees.excuses
    excused fee: line 2 -> line 8: express can't be both 0 and not 0
    1 of 1 test passed, 7 of 8 pairs covered, 1 excused

Later, pass both options to draft only the new gaps. An excuse has no line numbers, so it survives moved
lines. Comments, spacing and quotes are as in a file of tests.

| An end | What it names |
|-|-|
| `from pay: fee = 0`, `to pay: return fee` | The routine's only line that's like this one. Lines are alike if they're the same without comments, spaces and tabs. |
| `from pay 2 of 3: fee = 0`, and likewise `to` | The second of the alike lines, reachable or not, while there are exactly three. |
| `from pay: entry pay(express, member)` | The header, which assigns the parameters. |
| `from global` | The variable's `global` line. |
| `to any` | Every pair of the assignment. `to any: return x` is a line of a routine called `any`. |

If several excuses name a pair, the first gives the reason. An excuse that names no pair is stale, and one
whose pairs are all covered is needless. Both are reported just before the totals, and keep `cover` from
exiting with 0 until you mend or remove them:

    stale excuse at old.excuses:7: it names no pair
    needless excuse at old.excuses:11: tests cover it

**Reread the reasons when the code changes.** An excuse can outlive its reason with no warning, because only
its two ends are compared, and not the code between them. Delete line 7 of this example, the second
`if express == 0 goto done`, and 400 can come off a fee of 0. Yet "express can't be both 0 and not 0" still
excuses that pair, and `cover` can still exit with 0. Likewise, `to any` also excuses reads that are added later.

For more files, repeat the option, as in `--excuses old --excuses new`. Their excuses are judged and reported
as one list, in that order, so a file that's given twice counts twice. An excuse can't run on into the next file.

## What's proved
These hold for every program and test, unless the tool stops with a panic. They're about what the tool
works out. Reading the command line and the files, and printing the answers, are mostly
[only tested](#whats-only-tested).

### Pairs
- **A pair is covered only when its read gets its assignment's value, and always is then,** even if the
  statement then fails. Reading a value that a test set covers nothing. No pair starts out covered, none is
  ever uncovered, and only a running statement can cover one.
- **A pair is named by its own variable and lines.** In `discount: line 6 -> line 20`, the statement that
  was read from line 6 assigns `discount`, and the one from line 20 reads that same variable. The text that's
  kept for each statement is its own line's.
- **No assignment is left out of a report.** Apart from `global` lines, each one has a pair, or gets an
  `unread` line with its own variable and line, or goes into one of the two notes. It's unread exactly when it
  has no pair and the tool finds that a test can get to it. The unread ones are found once each, in order of
  variable and then of line. If the tool finds that no test can get to an assignment, it has no pair.

### Routes
- **A route never passes another assignment to its variable,** and nor does any of its `to pass` parts. On a
  global's route, each call that's passed has a `to pass`, unless nothing in its routine or in those that
  it calls, at any depth, assigns the variable.
- **A route's steps are ones that the code allows.** They lead without a gap from the pair's assignment to
  its read, though their conditions may not all be able to hold. A local's route stays in one call. A global's
  may return from a routine to a call of it, or from an entry to the test. Once it has entered a routine it
  never returns, so it can't come back to the wrong caller. Each `to pass` goes from its routine's start
  to a return, and none depends on itself.

### Running tests
- **An assignment changes only its own variable,** which then remembers it as its last writer. When one routine
  calls another, the arguments become the parameters, and count as assigned by the routine's first line.
- **Calls keep their locals apart.** A call starts with only its parameters assigned. No statement reads
  or changes a local of a call that's waiting, and a return gives the caller its own back.
- **A statement fails exactly when it has to:** if it reads an unassigned variable, its arithmetic fails, or
  it's a call that doesn't fit on the stack. Otherwise it goes on to the statement that the code says. No
  statement grows the stack past its limit.
- **A setting gives its global that number, and changes no other variable.** It never fails its test.
- **A test inherits no values from another,** not even a setting. Each gets a new machine, which holds nothing
  but globals' first values.
- **A test passes only if each of its calls returned what it expected.** It asks the machine for its calls and
  settings in order, and only fails if a call is stopped or returns an unexpected number.

### Excuses
- **Every excuse that's read from each file is judged,** in the order of the files, and no file is left out.
- **Each pair is just one of covered, excused and missing.** Excuses are judged after the tests have run, and
  don't change which pairs are covered. Any other pair is excused if an excuse names it, with the reason of the
  first that does, and is missing if none does.
- **An excuse is stale exactly when it names no pair,** and needless exactly when it names some and all are covered.
- **A draft names its own pair,** and no pair that differs in its variable's name or its lines.

### The result of `cover`
These hold unless a bad file or lost output ends the run early.
- **It runs every test that it reads from each file,** whichever of them fail.
- **Each missing pair gets a route or a draft,** each excused pair gets an `excused` line, and no other pair
  gets any of those.
- **It picks the right outcome:** a failed test if there was one, and otherwise 1, 4 or 0 as the table of exit
  codes says.

## What's only tested
Two things aren't proved, but are checked on every run, and the tool stops if either check fails. Each pair that
a test exercises has to be one that was listed, and the search has to find each missing pair again when it's
asked for the route.

These parts are only tested, by examples and against slow, plain models on random programs:

| Part | What the tests check |
|-|-|
| The command line | The files and options that you give are the ones that are used. |
| Reading any file | A CR, a form feed or another line break inside a line is refused, so that no comment hides a line. |
| Reading a program | A line's words become the right statement, and a name means the right variable, label or routine. Each line of a routine, apart from labels, is kept in order, and no two `global` lines have one name. Excuses rely on those last two facts. |
| Reading tests and excuses | Calls, expected numbers, settings and excuses are read rightly. A malformed one is refused, and no test runs then. A draft reads back as it was written. |
| Finding pairs | The listed pairs are exactly the possible ones, and the lines that are left out are those that no test can get to. The two notes name no assignment that has a pair or is unread. A search's work is in proportion to the program's size. |
| Routes | A call that's passed with no `to pass` can return, and a test can get to the caller in which a route resumes. Only a few examples check that a route is the shortest. |
| The machine | Its arithmetic and comparisons are right. It starts with every global's first value. It gives an entry the test's arguments, runs it to the end and hands back its result. |
| The limits | `--max-steps` stops a test at the right statement. `--max-stack` sets the machine's limit, and the stack's size counts every call and local. |
| The output | The pairs, routes, drafts, failures, notes and totals are worded and printed rightly, as are the `unread`, `excused`, `stale` and `needless` lines. |
| Exit codes | The command exits with the code that was picked, a failed test's code is 3, and 2 and 141 are used as described. |

Each module's tests are beside it in src/, and the models are `src/plain_*.tests`. The tests of the whole command
are in src/end_to_end/, and the scripts in test/ try the built tool. To check everything, run
`stet prove --thorough` and then `stet test --thorough --scripts`.

## Speed and memory
On one core, the machine ran about 300 million statements a second while recording pairs, or 30 million
recursive calls.

**The time to find the pairs can grow with the square of the program's size,** even where there are few pairs.
That's because each assignment has its own search. A local's goes as far as its last read, and a global's goes
wherever its value can, even if nothing reads it there. Each route then adds time in proportion to the
statements on it, even those that aren't printed.

| Job | Input | Time |
|-|-|-|
| Finding pairs | 900,000 lines of short-lived locals | 0.4 s |
| | One routine of 100,000 lines, with 50,000 locals alive at once | 15 s |
| | 160,000 lines with 200 globals | 2.4 s |
| | 650,000 lines with 1,000 globals | 42 s |
| | 100,000 globals | 20 s |
| | 10,000 entries, with a global for each | 0.5 s |
| | 40,000 entries, with a global for each | 19 s |
| | A table of 20,000 `return`s that loads 1,000 globals and has 5,000 callers | 2 s |
| Printing routes | That table with no tests, which has 9 GB of routes | 22 s |
| Drafting excuses | 100,000 pairs that have been found in one routine of 100,000 lines | 0.1 s |
| Matching excuses | Those 100,000 drafts | 0.2 s |
| Reading and making settings | 20 million settings | 3 s |

**The stack can take about 970 MB** at its default limit, or 32 bytes times the limit, on top of what the program
and its pairs need. That's the worst case, in which a test fills the stack once with locals and once with calls.
Each kind has its own memory, which is kept until the test ends. Endless recursion alone takes half as much.
