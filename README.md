# defuse

Lists which assignments can reach which reads in a program for a small invented machine, runs its
tests, and shows the pairs that no test has exercised, each with a route that a new test could take.

    stet build -o tmp/defuse
    tmp/defuse list examples/checkout.routines
    tmp/defuse cover examples/checkout.routines examples/checkout.cases

The example's tests take both ways of every branch, yet the member's discount never gets to the total:

    missing discount: line 6 -> line 20
        assign     6  discount = 10
        pass       8  redeem(coupon)
        enter      9  amount = total(price)
        read      20  saving = price * discount
      to pass redeem:
        true      14  if coupon != 2027 goto done
        return    17  end

    2 of 2 tests passed, 12 of 13 pairs covered

So the test to add is a member with no coupon, `checkout(2000, 1, 0) == 1800`.

`cover` takes one or more files of tests. With `--max-steps N` it fails a test that runs more than N
statements. Without that, an endless loop runs until it's interrupted.
Endless recursion is stopped by `--max-stack N`, the most calls
and locals that a test may have at once. That's 30 million unless you set it. The stack then takes at most
about 970 MB, or 32 bytes times the limit, on top of what the program and its pairs need. That's for a test
that fills it once with locals and once with calls, since each kind has its own memory, which is kept until
the test ends. Endless recursion alone takes half as much.

It exits with 3 if a test failed, else 1 if a pair is missing, else 4 if an excuse is stale or needless,
and else 0. It exits with 2 for a bad file or option or for output that can't be written. If its reader
closes the pipe, as `head` does, it exits with 141.

## Excusing pairs
Some pairs can never be covered. Excuse those, with reasons, and `cover` can gate a build. First,
`--draft` prints each missing pair as an excuse, in place of its route:

    $ tmp/defuse cover examples/fees.routines examples/fees.cases --draft
    # missing fee: line 2 -> line 8
    excuse fee ""
      from pay: fee = 0
      to pay: fee = fee - 400

    1 of 1 test passed, 7 of 8 pairs covered

That exits with 1. Paste the drafts that no test should cover into a file, say `fees.excuses`, and give
each a reason, since a blank one is refused:

    excuse fee "express can't be both 0 and not 0"
      from pay: fee = 0
      to pay: fee = fee - 400

With that file, `cover` exits with 0:

    $ tmp/defuse cover examples/fees.routines examples/fees.cases --excuses fees.excuses
    excused fee: line 2 -> line 8: express can't be both 0 and not 0
    1 of 1 test passed, 7 of 8 pairs covered, 1 excused

Later, pass both options to draft only the new gaps. An excuse has no line numbers, so it survives moved
lines. Comments, spacing and quotes are as in a file of tests.

| An end | What it names |
|-|-|
| `from pay: fee = 0`, `to pay: return fee` | The routine's only line that's like this one. Lines are alike if they're the same without comments, spaces and tabs. |
| `from pay 2 of 3: fee = 0`, and likewise `to` | The second of the alike lines, reachable or not, while there are exactly three. |
| `from pay: entry pay(express, member)` | The header, which assigns the parameters. |
| `from global` | The variable's `global` line. |
| `to any` | Every pair of the assignment. `to any: return x` is a line of a routine called `any`. |

If several excuses name a pair, the first gives the reason. An excuse that names no pair is stale, and one
whose pairs are all covered is needless. Both are reported just before the totals, and keep `cover` from
exiting with 0 until you mend or remove them:

    stale excuse at fees.excuses:7: it names no pair
    needless excuse at fees.excuses:11: tests cover it

**Reread the reasons when the code changes.** An excuse can outlive its reason with no warning, because only
its two ends are compared, and not the code between them. Delete line 7 of the example, the second
`if express == 0 goto done`, and 400 can come off a fee of 0. Yet "express can't be both 0 and not 0" still
excuses that pair, and `cover` can still exit with 0. Likewise, `to any` also excuses reads that are added later.

For more files, repeat the option, as in `--excuses old --excuses new`. Their excuses are judged and reported
as one list, in that order, so a file that's given twice counts twice. An excuse can't run on into the next file.

## Assignments that have no pair
A value that goes nowhere has no pair to miss. So both commands name each assignment that a test can get
to and that nothing can read. If line 6 of the example is misspelled as `discont = 10`, `cover` prints:

    unread discont: line 6
    2 of 2 tests passed, 12 of 12 pairs covered

Each unused parameter is named too, with its routine's first line, but a `global` line never is. Two more
notes may follow: one for the lines that no test can get to, and one for each `x = f()` whose call can't
return. None of these changes the totals or the exit code, since no new test could cure one.

## Reading a route
A route shows its two ends, and each branch, call and return between them.

**A route is the shortest one, and a test may not be able to follow it.** Conditions aren't evaluated, so it may
ask for some that can't all hold, or even for `1 < 0` to be true. It may also pass a read of an unassigned local,
so that a test which follows it fails. In each case, a longer route may still work.

| Word | What happens at that line |
|-|-|
| `assign`, `read` | The route starts, or ends. |
| `true`, `false` | The condition has to be true, or false. |
| `either` | Both ways lead to the next statement, so the condition doesn't matter. |
| `pass` | The call runs and comes back. If it could assign the variable, a way through that doesn't is shown under `to pass`. |
| `enter` | The route goes on inside the routine that's called. |
| `return`, `resume` | The routine returns, and its caller goes on after this call. |
| `test` | The test calls this entry next. |

## The machine
A program has its globals first, and then its routines. Each line is one of these, and `#` starts a
comment. `a` and `b` stand for variables or numbers.

| Line | Meaning |
|-|-|
| `global x = 5` | A variable that all routines share. This line is its first assignment. |
| `entry f(x, y)` | Starts a routine that tests may call. This line assigns the parameters. |
| `routine f(x, y)` | Starts one that only other routines may call. |
| `x = a`, `x = a + b` | Assigns. The operators are `+ - * / %`. |
| `f(a, b)`, `x = f(a, b)` | Calls a routine. `x` is assigned after it returns. |
| `name:`, `goto name` | A label, and a jump to one in the same routine. |
| `if a < b goto name` | The comparisons are `== != < <= > >=`. |
| `return a`, `return` | Returns `a`, or 0. |
| `end` | Ends the routine, and returns 0 if it's reached. |

Any variable that isn't a global is local to one call. Values are signed 64-bit integers. A test fails
if one overflows, if it divides by zero, or if it reads a local that isn't assigned yet.

A test is a name and some calls of entries, each of which may say what it should return. Every test
starts with the globals' first values.

    test "a member with no coupon saves a tenth"
      checkout(2000, 1, 0) == 1800

To reach a state directly, a test may also set any global to a number, before, between or after its calls:

    test "the thousandth sale is half price"
      sales = 999
      pay(2000) == 1000

The global keeps that value until the program assigns it, the test sets it again or the test ends. A setting
isn't a statement for `--max-steps`. Its value comes from none of the program's assignments, so **a read of
it covers no pair**, even if the global already held that number. What the program assigns after that counts
as usual.

## What's proved
These hold for every program and test, unless the tool stops with a panic. They're about what the tool
works out. Reading the command line and the files, and printing the answers, are mostly just tested: see
[Where the proofs stop](#where-the-proofs-stop).

**A pair is covered only when its read gets its assignment's value, and always is then.** No pair starts
out covered, none is ever uncovered, and only a running statement can cover one. Each variable remembers
the assignment that last wrote it. A read covers its pair with that assignment and no other, even if its
statement then fails. No assignment wrote a value that a test set, so reading it covers nothing. An assignment
changes only its own variable. When one routine calls another, the arguments become the parameters, and
count as assigned by the routine's first line.

**A statement fails exactly when it has to:** if it reads an unassigned variable, its arithmetic fails, or
it's a call that doesn't fit on the stack. Otherwise it goes on to the statement that the code says. No
statement grows the stack past its limit. That the stack's size counts every call and local is only tested.

**A pair is named by its own variable and lines.** In `discount: line 6 -> line 20`, the statement that
was read from line 6 assigns `discount`, and the one from line 20 reads that same variable. The text that's
kept for each statement is its own line's.

**Calls keep their locals apart.** A call starts with only its parameters assigned. No statement reads
or changes a local of a call that's waiting, and a return gives the caller its own back.

**A test inherits no values from another.** Each gets a new machine, which holds nothing but globals' first
values. That it holds all of them is only tested.

**A setting gives its global that number, and changes no other variable.** The settings that were read for a
test are made in order with its calls, and none fails the test. None outlasts it, since each test gets a new
machine.

**A route never passes another assignment to its variable.** Nor does any of its `to pass` parts. On a
global's route, each call that's passed has a `to pass`, unless nothing in its routine or in those that
it calls, at any depth, assigns the variable.

**A route's steps are ones that the code allows.** They lead without a gap from the pair's assignment to
its read, though their conditions may not all be able to hold. A local's route stays in one call. A global's
may return from a routine to a call of it, or from an entry to the test. Once it has entered a routine it
never returns, so it can't come back to the wrong caller. Each `to pass` goes from its routine's start
to a return, and none depends on itself.

**`cover` runs every test that it reads from each file,** on a new machine, whichever of them fail. Each
missing pair gets a route or a draft, each excused pair gets an `excused` line, and no other pair gets any of
those. A bad file or lost output ends the run early.

**Each pair is just one of covered, excused and missing.** Excuses are judged after the tests have run, and
don't change which pairs are covered. Any other pair is excused if an excuse names it, with the reason of the
first that does, and is missing if none does. An excuse is stale exactly when it names no pair, and needless
exactly when it names some and all are covered.

**Every excuse that's read from each file is judged.** The files are read in order, none is left out, and
what's judged is all of their excuses, in that order.

**`cover` picks the right outcome:** a failed test if there was one, and otherwise 1, 4 or 0 by the rule for
exit codes above. That a failed test's code is 3, and that the command exits with the code that was picked,
are only tested.

**A draft names its own pair,** and no pair that differs in its variable's name or its lines. Writing the
draft as text and reading it back are only tested.

**A test passes only if each of its calls returned what it expected.** It asks the machine for its calls
in order, and only fails if one is stopped or returns an unexpected number. That the machine then gives the
entry those arguments, runs it to the end and hands back its result is only tested.

**No assignment is left out of a report.** Apart from `global` lines, each one has a pair, or gets an
`unread` line with its own variable and line, or goes into one of the two notes on lines that are left out.
It's unread exactly when it has no pair and the tool finds that a test can get to it. The unread ones are
found once each, in order of variable and then of line. If the tool finds that no test can get to an
assignment, it has no pair.

### Where the proofs stop
**Checked on every run:** each pair that a test exercises is one that was listed, and the search finds
each missing pair again when it's asked for the route. The tool stops if either check fails.

**Only tested,** by examples and against plain models on random programs:
- The command line: that the files and options which you give, such as `--draft`, are the ones that are used.
- Reading the source: that a line's words become the right statement, and that a name means the right
  variable, label or routine.
- That a CR, a form feed or another line break inside a line is refused, so that no comment hides a line.
- The machine's arithmetic and comparisons, `--max-steps`, and that `--max-stack` sets the machine's limit.
- That a file's tests and their expected numbers are read rightly.
- That a setting's line is read as the right global and number, and that a bad one is refused.
- That the listed pairs are exactly the possible ones, and which lines are left out because no test can
  get there.
- That a search's work is in proportion to the program's size.
- That a call which a route passes with no `to pass` can return, and that a test can get to the caller
  in which a route resumes.
- That the two notes about lines that are left out name no assignment that has a pair or is unread.
- That a file of excuses is read rightly, that a malformed one is refused, and that no test runs then.
- Two facts that excuses rely on: that each line of a routine, apart from labels, is kept in the order of
  the source, and that no two `global` lines have one name.
- The output: turning a route's steps into its printed lines, printing them, the pairs and the `unread`
  lines, the text of the two notes, the failures, the drafts, the `excused`, `stale` and `needless` lines,
  the totals, and the exit codes 2 and 141.

## Speed
On one core, the machine ran about 300 million statements a second while recording pairs, or 30 million
recursive calls. Listing the pairs of 900,000 lines of short-lived locals took 0.4 s, of 160,000 lines
with 200 globals 2.4 s, and of 650,000 lines with 1,000 globals 42 s.

Each assignment has its own search: a local's as far as its last read, and a global's wherever its value
can go, even if nothing reads it there. So the time can grow with the square of the program's size, even
where there are few pairs. With a global for each entry, 10,000 entries took 0.5 s, and 40,000 took 19 s.

Many `return`s cost about as much as one. A table of 20,000 that loads 1,000 globals and has 5,000 callers took
2 s to `list`. With no tests, `cover` took 22 s, most of it to print 9 GB of routes. Each route adds time in
proportion to the statements on it, even those that aren't printed.

Drafting 100,000 excuses for one routine of 100,000 lines took 0.1 s, and matching them 0.2 s. That's on top
of the search for pairs, which took 15 s when such a routine had 50,000 locals alive at once.

Reading and making 20 million settings took 3 s. The search for pairs took 20 s with 100,000 globals.
