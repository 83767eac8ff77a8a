# Notes

## Open questions about the spec
- **Does a test that fails still cover pairs?** Here it does, up to the point where it stops, since
  those reads did receive those values. The failure is reported, and has its own exit code.
- **How far does "might reach" go?** Conditions aren't evaluated, so either way of each `if` counts as
  possible. A pair or a route may therefore need conditions that no test can meet together. The route
  is the shortest one, even if it needs `1 < 0` to be true and a longer one would work. The alternative
  is to reason about conditions, at least those that compare two numbers.
- **Which routines may a test call?** Those declared with `entry`, in any order and any number of
  times. So a global that one entry assigns can reach a read in another.
- **Should an assignment that can reach no read be reported?** Here it has no pairs, so neither command
  mentions it. A discount that's always overwritten, or assigned to a misspelled name, leaves the coverage
  complete and the exit code 0. The alternative is a note that names such lines.
- **How large may a test's stack be?** The spec gives no limit, but without one, endless recursion takes
  all the computer's memory. README.md gives the default that was chosen, and the option that changes it.
- **Should a test have a limit on steps by default?** Here it hasn't, so an endless loop runs until it's
  interrupted, and its test isn't named. A default would fail a valid test that's long enough.
- **How large are real programs?** Finding the pairs can take quadratic time (see README.md). Programs
  of several hundred thousand lines would need the searches to share their work.

## Rules that must always hold
1. A pair counts as covered only when that read received that assignment's value, and it always
   counts when it did.
2. Recursive calls keep their local variables separate: both the values and who wrote them.
3. A suggested route never passes through another assignment to the same variable, not even inside
   a routine that it calls.
4. A suggested route is one that the code allows: it leads from the assignment to the read, and a
   call on it never returns to some other caller.
5. The pairs listed are exactly those that have such a route, in code that a test can get to.
6. One test leaves nothing behind for the next, apart from the pairs that it covered.

## Other rules that a user would notice
- A line that names a variable twice has one read of it. A line reads from left to right, and then
  assigns, so `i = i + 1` in a loop pairs with itself.
- A route for a global `g` may `enter` the call in `g = f()`, since `g` isn't assigned until f returns.
- Code that no entry leads to has no pairs. Both commands name its lines that assign or read, and the
  exit code doesn't depend on them. A second note names each `x = f()` that a test can get to, if f
  can never return.
- Pairs are listed by variable (the globals, then each routine's locals as they first appear), then
  by the assignment's line, then by the read's.
- A test stops at its first failure, and the other tests still run. Failures are printed on
  standard output as they happen. If a test failed and pairs are missing too, the exit code is 3.
- No test runs unless all the files are valid. Only the first mistake is reported.
- A program is refused if it has no entry, if a routine reads a local that it never assigns, or if a
  parameter has a global's name.
- Lines end with LF or CR LF. A file is refused if it has a CR in the middle of a line.
- Names are ASCII letters, digits and `_`, and don't start with a digit. `global`, `routine`, `entry`,
  `end`, `if`, `goto` and `return` are reserved.
- `/` rounds toward zero, and `%` has the sign of its left side.
- For `--max-steps`, `x = f()` counts as two statements, and a label or a routine's first line as none.
  Without it, a test has no limit on time.
- `--max-stack` is checked at each call in the program, after its arguments are read. A test's own call
  of an entry counts toward it, but is never refused.
- A program's source has to be under 4 GiB, because its parts are numbered in 32 bits.
