# Notes

## Open questions about the spec
None.

## Rules that must always hold
1. A pair counts as covered only when that read received that assignment's value, and it always
   counts when it did.
2. Recursive calls keep their local variables separate: both the values and who wrote them.
3. A suggested route never passes through another assignment to the same variable, not even inside
   a routine that it calls.
4. A suggested route is one that the code allows: it leads from the assignment to the read, and a
   call on it never returns to some other caller.
5. The pairs listed are exactly those that have such a route, in code that a test can get to.
6. One test leaves nothing behind for the next, apart from the pairs that it covered.
7. No assignment goes unmentioned. Apart from `global` lines, each one has a pair in `list`, or is named
   as unread, or is named by one of the two notes on lines that are left out, and just one of those is so.
8. A test passes only if each of its calls returned what it expected.
9. Each pair is just one of covered, excused and missing, and excuses never change which are covered.
10. A pair is excused only if an excuse names it.
11. Every draft, once given a reason, names its own pair and no other.
12. A setting gives its global that number, and changes no other variable.
13. No setting outlasts its test.
14. Every excuse in every file that's given is judged.
15. No comment hides a line behind a CR, a vertical tab, a form feed, U+0085, U+2028 or U+2029.

## Other rules that a user would notice
- A line that names a variable twice has one read of it. A line reads from left to right, and then
  assigns, so `i = i + 1` in a loop pairs with itself.
- A route for a global `g` may `enter` the call in `g = f()`, since `g` isn't assigned until f returns.
- Code that no entry leads to has no pairs. Both commands name its lines that assign or read, and the
  exit code doesn't depend on them. A second note names each `x = f()` that a test can get to, if f
  can never return.
- Both commands print `unread x: line 6` for each assignment that a test can get to and that has no
  pair, whatever the tests cover. Reads in code that no test can get to don't count. Each unread parameter
  has a line of its own, with its header's number. A `global` line is never named.
- The `unread` lines are in the order of the pairs. They come after the pairs, or the routes, drafts and
  `excused` lines, and before the two notes, with no blank line of their own. They change neither the totals
  nor the exit code.
- Pairs are listed by variable (the globals, then each routine's locals as they first appear), then
  by the assignment's line, then by the read's.
- A read of a value that a test set covers no pair, even if the global already held that number. That
  follows from rule 1, since the value came from none of the program's assignments.
- In a file of tests, a line that starts with a name and `=` is judged as a setting, so `x == 5` is a bad one.
- A test stops at its first failure, and the other tests still run. Failures are printed on
  standard output as they happen. If a test failed and pairs are missing too, the exit code is 3.
- No test runs unless all the files are valid. Only the first mistake that's found is reported, which may not
  be on a program's earliest bad line. The program is read first, then the tests, and then the excuses, each
  in the order given.
- A reason is blank if it has nothing but whitespace, of any kind. It may hold a `#`, but not a `"`.
- Blank lines and comments may stand between an excuse's three lines. An excuse that the file's end cuts
  short is reported at its first line, and any other mistake at its own.
- An excuse is malformed if it has nothing after a colon, or a reserved word for a name, as in `to global`.
  Any other text after a colon is only compared with the routine's lines.
- A routine's header and its `end` are among its lines, and `x = f()` is one line.
- Each excuse is judged by itself. One that names a pair which isn't covered is never needless, even if an
  earlier excuse names that pair too.
- A program is refused if it has no entry, if a routine reads a local that it never assigns, or if a
  parameter has a global's name.
- Lines end with LF or CR LF. A file is refused if one of rule 15's characters is between a line's first and
  last characters that aren't whitespace, even in a comment or quotes. The message names a CR if there is
  one, and otherwise gives the first one's code, such as `U+000C`.
- For that rule, whitespace is a space, a tab or one of those six characters, and not a no-break space. But
  beside a CR, a vertical tab, U+0085, U+2028 and U+2029 aren't whitespace either.
- A form feed or a CR at a line's start or end is skipped. The other four may end a comment, but never count
  as spacing.
- Names are ASCII letters, digits and `_`, and don't start with a digit. `global`, `routine`, `entry`,
  `end`, `if`, `goto` and `return` are reserved.
- `/` rounds toward zero, and `%` has the sign of its left side.
- For `--max-steps`, `x = f()` counts as two statements, and a label or a routine's first line as none.
- `--max-stack` is checked at each call in the program, after its arguments are read. A test's own call
  of an entry counts toward it, but is never refused.
- A program's source has to be under 4 GiB, because its parts are numbered in 32 bits.

### Decided by the owner
- A test that fails still covers the pairs that it reached.
- Conditions aren't evaluated, not even those that compare two numbers. A route is the shortest one, even
  if it needs `1 < 0` to be true and a longer one would work. It may also pass a read of an unassigned local.
- A test may call the entries in any order, and any number of times. So a global that one entry assigns
  can reach a read in another.
- The stack's default limit is 30 million. Steps have no default limit, so an endless loop runs until
  it's interrupted.
- The time taken on very large programs is acceptable, with the figures that README.md gives. So is the time
  that routes take through very long code without branches.
