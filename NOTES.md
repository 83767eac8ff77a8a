# Notes

## Open questions about the spec
None.

## Rules that must always hold
1. A pair counts as covered only when that read received that assignment's value, and it always
   counts when it did.
2. Recursive calls keep their local variables separate: both the values and who wrote them.
3. A suggested route never passes through another assignment to the same variable, not even inside
   a routine that it calls.
4. A suggested route is one that the code allows: it leads from the assignment to the read, and a
   call on it never returns to some other caller.
5. The pairs listed are exactly those that have such a route, in code that a test can get to.
6. One test leaves nothing behind for the next, not even a setting, apart from the pairs that it covered.
7. No assignment goes unmentioned. Apart from `global` lines, each one has a pair in `list`, or is named
   as unread, or is named by one of the two notes on lines that are left out, and just one of those is so.
8. A test passes only if each of its calls returned what it expected.
9. Each pair is just one of covered, excused and missing. It's excused only if an excuse names it, and
   excuses never change which pairs are covered.
10. Every excuse in every file that's given is judged.
11. Every draft, once given a reason, names its own pair and no other.
12. A setting gives its global that number, and changes no other variable.
13. No comment hides a line behind a CR, a vertical tab, a form feed, U+0085, U+2028 or U+2029.

## Other rules that a user would notice
### Reading the files
- No test runs unless all the files are valid. Only the first mistake that's found is reported, which may not
  be on a program's earliest bad line. The program is read first, then the tests, and then the excuses, each
  in the order given.
- Lines end with LF or CR LF. A file is refused if one of rule 13's six characters has more than whitespace on
  both sides of it in a line, even in a comment or quotes. Around a CR, whitespace is a space, a tab, a CR or a
  form feed. Around the other five, it's a space, a tab or any of the six. It's never a no-break space. The
  message names such a CR if there is one, and otherwise gives the first one's code, such as `U+000C`. A CR or
  a form feed at a line's start or end is skipped. The other four may end a comment, but never count as spacing.
- Names are ASCII letters, digits and `_`, and don't start with a digit. `global`, `routine`, `entry`,
  `end`, `if`, `goto` and `return` are reserved.
- A program is refused if it has no entry, if a routine reads a local that it never assigns, or if a
  parameter has a global's name.
- A program's source has to be under 4 GiB, because its parts are numbered in 32 bits.
- In a file of tests, a line that starts with a name and `=` is judged as a setting, so `x == 5` is a bad one.

### Pairs and routes
- A line that names a variable twice has one read of it. A line reads from left to right, and then
  assigns, so `i = i + 1` in a loop pairs with itself.
- A test may call the entries in any order, and any number of times. So a global that one entry assigns
  can reach a read in another.
- A route for a global `g` may `enter` the call in `g = f()`, since `g` isn't assigned until f returns.

### Running tests
- A test stops at its first failure, and still covers the pairs that it reached. Failures are printed on
  standard output as they happen.
- `/` rounds toward zero, and `%` has the sign of its left side.
- For `--max-steps`, `x = f()` counts as two statements, and a label or a routine's first line as none.
- `--max-stack` is checked at each call in the program, after its arguments are read. A test's own call
  of an entry counts toward it, but is never refused.

### The report
- Pairs are listed by variable (the globals, then each routine's locals as they first appear), then
  by the assignment's line, then by the read's.
- The `unread` lines are in that order too. They come after the pairs, or the routes, drafts and `excused`
  lines, and before the two notes, with no blank line of their own.
- The note on lines that no test can get to names only those that assign or read.

### Excuses
- A reason is blank if it has nothing but whitespace, of any kind. It may hold a `#`, but not a `"`.
- Blank lines and comments may stand between an excuse's three lines. An excuse that the file's end cuts
  short is reported at its first line, and any other mistake at its own.
- An excuse is malformed if it has nothing after a colon, or a reserved word for a name, as in `to global`.
  Any other text after a colon is only compared with the routine's lines.
- A routine's header and its `end` are among its lines, and `x = f()` is one line.
- Each excuse is judged by itself. One that names a pair which isn't covered is never needless, even if an
  earlier excuse names that pair too.
