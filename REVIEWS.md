# Reviews

## 2027-01-08, of 14b705c
**No bug found.**

### What was tried
- About 72,000 random programs with tests, through the built command, against a model written for this
  review. They had recursion, calls that never return, settings, both limits, the extreme 64-bit numbers,
  odd spacing, CR LF and names such as `test`, `any` and `of`. The pairs, `unread` lines, notes, failures
  and exit codes all agreed. Each of 338,000 printed routes was followed through the source, and drafts
  that were pasted back as excuses named just their own pairs.
- Malformed settings, calls and options; reasons of Unicode spaces; control characters; a lone CR; Latin-1.
- Files given twice, swapped or empty, and reached by a link, a pipe or a name that isn't UTF-8.
- Sizes: 100,000 tests of 10,000 globals (3 s), 100,000 parameters, a million routes (0.5 s), calls that
  double 60 levels deep, and endless recursion.

### For the owner to decide
1. **An excuse outlives its reason.** Delete line 7 of examples/fees.routines, the second
   `if express == 0 goto done`. Now `pay(0, 1)` takes 400 off a fee of 0. With README.md's excuse, "express
   can't be both 0 and not 0", and tests of `pay(0, 0)`, `pay(1, 0)` and `pay(1, 1)`, `cover` still exits
   with 0. That's as the rules say, since only an excuse's two ends are compared. Likewise, `to any` excuses
   reads that are added later. Should README.md warn of this?
2. **A lost value doesn't fail a build.** With `global discount = 0`, an entry that has `discont = 10` and
   then reads `discount` prints `unread discont: line 3`, and exits with 0. You chose that before `cover`
   could gate a build, where few people read the output of a run that passes. Is an option wanted?
3. **A second `--excuses` silently replaces the first,** as NOTES.md says, though files of tests add up.
   `--excuses old --excuses new` exits with 0 even if `old` has a stale excuse, or doesn't exist.
   Should it be refused, or read both?
4. **Routes can take minutes where the search is instant.** For `entry f(x)`, 200,000 lines `y = x + N` and
   no tests, `list` takes 0.15 s, `cover --draft` 0.3 s and `cover` 129 s, though each route prints as two
   steps. It's 30 s at 100,000 lines, and 0.3 s at 10,000. It isn't counted as a bug, since it takes so long
   a run without a branch. But you accepted the figures in README.md, which only warn of the search.
5. **The default stack can take 900 MB,** where README.md says about 490. That was one test, which first
   recursed 290,000 deep with 99 locals and returned, and then recursed without end with no locals.
   Endless recursion alone took about 460 MB.
6. **The mistake that's reported isn't always a program's earliest.** A call of an unknown routine at line 2
   and `x = = 1` at line 5 give line 5. NOTES.md says "the first mistake", which may only mean the first found.
