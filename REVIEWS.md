# Reviews

## 2027-01-08, of 14b705c
**No bug found.**

### What was tried
- About 72,000 random programs with tests, through the built command, against a model written for this
  review. They had recursion, calls that never return, settings, both limits, the extreme 64-bit numbers,
  odd spacing, CR LF and names such as `test`, `any` and `of`. The pairs, `unread` lines, notes, failures
  and exit codes all agreed. Each of 338,000 printed routes was followed through the source, and drafts
  that were pasted back as excuses named just their own pairs.
- Malformed settings, calls and options; reasons of Unicode spaces; control characters; a lone CR; Latin-1.
- Files given twice, swapped or empty, and reached by a link, a pipe or a name that isn't UTF-8.
- Sizes: 100,000 tests of 10,000 globals (3 s), 100,000 parameters, a million routes (0.5 s), calls that
  double 60 levels deep, and endless recursion.

### For the owner to decide
1. **An excuse outlives its reason.** Delete line 7 of examples/fees.routines, the second
   `if express == 0 goto done`. Now `pay(0, 1)` takes 400 off a fee of 0. With README.md's excuse, "express
   can't be both 0 and not 0", and tests of `pay(0, 0)`, `pay(1, 0)` and `pay(1, 1)`, `cover` still exits
   with 0. That's as the rules say, since only an excuse's two ends are compared. Likewise, `to any` excuses
   reads that are added later. Should README.md warn of this?
2. **A lost value doesn't fail a build.** With `global discount = 0`, an entry that has `discont = 10` and
   then reads `discount` prints `unread discont: line 3`, and exits with 0. You chose that before `cover`
   could gate a build, where few people read the output of a run that passes. Is an option wanted?
3. **A second `--excuses` silently replaces the first,** as NOTES.md says, though files of tests add up.
   `--excuses old --excuses new` exits with 0 even if `old` has a stale excuse, or doesn't exist.
   Should it be refused, or read both?
4. **Routes can take minutes where the search is instant.** For `entry f(x)`, 200,000 lines `y = x + N` and
   no tests, `list` takes 0.15 s, `cover --draft` 0.3 s and `cover` 129 s, though each route prints as two
   steps. It's 30 s at 100,000 lines, and 0.3 s at 10,000. It isn't counted as a bug, since it takes so long
   a run without a branch. But you accepted the figures in README.md, which only warn of the search.
5. **The default stack can take 900 MB,** where README.md says about 490. That was one test, which first
   recursed 290,000 deep with 99 locals and returned, and then recursed without end with no locals.
   Endless recursion alone took about 460 MB.
6. **The mistake that's reported isn't always a program's earliest.** A call of an unknown routine at line 2
   and `x = = 1` at line 5 give line 5. NOTES.md says "the first mistake", which may only mean the first found.

## 2027-01-08, of f21cb71
**One bug found, in speed.** No wrong answer was found. The six points above are still open.

### Bug: the time can grow with the cube of a program's size
**Input.** A table of 20,000 prices, which loads 1,000 globals first and is called by 5,000 entries. The machine
has no arrays, so a run of `if` and `return` is the plain way to write a table. It's 87,005 lines.

    awk 'BEGIN {
      for (i = 0; i < 1000; i++) print "global rate" i " = 0"
      print "routine price(sku)\nload()"
      for (i = 0; i < 20000; i++) print "if sku != " i " goto l" i "\nreturn " 100 + i "\nl" i ":"
      print "end\nroutine load()"
      for (i = 0; i < 1000; i++) print "rate" i " = 5"
      print "end"
      for (i = 0; i < 5000; i++) print "entry buy" i "(sku)\nx = price(sku)\nx = x * rate" i % 1000 "\nreturn x\nend"
    }' > shop

**What it did.** `list shop` took 104 s for 40,000 pairs, and `cover` with an empty file of tests took 229 s.

**The right answer** is the same output in seconds. Write each `return N` of the table as `r = N` and `goto out`,
with one `return r` at the end. That program does the same job, is longer and has more pairs, yet `list` takes
1.4 s and `cover` 14 s.

It takes a large program, probably a generated one. But it's outside the figures that the owner accepted:
README.md gives 42 s for 650,000 lines with 1,000 globals, and warns only of the square of the size. With this
second input, twice the size takes about seven times as long:

    awk -v n=5000 'BEGIN {
      for (i = 0; i < n; i++) print "global g" i " = 0"
      print "routine check(p)"
      for (i = 0; i < n; i++) print "g" i " = p\nif g" i " != " i " goto l" i "\nreturn " i "\nl" i ":"
      print "end"
      for (i = 0; i < n; i++) print "entry e" i "(p)\ncheck(p)\nend"
    }' > checks

| n | Lines | Pairs | `list` |
|-|-|-|-|
| 1,000 | 8,002 | 3,000 | 0.8 s |
| 2,000 | 16,002 | 6,000 | 5 s |
| 4,000 | 32,002 | 12,000 | 36 s |
| 5,000 | 40,002 | 15,000 | 65 s, or 2.5 s with one `return` |

### What else was tried
- About 27,000 random programs, through the built command, against a model written for this review:
  - Each of 146,000 routes was a shortest one, counting a passed call as one step.
  - 161,000 excuses were drafted, and then used after lines had been deleted, repeated, moved and respaced,
    and routines reordered. The `excused`, `stale` and `needless` lines and the exit codes all agreed.
  - 109,000 damaged or cut-short programs were accepted or refused just as a separate grammar said.
    54,000 damaged files of tests and excuses caused no panic, and each refusal named a file and a line.
- Options in each position, with empty, signed, huge and oddly written values. `-`, a folder, and closed or
  full output streams. Drafts piped back into `cover`, joined files, byte-order marks, UTF-16 and NULs.
- Other large shapes, each under 8 s: 16,000 routines in layers with 800 globals, a ring of 10,000 recursive
  routines, a state machine with 90,300 pairs, and 8,000 entries that share one routine which resets 8,000 globals.

### For the owner to decide
1. **A route may be one on which every test fails, though a longer one works.** Take the lines `entry f(a)`,
   `x = 1`, `if a == 0 goto skip`, `y = 2`, `skip:`, `z = y`, `return x` and `end`. The route for `x` asks for
   `a == 0`, but `f(0)` fails at line 6, which reads `y` before it's assigned. `f(1)` covers the pair. You chose
   the shortest route even where its conditions can't hold, but here they can, and README.md warns only of
   conditions. Should it warn of this too?
2. **A comment can still hide a check behind a rare line break.** A lone CR is refused for that reason, but
   U+2028, U+0085, a form feed and a vertical tab aren't. With one of those for BREAK, the line
   `f(1) == 1 # cBREAKf(1) == 2` passes. That's as NOTES.md says, and it only misleads where an editor shows
   two lines. Should those be refused too?
