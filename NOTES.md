# Notes

## Open questions about the spec
- **Does a test that fails still cover pairs?** Here it does, up to the point where it stops, since
  those reads did receive those values. The failure is reported, and has its own exit code.
- **How far does "might reach" go?** Conditions aren't evaluated, so either way of each `if` counts as
  possible. A pair or a route may therefore need conditions that no test can meet together.
- **Which routines may a test call?** Those declared with `entry`, in any order and any number of
  times. So a global that one entry assigns can reach a read in another.

## Rules that must always hold
1. A pair counts as covered only when that read received that assignment's value, and it always
   counts when it did.
2. Recursive calls keep their local variables separate: both the values and who wrote them.
3. A suggested route never passes through another assignment to the same variable, not even inside
   a routine that it calls.
4. A suggested route is one that the code allows: it leads from the assignment to the read, and a
   call on it never returns to some other caller.
5. The pairs listed are exactly those that have such a route, in code that a test can get to.
6. One test leaves nothing behind for the next, apart from the pairs that it covered.
