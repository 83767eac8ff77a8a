#!/bin/sh
# Runs the built program, $PROGRAM, on large programs and long tests. It runs in an empty folder.
set -e

# Runs the program, and checks its exit code and the last line that it prints.
check() {
  expected="$2 (exit $1)"
  shift 2
  { code=0; "$PROGRAM" "$@" || code=$?; echo "$code" > code; } | tail -n 1 > last
  actual="$(cat last) (exit $(cat code))"
  [ "$actual" = "$expected" ] || { echo "$*: expected '$expected', but got '$actual'"; exit 1; }
}

# Lists a program's pairs within 30 s, and checks their total.
list_quickly() {
  timeout 30 "$PROGRAM" list "$1" > out || { echo "list $1 failed, or took over 30 s"; exit 1; }
  [ "$(tail -n 1 out)" = "$2" ] || { echo "list $1: expected '$2'"; exit 1; }
}

: > none

# One routine of 600,000 lines, with 300,000 locals.
awk 'BEGIN {
  print "entry f(p)"
  for (i = 0; i < 300000; i++) print "t" i " = p + 1\np = t" i
  print "return p\nend"
}' > long
printf 'test "long"\nf(1) == 300001\n' > tests
check 0 '1 of 1 test passed, 600,001 of 600,001 pairs covered' cover long tests
check 1 '0 of 0 tests passed, 0 of 600,001 pairs covered' cover long none

# 300,000 locals that nothing reads, each of which gets a line.
awk 'BEGIN {
  print "entry f()"
  for (i = 0; i < 300000; i++) print "t" i " = 0"
  print "end"
}' > unread
awk 'BEGIN {
  for (i = 0; i < 300000; i++) print "unread t" i ": line " i + 2
  print "0 pairs"
}' > expected
"$PROGRAM" list unread > out
cmp expected out

# 2,000 optional assignments, each of which can reach all the later ones.
awk 'BEGIN {
  print "entry f(p)\nx = 0"
  for (i = 0; i < 2000; i++) print "if p == " i " goto l" i "\nx = x + 1\nl" i ":"
  print "end"
}' > dense
check 0 '2,003,000 pairs' list dense

# A global whose route has to pass a chain of 100,000 routines.
awk 'BEGIN {
  print "global g = 0\nentry f()\nr0()\nreturn g\nend"
  for (i = 0; i < 100000; i++) print "routine r" i "()\nr" i + 1 "()\nend"
  print "routine r100000()\nif 0 < 1 goto done\ng = 1\ndone:\nend"
}' > chain
check 1 '0 of 0 tests passed, 0 of 2 pairs covered' cover chain none

# Recursion five million calls deep, where each call needs its own n afterward.
cat > deep <<'END'
entry sum(n)
  if n == 0 goto done
  below = n - 1
  below = sum(below)
  n = n + below
done:
  return n
end
END
printf 'test "deep"\nsum(5000000) == 12500002500000\n' > tests
check 0 '1 of 1 test passed, 7 of 7 pairs covered' cover deep tests

printf 'test "endless"\nsum(-1)\n' > tests
check 3 '0 of 1 test passed, 3 of 7 pairs covered' cover deep tests --max-steps 1000000

# Endless recursion fails its own test before it uses up the memory, and the next test still runs.
# The limit on steps is only there to protect this computer if it doesn't.
awk 'BEGIN {
  print "entry wide(n)\nif n == 0 goto done\nn = n - 1\nwide(n)\ndone:"
  for (i = 0; i < 98; i++) print "t" i " = 0"
  print "end"
}' > wide
printf 'test "endless"\nwide(-1)\ntest "fine"\nwide(0)\n' > tests
"$PROGRAM" cover wide tests --max-steps 1000000 > out || echo "exit $?" >> out
diff - out <<END
failed "endless" at tests:2: line 4 would exceed --max-stack
$(awk 'BEGIN { for (i = 0; i < 98; i++) print "unread t" i ": line " i + 6 }')
1 of 2 tests passed, 3 of 3 pairs covered
exit 3
END

# A test that really needs more than the usual stack can have it.
printf 'test "large"\nwide(310000)\n' > tests
check 0 '1 of 1 test passed, 3 of 3 pairs covered' cover wide tests --max-stack 32000000

# One routine of 100,000 alike lines. Each pair is drafted, then excused, and then tested.
awk 'BEGIN {
  print "entry f(x)"
  for (i = 0; i < 100000; i++) print "x = x + 1"
  print "end"
}' > alike
"$PROGRAM" cover alike none --draft | sed -e '/^unread /,$d' -e 's/""/"why"/' > excuses
check 0 '0 of 0 tests passed, 0 of 100,000 pairs covered, 100,000 excused' \
  cover alike none --excuses excuses
printf 'test "all"\nf(1)\n' > tests
check 4 '1 of 1 test passed, 100,000 of 100,000 pairs covered, 0 excused' \
  cover alike tests --excuses excuses

# One assignment with 100,000 reads, and 100,000 excuses that each name them all.
awk 'BEGIN {
  print "entry f(x)"
  for (i = 0; i < 100000; i++) print "y = x + " i
  print "end"
}' > fan
awk 'BEGIN {
  for (i = 0; i < 100000; i++) print "excuse x \"why\"\nfrom f: entry f(x)\nto any"
}' > excuses
check 1 '0 of 0 tests passed, 0 of 100,000 pairs covered' cover fan none --draft
check 0 '0 of 0 tests passed, 0 of 100,000 pairs covered, 100,000 excused' \
  cover fan none --excuses excuses

# 10,000 globals, and a test that sets each of them 100 times.
awk 'BEGIN {
  for (i = 0; i < 10000; i++) print "global g" i " = 0"
  print "entry f()\nsum = g0 + g9999\nreturn sum\nend"
}' > globals
awk 'BEGIN {
  print "test \"settings\""
  for (i = 0; i < 1000000; i++) print "g" (i % 10000) " = " i
  print "f() == 1989999"
}' > tests
check 1 '1 of 1 test passed, 1 of 3 pairs covered' cover globals tests

# A table of 20,000 returns, which loads 1,000 globals and has 5,000 callers. It takes a second or
# two, or minutes if the work is returns times callers for each global.
awk 'BEGIN {
  for (i = 0; i < 1000; i++) print "global rate" i " = 0"
  print "routine price(sku)\nload()"
  for (i = 0; i < 20000; i++) print "if sku != " i " goto l" i "\nreturn " 100 + i "\nl" i ":"
  print "end\nroutine load()"
  for (i = 0; i < 1000; i++) print "rate" i " = 5"
  print "end"
  for (i = 0; i < 5000; i++) {
    print "entry buy" i "(sku)\nx = price(sku)\nx = x * rate" i % 1000 "\nreturn x\nend"
  }
}' > shop
list_quickly shop '40,000 pairs'

# Likewise with 5,000 each of globals, returns and callers.
awk -v n=5000 'BEGIN {
  for (i = 0; i < n; i++) print "global g" i " = 0"
  print "routine check(p)"
  for (i = 0; i < n; i++) print "g" i " = p\nif g" i " != " i " goto l" i "\nreturn " i "\nl" i ":"
  print "end"
  for (i = 0; i < n; i++) print "entry e" i "(p)\ncheck(p)\nend"
}' > checks
list_quickly checks '15,000 pairs'
