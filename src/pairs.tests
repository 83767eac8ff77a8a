import random
import ./helpers { as_lines, line_pair, with_pairs }
import ./plain_pairs { LinePair }
import ./sketch

fn line_pairs(source: Str) -> List<LinePair> {
  with_pairs(
    source,
    (assembled, table, edit _) => table.all.map(pair => line_pair(assembled, pair)),
  )
}

test "the pairs of a random program are exactly the model's" (seed: u64) {
  var rng = random.new(seed)
  for _ in 0..10 {
    statements = sketch.generate(edit rng)
    expect line_pairs(sketch.source(statements)).sorted() == plain_pairs.all(statements)
  }
}

// Returns the pairs as "x 2>5", by their lines. Semicolons separate the source's lines.
fn pairs_of(source: Str) -> Text {
  line_pairs(as_lines(source)).map(((name, from, to)) => "{name} {from}>{to}").join(", ")
}

test "a later assignment hides an earlier one, unless it can be skipped" {
  expect pairs_of("entry f(x); x = 1; return x; end") == "x 2>3"
  expect pairs_of("entry f(x); if x < 0 goto a; x = 1; a:; return x; end") == "x 1>2, x 1>5, x 3>5"
}

test "an assignment in a loop reaches its own read" {
  expect pairs_of("entry f(i); a:; i = i + i; if 0 < 1 goto a; end") == "i 1>3, i 3>3"
}

test "a local's value doesn't reach into another call of its routine, or come out of one" {
  expect pairs_of("entry f(); if 0 < 1 goto a; x = 1; f(); return x; a:; x = 2; end") == "x 3>5"
  expect pairs_of("entry f(); y = x; x = 1; f(); end") == ""
}

test "a global's value goes from one entry to the next" {
  expect pairs_of("global g = 0; entry set(); g = 1; end; entry get(); return g; end")
    == "g 1>6, g 3>6"
}

test "a routine that always assigns a global hides its value" {
  expect pairs_of("global g = 0; entry f(); g = 1; set(); return g; end; routine set(); g = 2; end")
    == "g 8>5"
}

test "a global that takes a call's result keeps its old value during the call" {
  expect pairs_of("global g = 0; entry f(); g = get(); end; routine get(); return g; end")
    == "g 1>6, g 3>6"
}

test "a call returns only to its own caller" {
  expect pairs_of(
    "global g = 0; entry f(); g = 1; get(); g = 2; get(); return g; end; routine get(); x = g; end"
  ) == "g 3>10, g 5>7, g 5>10"
}

test "code that no test can get to has no pairs" {
  expect pairs_of("entry f(x); return; return x; end; routine unused(y); return y; end") == ""
  expect pairs_of(
    "global g = 0; entry f(); set(); end; routine set(); g = 1; end; routine no(); set(); x = g; end"
  ) == ""
}

// Random programs seldom have this shape. The recursive call is the shorter way to the last line,
// but only the longer way can return from there to f.
test "a value can return from a line that it also reaches inside a recursive call" {
  caller = "global g = 0; entry f(); p(); return g; end"
  start = "routine p(); if 0 < 1 goto last; g = 1; if 0 < 1 goto long; p(); g = 2"
  found = pairs_of("{caller}; {start}; long:; {"x = 0; ".repeat(5)} last:; return g; end")
  expect found == "g 1>4, g 1>19, g 8>4, g 8>19, g 11>4, g 11>19"
}
