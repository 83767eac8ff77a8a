import random
import ./coverage { Coverage }
import ./helpers { as_lines, with_pairs }
import ./plain_pairs { DeadLines }
import ./plain_routes
import ./sketch

// Returns the report for a program that has no tests, so that every pair is missing.
fn all_routes(source: Str) -> Text {
  var output = List<u8>()
  with_pairs(source, (assembled, table, edit finder) => {
    seen = Coverage.new(table, assembled.reads.size)
    audited = Audit.new(assembled, seen, [])
    cover(assembled, audited, Tally {}, Style {}, edit finder, bytes => output.extend(bytes))
  })

  output.utf8_lossy()
}

// Returns a pair's route as "assign 2, true 3, read 5". Semicolons separate the source's lines.
fn route(source: Str, pair: Str) -> Text {
  (_, some(rest)) =
    all_routes(as_lines(source)).cut_text("missing {pair}\n") else return "no such pair"
  rest.cut_text("\n\n").0
    .lines()
    .map(line => {
      words = line.words().list()
      if words[0] == "to" { words.join(" ") } else { "{words[0]} {words[1]}" }
    })
    .join(", ")
}

test "a route goes the long way around an assignment" {
  source = "entry f(x); if 0 < 1 goto long; x = 1; a:; return x; long:; y = 1; y = 2; goto a; end"
  expect route(source, "x: line 1 -> line 5") == "assign 1, true 2, read 5"
}

test "a route asks nothing of a condition whose two ways are the same" {
  expect route("entry f(x); if 0 < 1 goto a; a:; return x; end", "x: line 1 -> line 4")
    == "assign 1, either 2, read 4"
}

test "a route goes around a loop to the line that it started from" {
  expect route("entry f(i); a:; i = i + 1; if 0 < 1 goto a; end", "i: line 3 -> line 3")
    == "assign 3, true 4, read 3"
}

test "a global's route can return to its caller, and to the test, which calls another entry" {
  source =
    "global g = 0; routine set(); g = 1; end; entry f(); set(); end; entry get(); return g; end"
  expect route(source, "g: line 1 -> line 9") == "assign 1, test 8, read 9"
  expect route(source, "g: line 3 -> line 9")
    == "assign 3, return 4, resume 6, return 7, test 8, read 9"
}

test "calls that double at each of 40 levels make a short route" {
  var source = "global g = 0; entry f(); r40(); return g; end;"
  source += "routine r0(); if 0 < 1 goto a; g = 1; a:; end"
  for level in 1..=40 {
    source += "; routine r{level}(); r{level - 1}(); r{level - 1}(); end"
  }

  found = route(source, "g: line 1 -> line 4")
  expect found.starts_with("assign 1, test 2, pass 3, read 4, to pass r40:")
  expect found.ends_with("to pass r0:, true 7, return 10")
  expect found.count("to pass") == 41
}

test "each route in a random program can be followed, and passes no other assignment" (seed: u64) {
  var rng = random.new(seed)
  for _ in 0..10 {
    statements = sketch.generate(edit rng)
    for printed in all_routes(sketch.source(statements)).split_text("\n\n") {
      if printed.starts_with("missing") { plain_routes.follow(statements, printed) }
    }
  }
}

fn lines_after(printed: Str, message: Str) -> List<Int> {
  (_, some(rest)) = printed.cut_text(message) else return []
  rest.cut('\n').0.words().filter_map(word => word.trim_suffix(",").to_int())
}

// Returns the lines that the report says are left out.
fn left_out_of(source: Str) -> DeadLines {
  printed = all_routes(source)
  DeadLines {
    unreached: lines_after(printed, "no test can get there: "),
    waiting: lines_after(printed, "its call can't return: "),
  }
}

test "a line is named if it waits for the result of a call that never returns" {
  expect left_out_of("entry f(x)\nx = f(x)\nend") == DeadLines { waiting: [2] }
}

test "the lines that are left out of a random program are exactly the model's" (seed: u64) {
  var rng = random.new(seed)
  for _ in 0..10 {
    statements = sketch.generate(edit rng)
    expect left_out_of(sketch.source(statements)) == plain_pairs.dead_lines(statements)
  }
}

test "no line that a value can get to is said to be out of reach" (seed: u64) {
  var rng = random.new(seed)
  for _ in 0..10 {
    statements = sketch.generate(edit rng)
    unreached = left_out_of(sketch.source(statements)).unreached
    for (_, from, to) in plain_pairs.all(statements) {
      expect not unreached.has(from) and not unreached.has(to)
    }
  }
}

// Returns what `list` prints.
fn listing(source: Str) -> Text {
  var output = List<u8>()
  with_pairs(source, (assembled, table, edit finder) => {
    list(assembled, table, finder.is_reachable, bytes => output.extend(bytes))
  })

  output.utf8_lossy()
}

test "the unread lines of a random program are exactly the model's, in order" (seed: u64) {
  var rng = random.new(seed)
  for _ in 0..10 {
    statements = sketch.generate(edit rng)
    source = sketch.source(statements)
    expected = plain_pairs.unread(statements).map(((name, line)) => "unread {name}: line {line}")
    for printed in [listing(source), all_routes(source)] {
      found = printed.lines().filter(line => line.starts_with("unread "))
      expect found.join("\n") == expected.join("\n")
    }
  }
}

test "list mentions each assignment of a random program in just one way" (seed: u64) {
  var rng = random.new(seed)
  for _ in 0..20 {
    statements = sketch.generate(edit rng)
    printed = listing(sketch.source(statements))
    rows = printed.lines()
    noted = lines_after(printed, "no test can get there: ")
      + lines_after(printed, "its call can't return: ")
    for at, statement in statements {
      line = sketch.line_of(at)
      for name in sketch.globals + sketch.locals {
        if not statement.assigns(name) or statement is :global(_, _) { continue }
        has_pair = rows.any(row => row.starts_with("{name}: line {line} -> "))
        unread_count = rows.count(row => row == "unread {name}: line {line}")
        note_count = noted.count(other => other == line)
        expect unread_count + note_count == if has_pair { 0 } else { 1 }
      }
    }
  }
}
