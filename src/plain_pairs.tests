// A slow model of which pairs exist. It doesn't search from each assignment as the real code does.
// It runs the whole program from a test's start, keeping only one variable's last writer and taking
// every branch both ways, until nothing new turns up.
import ./sketch { Statement, line_of }

// The variable's name, the assignment's line and the read's line.
pub type LinePair = (Text, Int, Int)

const nobody = -1

// A call of the routine at `header`, begun when `first_writer` had written last, can get to the
// statement `at` when `writer` has.
data Fact { header: Int, first_writer: Int, at: Int, writer: Int }

pub fn all(statements: [Statement]) -> List<LinePair> {
  var pairs = Set<LinePair>()
  for name in sketch.globals + sketch.locals {
    for fact in facts_about(statements, name) {
      if fact.writer != nobody and statements[fact.at].reads(name) {
        pairs.add((name, line_of(fact.writer), line_of(fact.at)))
      }
    }
  }

  pairs.keys().sorted()
}

pub data DeadLines {
  unreached: List<Int> = [],  // These assign or read, and no test can get to them.
  waiting: List<Int> = [],  // A test can get to these, but the result that they assign never comes.
}

pub fn dead_lines(statements: [Statement]) -> DeadLines {
  facts = facts_about(statements, "no such variable").keys()
  var lines = DeadLines {}
  for at, statement in statements {
    is_reached = statement is :global(_, _) or facts.any(fact => fact.at == at)
    never_assigns = statement is :call(some(_), header, _)
      and not facts.any(fact => fact.header == header and statements[fact.at] is :give(_) | :end)
    has_variable =
      (sketch.globals + sketch.locals).any(name => statement.assigns(name) or statement.reads(name))
    if has_variable and not is_reached { lines.unreached.push(line_of(at)) }
    if never_assigns and is_reached { lines.waiting.push(line_of(at)) }
  }

  lines
}

// Returns the variable and line of each assignment that a test can get to and that has no pair, by
// variable and then by line.
pub fn unread(statements: [Statement]) -> List<(Text, Int)> {
  pairs = all(statements)
  dead = dead_lines(statements)
  var by_variable = Map<(Int, Text), List<(Text, Int)>>(), header = nobody
  for at, statement in statements {
    if statement is :header(_, _) { header = at }

    // A variable takes its place in the order when it first appears. A line reads before it
    // assigns.
    read = statement.operands().filter_map(value => if value is :name(name) { name } else { none })
    assigned = (sketch.globals + sketch.locals).filter(name => statement.assigns(name))
    line = line_of(at)
    for name in read + assigned {
      owner = if sketch.globals.has(name) { nobody } else { header }
      edit found = by_variable.get_or_insert((owner, name), [])
      if not assigned.has(name) or statement is :global(_, _) { continue }
      if dead.unreached.has(line) or dead.waiting.has(line) { continue }
      if not pairs.any(pair => pair.0 == name and pair.1 == line) {
        found.push_unique((name, line))
      }
    }
  }

  by_variable.values().flat_map(found => found)
}

fn facts_about(statements: [Statement], name: Text) -> Set<Fact> {
  is_global = sketch.globals.has(name)
  var facts = Set<Fact>()
  var between_calls = Set.of([sketch.globals.find(name) else nobody])
  loop {
    size_before = facts.size + between_calls.size
    known = facts.keys()
    returns = known.filter(fact => statements[fact.at] is :give(_) | :end)
    for header, statement in statements {
      if statement is not :header(true, _) { continue }
      for writer in between_calls.keys() {
        facts.add(Fact { header, first_writer: writer, at: header, writer })
        for done in returns {
          if is_global and (done.header, done.first_writer) == (header, writer) {
            between_calls.add(done.writer)
          }
        }
      }
    }

    for fact in known {
      statement = statements[fact.at]
      next = Fact { ..fact, at: fact.at + 1 }
      match statement {
        :give(_) | :end => {}
        :goto(to) => facts.add(Fact { ..fact, at: to })
        :branch(_, _, _, to) => facts.extend([next, Fact { ..fact, at: to }])
        :call(_, header, _) => {
          passed = if is_global { fact.writer } else { nobody }
          facts.add(Fact { header, first_writer: passed, at: header, writer: passed })
          for done in returns {
            if (done.header, done.first_writer) != (header, passed) { continue }
            kept = if is_global { done.writer } else { fact.writer }
            facts.add(Fact { ..next, writer: if statement.assigns(name) { fact.at } else { kept } })
          }
        }
        else =>
          facts.add(if statement.assigns(name) { Fact { ..next, writer: fact.at } } else { next })
      }
    }

    if facts.size + between_calls.size == size_before { return facts }
  }
}
