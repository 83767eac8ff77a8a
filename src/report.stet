// Words the commands' reports, and puts their parts in order. To print is to pass text to `add`.
import io
import printf
import ./audit { Audit }
import ./excuses
import ./layout
import ./line_names { LineIndex }
import ./machine { Failure }
import ./pairs { Pair, Pairs }
import ./program { AssignmentId, Program, Site }
import ./route_text
import ./routes { Route }
import ./search { Search }

// How many tests ran, and how many of those failed.
pub data Tally { test_count: Int = 0, failed_count: Int = 0 }

pub data Style {
  as_drafts: Bool = false,       // A missing pair gets a draft in place of its route.
  counts_excused: Bool = false,  // The totals say how many pairs are excused, even if none is.
}

// Prints all of `list`'s report.
pub fn list(program: Program, pairs: Pairs, is_reachable: [Bool], add: fn([u8]) fails io.Error) {
  proved require every pair in pairs.all { pair.has_one_variable(program) }
  proved require program.is_well_formed() and pairs.has_true_rows(program)
  claim if succeeds { print_unpaired(program, pairs, is_reachable) returned _ }

  for pair in pairs.all { add("{describe(program, pair)}\n") }
  print_unpaired(program, pairs, is_reachable, add)
  add("{pairs.all.size.with_noun("pair", "pairs")}\n")
}

// Returns the line for a test that failed, which is printed before the next test runs.
pub fn failure(program: Program, file: Str, test_name: Str, failure: Failure) -> Text {
  problem = match failure.problem {
    :wrong_result(actual, expected) => "expected {expected}, but got {actual}"
    :stopped(fault, address) => {
      what = match fault {
        :unassigned(variable) => "reads {program.variables[variable].name} before it's assigned"
        :overflow => "overflows 64 bits"
        :division_by_zero => "divides by zero"
        :too_many_steps => "would exceed --max-steps"
        :stack_full => "would exceed --max-stack"
      }

      "line {program.origins[address].line} {what}"
    }
  }

  printf.replace_control_chars("failed \"{test_name}\" at {file}:{failure.line}: {problem}") + "\n"
}

// Prints the rest of `cover`'s report, once the tests have run.
pub fn cover(
  program: Program,
  audit: Audit,
  tally: Tally,
  style: Style,
  edit search: Search,
  add: fn([u8]) fails io.Error,
) {
  proved require identical(search.program, program) and audit.coverage.pairs.has_true_rows(program)
  proved require every pair in audit.coverage.pairs.all { pair.has_one_variable(program) }

  // Each missing pair gets a route or a draft, each excused one gets its line, and no other does.
  claim before write_missing(_, pair, _, _) { not style.as_drafts and is_missing(audit, pair) }
  claim before draft(_, pair) { style.as_drafts and is_missing(audit, pair) }
  claim before excused_line(_, pair, reason) {
    any bit, listed in audit.coverage.pairs.all {
      listed == pair
        and audit.standing(bit) is :excused(first)
        and audit.excuses.get(first)?.reason == reason
    }
  }

  claim if succeeds {
    every bit, listed in audit.coverage.pairs.all {
      match audit.standing(bit) {
        :covered => true
        :excused(_) => excused_line(pair: listed) called
        :missing => write_missing(pair: listed) called or draft(pair: listed) called
      }
    }
  }

  claim if succeeds {
    print_unpaired(program, audit.coverage.pairs, old search.is_reachable) returned _
  }

  if style.as_drafts {
    print_drafts(program, audit, add)
  } else {
    print_routes(program, audit, edit search, add)
  }

  print_excused(program, audit, add)
  print_unpaired(program, audit.coverage.pairs, search.is_reachable, add)
  print_unneeded(audit, add)
  add(totals(tally, audit, style))
}

spec fn is_missing(audit: Audit, pair: Pair) -> Bool {
  any bit, listed in audit.coverage.pairs.all { listed == pair and audit.standing(bit) is :missing }
}

fn print_routes(program: Program, audit: Audit, edit search: Search, add: fn([u8]) fails io.Error) {
  proved require identical(search.program, program)
  claim if succeeds {
    every bit, listed in audit.coverage.pairs.all {
      if audit.standing(bit) is :missing { write_missing(pair: listed) called }
    }
  }

  var text = ""
  for bit, pair in audit.coverage.pairs.all {
    if audit.standing(bit) is not :missing { continue }
    if search.source != pair.assignment { search.from(pair.assignment) }

    text.clear()
    write_missing(program, pair, search.route_to(pair.read), edit text)
    add(text)
  }
}

fn write_missing(program: Program, pair: Pair, route: Route, edit text: Text) {
  proved require route.is_right(program, pair.assignment, pair.read)

  text.add("missing {describe(program, pair)}\n")
  route_text.write(program, route, edit text)
  text.add("\n")
}

fn print_drafts(program: Program, audit: Audit, add: fn([u8]) fails io.Error) {
  proved require every pair in audit.coverage.pairs.all { pair.has_one_variable(program) }
  claim if succeeds {
    every bit, listed in audit.coverage.pairs.all {
      if audit.standing(bit) is :missing { draft(pair: listed) called }
    }
  }

  index = LineIndex.new(program)
  for bit, pair in audit.coverage.pairs.all {
    if audit.standing(bit) is :missing { add(draft(index, pair)) }
  }
}

fn draft(index: LineIndex, pair: Pair) -> Text {
  proved require pair.has_one_variable(index.program)

  "# missing {describe(index.program, pair)}\n{excuses.draft(excuses.subject_of(index, pair))}\n"
}

fn print_excused(program: Program, audit: Audit, add: fn([u8]) fails io.Error) {
  proved require every pair in audit.coverage.pairs.all { pair.has_one_variable(program) }
  claim if succeeds {
    every bit, listed in audit.coverage.pairs.all {
      if audit.standing(bit) is :excused(_) { excused_line(pair: listed) called }
    }
  }

  for bit, pair in audit.coverage.pairs.all {
    if audit.standing(bit) is :excused(first) {
      add(excused_line(program, pair, audit.excuses[first].reason))
    }
  }
}

fn excused_line(program: Program, pair: Pair, reason: Str) -> Text {
  proved require pair.has_one_variable(program)

  printf.replace_control_chars("excused {describe(program, pair)}: {reason}") + "\n"
}

// Names each excuse that's stale or needless.
fn print_unneeded(audit: Audit, add: fn([u8]) fails io.Error) {
  for at, excuse in audit.excuses {
    shown = printf.replace_control_chars(excuse.file)
    match audit.verdicts[at] {
      :stale => add("stale excuse at {shown}:{excuse.first_line}: it names no pair\n")
      :needless => add("needless excuse at {shown}:{excuse.first_line}: tests cover it\n")
      :needed => {}
    }
  }
}

fn totals(tally: Tally, audit: Audit, style: Style) -> Text {
  tests = tally.test_count.with_noun("test", "tests")
  pairs = audit.coverage.pairs.all.size.with_noun("pair", "pairs")
  passed = (tally.test_count - tally.failed_count).with_commas()
  covered = audit.coverage.covered_count().with_commas()
  excused = if style.counts_excused {
    ", {audit.excused_count().with_commas()} excused"
  } else {
    ""
  }

  "{passed} of {tests} passed, {covered} of {pairs} covered{excused}\n"
}

fn describe(program: Program, pair: Pair) -> Text {
  proved require pair.has_one_variable(program)

  // It names the variable that's read, and the lines of the pair's own two sites.
  spec name = program.variables[program.reads[pair.read].variable].name
  spec assigned_at = program.origins[program.assignments[pair.assignment].address].line
  spec read_at = program.origins[program.reads[pair.read].address].line
  claim result == "{name}: line {assigned_at} -> line {read_at}"

  assignment = program.assignments[pair.assignment]
  from = program.origins[assignment.address].line
  to = program.origins[program.reads[pair.read].address].line
  "{program.variables[assignment.variable].name}: line {from} -> line {to}"
}

// Prints the `unread` lines and the two notes, without which what has no pair would look covered.
fn print_unpaired(
  program: Program,
  pairs: Pairs,
  is_reachable: [Bool],
  add: fn([u8]) fails io.Error,
) {
  proved require program.is_well_formed() and pairs.has_true_rows(program)

  // No assignment goes unmentioned, and one that has a pair or is out of reach isn't called unread.
  claim if succeeds {
    every id, site in program.assignments {
      layout.is_global_line(program, site.address)
        or pairs.has_any_of(id)
        or any unread_line(_, named) returned _ { named == id }
        or is_noted(program, site)
    }
  }

  claim before unread_line(_, named) { pairs.is_unread(program, is_reachable, named) }

  unread = pairs.unread(program, is_reachable)
  for done, assignment in unread {
    invariant every earlier in unread[..done] { unread_line(assignment: earlier) returned _ }

    add(unread_line(program, assignment))
  }

  add(left_out(program, is_reachable))
}

fn unread_line(program: Program, assignment: AssignmentId) -> Text {
  spec name = program.variables[program.assignments[assignment].variable].name
  spec assigned_at = program.origins[program.assignments[assignment].address].line
  claim result == "unread {name}: line {assigned_at}\n"

  site = program.assignments[assignment]
  "unread {program.variables[site.variable].name}: line {program.origins[site.address].line}\n"
}

// The site's line has been given to one of the two notes.
spec fn is_noted(program: Program, site: Site) -> Bool {
  program.origins.get(site.address) is some(origin)
    and any note(_, lines) returned _ { lines.has(origin.line) }
}

fn left_out(program: Program, is_reachable: [Bool]) -> Text {
  claim every site in program.assignments {
    is_reachable.get(site.address) == true or is_noted(program, site)
  }

  var unreached = List<Int>(), waiting = List<Int>()
  for done, site in program.assignments + program.reads {
    invariant every id, earlier in program.assignments {
      id >= done
        or is_reachable.get(earlier.address) == true
        or (program.origins.get(earlier.address) is some(origin)
          and (unreached.has(origin.line) or waiting.has(origin.line)))
    }

    if is_reachable[site.address] { continue }
    line = program.origins[site.address].line
    if program.code[site.address] is :receive(_) and is_reachable[site.address - 1] {
      waiting.push(line)
    } else {
      unreached.push(line)
    }
  }

  note("left out, since no test can get there", unreached)
    + note("never assigns, since its call can't return", waiting)
}

fn note(message: Str, take lines: List<Int>) -> Text {
  if lines.is_empty() { return "" }
  lines.sort()
  lines.dedup()
  numbers = lines.map(line => "{line}").join(", ")
  "{message}: {if lines.size == 1 { "line" } else { "lines" }} {numbers}\n"
}
