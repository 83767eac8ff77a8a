// Sets the excuses against what the tests covered.
import ./coverage { Coverage }
import ./excuses { Excuse, Subject }
import ./layout
import ./line_names { LineIndex }
import ./pairs { Pair }
import ./program { Program }

// An excused pair has the position of the first excuse that names it.
pub type Standing = covered | excused(Size) | missing

// An excuse names no pair, or only covered ones, or one that isn't covered.
pub type Verdict = stale | needless | needed

// A subject whose lines have been found. With no numbers, it's `from global` and `to any`.
data Span { variable: Text, from: Int?, to: Int? }

spec fn Span.names(self, program: Program, pair: Pair) -> Bool {
  program.assignments.get(pair.assignment) is some(assignment)
    and program.reads.get(pair.read) is some(read)
    and program.variables.get(assignment.variable) is some(variable)
    and variable.name == @variable
    and (@from is none) == layout.is_global_line(program, assignment.address)
    and if @from is some(line) { program.origins.get(assignment.address)?.line == line }
    and if @to is some(line) { program.origins.get(read.address)?.line == line }
}

pub type Audit {
  pub readonly coverage: read Coverage,
  pub readonly excuses: [Excuse],
  pub readonly verdicts: List<Verdict>,  // There's one for each excuse.
  excused: Map<Size, Size>,              // From a pair's position to its excuse's.
}

// `first` is the position of the first excuse that names the pair, or none if none does.
spec fn is_first_naming(program: Program, excuses: [Excuse], pair: Pair, first: Size?) -> Bool {
  if first is some(at) {
    at < excuses.size
      and excuses[at].subject.names(program, pair)
      and every before in 0..at { not excuses[before].subject.names(program, pair) }
  } else {
    every excuse in excuses { not excuse.subject.names(program, pair) }
  }
}

// A pair that isn't covered is excused by the first excuse that names it, and is missing if none
// does.
pub spec fn Audit.has_true_standings(self, program: Program) -> Bool {
  every bit, pair in @coverage.pairs.all {
    match @standing(bit) {
      :covered => @coverage.is_covered(bit)
      :excused(first) =>
        not @coverage.is_covered(bit) and is_first_naming(program, @excuses, pair, first)
      :missing => not @coverage.is_covered(bit) and is_first_naming(program, @excuses, pair, none)
    }
  }
}

pub spec fn Audit.has_true_verdicts(self, program: Program) -> Bool {
  @verdicts.size == @excuses.size and every at, excuse in @excuses {
    (@verdicts[at] is not :stale)
        == any pair in @coverage.pairs.all { excuse.subject.names(program, pair) }
      and (@verdicts[at] is :needed) == any bit, pair in @coverage.pairs.all {
        excuse.subject.names(program, pair) and not @coverage.is_covered(bit)
      }
  }
}

// Of the excuses' spans, `matched` has those that name a covered pair among the first `end`, or an
// uncovered one if `is_covered` is false.
spec fn holds_matches(
  matched: Set<Span>,
  program: Program,
  coverage: Coverage,
  firsts: Map<Span, Size>,
  end: Int,
  is_covered: Bool,
) -> Bool {
  every span, _ in firsts {
    matched.has(span) == any bit, pair in coverage.pairs.all {
      bit < end and coverage.is_covered(bit) == is_covered and span.names(program, pair)
    }
  }
}

// Each pair looks for its excuses. The other way around, many copies of one `to any` would each
// visit all of its pairs.
pub fn Audit.new(program: Program, coverage: Coverage, excuses: [Excuse]) -> Audit {
  claim identical(result.coverage, coverage) and result.excuses == excuses
  claim result.has_true_standings(program)
  claim result.has_true_verdicts(program)

  if excuses.is_empty() {
    return Audit { coverage, excuses, verdicts: [], excused: Map() }
  }

  index = LineIndex.new(program)
  spans = excuses.map(excuse => locate(index, excuse.subject))
  firsts = first_positions(spans)
  var excused = Map<Size, Size>(), covered = Set<Span>(), uncovered = Set<Span>()
  for bit, pair in coverage.pairs.all {
    invariant every done, _ in excused { done < bit }
    invariant every done in 0..bit {
      coverage.is_covered(done)
        or is_first_naming(program, excuses, coverage.pairs.all[done], excused.get(done))
    }

    invariant holds_matches(covered, program, coverage, firsts, bit, true)
    invariant holds_matches(uncovered, program, coverage, firsts, bit, false)

    exact = span_of(program, pair)
    wide = Span { ..exact, to: none }
    first = earlier(firsts.get(exact), firsts.get(wide)) else continue
    if not coverage.is_covered(bit) { excused[bit] = first }

    edit matched = if coverage.is_covered(bit) { covered } else { uncovered }
    if firsts.has(exact) { matched.add(exact) }
    if firsts.has(wide) { matched.add(wide) }
  }

  verdicts = spans.map(located => match located {
    some(span) if uncovered.has(span) => Verdict.needed
    some(span) if covered.has(span) => Verdict.needless
    else => Verdict.stale
  })

  Audit { coverage, excuses, verdicts, excused }
}

// `bit` is the pair's position in the table.
pub fn Audit.standing(self, bit: Size) -> Standing {
  if @coverage.is_covered(bit) { return :covered }
  if @excused.get(bit) is some(first) { :excused(first) } else { :missing }
}

pub fn Audit.excused_count(self) -> Size { @excused.size }

pub fn Audit.has_missing_pair(self) -> Bool {
  for bit in 0..@coverage.pairs.all.size {
    if @standing(bit) is :missing { return true }
  }

  false
}

// Returns none if the subject names a line that isn't there.
fn locate(index: LineIndex, subject: Subject) -> Span? {
  claim every pair: Pair {
    subject.names(index.program, pair) == (result is some(span) and span.names(index.program, pair))
  }

  var span = Span { variable: subject.variable, from: none, to: none }
  if subject.from is :line(name) { span.from = try index.find(name) }
  if subject.to is :line(name) { span.to = try index.find(name) }
  span
}

fn span_of(program: Program, pair: Pair) -> Span {
  claim every span: Span {
    span.names(program, pair) == (span == result or span == Span { ..result, to: none })
  }

  site = program.assignments[pair.assignment]
  Span {
    variable: program.variables[site.variable].name,
    from: if program.is_global_line(site.address) {
      none
    } else {
      program.origins[site.address].line
    },
    to: program.origins[program.reads[pair.read].address].line,
  }
}

fn first_positions(spans: [Span?]) -> Map<Span, Size> {
  claim every located in spans {
    if located is some(span) { result.has(span) }
  }

  claim every span, first in result {
    first < spans.size and spans[first] == span and every at in 0..first { spans[at] != span }
  }

  var firsts = Map<Span, Size>()
  for at, located in spans {
    if located is some(span) and not firsts.has(span) { firsts[span] = at }
  }

  firsts
}

fn earlier(a: Size?, b: Size?) -> Size? {
  if a is some(x) and b is some(y) { min(x, y) } else { a else b }
}
