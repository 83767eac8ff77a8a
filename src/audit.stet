// Sets the excuses against what the tests covered.
import ./coverage { Coverage }
import ./excuses { Excuse, Subject }
import ./line_names { LineIndex }
import ./pairs { Pair }
import ./program { Program }

// An excused pair has the position of the first excuse that names it.
pub type Standing = covered | excused(Size) | missing

// An excuse names no pair, or only covered ones, or one that isn't covered.
pub type Verdict = stale | needless | needed

// A subject whose lines have been found. With no numbers, it's `from global` and `to any`.
data Span { variable: Text, from: Int?, to: Int? }

pub type Audit {
  pub readonly coverage: read Coverage,
  pub readonly excuses: [Excuse],
  pub readonly verdicts: List<Verdict>,  // There's one for each excuse.
  excused: Map<Size, Size>,              // From a pair's position to its excuse's.
}

// Each pair looks for its excuses. The other way around, many copies of one `to any` would each
// visit all of its pairs.
pub fn Audit.new(program: Program, coverage: Coverage, excuses: [Excuse]) -> Audit {
  if excuses.is_empty() {
    return Audit { coverage, excuses, verdicts: [], excused: Map() }
  }

  index = LineIndex.new(program)
  spans = excuses.map(excuse => locate(index, excuse.subject))
  firsts = first_positions(spans)
  var excused = Map<Size, Size>(), covered = Set<Span>(), uncovered = Set<Span>()
  for bit, pair in coverage.pairs.all {
    exact = span_of(program, pair)
    wide = Span { ..exact, to: none }
    first = earlier(firsts.get(exact), firsts.get(wide)) else continue
    if not coverage.is_covered(bit) { excused[bit] = first }

    edit matched = if coverage.is_covered(bit) { covered } else { uncovered }
    if firsts.has(exact) { matched.add(exact) }
    if firsts.has(wide) { matched.add(wide) }
  }

  verdicts = spans.map(located => match located {
    some(span) if uncovered.has(span) => Verdict.needed
    some(span) if covered.has(span) => Verdict.needless
    else => Verdict.stale
  })

  Audit { coverage, excuses, verdicts, excused }
}

// `bit` is the pair's position in the table.
pub fn Audit.standing(self, bit: Size) -> Standing {
  if @coverage.is_covered(bit) { return :covered }
  if @excused.get(bit) is some(first) { :excused(first) } else { :missing }
}

pub fn Audit.excused_count(self) -> Size { @excused.size }

pub fn Audit.has_missing_pair(self) -> Bool {
  for bit in 0..@coverage.pairs.all.size {
    if @standing(bit) is :missing { return true }
  }

  false
}

// Returns none if the subject names a line that isn't there.
fn locate(index: LineIndex, subject: Subject) -> Span? {
  var span = Span { variable: subject.variable, from: none, to: none }
  if subject.from is :line(name) { span.from = try index.find(name) }
  if subject.to is :line(name) { span.to = try index.find(name) }
  span
}

fn span_of(program: Program, pair: Pair) -> Span {
  site = program.assignments[pair.assignment]
  Span {
    variable: program.variables[site.variable].name,
    from: if site.address < program.test_address() {
      none
    } else {
      program.origins[site.address].line
    },
    to: program.origins[program.reads[pair.read].address].line,
  }
}

fn first_positions(spans: [Span?]) -> Map<Span, Size> {
  var firsts = Map<Span, Size>()
  for at, located in spans {
    if located is some(span) and not firsts.has(span) { firsts[span] = at }
  }

  firsts
}

fn earlier(a: Size?, b: Size?) -> Size? {
  if a is some(x) and b is some(y) { min(x, y) } else { a else b }
}
