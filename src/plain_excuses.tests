// A slow model of the rules for excuses in README.md. It has no index, and compares statements
// where the real code compares their text.
import random { Rng }
import ./plain_machine { Trial }
import ./plain_pairs { LinePair }
import ./sketch { Statement, line_of }

// The ends are written as they are in a draft, which has just one way to write each.
pub data PlainExcuse { variable: Text, from: Text, to: Text }

pub fn PlainExcuse.source(self, reason: Str) -> Text {
  "excuse {@variable} \"{reason}\"\n  from {@from}\n  to {@to}\n"
}

// The pair is given by its draft.
pub fn PlainExcuse.names(self, pair: PlainExcuse) -> Bool {
  @variable == pair.variable and @from == pair.from and (@to == "any" or @to == pair.to)
}

pub fn draft(statements: [Statement], pair: LinePair) -> PlainExcuse {
  (variable, from, to) = pair
  PlainExcuse { variable, from: end_at(statements, from), to: end_at(statements, to) }
}

fn end_at(statements: [Statement], line: Int) -> Text {
  positions = List.filled_by(statements.size, at => at)
  own = positions.find_where(at => line_of(at) == line) else panic("a pair's ends are statements")
  header = header_of(statements, own) else return "global"
  alike = positions.filter(
    at => header_of(statements, at) == header and statements[at] == statements[own]
  )
  numbers = if alike.size > 1 { " {alike.count(at => at <= own)} of {alike.size}" } else { "" }
  "r{header}{numbers}: {sketch.source(statements).lines()[line - 1]}"
}

fn header_of(statements: [Statement], at: Int) -> Int? {
  statements[..=at].find_last_where(statement => statement is :header(_, _))
}

// Returns a random program in which alike lines are common.
pub fn repetitive_program(edit rng: Rng) -> List<Statement> {
  var statements = sketch.generate(edit rng)
  for _ in 0..statements.size {
    (from, to) = (rng.below(statements.size), rng.below(statements.size))
    if header_of(statements, from) != header_of(statements, to) { continue }
    if [from, to].any(at => statements[at] is :global(_, _) | :header(_, _) | :end) { continue }

    // The assembler refuses a local that's never assigned.
    if not sketch.locals.any(name => statements[to].assigns(name)) {
      statements[to] = statements[from]
    }
  }

  statements
}

// Returns some of the drafts, which may be widened or have parts of others.
pub fn random_excuses(drafts: [PlainExcuse], edit rng: Rng) -> List<PlainExcuse> {
  List.filled_by(rng.below(4 * drafts.size + 1), _ => {
    own = drafts[rng.below(drafts.size)]
    other = drafts[rng.below(drafts.size)]
    match rng.below(8) {
      0 => PlainExcuse { ..own, variable: other.variable }
      1 => PlainExcuse { ..own, from: other.from }
      2 => PlainExcuse { ..own, to: other.to }
      3 => PlainExcuse { ..own, from: own.from.replace(" of ", " of 1") }
      4..=5 => PlainExcuse { ..own, to: "any" }
      else => own
    }
  })
}

// `place` is the excuse's file and first line, as in "e0:4".
pub data Filed { excuse: PlainExcuse, place: Text, reason: Text }

pub data PlainFile { name: Text, source: Text = "", excuses: List<Filed> = [] }

// Each excuse gets a reason of its own, and is spaced differently from the program.
fn PlainFile.add(edit self, excuse: PlainExcuse) {
  place = "{@name}:{@source.count("\n") + 1}"
  reason = "#{place}"
  @source += excuse.source(reason).replace(" = ", "=\t")
  @excuses.push(Filed { excuse, place, reason })
}

// Deals the excuses into files, and returns those in the order in which they're to be given. A file
// may be empty, or given more than once.
pub fn random_files(excuses: [PlainExcuse], edit rng: Rng) -> List<PlainFile> {
  var files = List.filled_by(rng.between(1, 4), at => PlainFile { name: "e{at}" })
  for excuse in excuses {
    at = rng.below(files.size)
    files[at].add(excuse)
  }

  while rng.chance(0.3) { files.push(files[rng.below(files.size)]) }
  rng.shuffle(edit files)
  files
}

// What `cover` should say of a test and some files of excuses.
pub data Judgment {
  missing: List<Int> = [],    // These are the pairs' positions.
  drafts: List<Text> = [],    // There's one for each missing pair.
  excused: List<Text> = [],   // These are the `excused` lines.
  unneeded: List<Text> = [],  // These are the `stale` and `needless` lines.
  exit_code: Int = 0,
}

// `pairs` has all of the program's pairs, in the order in which they're reported.
pub fn judge(
  statements: [Statement],
  pairs: [LinePair],
  trial: Trial,
  files: [PlainFile],
) -> Judgment {
  offered = files.flat_map(file => file.excuses)
  drafts = pairs.map(pair => draft(statements, pair))
  var judgment = Judgment {}, uncovered = List<PlainExcuse>()
  for at, pair in pairs {
    if trial.seen.has(pair) { continue }
    uncovered.push(drafts[at])
    name = "{pair.0}: line {pair.1} -> line {pair.2}"
    if offered.first_where(filed => filed.excuse.names(drafts[at])) is some(first) {
      judgment.excused.push("excused {name}: {first.reason}")
    } else {
      judgment.missing.push(at)
      judgment.drafts.push("# missing {name}\n{drafts[at].source("").trim_end()}")
    }
  }

  for filed in offered {
    if not drafts.any(pair => filed.excuse.names(pair)) {
      judgment.unneeded.push("stale excuse at {filed.place}: it names no pair")
    } else if not uncovered.any(pair => filed.excuse.names(pair)) {
      judgment.unneeded.push("needless excuse at {filed.place}: tests cover it")
    }
  }

  if not judgment.unneeded.is_empty() { judgment.exit_code = 4 }
  if not judgment.missing.is_empty() { judgment.exit_code = 1 }
  if trial.problem is not none { judgment.exit_code = 3 }
  judgment
}
