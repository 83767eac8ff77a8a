// Reads a file of excuses, and drafts new ones. README.md describes the format.
import ./layout
import ./line_names { LineIndex, LineName }
import ./pairs { Pair }
import ./program { Program }
import ./syntax { Line, SyntaxError }

pub type From = global | line(LineName)
pub type To = any_read | line(LineName)

// The part of an excuse that says which pairs it's about.
pub data Subject { variable: Text, from: From, to: To }

pub spec fn Subject.names(self, program: Program, pair: Pair) -> Bool {
  program.assignments.get(pair.assignment) is some(assignment)
    and program.reads.get(pair.read) is some(read)
    and program.variables.get(assignment.variable) is some(variable)
    and variable.name == @variable
    and (@from is :global) == layout.is_global_line(program, assignment.address)
    and if @from is :line(name) { name.is_at(program, assignment.address) }
    and if @to is :line(name) { name.is_at(program, read.address) }
}

pub data Excuse { file: Text, first_line: Int, reason: Text, subject: Subject }

data Heading { line: Int, variable: Text, reason: Text }

// The line that has to come next, with what's been read of its excuse.
type Expected = heading | from(Heading) | to(Heading, From)

// `file` is the name by which reports refer to this source.
pub fn parse(source: Str, file: Str) -> List<Excuse> {
  var excuses = List<Excuse>(), expected = Expected.heading
  syntax.each_line(source, (edit line) => {
    expected = match expected {
      :heading => :from(parse_heading(edit line))
      :from(heading) => :to(heading, parse_from(edit line))
      :to(heading, from) => {
        subject = Subject { variable: heading.variable, from, to: parse_to(edit line) }
        excuses.push(Excuse { file, first_line: heading.line, reason: heading.reason, subject })
        :heading
      }
    }
  })

  if expected is :from(heading) | :to(heading, _) {
    fail SyntaxError { line: heading.line, message: "the file ends before this excuse does" }
  }

  excuses
}

fn parse_heading(edit line: Line) -> Heading {
  if not line.eat_keyword("excuse") { fail line.error("expected 'excuse'") }
  variable = line.name()
  reason = line.quoted()
  if reason.is_blank() { fail line.error("an excuse needs a reason") }
  Heading { line: line.number, variable, reason }
}

fn parse_from(edit line: Line) -> From {
  if not line.eat_keyword("from") { fail line.error("expected 'from'") }
  if line.eat_keyword("global") { return :global }
  routine = line.name()
  :line(parse_line_name(edit line, routine))
}

fn parse_to(edit line: Line) -> To {
  if not line.eat_keyword("to") { fail line.error("expected 'to'") }
  routine = line.name()
  if routine == "any" and line.is_finished() { return :any_read }
  :line(parse_line_name(edit line, routine))
}

fn parse_line_name(edit line: Line, routine: Str) -> LineName {
  var place = 1, count = 1
  if line.is_at_integer() {
    place = line.integer()
    if not line.eat_keyword("of") { fail line.error("expected 'of'") }
    count = line.integer()
    if not (1 <= place <= count) { fail line.error("a line can't be {place} of {count}") }
  }

  line.skip(":")
  text = line.rest()
  if text.is_empty() { fail line.error("expected one of the routine's lines") }
  LineName { routine, text, place, count }
}

// It names this pair, and none that has another variable's name or other lines. That no two
// `global` lines have the same name is only tested.
pub spec fn Subject.names_only(self, program: Program, pair: Pair) -> Bool {
  @names(program, pair) and every other: Pair {
    if @names(program, other) {
      (own, its) = (program.assignments[pair.assignment], program.assignments[other.assignment])
      program.variables[own.variable].name == program.variables[its.variable].name
        and ((layout.is_global_line(program, own.address)
            and layout.is_global_line(program, its.address))
          or program.origins[own.address].line == program.origins[its.address].line)
        and program.origins[program.reads[pair.read].address].line
          == program.origins[program.reads[other.read].address].line
    }
  }
}

pub fn subject_of(index: LineIndex, pair: Pair) -> Subject {
  claim result.names_only(index.program, pair)

  program = index.program
  site = program.assignments[pair.assignment]
  Subject {
    variable: program.variables[site.variable].name,
    from: if program.is_global_line(site.address) {
      :global
    } else {
      :line(index.name_of(site.address))
    },
    to: :line(index.name_of(program.reads[pair.read].address)),
  }
}

// Returns an excuse whose reason is still to be written.
pub fn draft(subject: Subject) -> Text {
  from = if subject.from is :line(name) { spell(name) } else { "global" }
  to = if subject.to is :line(name) { spell(name) } else { "any" }
  "excuse {subject.variable} \"\"\n  from {from}\n  to {to}\n"
}

fn spell(name: LineName) -> Text {
  numbers = if name.count == 1 { "" } else { " {name.place} of {name.count}" }
  "{name.routine}{numbers}: {name.text}"
}
