// Names a program's lines in a way that still holds when they move.
import ./program { Address, Program }

// Of the routine's `count` lines that are like `text`, this is the one at `place`.
pub data LineName { routine: Text, text: Text, place: Int = 1, count: Int = 1 }
  where 1 <= place <= count

// This is the same for the alike lines of one routine.
data Likeness { routine: Text, squeezed: Text }

// The text has already lost its comment.
fn likeness(routine: Str, text: Str) -> Likeness {
  Likeness { routine, squeezed: text.replace(" ", "").replace("\t", "") }
}

pub type LineIndex {
  pub readonly program: read Program,
  alike: Map<Likeness, List<Int>>,  // The numbers of the lines, in order.
  places: List<Int>,  // For each instruction in a routine, its line's place among those.
}

pub fn LineIndex.new(program: Program) -> LineIndex {
  var alike = Map<Likeness, List<Int>>(), places = List.filled(program.origins.size, 0)
  for address, origin in program.origins {
    routine = origin.routine else continue
    edit lines = alike.get_or_insert(likeness(program.routines[routine].name, origin.text), [])

    // `x = f()` is two instructions, but one line.
    if lines.last() != origin.line { lines.push(origin.line) }
    places[address] = lines.size
  }

  LineIndex { program, alike, places }
}

// Returns the number of the line that has this name. Labels are left out, since they're in no pair.
pub fn LineIndex.find(self, name: LineName) -> Int? {
  lines = try @alike.get(likeness(name.routine, name.text))
  if lines.size == name.count { lines[name.place - 1] } else { none }
}

// Returns the name of an instruction's line.
pub fn LineIndex.name_of(self, address: Address) -> LineName {
  origin = @program.origins[address]
  routine = @program.routines[origin.routine else panic("only a routine's lines have names")].name
  count = @alike[likeness(routine, origin.text)].size
  LineName { routine, text: origin.text, place: @places[address], count }
}
