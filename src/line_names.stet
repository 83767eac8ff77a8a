// Names a program's lines in a way that still holds when they move.
import ./program { Address, Program }

// Of the routine's `count` lines that are like `text`, this is the one at `place`.
pub data LineName { routine: Text, text: Text, place: Int = 1, count: Int = 1 }
  where 1 <= place <= count

// This is the same for the alike lines of one routine.
data Likeness { routine: Text, squeezed: List<u8> }

// The text has already lost its comment.
fn likeness(routine: Str, text: Str) -> Likeness {
  Likeness { routine, squeezed: text.bytes.filter(byte => byte != ' ' and byte != '\t') }
}

// The instruction is in this routine, and has this text once its spaces and tabs are gone.
spec fn is_like(program: Program, address: Int, routine: [u8], squeezed: [u8]) -> Bool {
  program.origins.get(address) is some(origin)
    and origin.routine is some(id)
    and program.routines.get(id) is some(own)
    and own.name.bytes == routine
    and without_spacing(origin.text) == squeezed
}

spec fn without_spacing(text: [u8]) -> [u8] { text.filter(byte => byte != ' ' and byte != '\t') }

// The numbers of the routine's lines that are like this, among the first `end` instructions.
spec fn alike_lines(program: Program, routine: [u8], squeezed: [u8], end: Int) -> [Int] {
  if end <= 0 or end > program.origins.size { return [] }
  before = alike_lines(program, routine, squeezed, end - 1)
  line = program.origins[end - 1].line
  if is_like(program, end - 1, routine, squeezed) and before.last() != line {
    before + [line]
  } else {
    before
  }
}

// The number of the line that has this name, if one does.
pub spec fn LineName.line_in(self, program: Program) -> Int? {
  lines = alike_lines(program, @routine, without_spacing(@text), program.origins.size)
  if lines.size == @count { lines[@place - 1] } else { none }
}

pub spec fn LineName.is_at(self, program: Program, address: Int) -> Bool {
  program.origins.get(address) is some(origin) and @line_in(program) == origin.line
}

pub type LineIndex {
  pub readonly program: read Program,
  alike: Map<Likeness, List<Int>>,  // The numbers of the lines, in order.
  places: List<Int>,  // For each instruction in a routine, its line's place among those.
}
  claim is_indexed(@program, @alike, @places, @program.origins.size)

spec fn is_indexed(
  program: Program,
  alike: Map<Likeness, List<Int>>,
  places: [Int],
  end: Int,
) -> Bool {
  end <= places.size == program.origins.size
    and every key: Likeness {
      lines = alike_lines(program, key.routine, key.squeezed, end)
      if alike.get(key) is some(found) { found == lines } else { lines.size == 0 }
    }
    and every address in 0..end {
      every key: Likeness {
        if is_like(program, address, key.routine, key.squeezed) {
          alike.get(key) is some(lines)
            and lines.get(places[address] - 1) == program.origins[address].line
        }
      }
    }
}

pub fn LineIndex.new(program: Program) -> LineIndex {
  claim identical(result.program, program)

  var alike = Map<Likeness, List<Int>>(), places = List.filled(program.origins.size, 0)
  for address, origin in program.origins {
    invariant is_indexed(program, alike, places, address)

    routine = origin.routine else continue
    edit lines = alike.get_or_insert(likeness(program.routines[routine].name, origin.text), [])

    // `x = f()` is two instructions, but one line.
    if lines.last() != origin.line { lines.push(origin.line) }
    places[address] = lines.size
  }

  LineIndex { program, alike, places }
}

// Returns the number of the line that has this name. Labels are left out, since they're in no pair.
pub fn LineIndex.find(self, name: LineName) -> Int? {
  claim result == name.line_in(@program)

  lines = try @alike.get(likeness(name.routine, name.text))
  if lines.size == name.count { lines[name.place - 1] } else { none }
}

// Returns the name of an instruction's line.
pub fn LineIndex.name_of(self, address: Address) -> LineName {
  claim result.is_at(@program, address)

  origin = @program.origins[address]
  routine = @program.routines[origin.routine else panic("only a routine's lines have names")].name
  count = @alike[likeness(routine, origin.text)].size
  LineName { routine, text: origin.text, place: @places[address], count }
}
