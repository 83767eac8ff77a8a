import ./assembler
import ./helpers { as_lines }

// None of these stops a value. Semicolons separate the lines, and `?` stands for a new label.
table Piece     | lines: Str {
  early_return  | "if 0 < 1 goto ?; return; ?:"
  assignment    | "if 0 < 1 goto ?; g = 1; ?:"
  read          | "x = g"
  call          | "if 0 < 1 goto ?; shared(); ?:"
  call_of_entry | "if 0 < 1 goto ?; first(); ?:"
  jump_back     | "if 0 < 1 goto top"
  jump_ahead    | "if 0 < 1 goto bottom"
}

// Returns a routine that has 100 of each piece.
fn routine_of(header: Str, pieces: [Piece]) -> Text {
  var source = "{header}; top:;"
  for at in 0..100 * pieces.size {
    source += "{pieces[at % pieces.size].lines.replace("?", "l{at}")};"
  }

  source + "bottom:; x = g; end;"
}

// This strains the claim about work in `Search.from`, as the small random programs can't.
test "a search's work is in proportion to the code, whatever that has many of" {
  pieces = [each(Piece.all), each(Piece.all)]
  var source = "global g = 0;"
  source += routine_of("routine shared()", [:assignment] + pieces)
  source += routine_of("entry first()", pieces)
  for i in 0..100 { source += "entry e{i}(); shared(); first(); end;" }

  assembled = assembler.assemble(as_lines(source))
  graph = Flow.new(assembled)
  var finder = Search.new(assembled, graph)

  // These are the `global` line, and the first assignment in `shared`.
  for assignment in assembled.variables[0].assignments[..2] {
    finder.from(assignment)
    expect finder.found().size == source.count("x = g")
  }
}
