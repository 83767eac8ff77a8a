import ./assembler

const sample = """
  global g = 0
  global h = 0
  entry sometimes(n)
    if n == 0 goto done
    always()
  done:
  end
  routine always()
    g = 1
  end
  routine recursive(n)
    if n == 0 goto done
    recursive(n)
    return
  done:
    sometimes(n)
  end
  routine endless()
    h = 1
    endless()
  end
  entry stuck()
    endless()
    always()
  end
  """

fn open_routines(program: Program, passages: Passages) -> Text {
  program.routines
    .filter(routine => passages.is_open[program.routine_ids[routine.name]])
    .map(routine => routine.name)
    .join(" ")
}

test "a routine is open if some way through it leaves the variable alone" {
  assembled = assembler.assemble(sample)
  graph = Flow.new(assembled)
  var passages = Passages.new(assembled, graph)
  expect open_routines(assembled, passages) == "sometimes always recursive"

  passages.avoid(assembled, graph, 0)
  expect open_routines(assembled, passages) == "sometimes recursive"
  expect passages.detour(assembled, 0).steps.map(at => assembled.origins[at].line) == [3, 4, 7]
  expect passages.detour(assembled, 2).steps.map(at => assembled.origins[at].line)
    == [11, 12, 16, 17]

  passages.avoid(assembled, graph, each(1, 2))  // These are h, and the first n.
  expect open_routines(assembled, passages) == "sometimes always recursive"
}

test "code is out of reach if nothing calls it, or it follows a call that never returns" {
  assembled = assembler.assemble(sample)
  graph = Flow.new(assembled)
  var lines = List<Int>()
  for address, is_reached in graph.reachable(assembled, Passages.new(assembled, graph).is_open) {
    if not is_reached { lines.push(assembled.origins[address].line) }
  }

  expect lines == [11, 12, 13, 14, 16, 17, 21, 24, 25]
}
