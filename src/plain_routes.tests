// Follows a printed route through a program's statements, as its reader would, and expects it to
// get to its read without passing another assignment. It may only ask for a condition to be true or
// false where that decides which statement is next.
import ./sketch { Statement }

// `at` is a statement's position.
data Turn { action: Text, at: Int }

type Reader { statements: List<Statement>, name: Text, detours: Map<Text, List<Turn>> }

// `printed` is one pair's part of the report, starting with "missing".
pub fn follow(statements: [Statement], printed: Str) {
  lines = printed.lines()
  [_, label, _, from, _, _, to] = lines[0].words().list() else panic("not a heading: {lines[0]}")
  var reader = Reader { statements, name: label.trim_suffix(":"), detours: Map() }
  var turns = List<Turn>(), routine: Text? = none
  for line in lines[1..] {
    words = line.words().list()
    if words[0] == "to" {
      routine = words[2].trim_suffix(":")
    } else {
      turn = Turn { action: words[0], at: position(words[1]) }
      if routine is some(name) {
        reader.detours.get_or_insert(name, []).push(turn)
      } else {
        turns.push(turn)
      }
    }
  }

  expect turns[0] == Turn { action: "assign", at: position(from) }
  expect turns.last() == Turn { action: "read", at: position(to) }
  expect statements[position(from)].assigns(reader.name)
  expect statements[position(to)].reads(reader.name)
  reader.walk(turns[0].at, turns[1..], depth: 0)
}

fn position(line: Str) -> Int { (line.to_int() else panic("not a line: {line}")) / 2 - 1 }

// Starts just after the statement `start`. `depth` is how many detours it's inside.
fn Reader.walk(self, start: Int, turns: [Turn], depth: Int) {
  is_global = sketch.globals.has(@name)
  var at = start + 1, is_in_test = @statements[start] is :global(_, _), has_entered = false
  var returned_from: Int? = none
  for index, turn in turns {
    statement = @statements[turn.at]
    is_last = index == turns.size - 1
    if turn.action == "test" {
      expect statement is :header(true, _)
      expect is_in_test
        or (returned_from is some(header) and @statements[header] is :header(true, _))
      (at, is_in_test, has_entered, returned_from) = (turn.at + 1, false, true, none)
      continue
    }

    expect not is_in_test
    if returned_from is some(header) {
      expect turn.action == "resume" and not statement.assigns(@name)
      expect statement is :call(_, callee, _) and callee == header
      (at, returned_from) = (turn.at + 1, none)
      continue
    }

    @run_straight(at, turn.at)
    at = turn.at + 1
    match (turn.action[..], statement) {
      ("read", _) => expect is_last and depth == 0
      ("false", :branch(_, _, _, to)) if to != at => {}
      ("true", :branch(_, _, _, to)) if to != at => at = to
      ("either", :branch(_, _, _, to)) if to == at => {}
      ("pass", :call(_, header, _)) => {
        if is_global { @pass(header, depth) }
        expect not statement.assigns(@name)
      }
      ("enter", :call(_, header, _)) => {
        expect is_global and depth == 0
        (at, has_entered) = (header + 1, true)
      }
      ("return", :give(_) | :end) => {
        expect is_global and not has_entered and (depth == 0 or is_last)
        returned_from = @statements[..turn.at].find_last_where(each => each is :header(_, _))
      }
      else => panic("can't {turn.action} at {statement}")
    }
  }
}

// Expects the code to get from one statement to another with no choice to make, and no assignment.
fn Reader.run_straight(self, from: Int, to: Int) {
  var at = from
  for _ in @statements {
    if at == to { return }
    statement = @statements[at]
    expect statement is :set(_, _) | :compute(_, _, _, _) | :goto(_)
    expect not statement.assigns(@name)
    at = if statement is :goto(label) { label } else { at + 1 }
  }

  panic("the route never gets to statement {to}")
}

// Expects a call either to have a detour that comes to an end, or to have no way to assign.
fn Reader.pass(self, header: Int, depth: Int) {
  if @detours.get("r{header}") is some(turns) {
    expect depth < @detours.size and turns.last()?.action == "return"
    @walk(header, turns, depth + 1)
    return
  }

  var headers: List<Int> = [header], done = 0
  while done < headers.size {
    for statement in @statements[headers[done]..] {
      if statement is :end { break }
      expect not statement.assigns(@name)
      if statement is :call(_, callee, _) { headers.push_unique(callee) }
    }

    done += 1
  }
}
