// Puts a route into words. README.md says what each of them means.
import ./program { Address, Program }
import ./routes { Route }

// Adds the route's lines to `text`, and then those of its detours.
pub fn write(program: Program, route: Route, edit text: Text) {
  write_line(program, "assign", route.steps[0], edit text)
  write_turns(program, route.steps, edit text)
  write_line(program, "read", route.steps[route.steps.size - 1], edit text)
  for detour in route.detours {
    text.add("  to pass {program.routines[detour.routine].name}:\n")
    write_turns(program, detour.steps, edit text)
    write_line(program, "return", detour.steps[detour.steps.size - 1], edit text)
  }
}

// Writes the branches, calls and returns, since the steps between those leave no choice.
fn write_turns(program: Program, steps: [Address], edit text: Text) {
  for i in 1..steps.size {
    (from, to) = (steps[i - 1], steps[i])
    goes_on = to == from + 1
    match program.code[from] {
      :branch(_, _, _, label) if label == from + 1 => write_line(program, "either", from, edit text)
      :branch(_, _, _, _) =>
        write_line(program, if goes_on { "false" } else { "true" }, from, edit text)
      :call(_, _) => write_line(program, if goes_on { "pass" } else { "enter" }, from, edit text)
      :leave(_) => {
        write_line(program, "return", from, edit text)
        if to != program.test_address() { write_line(program, "resume", to - 1, edit text) }
      }
      :test => write_line(program, "test", to, edit text)
      :move(_, _) | :compute(_, _, _, _) | :receive(_) | :enter(_) | :jump(_) => {}
    }
  }
}

fn write_line(program: Program, action: Str, address: Address, edit text: Text) {
  origin = program.origins[address]
  text.add("    {action.pad_end(6)} {"{origin.line}".pad_start(5)}  {origin.text}\n")
}
