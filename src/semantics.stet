// What the steps of a route do, going by the instructions alone. This is only for claims, and
// shares nothing with the searches that it describes.
import ./layout
import ./program { Address, Program }

pub spec fn assigns(program: Program, address: Int, variable: Int) -> Bool {
  program.code.get(address) is some(instruction) and instruction.assigns(program.routines, variable)
}

// The routine has an assignment to the variable, or gets to one within `depth` nested calls.
pub spec fn can_assign_within(program: Program, routine: Int, variable: Int, depth: Int) -> Bool {
  decreases depth

  depth >= 0 and any address, instruction in program.code {
    layout.is_in(program, address, routine)
      and (assigns(program, address, variable)
        or (instruction is :call(callee, _)
          and can_assign_within(program, callee, variable, depth - 1)))
  }
}

// The shortest chain of calls to an assignment has no routine twice, so this depth is enough.
pub spec fn can_assign(program: Program, routine: Int, variable: Int) -> Bool {
  can_assign_within(program, routine, variable, program.routines.size)
}

// The step stays in the same call.
pub spec fn goes_on(program: Program, from: Int, to: Int) -> Bool {
  instruction = program.code.get(from) else return false
  match instruction {
    :move(_, _) | :compute(_, _, _, _) | :receive(_) | :enter(_) | :call(_, _) => to == from + 1
    :branch(_, _, _, label) => to == from + 1 or to == label
    :jump(label) => to == label
    :leave(_) | :test => false
  }
}

// Some step of these runs a whole call of the routine.
pub spec fn passes(program: Program, path: [Address], routine: Int) -> Bool {
  any i in 1..path.size {
    path[i] == path[i - 1] + 1
      and program.code.get(path[i - 1]) is some(:call(callee, _))
      and callee == routine
  }
}

// The step goes into a routine, from a call of it or from the test.
pub spec fn goes_in(program: Program, from: Int, to: Int) -> Bool {
  match program.code.get(from) {
    some(:call(callee, _)) => program.routines.get(callee)?.start == to
    some(:test) => any routine in program.routines { routine.is_entry and routine.start == to }
    else => false
  }
}

// The step returns from a routine, to just after a call of it or to the test.
pub spec fn goes_back(program: Program, from: Int, to: Int) -> Bool {
  program.code.get(from) is some(:leave(_))
    and program.origins.get(from) is some(origin)
    and origin.routine is some(id)
    and ((program.code.get(to - 1) is some(:call(callee, _)) and callee == id)
      or (layout.is_test(program, to) and program.routines.get(id)?.is_entry == true))
}
