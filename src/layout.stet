// How a program's code is divided among its globals and routines. This is only for claims.
import ./program { Program }

// Each routine is one run of instructions, and only a call or a return can get out of it.
pub spec fn is_right(program: Program) -> Bool {
  is_right_up_to(program, program.routines.size, program.code.size)
}

// The same, of the first `routine_count` routines, which end at `end`.
pub spec fn is_right_up_to(program: Program, routine_count: Int, end: Int) -> Bool {
  0 <= routine_count <= program.routines.size
    and 0 <= end <= program.code.size == program.origins.size
    and every id in 0..routine_count {
      program.routines[id].start < program.routines[id].end <= end
        and every address in program.routines[id].start..program.routines[id].end {
          is_in(program, address, id)
        }
    }
    and every address in 0..end {
      if program.origins[address].routine is some(id) {
        id < routine_count
          and program.routines[id].start <= address < program.routines[id].end
          and stays_in(program, address, program.routines[id].start, program.routines[id].end)
      } else {
        program.code[address] is :move(_, _) | :test
      }
    }
}

// The code begins with an instruction for each `global` line. Claims use this and not
// `Program.is_global_line`, so that a slip there can't change them too.
pub spec fn is_global_line(program: Program, address: Int) -> Bool {
  address < program.global_count
}

// The `:test` instruction comes next.
pub spec fn is_test(program: Program, address: Int) -> Bool { address == program.global_count }

pub spec fn is_in(program: Program, address: Int, routine: Int) -> Bool {
  program.origins.get(address) is some(origin) and origin.routine is some(id) and id == routine
}

pub spec fn stays_in(program: Program, address: Int, start: Int, end: Int) -> Bool {
  instruction = program.code.get(address) else return false
  (address + 1 < end or instruction is :leave(_))
    and if instruction is :jump(to) | :branch(_, _, _, to) { start <= to < end }
}
