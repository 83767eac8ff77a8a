// What the numbers in a program's instructions mean. This is only for claims.
//
// The machine records the numbers that are in the instructions, and the report looks those up in
// the program's lists of sites. So a pair is only named rightly if the two agree.
import ./program { Instruction, Operand, Program, Routine, Site, Target }

// Each number in each instruction names that instruction, and the variable that it's used with.
pub spec fn is_right(program: Program) -> Bool {
  every address, instruction in program.code { is_own(program, address, instruction) }
    and every routine in program.routines {
      has_own_parameters(program, routine, routine.parameter_count)
    }
    and has_real_sites(program)
    and has_own_lists(program)
}

// Each site is at an instruction that does assign or read its variable. While a line is being
// assembled, its sites are at the address that its instruction will get.
pub spec fn has_real_sites(program: Program) -> Bool {
  every site in program.assignments {
    site.address == program.code.size
      or (program.code.get(site.address) is some(instruction)
        and instruction.assigns(program.routines, site.variable))
  }
    and every site in program.reads {
      site.address == program.code.size
        or (program.code.get(site.address) is some(instruction)
          and instruction.reads(site.variable))
    }
}

// No site is still waiting for its instruction.
pub spec fn is_settled(program: Program) -> Bool {
  every site in program.assignments { site.address < program.code.size }
    and every site in program.reads { site.address < program.code.size }
}

// Each variable lists all of its own assignments, in order, and no other variable's assignments or
// reads.
pub spec fn has_own_lists(program: Program) -> Bool {
  every id, site in program.assignments {
    program.variables.get(site.variable) is some(variable)
      and any listed in variable.assignments { listed == id }
  }
    and every id, variable in program.variables {
      every listed in variable.assignments {
        program.assignments.get(listed) is some(site) and site.variable == id
      }
        and every j in 0..variable.assignments.size {
          every i in 0..j { variable.assignments[i] < variable.assignments[j] }
        }
        and every listed in variable.reads {
          program.reads.get(listed) is some(site) and site.variable == id
        }
    }
}

// The routine's first line assigns its first `count` locals.
pub spec fn has_own_parameters(program: Program, routine: Routine, count: Int) -> Bool {
  every i in 0..count {
    names(program.assignments, routine.first_assignment + i, routine.start, routine.first_local + i)
  }
}

pub spec fn is_own(program: Program, address: Int, instruction: Instruction) -> Bool {
  match instruction {
    :move(target, source) =>
      is_own_target(program, address, target) and is_own_read(program, address, source)
    :compute(target, left, _, right) => is_own_target(program, address, target)
      and is_own_read(program, address, left)
      and is_own_read(program, address, right)
    :branch(left, _, right, _) =>
      is_own_read(program, address, left) and is_own_read(program, address, right)
    :call(_, arguments) => every argument in arguments { is_own_read(program, address, argument) }
    :receive(target) => is_own_target(program, address, target)
    :enter(id) => program.routines.get(id) is some(routine) and routine.start == address
    :leave(operand) => is_own_read(program, address, operand)
    :jump(_) | :test => true
  }
}

pub spec fn is_own_target(program: Program, address: Int, target: Target) -> Bool {
  names(program.assignments, target.assignment, address, target.variable)
}

pub spec fn is_own_read(program: Program, address: Int, operand: Operand) -> Bool {
  if operand is :variable(variable, read) { names(program.reads, read, address, variable) }
}

// The site that has this number is at this address, and is of this variable.
pub spec fn names(sites: [Site], number: Int, address: Int, variable: Int) -> Bool {
  0 <= number < sites.size
    and sites[number].address == address
    and sites[number].variable == variable
}

pub proof fn assignment_is_listed(program: Program, address: Int, variable: Int) {
  require is_right(program)
  claim if program.code.get(address) is some(instruction)
      and instruction.assigns(program.routines, variable) {
    program.variables.get(variable) is some(assigned)
      and any id in assigned.assignments { names(program.assignments, id, address, variable) }
  }

  if program.code.get(address) is some(:enter(id))
      and program.routines.get(id) is some(routine)
      and 0 <= variable - routine.first_local < routine.parameter_count {
    prove names(
      program.assignments,
      routine.first_assignment + (variable - routine.first_local),
      address,
      variable,
    )
  }
}
