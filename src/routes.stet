// A way for a value to get from its assignment to a read.
import ./program { Address, Program, RoutineId }
import ./semantics

// A way from a routine's start to a return.
pub data Detour { routine: RoutineId, steps: List<Address>, rank: ProofOnly<Rank> }

// A detour only passes the detours of lower ranks, which shows that they never go in a circle.
pub spec data Rank { height: Int }

pub spec fn Detour.avoids(self, program: Program, variable: Int) -> Bool {
  every step in @steps { not semantics.assigns(program, step, variable) }
}

pub spec fn Detour.is_allowed(self, program: Program) -> Bool {
  @steps.size > 0
    and program.routines.get(@routine)?.start == @steps[0]
    and every i in 1..@steps.size { semantics.goes_on(program, @steps[i - 1], @steps[i]) }
    and program.code.get(@steps[@steps.size - 1]) is some(:leave(_))
}

// Each call that the path passes has a detour, unless it has no way to assign the variable.
pub spec fn has_detours(
  program: Program,
  path: [Address],
  detours: [Detour],
  variable: Int,
) -> Bool {
  every routine in 0..program.routines.size {
    if semantics.passes(program, path, routine)
        and semantics.can_assign(program, routine, variable) {
      any detour in detours { detour.routine == routine }
    }
  }
}

pub spec fn never_circle(program: Program, detours: [Detour]) -> Bool {
  every outer in detours {
    every inner in detours {
      if semantics.passes(program, outer.steps, inner.routine) {
        inner.rank.height < outer.rank.height
      }
    }
  }
}

// The steps list every instruction from the assignment to the read, but not those of a call that
// returns on the way. If such a call could assign the variable, its routine has a detour. Each
// routine has at most one, since writing out nested calls could take exponential space.
pub data Route { steps: List<Address>, detours: List<Detour> }

// These are rules 3 and 4 of NOTES.md, for the route of one pair. They leave out whether a call
// that has no detour can return.
pub spec fn Route.is_right(self, program: Program, assignment: Int, read: Int) -> Bool {
  program.assignments.get(assignment) is some(from)
    and program.reads.get(read) is some(to)
    and from.variable == to.variable
    and @steps.first() == from.address
    and @steps.last() == to.address
    and @avoids(program, from.variable)
    and @is_allowed(program, from.variable)
    and never_circle(program, @detours)
}

// The last step may assign the variable, because an instruction reads first. A local needs no
// detours, since no call can change its caller's locals.
pub spec fn Route.avoids(self, program: Program, variable: Int) -> Bool {
  @steps.size >= 2
    and every i in 1..@steps.size - 1 { not semantics.assigns(program, @steps[i], variable) }
    and every detour in @detours { detour.avoids(program, variable) }
    and if variable < program.global_count {
      has_detours(program, @steps, @detours, variable)
        and every detour in @detours { has_detours(program, detour.steps, @detours, variable) }
    }
}

// Each step is one that the code can take, and a local's stay in one call. A route never returns
// once it has gone into a routine, so it can't return to the wrong caller.
pub spec fn Route.is_allowed(self, program: Program, variable: Int) -> Bool {
  every i in 1..@steps.size {
    semantics.goes_on(program, @steps[i - 1], @steps[i])
      or (variable < program.global_count
        and semantics.goes_back(program, @steps[i - 1], @steps[i]))
      or (variable < program.global_count
        and semantics.goes_in(program, @steps[i - 1], @steps[i])
        and every later in i..@steps.size - 1 {
          program.code.get(@steps[later]) is not some(:leave(_))
        })
  } and every detour in @detours { detour.is_allowed(program) }
}
