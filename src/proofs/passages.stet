// The terms and the lemma that the claims in passages.stet use.
part of passages

// Its assigners and ways are right for this variable.
pub spec fn Passages.avoids(self, program: Program, variable: Int) -> Bool {
  @has_sound_ways(program)
    and if variable < program.global_count {
      every address in 0..program.code.size {
        if @is_cause(program, address, variable) { not @is_in_non_assigner(program, address) }
      }
        and every address in 0..program.code.size {
          if semantics.assigns(program, address, variable) { not @has_way(address) }
        }
    } else {
      every routine in 0..@may_assign.size { not @may_assign[routine] }
    }
}

// An *assigner* is a routine for which `may_assign` is true.
spec fn Passages.is_assigner(self, routine: Int) -> Bool { @may_assign.get(routine) == true }

spec fn Passages.is_in_assigner(self, program: Program, address: Int) -> Bool {
  program.origins.get(address) is some(origin) and origin.routine is some(id) and @is_assigner(id)
}

// An instruction that comes before the first routine is in neither kind.
spec fn Passages.is_in_non_assigner(self, program: Program, address: Int) -> Bool {
  program.origins.get(address) is some(origin)
    and origin.routine is some(id)
    and not @is_assigner(id)
}

// This instruction means that its routine may assign the variable.
spec fn Passages.is_cause(self, program: Program, address: Int, variable: Int) -> Bool {
  semantics.assigns(program, address, variable)
    or (program.code.get(address) is some(:call(callee, _)) and @is_assigner(callee))
}

spec fn Passages.has_way(self, address: Int) -> Bool {
  @ways.get(address) is some(:by(_, _) | :here)
}

spec fn height(ways: [Way], address: Int) -> Int {
  if ways.get(address) is some(:by(_, rank)) { rank.height } else { 0 }
}

// In each assigner, a way leads on to a return, and only passes calls that are open.
spec fn Passages.has_sound_ways(self, program: Program) -> Bool {
  every id, routine in program.routines {
    if @is_assigner(id) and @is_open.get(id) == true { @has_way(routine.start) }
  }
    and every address, way in @ways {
      if @is_in_assigner(program, address) {
        match way {
          :unknown | :blocked => true
          :here => program.code.get(address) is some(:leave(_))
          :by(next, rank) => semantics.goes_on(program, address, next)
            and @has_way(next)
            and 0 <= height(@ways, next) <= rank.height
            and if program.code.get(address) is some(:call(callee, _)) and @is_assigner(callee) {
              @is_open.get(callee) == true
                and if program.routines.get(callee) is some(routine) {
                  height(@ways, routine.start) < rank.height
                }
            }
        }
      }
    }
}

spec fn Passages.is_searching(
  self,
  program: Program,
  queue: [Address],
  blocked: [Address],
) -> Bool {
  @has_sound_ways(program)
    and every address in queue { @has_way(address) }
    and every address in blocked { @ways.get(address) is some(:blocked) }
}

spec fn Passages.is_reset(self, program: Program, address: Int) -> Bool {
  @ways.get(address) is some(:unknown)
    or (@ways.get(address) is some(:here) and program.code.get(address) is some(:leave(_)))
}

spec fn callee_height(program: Program, ways: [Way], address: Int) -> Int {
  if program.code.get(address) is some(:call(callee, _))
      and program.routines.get(callee) is some(routine) {
    height(ways, routine.start)
  } else {
    0
  }
}

spec fn Passages.has_all_passed(
  self,
  program: Program,
  path: [Address],
  routines: Set<RoutineId>,
) -> Bool {
  every routine: RoutineId {
    if semantics.passes(program, path, routine) and @is_assigner(routine) { routines.has(routine) }
  }
}

// The detour follows the ways through an assigner.
spec fn Passages.is_detour(self, program: Program, detour: Detour) -> Bool {
  detour.is_allowed(program)
    and @is_assigner(detour.routine)
    and detour.rank.height == height(@ways, detour.steps[0])
    and every step in detour.steps {
      @has_way(step)
        and layout.is_in(program, step, detour.routine)
        and height(@ways, step) <= detour.rank.height
    }
}

// Only an assigner calls an assigner, so no chain of calls from another routine gets to an
// assignment.
proof fn only_assigners_can_assign(
  passages: Passages,
  program: Program,
  variable: Int,
  depth: Int,
) {
  require passages.avoids(program, variable)
  decreases depth
  claim every routine: RoutineId {
    if variable < program.global_count
        and semantics.can_assign_within(program, routine, variable, depth) {
      passages.is_assigner(routine)
    }
  }

  if depth >= 0 {
    only_assigners_can_assign(passages, program, variable, depth - 1)
  }
}
