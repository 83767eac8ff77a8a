// The terms and the lemma that the claims in passages.stet use.
part of passages

// Its marks and ways are right for this variable.
pub spec fn Passages.avoids(self, program: Program, variable: Int) -> Bool {
  @has_sound_ways(program)
    and if variable < program.global_count {
      every address in 0..program.code.size {
        if @is_cause(program, address, variable) { not @is_unmarked(program, address) }
      }
        and every address in 0..program.code.size {
          if semantics.assigns(program, address, variable) { not @has_way(address) }
        }
    } else {
      every routine in 0..@may_assign.size { not @may_assign[routine] }
    }
}

spec fn Passages.is_marked(self, routine: Int) -> Bool { @may_assign.get(routine) == true }

spec fn Passages.is_searched(self, program: Program, address: Int) -> Bool {
  program.origins.get(address) is some(origin) and origin.routine is some(id) and @is_marked(id)
}

spec fn Passages.is_unmarked(self, program: Program, address: Int) -> Bool {
  program.origins.get(address) is some(origin) and origin.routine is some(id) and not @is_marked(id)
}

// This instruction means that its routine may assign the variable.
spec fn Passages.is_cause(self, program: Program, address: Int, variable: Int) -> Bool {
  semantics.assigns(program, address, variable)
    or (program.code.get(address) is some(:call(callee, _)) and @is_marked(callee))
}

spec fn Passages.has_way(self, address: Int) -> Bool {
  @ways.get(address) is some(:by(_, _) | :here)
}

spec fn height(ways: [Way], address: Int) -> Int {
  if ways.get(address) is some(:by(_, rank)) { rank.height } else { 0 }
}

// In each marked routine, a way leads on to a return, and only passes calls that are open.
spec fn Passages.has_sound_ways(self, program: Program) -> Bool {
  every id, routine in program.routines {
    if @is_marked(id) and @is_open.get(id) == true { @has_way(routine.start) }
  }
    and every address, way in @ways {
      if @is_searched(program, address) {
        match way {
          :unknown | :blocked => true
          :here => program.code.get(address) is some(:leave(_))
          :by(next, rank) => semantics.goes_on(program, address, next)
            and @has_way(next)
            and 0 <= height(@ways, next) <= rank.height
            and if program.code.get(address) is some(:call(callee, _)) and @is_marked(callee) {
              @is_open.get(callee) == true
                and if program.routines.get(callee) is some(routine) {
                  height(@ways, routine.start) < rank.height
                }
            }
        }
      }
    }
}

spec fn Passages.is_searching(
  self,
  program: Program,
  queue: [Address],
  blocked: [Address],
) -> Bool {
  @has_sound_ways(program)
    and every address in queue { @has_way(address) }
    and every address in blocked { @ways.get(address) is some(:blocked) }
}

spec fn Passages.is_reset(self, program: Program, address: Int) -> Bool {
  @ways.get(address) is some(:unknown)
    or (@ways.get(address) is some(:here) and program.code.get(address) is some(:leave(_)))
}

spec fn callee_height(program: Program, ways: [Way], address: Int) -> Int {
  if program.code.get(address) is some(:call(callee, _))
      and program.routines.get(callee) is some(routine) {
    height(ways, routine.start)
  } else {
    0
  }
}

spec fn Passages.has_all_passed(
  self,
  program: Program,
  path: [Address],
  routines: Set<RoutineId>,
) -> Bool {
  every routine: RoutineId {
    if semantics.passes(program, path, routine) and @is_marked(routine) { routines.has(routine) }
  }
}

// The detour follows the ways through a marked routine.
spec fn Passages.is_detour(self, program: Program, detour: Detour) -> Bool {
  detour.is_allowed(program)
    and @is_marked(detour.routine)
    and detour.rank.height == height(@ways, detour.steps[0])
    and every step in detour.steps {
      @has_way(step)
        and layout.is_in(program, step, detour.routine)
        and height(@ways, step) <= detour.rank.height
    }
}

// What an unmarked routine calls is unmarked too, so no chain of calls gets to an assignment.
proof fn unmarked_cannot_assign(passages: Passages, program: Program, variable: Int, depth: Int) {
  require passages.avoids(program, variable)
  decreases depth
  claim every routine: RoutineId {
    if variable < program.global_count
        and semantics.can_assign_within(program, routine, variable, depth) {
      passages.is_marked(routine)
    }
  }

  if depth >= 0 {
    unmarked_cannot_assign(passages, program, variable, depth - 1)
  }
}
