// The terms that the claims in search.stet use.
part of search

spec fn Trail.is_marked_for(self, program: Program, variable: Int) -> Bool {
  @is_global == (variable < program.global_count) and every address, mark in @marks {
    (if semantics.assigns(program, address, variable) { mark.assigns_in == @variable_round })
      and if mark.reads_in == @variable_round {
        numbering.names(program.reads, mark.read, address, variable)
      }
  }
}

// A search is under way, and the value that it follows is still in the variable after this step.
spec fn Search.can_go_on(self, at: Int) -> Bool {
  @source is not none
    and @variable is some(variable)
    and @trail.steps.get(at) is some(step)
    and (at == 0 or not semantics.assigns(@program, step.address, variable))
}

// Each step follows an earlier one, which is the first or else doesn't assign the variable.
spec fn Trail.has_sound_steps(self, program: Program, variable: Int) -> Bool {
  every i in 1..@steps.size {
    @steps[i].previous < i
      and (@steps[i].previous == 0
        or not semantics.assigns(program, @steps[@steps[i].previous].address, variable))
      and can_follow(program, @is_global, @steps[@steps[i].previous], @steps[i])
  }
}

spec fn can_follow(program: Program, is_global: Bool, from: Step, to: Step) -> Bool {
  (semantics.goes_on(program, from.address, to.address) and to.is_inside == from.is_inside)
    or (is_global and semantics.goes_in(program, from.address, to.address) and to.is_inside)
    or (is_global and semantics.goes_back(program, from.address, to.address) and not from.is_inside)
}

spec fn never_returns(program: Program, path: [Address]) -> Bool {
  every step in path { program.code.get(step) is not some(:leave(_)) }
}
