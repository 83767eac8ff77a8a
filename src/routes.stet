// A way for a value to get from its assignment to a read.
import ./program { Address, Program, RoutineId, VariableId }

// A way from a routine's start to a return.
pub data Detour { routine: RoutineId, steps: List<Address> }

// The steps list every instruction from the assignment to the read, but not those of a call that
// returns on the way. If such a call could assign the variable, its routine has a detour. Each
// routine has at most one, since writing out nested calls could take exponential space.
pub data Route { steps: List<Address>, detours: List<Detour> }

// The last step may assign the variable, because an instruction reads first.
pub fn Route.avoids(self, program: Program, variable: VariableId) -> Bool {
  @steps.size >= 2
    and @steps[1..@steps.size - 1].all(step => not program.assigns(step, variable))
    and @detours.all(detour => detour.steps.all(step => not program.assigns(step, variable)))
}
