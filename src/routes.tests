// The search is proved to meet these rules, so these tests make sure that the rules refuse a wrong
// route.
import ./assembler
import ./helpers { as_lines }

// Semicolons may separate the lines. Addresses count the instructions from 0, with a `:test` after
// the globals.
fn assembled(lines: Str) -> Program { assembler.assemble(as_lines(lines)) }

fn detour(routine: RoutineId, path: [Address]) -> Detour {
  Detour { routine, steps: path, rank: proof_only(Rank { height: 0 }) }
}

fn route(path: [Address], detours: [Detour] = []) -> Route { Route { steps: path, detours } }

test "a route or a detour may not pass an assignment" {
  sample = assembled("entry f(x); y = x; x = 1; x = x + 1; end")
  through = detour(0, [each(1, 3, 4), 5])
  claim route([1, 2, 3]).avoids(sample, 0)
  claim not route([1, 2, 3, 4]).avoids(sample, 0)
  claim not route([3]).avoids(sample, 0)
  claim not route([1, 2], [through]).avoids(sample, 0)
}

const nested = """
  global g = 0
  entry f()
    outer()
    quiet()
    return g
  end
  routine outer()
    inner()
  end
  routine inner()
    if 0 < 1 goto done
    g = 1
  done:
  end
  routine quiet()
  end
  """

test "a call that can assign the variable needs a detour, however deep the assignment is" {
  sample = assembled(nested)
  path: List<Address> = [0, 1, 2, 3, 4, 5]
  (outer, inner) = (detour(1, [7, 8, 9]), detour(2, [10, 11, 13]))
  claim route(path, [outer, inner]).avoids(sample, 0)
  claim not route(path).avoids(sample, 0)
  claim not route(path, [outer]).avoids(sample, 0)
  claim not route(path, [inner]).avoids(sample, 0)
  claim not route(path, [outer, detour(2, [10, 11, 12, 13])]).avoids(sample, 0)
}

test "a detour has to go all the way through its own routine" {
  sample = assembled(nested)
  claim detour(2, [10, 11, 13]).is_allowed(sample)
  claim not detour(2, []).is_allowed(sample)
  claim not detour(2, [10, 11]).is_allowed(sample)
  claim not detour(2, [10, 13]).is_allowed(sample)
  claim not detour(2, [14, 15]).is_allowed(sample)
}

test "a route may not skip a step, or go into or return to the wrong routine" {
  sample = assembled(nested)
  claim route([12, 13, 9, 4, 5]).is_allowed(sample, 0)
  claim route([5, 1, 2, 3, 7, 8, 10]).is_allowed(sample, 0)
  claim not route([0, 5]).is_allowed(sample, 0)
  claim not route([0, 1, 7]).is_allowed(sample, 0)
  claim not route([3, 10]).is_allowed(sample, 0)
  claim not route([12, 13, 4]).is_allowed(sample, 0)
  claim not route([12, 13, 1]).is_allowed(sample, 0)
}

test "a route may not go in by one call and come back from another" {
  sample = assembled("global g = 0; entry f(); h(); g = 1; h(); return g; end; routine h(); end")
  claim route([3, 8, 9]).is_allowed(sample, 0) and route([8, 9, 6]).is_allowed(sample, 0)
  claim not route([3, 8, 9, 6]).is_allowed(sample, 0)
}

test "a local's route may not leave its call" {
  sample = assembled("entry f(x); f(x); return x; end")
  claim route([1, 2, 3]).is_allowed(sample, 0)
  claim not route([1, 2, 1]).is_allowed(sample, 0)
  claim not route([3, 0]).is_allowed(sample, 0)
}
