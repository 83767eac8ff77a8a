test "two calls of one routine share a global, but not a local or its writer" {
  (global, parameter, local) = (u32(0), u32(4), u32(5))
  routine = Routine {
    name: "f",
    is_entry: true,
    start: 2,
    end: 9,
    parameter_count: 1,
    first_local: parameter,
    local_count: 2,
    first_assignment: 10,
  }

  var memory = Memory.new(1)
  memory.enter(routine, [100], resume_at: 1)
  memory.set(Target { variable: local, assignment: 11 }, 101)

  memory.enter(routine, [200], resume_at: 6)
  expect memory.get(parameter) == Cell { value: 200, writer: 10 } and memory.get(local) is none
  for variable in [global, parameter, local] { memory.set(Target { variable, assignment: 12 }, 7) }
  expect memory.leave() == 6

  expect memory.get(global) == Cell { value: 7, writer: 12 }
  expect memory.get(parameter) == Cell { value: 100, writer: 10 }
  expect memory.get(local) == Cell { value: 101, writer: 11 }
}

test "a value that a test sets has no writer, until the program assigns the global again" {
  var memory = Memory.new(2)
  for variable in [u32(0), u32(1)] { memory.set(Target { variable, assignment: variable }, 7) }

  memory.set_from_test(1, 8)
  expect memory.get(0) == Cell { value: 7, writer: 0 }
  expect memory.get(1) == Cell { value: 8, writer: none }

  memory.set(Target { variable: 1, assignment: 5 }, 9)
  expect memory.get(1) == Cell { value: 9, writer: 5 }
}
