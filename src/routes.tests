import ./assembler

test "the check refuses a route or a detour that passes an assignment" {
  // The addresses are the lines' numbers, counted from 1.
  assembled = assembler.assemble("entry f(x)\ny = x\nx = 1\nx = x + 1\nend")
  expect Route { steps: [1, 2, 3], detours: [] }.avoids(assembled, 0)
  expect not Route { steps: [1, 2, 3, 4], detours: [] }.avoids(assembled, 0)
  expect not Route { steps: [3], detours: [] }.avoids(assembled, 0)
  detour = Detour { routine: 0, steps: [each(1, 3, 4), 5], rank: proof_only(Rank { height: 0 }) }
  expect not Route { steps: [1, 2], detours: [detour] }.avoids(assembled, 0)
}
