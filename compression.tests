import ./tests/helpers { ranging }

fn fit_cells(cells: [Int]) -> (List<Int>, Compression?) {
  (rows, compression) = fit([cells.map(n => Steps(n * steps_per_cell))], ranging(10, 16))
  (rows[0].map(separation => Int(separation)), compression)
}

fn report(cells: [Int]) -> Compression { fit_cells(cells).1 else panic("nothing was reported") }

test "a scene that fits is left alone" {
  (shown, compression) = fit_cells([10, 16, 13])
  expect shown == [10, 16, 13] and compression is none
  expect fit_cells([]).1 is none
}

test "a shallow scene is moved just far enough, and keeps its relief" {
  expect fit_cells([1, 2, 4]).0 == [10, 11, 13]
  expect fit_cells([14, 15, 17]).0 == [13, 14, 16]
  expect fit_cells([30, 30]).0 == [16, 16]
  expect report([1, 2, 4]).relief_kept() == 1.0
  expect report([30, 30]).undo(16) == 30.0
}

test "a deep scene is squeezed evenly, so its outliers aren't flattened" {
  deep = [-4, 0, 4, 8, 12, 16, 20]
  expect fit_cells(deep).0 == [10, 11, 12, 13, 14, 15, 16]
  expect report(deep).undo(11) == 0.0
  expect "{report(deep)}"
    == "4 points were too near and 1 too far, so the scene was moved into range and keeps 25.0% of its relief"
}

test "the report counts the points of every row" {
  (_, compression) = fit([[0, 3000, 9000], [], [9000, 9000, 2000]], ranging(10, 16))
  expect compression?.too_near == 2 and compression?.too_far == 3
}

test "a point that rounds to an end of the range isn't counted" {
  expect report([9, 10, 10, 16, 16, 16, 17, 17]).too_near == 1
  expect report([9, 10, 10, 16, 16, 16, 17, 17]).too_far == 2

  // 9.5 cells are 2432 steps, and 16.5 are 4224.
  (_, compression) = fit([[2431, 2432, 2433, 4222, 4223, 4224]], ranging(10, 16))
  expect compression?.too_near == 1 and compression?.too_far == 1
}

test "undoing a compression is off by no more than its rounding" (needed: List<Steps>) {
  (rows, compression) = fit([needed], ranging(10, 16))
  report = compression else return
  for x, steps in needed {
    error = report.undo(rows[0][x]) - F64(steps) / F64(steps_per_cell)
    expect error.abs() * report.relief_kept() <= 0.51
  }
}

type NearbySteps = Int where 0 <= it <= 24 * steps_per_cell

test "the share of relief that's reported is the share that's drawn" (nearby: List<NearbySteps>) {
  (rows, compression) = fit([nearby.map(steps => Steps(steps))], ranging(10, 16))
  report = compression else return
  for x, steps in nearby {
    needed = F64(steps - nearby[0]) / F64(steps_per_cell)
    expect (F64(rows[0][x] - rows[0][0]) - needed * report.relief_kept()).abs() <= 1.01
  }

  if report.relief_kept() < 1.0 { expect rows[0].has(10) and rows[0].has(16) }
}

expect report([30, 30]).relief_kept() == 1.0
