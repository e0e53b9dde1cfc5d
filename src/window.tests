import ./choice { Choice }
import ./grid { Point, choices, unbeaten_positions }
import ./helpers { TightWindow }

// Returns the positions of the rows that are settled, once a pass leaves nothing.
fn settle_all(points: [Point], capacity: Capacity, maybes: [Int] = []) -> List<Int> {
  var pending = choices(points, maybes), settled = List<Int>()
  while not pending.is_empty() {
    var window = Window.new(capacity), spilled = List<Choice>()
    for row in pending {
      if window.offer(row) is some(back) { spilled.push(back) }
    }

    settled.append(window.early.map(row => row.origin.0))
    pending = window.late + spilled
  }

  settled.sorted()
}

test "a row that enters after a spill isn't settled, since a spilled row may beat it" {
  expect settle_all([(0, 4), (4, 2), (2, 0), (3, 1)], 2) == [0, 2]
  expect settle_all([(4, 2), (0, 4), (3, 0), (3, 1)], 2) == [1, 2]
}

test "repeated passes settle exactly the unbeaten rows" (
  points: List<Point>,
  capacity: TightWindow,
) {
  expect settle_all(points, capacity) == unbeaten_positions(points)
}

test "a maybe is kept in a tie, can be beaten by any row, and only knocks out maybes" {
  expect settle_all([(1, 1), (1, 1)], each(1, 2), maybes: [each(0, 1)]) == [0, 1]
  expect settle_all([(2, 2), (1, 1), (2, 2)], each(1, 2), maybes: [0, 2]) == [1]
  expect settle_all([(2, 2), (1, 1), (2, 2)], each(1, 2), maybes: [1]) == [0, 1, 2]
  expect settle_all([(2, 2), (1, 1), (2, 2)], each(1, 2), maybes: [0, 1, 2]) == [1]
}
