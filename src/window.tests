import ./choice { Choice }

type Cost = Int where 0 <= it <= 4
type SmallCapacity = Int where 1 <= it <= 4

fn choices(points: [(Cost, Cost)], maybes: [Int]) -> List<Choice> {
  List.filled_by(points.size, i => Choice {
    origin: (i, 0),
    costs: [points[i].0, points[i].1],
    is_maybe: maybes.has(i),
    cells: ([], []),
  })
}

// Returns the positions of the rows that are settled, once a pass leaves nothing.
fn settle_all(points: [(Cost, Cost)], capacity: Capacity, maybes: [Int] = []) -> List<Int> {
  var pending = choices(points, maybes), settled = List<Int>()
  while not pending.is_empty() {
    var window = Window.new(capacity), spilled = List<Choice>()
    for row in pending {
      if window.offer(row) is some(back) { spilled.push(back) }
    }

    settled.append(window.early.map(row => row.origin.0))
    pending = window.late + spilled
  }

  settled.sorted()
}

test "a row that enters after a spill isn't settled, since a spilled row may beat it" {
  expect settle_all([(0, 4), (4, 2), (2, 0), (3, 1)], 2) == [0, 2]
  expect settle_all([(4, 2), (0, 4), (3, 0), (3, 1)], 2) == [1, 2]
}

test "repeated passes settle exactly the unbeaten rows" (
  points: List<(Cost, Cost)>,
  capacity: SmallCapacity,
) {
  expected = List.filled_by(points.size, i => i).filter(i => {
    (x, y) = points[i]
    not points.any(other => other.0 <= x and other.1 <= y and other != (x, y))
  })

  expect settle_all(points, capacity) == expected
}

test "a maybe is kept in a tie, can be beaten by any row, and only knocks out maybes" {
  expect settle_all([(1, 1), (1, 1)], each(1, 2), maybes: [each(0, 1)]) == [0, 1]
  expect settle_all([(2, 2), (1, 1), (2, 2)], each(1, 2), maybes: [0, 2]) == [1]
  expect settle_all([(2, 2), (1, 1), (2, 2)], each(1, 2), maybes: [1]) == [0, 1, 2]
  expect settle_all([(2, 2), (1, 1), (2, 2)], each(1, 2), maybes: [0, 1, 2]) == [1]
}
