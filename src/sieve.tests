import ./choice { Choice }
import ./grid { Point, choices, unbeaten_positions }
import ./helpers { TightWindow }
import ./ranking { Sampler }

// Returns the positions of the rows that are settled, and how many passes that took.
fn settle_all(points: [Point], capacity: Capacity, maybes: [Int] = []) -> (List<Int>, Int) {
  rows = choices(points, maybes)
  var sampler = Sampler.new()
  for row in rows { sampler.add(row.costs) }
  ranking = sampler.ranking(2)

  var pending = rows.sorted_by(row => ranking.sort_entry(row)), settled = List<Int>(), passes = 0
  while not pending.is_empty() {
    var sieve = Sieve.new(capacity), spilled = List<Choice>()
    for row in pending {
      match sieve.offer(row) {
        :beaten => {}
        :settled => settled.push(row.origin.0)
        :spill => spilled.push(row)
        :out_of_order => panic("they were just sorted")
      }
    }

    pending = spilled
    passes += 1
  }

  (settled.sorted(), passes)
}

test "presorted passes settle exactly the unbeaten rows, a full window at a time" (
  points: List<Point>,
  capacity: TightWindow,
) {
  expected = unbeaten_positions(points)
  distinct_count = Set.of(expected.map(i => points[i])).size
  expect settle_all(points, capacity) == (expected, distinct_count.ceil_div(capacity))
}

test "a row that comes after one that it beats is reported, even if the window is full" {
  var sieve = Sieve.new(each(2, 3))
  arrivals: List<List<Int>> = [[0, 4], [3, 3], [2, 3]]
  verdicts = arrivals.map(costs => sieve.offer(Choice { costs, origin: (0, 0), cells: ([], []) }))
  expect verdicts == [:settled, :settled, :out_of_order]
}

test "more ties than the window or the sample holds take one pass" {
  tie: Point = (1, 1)
  expect settle_all(List.filled(300, tie), 1) == (List.filled_by(300, i => i), 1)
}

test "ties take one place in the window for the maybes, and one for the rest" {
  tie: Point = (1, 1)
  expect settle_all(List.filled(6, tie), 2, maybes: [0, 2, 4]) == ([0, 1, 2, 3, 4, 5], 1)
}

test "a settled maybe only knocks out maybes" {
  points: List<Point> = [(1, 1), (2, 2), (2, 2), (3, 3)]
  expect settle_all(points, each(1, 2), maybes: [0, 1]).0 == [0, 2]
}
