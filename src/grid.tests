// Points on a small grid, for trying a pass on its own. Lower is better both ways.
import ./choice { Choice }

type Cost = Int where 0 <= it <= 4
pub type Point = (Cost, Cost)

// Each choice's origin is its point's position. `maybes` has positions too.
pub fn choices(points: [Point], maybes: [Int]) -> List<Choice> {
  List.filled_by(points.size, i => Choice {
    costs: [points[i].0, points[i].1],
    is_maybe: maybes.has(i),
    origin: (i, 0),
    cells: ([], []),
  })
}

// This is the model, so it calls nothing of the engine's.
pub fn unbeaten_positions(points: [Point]) -> List<Int> {
  List.filled_by(points.size, i => i).filter(i => {
    (x, y) = points[i]
    not points.any(other => other.0 <= x and other.1 <= y and other != (x, y))
  })
}
