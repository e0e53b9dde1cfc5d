// What it means for one row's costs to be better than another's. They have one number for each
// measure, turned so that lower is always better. Whether that beats a choice also depends on
// maybes, which choice.stet sees to.

pub spec fn is_no_worse(a: [Int], b: [Int]) -> Bool {
  a.size == b.size and every i in 0..a.size { a[i] <= b[i] }
}

// This is the spec's rule: no worse on every measure, and better on at least one.
pub spec fn dominates(a: [Int], b: [Int]) -> Bool {
  is_no_worse(a, b) and any i in 0..a.size { a[i] < b[i] }
}

pub fn has_better_costs(a: [Int], b: [Int]) -> Bool {
  require a.size == b.size
  claim result == dominates(a, b)

  var is_better = false
  for i, cost in a {
    if cost > b[i] { return false }
    if cost < b[i] { is_better = true }
  }

  is_better
}

// It has no early exit, which makes it as quick as one `has_better_costs`.
pub fn either_has_better_costs(a: [Int], b: [Int]) -> Bool {
  require a.size == b.size
  claim result == (dominates(a, b) or dominates(b, a))

  var is_better = false, is_worse = false
  for i, cost in a {
    if cost < b[i] { is_better = true }
    if cost > b[i] { is_worse = true }
  }

  is_better != is_worse
}

// An exact tie is never knocked out by its twin, and two rows never knock each other out.
pub proof fn nothing_is_lost_in_a_tie(a: [Int], b: [Int]) {
  claim if a == b { not dominates(a, b) }
  claim not (dominates(a, b) and dominates(b, a))
}

// This is why a beaten row can be forgotten: whatever it would have beaten, its winner beats too.
pub proof fn winners_inherit(a: [Int], b: [Int], c: [Int]) {
  claim if is_no_worse(a, b) and is_no_worse(b, c) { is_no_worse(a, c) }
  claim if is_no_worse(a, b) and dominates(b, c) { dominates(a, c) }
  claim if dominates(a, b) and is_no_worse(b, c) { dominates(a, c) }
}

test has_better_costs {
  [1, 2], [1, 3] => true
  [1, 3], [1, 2] => false
  [1, 2], [1, 2] => false
  [1, 3], [2, 2] => false
}
