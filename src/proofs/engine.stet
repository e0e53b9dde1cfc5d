// Why the passes together give the answer.
part of engine

// What one pass did, as the claims of `run_pass` describe it.
pub spec data PassRecord { given: List<Choice>, settled: List<Choice>, left: List<Choice> }

// The passes may be of any kind, with any window, and in one run or in several. Each has to be
// given what the one before left, in any order. That rests on the files and the sort, which are
// tested.
pub proof fn the_passes_give_the_answer(passes: [PassRecord], row: Choice) {
  require passes.size > 0, passes[passes.size - 1].left.size == 0
  require every each in passes { keeps_the_answer(each.given, each.settled, each.left) }
  require every i in 1..passes.size { is_permutation(passes[i].given, passes[i - 1].left) }

  claim passes.sum(each => each.settled.count_of(row)) == count_in_answer(row, passes[0].given)
  decreases passes.size

  if passes.size > 1 {
    the_passes_give_the_answer(passes[1..], row)
    order_is_ignored(row, passes[1].given, passes[0].left)
  }
}

proof fn order_is_ignored(row: Choice, a: [Choice], b: [Choice]) {
  require is_permutation(a, b)

  claim count_in_answer(row, a) == count_in_answer(row, b)
}
