// The order for presorting. Any order will do in which a row comes before those that it beats, but
// a pass is quickest if all-round good rows come first, since they beat the most. Kronor and meters
// can't be added up, so each cost counts as its place among a sample of that measure's costs.
import random
import ./choice { Choice }
import ./dominance { dominates }

const sample_size = 256

// A uniform sample of the costs that it's shown.
pub type Sampler { rng: random.Rng, seen: Int = 0, sample: List<List<Int>> = [] }

// The sample only affects speed, so a fixed seed will do.
pub fn Sampler.new() -> Sampler { Sampler { rng: random.new(1) } }

pub fn Sampler.add(edit self, costs: [Int]) {
  @seen += 1
  if @sample.size < sample_size { return @sample.push(costs) }
  slot = @rng.below(@seen)
  if slot < sample_size { @sample[slot] = costs }
}

pub fn Sampler.ranking(self, measure_count: Size) -> Ranking {
  Ranking { scales: List.filled_by(measure_count, i => @sample.map(costs => costs[i]).sorted()) }
}

pub type Ranking { scales: List<List<Int>> }
  claim every scale in @scales { scale.is_sorted() }

spec fn places(scales: [List<Int>], costs: [Int]) -> Int {
  range_list(0, min(scales.size, costs.size)).sum(i => scales[i].count(mark => mark < costs[i]))
}

fn Ranking.score(self, costs: [Int]) -> Int {
  require costs.size == @scales.size
  claim result == places(@scales, costs)

  var total = 0
  for i, scale in @scales {
    invariant total == range_list(0, i).sum(j => @scales[j].count(mark => mark < costs[j]))

    total += scale.partition_point(mark => mark < costs[i])
  }

  total
}

// Rows with the same score sort by their costs, which also puts exact ties side by side.
pub fn Ranking.sort_entry(self, take row: Choice) -> (Int, Choice) {
  claim result.0 == places(@scales, (old row).costs) and result.1 == old row

  (@score(row.costs), row)
}

// So a winner's sort entry is less than its loser's.
pub proof fn winners_sort_first(ranking: Ranking, winner: Choice, loser: Choice) {
  require dominates(winner.costs, loser.costs)

  claim places(ranking.scales, winner.costs) <= places(ranking.scales, loser.costs)
  claim winner < loser
}
