// A plain model of the spec, which calls nothing of the engine's, and generated trips to try on it.
// Values come from a small range, so that ties, shared keys and blanks are all common.
import random
import ./helpers { output }

pub type Value = Int where -1 <= it <= 2

pub data Harbor { id: Value?, fee: Value?, distance: Value, channel: Value? }
pub data Mooring { harbor: Value?, depth: Value?, shelter: Value }

pub table Rule   | text: Str {
  no_rule        | "1 = 1"
  affordable     | "fee <= 1"
  not_too_deep   | "depth < 2"
  within_channel | "depth <= channel"
  apart          | "fee != shelter and distance > -1"
}

pub table Measures | text: Str {
  all_four         | "depth max, fee min, shelter max, distance min"
  one_each         | "fee min, depth max"
  harbor_only      | "fee max, distance min"
  mooring_only     | "shelter min, depth max"
}

pub data Trip { harbors: List<Harbor>, moorings: List<Mooring>, rule: Rule, measures: Measures }

// A joined pair of rows, with their numbers from 1.
pub data Berth { numbers: (Int, Int), harbor: Harbor, mooring: Mooring }

pub fn Trip.berths(self) -> List<Berth> {
  var berths = List<Berth>()
  for i, harbor in @harbors {
    for j, mooring in @moorings {
      if harbor.id is not none and harbor.id == mooring.harbor {
        berths.push(Berth { numbers: (i + 1, j + 1), harbor, mooring })
      }
    }
  }

  berths
}

pub fn Trip.suits(self, berth: Berth) -> Bool {
  (harbor, mooring) = (berth.harbor, berth.mooring)
  match @rule {
    :no_rule => true
    :affordable => harbor.fee is some(fee) and fee <= 1
    :not_too_deep => mooring.depth is some(depth) and depth < 2
    :within_channel =>
      mooring.depth is some(depth) and harbor.channel is some(channel) and depth <= channel
    :apart => harbor.fee is some(fee) and fee != mooring.shelter and harbor.distance > -1
  }
}

// Higher is better.
fn Trip.merits(self, berth: Berth) -> List<Int> {
  (harbor, mooring) = (berth.harbor, berth.mooring)
  depth = mooring.depth else -99
  cheapness = -(harbor.fee else 99)
  match @measures {
    :all_four => [depth, cheapness, mooring.shelter, -harbor.distance]
    :one_each => [cheapness, depth]
    :harbor_only => [harbor.fee else -99, -harbor.distance]
    :mooring_only => [-mooring.shelter, depth]
  }
}

pub fn Trip.prefers(self, winner: Berth, loser: Berth) -> Bool {
  (high, low) = (@merits(winner), @merits(loser))
  high != low and List.filled_by(high.size, i => high[i] >= low[i]).all(holds => holds)
}

pub fn Trip.unbeaten(self) -> List<Berth> {
  suitable = @berths().filter(berth => @suits(berth))
  suitable.filter(berth => not suitable.any(other => @prefers(other, berth)))
}

pub fn Trip.expected_csv(self) -> Text {
  "h,m\n" + @unbeaten().map(berth => "{berth.numbers.0},{berth.numbers.1}\n").join("")
}

// This is quoted for a command line.
pub fn Trip.query(self) -> Text {
  "'select h, m from harbors join moorings on id = harbor where {@rule.text} skyline of {@measures.text}'"
}

fn cell(value: Value?) -> Text {
  if value is some(known) { "{known}" } else { "" }
}

pub fn Trip.load(self) {
  var harbors = "h,id,fee,distance,channel\n", moorings = "m,harbor,depth,shelter\n"
  for i, each in @harbors {
    harbors.add("{i + 1},{cell(each.id)},{cell(each.fee)},{each.distance},{cell(each.channel)}\n")
  }

  for i, each in @moorings {
    moorings.add("{i + 1},{cell(each.harbor)},{cell(each.depth)},{each.shelter}\n")
  }

  _ = output("db create harbors h:number id:number fee:number distance:number channel:number")
  _ = output("db create moorings m:number harbor:number depth:number shelter:number")
  _ = output("db load harbors -", harbors)
  _ = output("db load moorings -", moorings)
}

// Generated lists are mostly short, so this makes a trip with enough rows to need several passes.
pub fn crowded_trip(seed: u64, rule: Rule, measures: Measures) -> Trip {
  var rng = random.new(seed)
  harbors = List.filled_by(12, _ => Harbor {
    id: draw_or_blank(edit rng),
    fee: draw_or_blank(edit rng),
    distance: draw(edit rng),
    channel: draw_or_blank(edit rng),
  })

  moorings = List.filled_by(20, _ => Mooring {
    harbor: draw_or_blank(edit rng),
    depth: draw_or_blank(edit rng),
    shelter: draw(edit rng),
  })

  Trip { harbors, moorings, rule, measures }
}

fn draw(edit rng: random.Rng) -> Value { rng.below(4) - 1 }

fn draw_or_blank(edit rng: random.Rng) -> Value? {
  if rng.below(8) == 0 { none } else { draw(edit rng) }
}
