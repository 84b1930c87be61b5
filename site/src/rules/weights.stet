// The unit of weight. A weight is a whole number of millionths, so the weights that are judged are
// exactly the ones that are exported.
import ./sample { Sample }
import ./survey

// The weight that every response starts with, which stays the average.
pub const one = 1_000_000

// One response could at most stand in for all the others.
pub const heaviest = one * survey.max_responses

pub type Weight = Int where 1 <= it <= heaviest

// Hands each response the weight of its group.
pub fn of_responses(sample: Sample, weights: [Weight]) -> List<Weight> {
  require weights.size == sample.groups.size

  // Each response has exactly one weight, which is its group's and is positive.
  claim result.size == sample.profiles.size
  claim every response, weight in result {
    weight > 0 and weight == weights[sample.group_of[response]]
  }

  // Identical combinations of categories get identical weights.
  claim every a in 0..result.size {
    every b in 0..a {
      if sample.profiles[a] == sample.profiles[b] { result[a] == result[b] }
    }
  }

  sample.group_of.map(group => weights[group])
}

// Writes a weight with all six of its decimals, so even the smallest isn't written as zero.
pub fn written(weight: Weight) -> Text {
  claim result.cut('.') is (units, some(millionths))
    and millionths.size == 6
    and units.to_int() == weight / 1_000_000
    and millionths.to_int() == weight % 1_000_000

  "{weight / one}.{(weight % one).zero_pad(6)}"
}

// A weight as a multiple of the average.
pub fn multiple(weight: Int) -> F64 { F64(weight) / F64(one) }
