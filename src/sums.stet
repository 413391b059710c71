// Averages and variances in whole numbers, so that nothing that's decided by them turns on
// rounding.
import big { Integer }
import ./number { Number }

// The terms that claims use. To keep to whole numbers, each average is multiplied by both groups'
// sizes, and each variance by the square of that.
pub spec fn total(group: [Number]) -> Int { group.sum(value => value.units) }

pub spec fn total_of_squares(group: [Number]) -> Int {
  group.sum(value => value.units * value.units)
}

pub spec fn scaled_average(group: [Number], other: [Number]) -> Int { total(group) * other.size }

pub spec fn scaled_variance(group: [Number], other: [Number]) -> Int {
  (total_of_squares(group) * group.size - total(group) * total(group)) * other.size * other.size
}

pub spec fn is_yes_or_no(group: [Number]) -> Bool {
  every value in group { value.units == 0 or value.units == 1_000_000 }
}

// One group's values of one measure, in millionths.
pub type Sums {
  pub readonly values: ProofOnly<List<Number>>,
  pub readonly count: Size,
  pub readonly total: i128,
  squares: i128,
}
  claim @count == @values.size
  claim @total == total(@values) and @squares == total_of_squares(@values)

pub fn Sums.new(values: [Number]) -> Sums {
  claim result.values == values

  Sums {
    values: proof_only(values),
    count: values.size,
    total: values.sum(value => i128(value.units)),
    squares: values.sum(value => i128(value.units) * value.units),
  }
}

// The sums of values that are each 0 or 1, from just how many there are and how many are 1.
pub fn Sums.of_share(take values: ProofOnly<List<Number>>, count: Size, ones: Int) -> Sums {
  proved require is_yes_or_no(values), values.size == count, total(values) == 1_000_000 * ones
  claim result.values == old values

  proof squares_of_share(values)  // Each value is its own square.
  sum = 1_000_000 * i128(ones)
  Sums { values, count, total: sum, squares: 1_000_000 * sum }
}

pub proof fn squares_of_share(group: [Number]) {
  require is_yes_or_no(group)

  claim total_of_squares(group) == 1_000_000 * total(group)

  if group.size > 0 { squares_of_share(group[..group.size - 1]) }
}

// The gap between two groups' averages, and their variances, scaled as in the terms above.
pub data Scaled { gap: Integer, first_variance: Integer, second_variance: Integer }

pub fn Scaled.new(first: Sums, second: Sums) -> Scaled {
  Scaled {
    gap: first.average_beside(second).sub(second.average_beside(first)),
    first_variance: first.variance_beside(second),
    second_variance: second.variance_beside(first),
  }
}

fn Sums.average_beside(self, other: Sums) -> Integer {
  Integer.from_i128(@total).mul_int(other.count)
}

fn Sums.variance_beside(self, other: Sums) -> Integer {
  sum = Integer.from_i128(@total)
  own = Integer.from_i128(@squares).mul_int(@count).sub(sum.mul(sum))
  own.mul_int(other.count).mul_int(other.count)
}
