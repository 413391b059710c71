// Proves that balanced groups have close shares in every category.
part of balance

// The harm that balance is meant to rule out. In two balanced groups of one size, the shares who
// are in a category differ by at most half the limit: 5 points at 0.1.
pub proof fn balanced_shares_are_close(a: [Number], b: [Number], limit: GapLimit) {
  require a.size == b.size, sums.is_yes_or_no(a), sums.is_yes_or_no(b)
  require are_alike(a, b, limit, false)

  claim 200 * (sums.total(a) - sums.total(b)).abs() <= 1_000_000 * a.size * limit.units

  variance_of_share_is_small(a, b)
  variance_of_share_is_small(b, a)  // The limit is on both variances together.
  spec size = a.size
  spec difference = sums.total(a) - sums.total(b)
  prove scaled_average(a, b) - scaled_average(b, a) == difference * size
  gap_is_small(difference, size, scaled_variance(a, b) + scaled_variance(b, a), limit.units)
}

// The same, as a count of the children who have one value in a category column.
pub proof fn balanced_counts_are_close(
  children: [Child],
  a: [Size],
  b: [Size],
  column: Size,
  value: Text,
  limit: GapLimit,
) {
  require a.size == b.size, is_balanced_on(:category(column, value), children, a, b, limit)

  spec in_a = a.count(at => group.is_in(children, at, column, value))
  spec in_b = b.count(at => group.is_in(children, at, column, value))
  claim 200 * (in_a - in_b).abs() <= a.size * limit.units

  spec first = cells_of(:category(column, value), children, a)
  spec second = cells_of(:category(column, value), children, b)
  prove sums.total(first) == 1_000_000 * in_a
  prove sums.total(second) == 1_000_000 * in_b
  balanced_shares_are_close(first, second, limit)
}

// A share's variance is at most a quarter.
proof fn variance_of_share_is_small(group: [Number], other: [Number]) {
  require group.size == other.size, sums.is_yes_or_no(group)

  claim 4 * scaled_variance(group, other)
    <= 1_000_000_000_000 * group.size * group.size * group.size * group.size

  sums.squares_of_share(group)
  spec n = group.size
  spec t = sums.total(group)
  prove (1_000_000 * n - 2 * t) * (1_000_000 * n - 2 * t) >= 0
}

proof fn gap_is_small(difference: Int, n: Int, variances: Int, limit: Int) {
  require n > 0, limit >= 0, 2 * variances <= 1_000_000_000_000 * n * n * n * n
  require (difference * n) * (difference * n) * 20_000 <= variances * (limit * limit)

  claim 200 * difference.abs() <= 1_000_000 * n * limit
  prove 2 * variances * (limit * limit) <= 1_000_000_000_000 * n * n * n * n * (limit * limit)
  prove difference * difference * 40_000 <= 1_000_000_000_000 * n * n * limit * limit
}
