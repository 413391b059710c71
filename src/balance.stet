// Decides whether two groups of children are balanced. The verdict uses exact arithmetic.
import ./figures { Figures }
import ./group { Group, cells_of, is_in, number_at }
import ./measure { Measure }
import ./number { Number }
import ./ranks
import ./roster { Child }
import ./sums {
  Scaled, Sums, is_yes_or_no, scaled_average, scaled_variance, total, total_of_squares,
}

pub type Hundredths = Decimal(2)

// How far apart two averages may be, in standard deviations. Beyond 0.25, no common standard calls
// the groups comparable.
pub type GapLimit = Hundredths where 0 <= it <= 0.25, "must be from 0 to 0.25"

// Two groups that aren't balanced get the first test that they fail, in this order.
pub type Verdict =
  | balanced
  | no_values
  | averages_differ
  | spreads_differ
  | rank_averages_differ
  | rank_spreads_differ

// The rule, as README.md gives it.
spec fn averages_are_close(a: [Number], b: [Number], limit: GapLimit) -> Bool {
  gap = scaled_average(a, b) - scaled_average(b, a)
  variances = scaled_variance(a, b) + scaled_variance(b, a)

  // gap² ≤ (limit.units / 100)² × variances / 2
  gap * gap * 20_000 <= variances * (limit.units * limit.units)
}

spec fn spreads_are_close(a: [Number], b: [Number]) -> Bool {
  scaled_variance(a, b) <= 2 * scaled_variance(b, a)
    and scaled_variance(b, a) <= 2 * scaled_variance(a, b)
}

spec fn are_alike(a: [Number], b: [Number], limit: GapLimit, compares_spreads: Bool) -> Bool {
  a.size > 0
    and b.size > 0
    and averages_are_close(a, b, limit)
    and (not compares_spreads or spreads_are_close(a, b))
}

spec fn numbers_are_alike(a: [Number], b: [Number], limit: GapLimit) -> Bool {
  are_alike(a, b, limit, true)
    and are_alike(ranks.within(a, a + b), ranks.within(b, a + b), limit, true)
}

pub spec fn is_balanced_on(
  measure: Measure,
  children: [Child],
  participants: [Size],
  nonparticipants: [Size],
  limit: GapLimit,
) -> Bool {
  a = cells_of(measure, children, participants)
  b = cells_of(measure, children, nonparticipants)
  if measure is :number(_) { numbers_are_alike(a, b, limit) } else { are_alike(a, b, limit, false) }
}

// How participants, who come first, compare with nonparticipants on one measure.
pub data Comparison { figures: Figures, verdict: Verdict }

// The spread and the ranks of a yes-or-no measure follow from its average, so only numbers' are
// compared.
pub fn compare_on(measure: Measure, first: Group, second: Group, limit: GapLimit) -> Comparison {
  proved require first.children == second.children
  claim (result.verdict is :balanced)
    == is_balanced_on(measure, first.children, first.members, second.members, limit)

  if measure is :number(_) {
    compare_numbers(first.values_on(measure), second.values_on(measure), limit)
  } else {
    compare_sums(first.sums_on(measure), second.sums_on(measure), limit, compares_spreads: false)
  }
}

// A few stray values in both groups, such as 999 for a missing score, would make any gap look small
// in standard deviations. They can't do that to the ranks.
fn compare_numbers(a: [Number], b: [Number], limit: GapLimit) -> Comparison {
  claim (result.verdict is :balanced) == numbers_are_alike(a, b, limit)

  comparison = compare(a, b, limit, compares_spreads: true)
  if comparison.verdict is not :balanced { return comparison }
  (first, second) = ranks.of_groups(a, b)
  verdict = match compare(first, second, limit, compares_spreads: true).verdict {
    :averages_differ => Verdict.rank_averages_differ
    :spreads_differ => Verdict.rank_spreads_differ
    other => other
  }

  Comparison { ..comparison, verdict }
}

fn compare(a: [Number], b: [Number], limit: GapLimit, compares_spreads: Bool) -> Comparison {
  claim (result.verdict is :balanced) == are_alike(a, b, limit, compares_spreads)

  compare_sums(Sums(a), Sums(b), limit, compares_spreads)
}

fn compare_sums(first: Sums, second: Sums, limit: GapLimit, compares_spreads: Bool) -> Comparison {
  spec a = first.values
  spec b = second.values
  claim (result.verdict is :balanced) == are_alike(a, b, limit, compares_spreads)

  scaled = Scaled(first, second)
  prove scaled.gap.value() == scaled_average(a, b) - scaled_average(b, a)
  prove scaled.first_variance.value() == scaled_variance(a, b)
  prove scaled.second_variance.value() == scaled_variance(b, a)

  verdict: Verdict = if first.count == 0 or second.count == 0 {
    :no_values
  } else if averages_differ(scaled, limit) {
    :averages_differ
  } else if compares_spreads and spreads_differ(scaled) {
    :spreads_differ
  } else {
    :balanced
  }

  Comparison { figures: figures.of_sums(first, second, scaled), verdict }
}

fn averages_differ(scaled: Scaled, limit: GapLimit) -> Bool {
  allowed = scaled.first_variance.add(scaled.second_variance).mul_int(limit.units * limit.units)
  scaled.gap.mul(scaled.gap).mul_int(20_000).compare(allowed) > 0
}

fn spreads_differ(scaled: Scaled) -> Bool {
  scaled.first_variance.compare(scaled.second_variance.mul_int(2)) > 0
    or scaled.second_variance.compare(scaled.first_variance.mul_int(2)) > 0
}

// Balance doesn't depend on the order of either group.
pub proof fn order_is_ignored(
  measure: Measure,
  children: [Child],
  a: [Size],
  b: [Size],
  new_a: [Size],
  new_b: [Size],
  limit: GapLimit,
) {
  require is_permutation(a, new_a), is_permutation(b, new_b)

  claim is_balanced_on(measure, children, a, b, limit)
    == is_balanced_on(measure, children, new_a, new_b, limit)

  cells_are_reordered(measure, children, a, new_a)
  cells_are_reordered(measure, children, b, new_b)  // The argument is the same for both groups.
  spec first = cells_of(measure, children, a)
  spec second = cells_of(measure, children, b)
  spec new_first = cells_of(measure, children, new_a)
  spec new_second = cells_of(measure, children, new_b)
  likeness_ignores_order(first, second, new_first, new_second, limit)

  spec pool = first + second
  spec new_pool = new_first + new_second
  ranks.are_reordered(first, pool, new_first, new_pool)
  ranks.are_reordered(second, pool, new_second, new_pool)  // And so it is for their ranks.
  likeness_ignores_order(
    ranks.within(first, pool),
    ranks.within(second, pool),
    ranks.within(new_first, new_pool),
    ranks.within(new_second, new_pool),
    limit,
  )
}

proof fn cells_are_reordered(measure: Measure, children: [Child], members: [Size], other: [Size]) {
  require is_permutation(members, other)

  claim is_permutation(cells_of(measure, children, members), cells_of(measure, children, other))

  if measure is :number(column) {
    prove every value: Number {
      cells_of(measure, children, members).count_of(value)
        == cells_of(measure, children, other).count_of(value)
    } by {
      count_of_number(children, members, column, value)
      count_of_number(children, other, column, value)
    }
  }
}

proof fn count_of_number(children: [Child], members: [Size], column: Size, value: Number) {
  claim cells_of(:number(column), children, members).count_of(value)
    == members.count(at => number_at(children, at, column) == value)

  if members.size > 0 {
    count_of_number(children, members[..members.size - 1], column, value)
  }
}

proof fn likeness_ignores_order(
  a: [Number],
  b: [Number],
  new_a: [Number],
  new_b: [Number],
  limit: GapLimit,
) {
  require is_permutation(a, new_a), is_permutation(b, new_b)

  claim are_alike(a, b, limit, false) == are_alike(new_a, new_b, limit, false)
  claim are_alike(a, b, limit, true) == are_alike(new_a, new_b, limit, true)

  // The rule sees a group only through its size and these sums.
  prove total(a) == total(new_a) and total(b) == total(new_b)

  // The spreads need the squares too.
  prove total_of_squares(a) == total_of_squares(new_a)
    and total_of_squares(b) == total_of_squares(new_b)
}

// The harm that balance is meant to rule out. In two balanced groups of one size, the shares who
// are in a category differ by at most half the limit: 5 points at 0.1.
pub proof fn balanced_shares_are_close(a: [Number], b: [Number], limit: GapLimit) {
  require a.size == b.size, is_yes_or_no(a), is_yes_or_no(b)
  require are_alike(a, b, limit, false)

  claim 200 * (total(a) - total(b)).abs() <= 1_000_000 * a.size * limit.units

  variance_of_share_is_small(a, b)
  variance_of_share_is_small(b, a)  // The limit is on both variances together.
  spec size = a.size
  spec difference = total(a) - total(b)
  prove scaled_average(a, b) - scaled_average(b, a) == difference * size
  gap_is_small(difference, size, scaled_variance(a, b) + scaled_variance(b, a), limit.units)
}

// The same, as a count of the children who have one value in a category column.
pub proof fn balanced_counts_are_close(
  children: [Child],
  a: [Size],
  b: [Size],
  column: Size,
  value: Text,
  limit: GapLimit,
) {
  require a.size == b.size, is_balanced_on(:category(column, value), children, a, b, limit)

  spec in_a = a.count(at => is_in(children, at, column, value))
  spec in_b = b.count(at => is_in(children, at, column, value))
  claim 200 * (in_a - in_b).abs() <= a.size * limit.units

  spec first = cells_of(:category(column, value), children, a)
  spec second = cells_of(:category(column, value), children, b)
  prove total(first) == 1_000_000 * in_a
  prove total(second) == 1_000_000 * in_b
  balanced_shares_are_close(first, second, limit)
}

// A share's variance is at most a quarter.
proof fn variance_of_share_is_small(group: [Number], other: [Number]) {
  require group.size == other.size, is_yes_or_no(group)

  claim 4 * scaled_variance(group, other)
    <= 1_000_000_000_000 * group.size * group.size * group.size * group.size

  sums.squares_of_share(group)
  spec n = group.size
  spec t = total(group)
  prove (1_000_000 * n - 2 * t) * (1_000_000 * n - 2 * t) >= 0
}

proof fn gap_is_small(difference: Int, n: Int, variances: Int, limit: Int) {
  require n > 0, limit >= 0, 2 * variances <= 1_000_000_000_000 * n * n * n * n
  require (difference * n) * (difference * n) * 20_000 <= variances * (limit * limit)

  claim 200 * difference.abs() <= 1_000_000 * n * limit
  prove 2 * variances * (limit * limit) <= 1_000_000_000_000 * n * n * n * n * (limit * limit)
  prove difference * difference * 40_000 <= 1_000_000_000_000 * n * n * limit * limit
}
