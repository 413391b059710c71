// Decides whether two groups of children are balanced. The verdict uses exact arithmetic.
import ./figures { Figures }
import ./group { Group, cells_of }
import ./measure { Measure }
import ./number { Number }
import ./ranks
import ./roster { Child }
import ./sums { Scaled, Sums, scaled_average, scaled_variance }

part balance_order, balance_shares

pub type Hundredths = Decimal(2)

// How far apart two averages may be, in standard deviations. Beyond 0.25, no common standard calls
// the groups comparable.
pub type GapLimit = Hundredths where 0 <= it <= 0.25, "must be from 0 to 0.25"

// Two groups that aren't balanced get the first test that they fail, in this order.
pub type Verdict =
  | balanced
  | no_values
  | averages_differ
  | spreads_differ
  | rank_averages_differ
  | rank_spreads_differ

// The rule, as README.md gives it.
spec fn averages_are_close(a: [Number], b: [Number], limit: GapLimit) -> Bool {
  gap = scaled_average(a, b) - scaled_average(b, a)
  variances = scaled_variance(a, b) + scaled_variance(b, a)

  // gap² ≤ (limit.units / 100)² × variances / 2
  gap * gap * 20_000 <= variances * (limit.units * limit.units)
}

spec fn spreads_are_close(a: [Number], b: [Number]) -> Bool {
  scaled_variance(a, b) <= 2 * scaled_variance(b, a)
    and scaled_variance(b, a) <= 2 * scaled_variance(a, b)
}

spec fn are_alike(a: [Number], b: [Number], limit: GapLimit, compares_spreads: Bool) -> Bool {
  a.size > 0
    and b.size > 0
    and averages_are_close(a, b, limit)
    and (not compares_spreads or spreads_are_close(a, b))
}

spec fn numbers_are_alike(a: [Number], b: [Number], limit: GapLimit) -> Bool {
  are_alike(a, b, limit, true)
    and are_alike(ranks.within(a, a + b), ranks.within(b, a + b), limit, true)
}

pub spec fn is_balanced_on(
  measure: Measure,
  children: [Child],
  participants: [Size],
  nonparticipants: [Size],
  limit: GapLimit,
) -> Bool {
  a = cells_of(measure, children, participants)
  b = cells_of(measure, children, nonparticipants)
  if measure is :number(_) { numbers_are_alike(a, b, limit) } else { are_alike(a, b, limit, false) }
}

// How participants, who come first, compare with nonparticipants on one measure.
pub data Comparison { figures: Figures, verdict: Verdict }

// The spread and the ranks of a yes-or-no measure follow from its average, so only numbers' are
// compared.
pub fn compare_on(measure: Measure, first: Group, second: Group, limit: GapLimit) -> Comparison {
  proved require first.children == second.children
  claim (result.verdict is :balanced)
    == is_balanced_on(measure, first.children, first.members, second.members, limit)

  if measure is :number(_) {
    compare_numbers(first.values_on(measure), second.values_on(measure), limit)
  } else {
    compare_sums(first.sums_on(measure), second.sums_on(measure), limit, compares_spreads: false)
  }
}

// A few stray values in both groups, such as 999 for a missing score, would make any gap look small
// in standard deviations. They can't do that to the ranks.
fn compare_numbers(a: [Number], b: [Number], limit: GapLimit) -> Comparison {
  claim (result.verdict is :balanced) == numbers_are_alike(a, b, limit)

  comparison = compare(a, b, limit, compares_spreads: true)
  if comparison.verdict is not :balanced { return comparison }
  (first, second) = ranks.of_groups(a, b)
  verdict = match compare(first, second, limit, compares_spreads: true).verdict {
    :averages_differ => Verdict.rank_averages_differ
    :spreads_differ => Verdict.rank_spreads_differ
    other => other
  }

  Comparison { ..comparison, verdict }
}

fn compare(a: [Number], b: [Number], limit: GapLimit, compares_spreads: Bool) -> Comparison {
  claim (result.verdict is :balanced) == are_alike(a, b, limit, compares_spreads)

  compare_sums(Sums(a), Sums(b), limit, compares_spreads)
}

fn compare_sums(first: Sums, second: Sums, limit: GapLimit, compares_spreads: Bool) -> Comparison {
  spec a = first.values
  spec b = second.values
  claim (result.verdict is :balanced) == are_alike(a, b, limit, compares_spreads)

  scaled = Scaled(first, second)
  prove scaled.gap.value() == scaled_average(a, b) - scaled_average(b, a)
  prove scaled.first_variance.value() == scaled_variance(a, b)
  prove scaled.second_variance.value() == scaled_variance(b, a)

  verdict: Verdict = if first.count == 0 or second.count == 0 {
    :no_values
  } else if averages_differ(scaled, limit) {
    :averages_differ
  } else if compares_spreads and spreads_differ(scaled) {
    :spreads_differ
  } else {
    :balanced
  }

  Comparison { figures: figures.of_sums(first, second, scaled), verdict }
}

fn averages_differ(scaled: Scaled, limit: GapLimit) -> Bool {
  allowed = scaled.first_variance.add(scaled.second_variance).mul_int(limit.units * limit.units)
  scaled.gap.mul(scaled.gap).mul_int(20_000).compare(allowed) > 0
}

fn spreads_differ(scaled: Scaled) -> Bool {
  scaled.first_variance.compare(scaled.second_variance.mul_int(2)) > 0
    or scaled.second_variance.compare(scaled.first_variance.mul_int(2)) > 0
}
