fn verdict_of(a: [Number], b: [Number], limit: GapLimit = 0.1) -> Verdict {
  compare(a, b, limit, compares_spreads: true).verdict
}

test "a gap of exactly the limit is balanced, and a millionth more isn't" {
  // Each group has a standard deviation of 1.
  expect compare([0.1, 2.1], [0, 2], 0.1, true) == Comparison {
    figures: Figures { first_average: 1.1, second_average: 1.0, gap: 0.1 },
    verdict: :balanced,
  }

  expect verdict_of([0.100001, 2.100001], [0, 2]) == :averages_differ
  expect verdict_of([0, 2], [0.100001, 2.100001]) == :averages_differ
}

test "groups with one average and very different spreads aren't balanced" {
  expect verdict_of([-1, 1], [-1, 0, 0, 1]) == :balanced
  expect verdict_of([-1, 1], [-1, 0, 0, 0, 1]) == :spreads_differ
  expect verdict_of([5, 5], [0, 10]) == :spreads_differ
}

test "groups that don't vary are balanced only if they're equal" {
  expect compare([0.1, 0.1, 0.1], [0.1], 0, true).figures.gap == 0.0
  expect verdict_of([0.1, 0.1, 0.1], [0.1], limit: 0) == :balanced
  expect compare([1, 1], [2, 2], 0.25, true).figures.gap == -F64.infinity()
  expect verdict_of([1, 1], [2, 2], limit: 0.25) == :averages_differ
}

test "a group with no values hasn't been shown to be balanced" {
  expect verdict_of([], [1]) == :no_values
  expect verdict_of([], []) == :no_values
}

test "the largest numbers lose no precision" {
  expect verdict_of([999_999_999.999999, 1_000_000_000], [999_999_999.999998, 999_999_999.999999])
    == :averages_differ
  expect verdict_of([-1_000_000_000, 1_000_000_000], [1_000_000_000, -1_000_000_000]) == :balanced
}

test "a group is balanced with itself in any order" (
  first: Number,
  rest: List<Number>,
  limit: GapLimit,
) {
  group = rest + [first]
  expect verdict_of(group, group.reversed(), limit) == :balanced
}

test "balanced shares are never over five points apart at the default limit" {
  for yes in 0..=40 {
    for other_yes in 0..=40 {
      a = List.filled_by(40, at => if at < yes { Number(1) } else { Number(0) })
      b = List.filled_by(40, at => if at < other_yes { Number(1) } else { Number(0) })
      if compare(a, b, 0.1, false).verdict is :balanced { expect (yes - other_yes).abs() <= 2 }
    }
  }
}

fn average_and_variance(group: [u8]) -> (F64, F64) {
  average = group.sum(value => F64(value)) / F64(group.size)
  (average, group.sum(value => (F64(value) - average).powi(2)) / F64(group.size))
}

test "the gap and the verdict follow the textbook formula" (
  a: List<u8>,
  b: List<u8>,
  limit: GapLimit,
) {
  if a.is_empty() or b.is_empty() { return }
  (average, variance) = average_and_variance(a)
  (other_average, other_variance) = average_and_variance(b)
  if variance + other_variance == 0.0 { return }
  gap = (average - other_average) / ((variance + other_variance) / 2.0).sqrt()

  comparison = compare(a.map(value => Number(value)), b.map(value => Number(value)), limit, false)
  expect comparison.figures.gap is some(shown) and shown.is_near(gap, 1e-9)
  if not gap.abs().is_near(F64(limit), 1e-9) {
    expect (comparison.verdict is :balanced) == (gap.abs() < F64(limit))
  }
}
