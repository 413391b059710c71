// Finds the pairs that do the most to keep a measure out of balance.
import big { Integer }
import ./balance { Comparison, Verdict }
import ./group { Group }
import ./measure { Measure }
import ./number { Number }
import ./pairing { Pair }
import ./ranks
import ./sums { Scaled, Sums }

// Puts last the pairs that lean most on the widest unbalanced measure. Among equal leans, the
// farthest is last. The groups are the pairs' two sides, in the same order, and there's a
// comparison of them for each measure.
pub fn by_lean(
  pairs: [Pair],
  joined: Group,
  others: Group,
  measures: [Measure],
  comparisons: [Comparison],
) -> List<Pair> {
  require comparisons.any(each => each.verdict is not :balanced)
  claim is_permutation(result, pairs)

  target = widest_unbalanced(measures, comparisons, joined, others)

  // No paired child has a blank number, so there's a lean for each pair.
  leans = leans_on(measures[target], comparisons[target].verdict, joined, others)
  var keyed = List.filled_by(pairs.size, at => (leans[at], pairs[at]))
  prove identical(keyed.map(each => each.1), pairs)
  keyed.sort_with(((lean, pair), (other_lean, other)) => {
    if lean != other_lean { lean < other_lean } else { pair.comes_before(other) }
  })

  keyed.map(each => each.1)
}

// Returns the measure's position. A tie goes to the first.
fn widest_unbalanced(
  measures: [Measure],
  comparisons: [Comparison],
  joined: Group,
  others: Group,
) -> Int {
  var unbalanced = List.filled_by(measures.size, at => at)
  unbalanced.retain(at => comparisons[at].verdict is not :balanced)
  gaps = unbalanced.map(at => gap_on(measures[at], joined, others))
  var best = 0
  for at, gap in gaps {
    if gap.is_wider_than(gaps[best]) { best = at }
  }

  unbalanced[best]
}

// Whole numbers that are in just the same order as the pairs' leans on the test that failed.
fn leans_on(measure: Measure, failed: Verdict, joined: Group, others: Group) -> List<i128> {
  var a = joined.values_on(measure), b = others.values_on(measure)
  if failed is :rank_averages_differ | :rank_spreads_differ { (a, b) = ranks.of_groups(a, b) }

  // The sign says which group is the higher.
  scaled = Scaled(Sums(a), Sums(b))
  (first, second, sign) = if failed is :spreads_differ | :rank_spreads_differ {
    (spread_scores(a), spread_scores(b), scaled.first_variance.compare(scaled.second_variance))
  } else {
    (value_scores(a), value_scores(b), scaled.gap.sign())
  }

  List.filled_by(first.size, at => (first[at] - second[at]) * sign)
}

fn value_scores(group: [Number]) -> List<i128> { group.map(value => i128(value.units)) }

// A squared distance is (value - total / size)². That's multiplied by the size to make it whole,
// and is less a term that the whole group shares, which wouldn't fit in an i128.
fn spread_scores(group: [Number]) -> List<i128> {
  values = value_scores(group)
  total = values.sum()
  values.map(value => value * (value * values.size - 2 * total))
}

// How far apart two groups' averages are in standard deviations, as an exact ratio. Floats would
// tell equal gaps apart, such as those of one score in two units.
type Gap { squared: Integer, variances: Integer }

fn gap_on(measure: Measure, first: Group, second: Group) -> Gap {
  scaled = Scaled(first.sums_on(measure), second.sums_on(measure))
  Gap {
    squared: scaled.gap.mul(scaled.gap),
    variances: scaled.first_variance.add(scaled.second_variance),
  }
}

// A gap between groups that don't vary is wider than any but another such.
fn Gap.is_wider_than(self, other: Gap) -> Bool {
  @squared.mul(other.variances).compare(other.squared.mul(@variances)) > 0
}
