// Finds the pairs that do the most to keep a measure out of balance.
import ./balance { Failure, GapLimit, Group }
import ./measure { Measure }
import ./number { Number }
import ./pairing { Pair }

// Puts last the pairs that lean most on the widest of the `unbalanced` measures. Among equal leans,
// the farthest is last. The groups are the pairs' two sides, in the same order.
pub fn by_lean(
  pairs: [Pair],
  joined: Group,
  others: Group,
  unbalanced: [Measure],
  limit: GapLimit,
) -> List<Pair> {
  claim is_permutation(result, pairs)

  failure = balance.first_failure(widest(unbalanced, joined, others), joined, others, limit)
    else panic("the measure is out of balance")

  // No paired child has a blank number, so there's a lean for each pair.
  leans = leans_on(failure)
  var keyed = List.filled_by(pairs.size, at => (leans[at], pairs[at]))
  prove identical(keyed.map(each => each.1), pairs)
  keyed.sort_with(((lean, pair), (other_lean, other)) => {
    if lean != other_lean { lean < other_lean } else { pair.comes_before(other) }
  })

  keyed.map(each => each.1)
}

// A tie goes to the first.
fn widest(measures: [Measure], joined: Group, others: Group) -> Measure {
  gaps = measures.map(each => balance.gap_on(each, joined, others))
  var best = 0
  for at, gap in gaps {
    if gap.is_wider_than(gaps[best]) { best = at }
  }

  measures[best]
}

// Whole numbers that are in just the same order as the pairs' leans.
fn leans_on(failure: Failure) -> List<i128> {
  higher = scores(failure.higher, failure.test)
  lower = scores(failure.lower, failure.test)
  List.filled_by(higher.size, at => higher[at] - lower[at])
}

// A squared distance is (value - total / size)². That's multiplied by the size to make it whole,
// and is less a term that the whole group shares, which wouldn't fit in an i128.
fn scores(group: [Number], test: balance.Test) -> List<i128> {
  values = group.map(value => i128(value.units))
  if test is :averages { return values }
  total = values.sum()
  values.map(value => value * (value * values.size - 2 * total))
}
