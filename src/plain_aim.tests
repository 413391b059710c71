// A plain reading of the steps of aimed tightening. It works in whole numbers, so that a tie is a
// tie, and must not call the code that it's used to check.
import ./drawn { Drawn, Pupil }
import ./plain { Couple }

pub type Target = averages | spreads | rank_averages | rank_spreads

// The two groups' values of one measure, pair by pair.
data Sides { a: List<i128>, b: List<i128> }

// Drawn numbers and ranks are in halves.
fn doubled(a: [F64], b: [F64]) -> Sides {
  [first, second] = [a, b].map(group => group.map(value => {
    i128((2.0 * value).to_int() else panic("the value is small"))
  }))[..] else panic("there are two groups")

  Sides { a: first, b: second }
}

// Each value's squared distance from the average, times the square of the group's size.
fn squared_distances(group: [i128]) -> List<i128> {
  total = group.sum()
  group.map(value => (value * group.size - total) * (value * group.size - total))
}

fn Sides.spread(self) -> Sides { Sides { a: squared_distances(@a), b: squared_distances(@b) } }

// The square of the gap in standard deviations, as a numerator and a denominator.
fn Sides.squared_gap(self) -> (i128, i128) {
  difference = @a.sum() - @b.sum()
  spread = @spread()
  (2 * difference * difference * @a.size, spread.a.sum() + spread.b.sum())
}

fn Sides.averages_differ(self, hundredths: Int) -> Bool {
  (over, under) = @squared_gap()
  10_000 * over > under * hundredths * hundredths
}

fn Sides.spreads_differ(self) -> Bool {
  spread = @spread()
  max(spread.a.sum(), spread.b.sum()) > 2 * min(spread.a.sum(), spread.b.sum())
}

// A measure that's out of balance, with its first failed test and the scores on that.
data Fault { gap: (i128, i128), target: Target, scores: Sides }

fn fault_of(couples: [Couple], limit: Int, is_number: Bool, value_of: fn(Pupil) -> F64) -> Fault? {
  a = couples.map(each => value_of(each.participant))
  b = couples.map(each => value_of(each.partner))
  values = doubled(a, b)
  gap = values.squared_gap()
  if values.averages_differ(limit) { return Fault { gap, target: :averages, scores: values } }
  if not is_number { return none }
  if values.spreads_differ() {
    return Fault { gap, target: :spreads, scores: values.spread() }
  }

  ranks = doubled(plain.ranks_of(a, a + b), plain.ranks_of(b, a + b))
  if ranks.averages_differ(limit) { return Fault { gap, target: :rank_averages, scores: ranks } }
  if ranks.spreads_differ() {
    return Fault { gap, target: :rank_spreads, scores: ranks.spread() }
  }

  none
}

// In the report's order. No paired child has a blank number, so those measures never fail.
fn faults_of(sample: Drawn, couples: [Couple]) -> List<Fault> {
  limit = sample.standard.max_gap.units
  var faults = List<Fault?>()
  for column in 0..sample.columns.numbers.size {
    faults.push(fault_of(couples, limit, true, pupil => {
      pupil.numbers[column] else panic("the pupil is paired")
    }))
  }

  for column in 0..sample.columns.categories.size {
    for value in Set.of(sample.pupils.map(pupil => pupil.categories[column])).keys().sorted() {
      faults.push(fault_of(couples, limit, false, pupil => {
        F64(Int(pupil.categories[column] == value))
      }))
    }
  }

  faults.filter_map(fault => fault)
}

pub data Tightened { couples: List<Couple>, round_sizes: List<Int>, targets: List<Target> }

// The couples are closest first, and stay that way.
pub fn tighten(sample: Drawn, first: [Couple]) -> Tightened {
  var couples = copy first, round_sizes: List<Int> = [first.size], targets = List<Target>()
  while couples.size > sample.standard.min_pairs {
    faults = faults_of(sample, couples)
    fault = faults.first_where(each => {
      faults.all(other => each.gap.0 * other.gap.1 >= other.gap.0 * each.gap.1)
    }) else break

    Sides { a, b } = fault.scores
    var leans = List.filled_by(couples.size, at => (a[at] - b[at]) * (a.sum() - b.sum()).sign())
    for _ in 0..min((first.size + 99) / 100, couples.size - sample.standard.min_pairs) {
      greatest = leans.max()
      at = leans.find_last_where(lean => lean == greatest) else panic("some pair is left")
      leans.remove(at)
      couples.remove(at)
    }

    round_sizes.push(couples.size)
    targets.push(fault.target)
  }

  Tightened { couples, round_sizes, targets }
}
