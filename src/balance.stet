// Decides whether two groups of children are balanced. The verdict uses exact arithmetic, and
// floats are only for display.
import big { Integer }
import ./measure { Measure }
import ./number { Number }
import ./ranks
import ./roster { Child }

pub type Hundredths = Decimal(2)

// How far apart two averages may be, in standard deviations. Beyond 0.25, no common standard calls
// the groups comparable.
pub type GapLimit = Hundredths where 0 <= it <= 0.25, "must be from 0 to 0.25"

// Two groups that aren't balanced get the first test that they fail, in this order.
pub type Verdict =
  | balanced
  | no_values
  | averages_differ
  | spreads_differ
  | rank_averages_differ
  | rank_spreads_differ

// The rule, as README.md gives it. To keep to whole numbers, each average is multiplied by both
// groups' sizes, and each variance by the square of that.
spec fn total(group: [Number]) -> Int { group.sum(value => value.units) }

spec fn total_of_squares(group: [Number]) -> Int { group.sum(value => value.units * value.units) }

spec fn scaled_average(group: [Number], other: [Number]) -> Int { total(group) * other.size }

spec fn scaled_variance(group: [Number], other: [Number]) -> Int {
  (total_of_squares(group) * group.size - total(group) * total(group)) * other.size * other.size
}

spec fn averages_are_close(a: [Number], b: [Number], limit: GapLimit) -> Bool {
  gap = scaled_average(a, b) - scaled_average(b, a)
  variances = scaled_variance(a, b) + scaled_variance(b, a)

  // gap² ≤ (limit.units / 100)² × variances / 2
  gap * gap * 20_000 <= variances * (limit.units * limit.units)
}

spec fn spreads_are_close(a: [Number], b: [Number]) -> Bool {
  scaled_variance(a, b) <= 2 * scaled_variance(b, a)
    and scaled_variance(b, a) <= 2 * scaled_variance(a, b)
}

spec fn are_alike(a: [Number], b: [Number], limit: GapLimit, compares_spreads: Bool) -> Bool {
  a.size > 0
    and b.size > 0
    and averages_are_close(a, b, limit)
    and (not compares_spreads or spreads_are_close(a, b))
}

spec fn numbers_are_alike(a: [Number], b: [Number], limit: GapLimit) -> Bool {
  are_alike(a, b, limit, true)
    and are_alike(ranks.within(a, a + b), ranks.within(b, a + b), limit, true)
}

// One group's values of one measure, in millionths.
pub type Sums { values: ProofOnly<List<Number>>, count: Size, total: i128, squares: i128 }
  claim @count == @values.size
  claim @total == total(@values) and @squares == total_of_squares(@values)

pub fn Sums.new(values: [Number]) -> Sums {
  claim result.values == values

  Sums {
    values: proof_only(values),
    count: values.size,
    total: values.sum(value => i128(value.units)),
    squares: values.sum(value => i128(value.units) * value.units),
  }
}

// Two groups' averages and variances, scaled as in the rule above.
pub data Scaled { gap: Integer, first_variance: Integer, second_variance: Integer }

pub fn Scaled.new(first: Sums, second: Sums) -> Scaled {
  Scaled {
    gap: first.average_beside(second).sub(second.average_beside(first)),
    first_variance: first.variance_beside(second),
    second_variance: second.variance_beside(first),
  }
}

fn Sums.average_beside(self, other: Sums) -> Integer {
  Integer.from_i128(@total).mul_int(other.count)
}

fn Sums.variance_beside(self, other: Sums) -> Integer {
  sum = Integer.from_i128(@total)
  own = Integer.from_i128(@squares).mul_int(@count).sub(sum.mul(sum))
  own.mul_int(other.count).mul_int(other.count)
}

fn Scaled.averages_differ(self, limit: GapLimit) -> Bool {
  allowed = @first_variance.add(@second_variance).mul_int(limit.units * limit.units)
  @gap.mul(@gap).mul_int(20_000).compare(allowed) > 0
}

fn Scaled.spreads_differ(self) -> Bool {
  @first_variance.compare(@second_variance.mul_int(2)) > 0
    or @second_variance.compare(@first_variance.mul_int(2)) > 0
}

// What the report shows of two groups on one measure.
pub data Figures {
  first_average: F64?,  // An average is none if the whole group's cells are blank.
  second_average: F64?,
  gap: F64?,  // In standard deviations. It's infinite if the groups differ and neither varies.
}

spec fn is_average_of(average: F64?, group: [Number]) -> Bool {
  value = average else return group.size == 0
  group.size > 0
    and i128.of(total(group)) is some(sum)
    and Size.of(group.size) is some(count)
    and identical(value, F64(sum) / F64(count) / 1e6)
}

// Each average is of just that group's cells, and there's a gap only if both groups have some.
pub spec fn are_figures_of(figures: Figures, a: [Number], b: [Number]) -> Bool {
  is_average_of(figures.first_average, a)
    and is_average_of(figures.second_average, b)
    and (figures.gap is none) == (a.size == 0 or b.size == 0)
}

pub fn figures_of(a: [Number], b: [Number]) -> Figures {
  claim are_figures_of(result, a, b)

  (first, second) = (Sums(a), Sums(b))
  figures_from(first, second, Scaled(first, second))
}

pub fn figures_on(measure: Measure, first: Group, second: Group) -> Figures {
  claim are_figures_of(
    result,
    cells_of(measure, first.children, first.members),
    cells_of(measure, second.children, second.members),
  )

  (a, b) = (first.sums_on(measure), second.sums_on(measure))
  figures_from(a, b, Scaled(a, b))
}

fn figures_from(first: Sums, second: Sums, scaled: Scaled) -> Figures {
  Figures {
    first_average: first.average(),
    second_average: second.average(),
    gap: if first.count == 0 or second.count == 0 { none } else { scaled.standardized_gap() },
  }
}

// How participants, who come first, compare with nonparticipants on one measure.
pub data Comparison { figures: Figures, verdict: Verdict }

fn compare(a: [Number], b: [Number], limit: GapLimit, compares_spreads: Bool) -> Comparison {
  claim (result.verdict is :balanced) == are_alike(a, b, limit, compares_spreads)

  compare_sums(Sums(a), Sums(b), limit, compares_spreads)
}

fn compare_sums(first: Sums, second: Sums, limit: GapLimit, compares_spreads: Bool) -> Comparison {
  spec a = first.values
  spec b = second.values
  claim (result.verdict is :balanced) == are_alike(a, b, limit, compares_spreads)

  scaled = Scaled(first, second)
  prove scaled.gap.value() == scaled_average(a, b) - scaled_average(b, a)
  prove scaled.first_variance.value() == scaled_variance(a, b)
  prove scaled.second_variance.value() == scaled_variance(b, a)

  verdict: Verdict = if first.count == 0 or second.count == 0 {
    :no_values
  } else if scaled.averages_differ(limit) {
    :averages_differ
  } else if compares_spreads and scaled.spreads_differ() {
    :spreads_differ
  } else {
    :balanced
  }

  Comparison { figures: figures_from(first, second, scaled), verdict }
}

fn Sums.average(self) -> F64? {
  if @count == 0 { none } else { F64(@total) / F64(@count) / number.units_in_one }
}

fn Scaled.standardized_gap(self) -> F64 {
  if @gap.is_zero() { return 0.0 }
  to_float(@gap) / (to_float(@first_variance.add(@second_variance)) / 2.0).sqrt()
}

fn to_float(n: Integer) -> F64 { n.to_float() else panic("a scaled sum is far below 1e308") }

// What the rule compares, straight from the children's cells. It mustn't call `Measure.value` or
// `values_of`, or a slip there would change the rule too.
pub spec fn cells_of(measure: Measure, children: [Child], members: [Size]) -> [Number] {
  match measure {
    :number(column) => members.filter_map(at => number_at(children, at, column))
    :blank(column) => members.map(at => one_if(number_at(children, at, column) is none))
    :category(column, value) => members.map(at => one_if(is_in(children, at, column, value)))
  }
}

spec fn number_at(children: [Child], at: Size, column: Size) -> Number? {
  if at < children.size and column < children[at].numbers.size {
    children[at].numbers[column]
  } else {
    none
  }
}

pub spec fn is_in(children: [Child], at: Size, column: Size, value: Text) -> Bool {
  at < children.size
    and column < children[at].categories.size
    and children[at].categories[column] == value
}

spec fn one_if(condition: Bool) -> Number {
  if condition { 1 } else { 0 }
}

pub fn values_of(measure: Measure, children: [Child], members: [Size]) -> List<Number> {
  claim result == cells_of(measure, children, members)

  members.filter_map(member => measure.value(children[member]))
}

// Some of the children, by their positions. Their categories are counted once and for all, since a
// column can have dozens.
pub type Group {
  pub readonly children: [Child],
  pub readonly members: List<Size>,
  tally: Map<(Size, Text), Int>,
}
  claim is_tally_of(@tally, @children, @members)

spec fn is_tally_of(tally: Map<(Size, Text), Int>, children: [Child], members: [Size]) -> Bool {
  every column: Size {
    every value: Text {
      (tally.get((column, value)) else 0) == members.count(at => is_in(children, at, column, value))
    }
  }
}

pub fn Group.new(children: [Child], take members: List<Size>) -> Group {
  claim result.children == children and result.members == old members

  var tally = Map<(Size, Text), Int>()
  for done, member in members {
    invariant is_tally_of(tally, children, members[..done])

    for next, category in children[member].categories {
      invariant every column: Size {
        every value: Text {
          (tally.get((column, value)) else 0)
            == members[..done].count(at => is_in(children, at, column, value))
              + Int(column < next and is_in(children, member, column, value))
        }
      }

      tally.get_or_insert((next, category), 0) += 1
    }
  }

  Group { children, members, tally }
}

fn Group.sums_in(self, column: Size, value: Text) -> Sums {
  claim result.values == cells_of(:category(column, value), @children, @members)

  spec cells = cells_of(:category(column, value), @children, @members)
  proof squares_of_share(cells)
  total = 1_000_000 * i128(@tally.get((column, value)) else 0)
  Sums { values: proof_only(cells), count: @members.size, total, squares: 1_000_000 * total }
}

pub spec fn is_balanced_on(
  measure: Measure,
  children: [Child],
  participants: [Size],
  nonparticipants: [Size],
  limit: GapLimit,
) -> Bool {
  a = cells_of(measure, children, participants)
  b = cells_of(measure, children, nonparticipants)
  if measure is :number(_) { numbers_are_alike(a, b, limit) } else { are_alike(a, b, limit, false) }
}

// The spread and the ranks of a yes-or-no measure follow from its average, so only numbers' are
// compared.
pub fn compare_on(measure: Measure, first: Group, second: Group, limit: GapLimit) -> Comparison {
  proved require first.children == second.children
  claim (result.verdict is :balanced)
    == is_balanced_on(measure, first.children, first.members, second.members, limit)

  if measure is :category(column, value) {
    return compare_sums(first.sums_in(column, value), second.sums_in(column, value), limit, false)
  }

  a = values_of(measure, first.children, first.members)
  b = values_of(measure, second.children, second.members)
  if measure is :number(_) { compare_numbers(a, b, limit) } else { compare(a, b, limit, false) }
}

// A few stray values in both groups, such as 999 for a missing score, would make any gap look small
// in standard deviations. They can't do that to the ranks.
fn compare_numbers(a: [Number], b: [Number], limit: GapLimit) -> Comparison {
  claim (result.verdict is :balanced) == numbers_are_alike(a, b, limit)

  comparison = compare(a, b, limit, compares_spreads: true)
  if comparison.verdict is not :balanced { return comparison }
  (first, second) = ranks.of_groups(a, b)
  verdict = match compare(first, second, limit, compares_spreads: true).verdict {
    :averages_differ => Verdict.rank_averages_differ
    :spreads_differ => Verdict.rank_spreads_differ
    other => other
  }

  Comparison { ..comparison, verdict }
}

// Balance doesn't depend on the order of either group.
pub proof fn order_is_ignored(
  measure: Measure,
  children: [Child],
  a: [Size],
  b: [Size],
  new_a: [Size],
  new_b: [Size],
  limit: GapLimit,
) {
  require is_permutation(a, new_a), is_permutation(b, new_b)

  claim is_balanced_on(measure, children, a, b, limit)
    == is_balanced_on(measure, children, new_a, new_b, limit)

  cells_are_reordered(measure, children, a, new_a)
  cells_are_reordered(measure, children, b, new_b)  // The argument is the same for both groups.
  spec first = cells_of(measure, children, a)
  spec second = cells_of(measure, children, b)
  spec new_first = cells_of(measure, children, new_a)
  spec new_second = cells_of(measure, children, new_b)
  likeness_ignores_order(first, second, new_first, new_second, limit)

  spec pool = first + second
  spec new_pool = new_first + new_second
  ranks.are_reordered(first, pool, new_first, new_pool)
  ranks.are_reordered(second, pool, new_second, new_pool)  // And so it is for their ranks.
  likeness_ignores_order(
    ranks.within(first, pool),
    ranks.within(second, pool),
    ranks.within(new_first, new_pool),
    ranks.within(new_second, new_pool),
    limit,
  )
}

proof fn cells_are_reordered(measure: Measure, children: [Child], members: [Size], other: [Size]) {
  require is_permutation(members, other)

  claim is_permutation(cells_of(measure, children, members), cells_of(measure, children, other))

  if measure is :number(column) {
    prove every value: Number {
      cells_of(measure, children, members).count_of(value)
        == cells_of(measure, children, other).count_of(value)
    } by {
      count_of_number(children, members, column, value)
      count_of_number(children, other, column, value)
    }
  }
}

proof fn count_of_number(children: [Child], members: [Size], column: Size, value: Number) {
  claim cells_of(:number(column), children, members).count_of(value)
    == members.count(at => number_at(children, at, column) == value)

  if members.size > 0 {
    count_of_number(children, members[..members.size - 1], column, value)
  }
}

proof fn likeness_ignores_order(
  a: [Number],
  b: [Number],
  new_a: [Number],
  new_b: [Number],
  limit: GapLimit,
) {
  require is_permutation(a, new_a), is_permutation(b, new_b)

  claim are_alike(a, b, limit, false) == are_alike(new_a, new_b, limit, false)
  claim are_alike(a, b, limit, true) == are_alike(new_a, new_b, limit, true)

  // The rule sees a group only through its size and these sums.
  prove total(a) == total(new_a) and total(b) == total(new_b)

  // The spreads need the squares too.
  prove total_of_squares(a) == total_of_squares(new_a)
    and total_of_squares(b) == total_of_squares(new_b)
}

// How far apart two groups' averages are in standard deviations, as an exact ratio. Floats would
// tell equal gaps apart, such as those of one score in two units.
pub type Gap { squared: Integer, variances: Integer }

pub fn gap_on(measure: Measure, first: Group, second: Group) -> Gap {
  scaled = Scaled(first.sums_on(measure), second.sums_on(measure))
  Gap {
    squared: scaled.gap.mul(scaled.gap),
    variances: scaled.first_variance.add(scaled.second_variance),
  }
}

// A gap between groups that don't vary is wider than any but another such.
pub fn Gap.is_wider_than(self, other: Gap) -> Bool {
  @squared.mul(other.variances).compare(other.squared.mul(@variances)) > 0
}

pub spec fn averages_are_equal(a: [Number], b: [Number]) -> Bool {
  scaled_average(a, b) == scaled_average(b, a)
}

pub fn have_one_average(measure: Measure, first: Group, second: Group) -> Bool {
  claim result == averages_are_equal(
    cells_of(measure, first.children, first.members),
    cells_of(measure, second.children, second.members),
  )

  Scaled(first.sums_on(measure), second.sums_on(measure)).gap.is_zero()
}

fn Group.sums_on(self, measure: Measure) -> Sums {
  if measure is :category(column, value) { return @sums_in(column, value) }
  Sums(values_of(measure, @children, @members))
}

spec fn is_yes_or_no(group: [Number]) -> Bool {
  every value in group { value.units == 0 or value.units == 1_000_000 }
}

// The harm that balance is meant to rule out. In two balanced groups of one size, the shares who
// are in a category differ by at most half the limit: 5 points at 0.1.
pub proof fn balanced_shares_are_close(a: [Number], b: [Number], limit: GapLimit) {
  require a.size == b.size, is_yes_or_no(a), is_yes_or_no(b)
  require are_alike(a, b, limit, false)

  claim 200 * (total(a) - total(b)).abs() <= 1_000_000 * a.size * limit.units

  variance_of_share_is_small(a, b)
  variance_of_share_is_small(b, a)  // The limit is on both variances together.
  spec size = a.size
  spec difference = total(a) - total(b)
  prove scaled_average(a, b) - scaled_average(b, a) == difference * size
  gap_is_small(difference, size, scaled_variance(a, b) + scaled_variance(b, a), limit.units)
}

// The same, as a count of the children who have one value in a category column.
pub proof fn balanced_counts_are_close(
  children: [Child],
  a: [Size],
  b: [Size],
  column: Size,
  value: Text,
  limit: GapLimit,
) {
  require a.size == b.size, is_balanced_on(:category(column, value), children, a, b, limit)

  spec in_a = a.count(at => is_in(children, at, column, value))
  spec in_b = b.count(at => is_in(children, at, column, value))
  claim 200 * (in_a - in_b).abs() <= a.size * limit.units

  spec first = cells_of(:category(column, value), children, a)
  spec second = cells_of(:category(column, value), children, b)
  prove total(first) == 1_000_000 * in_a
  prove total(second) == 1_000_000 * in_b
  balanced_shares_are_close(first, second, limit)
}

// A share's variance is at most a quarter.
proof fn variance_of_share_is_small(group: [Number], other: [Number]) {
  require group.size == other.size, is_yes_or_no(group)

  claim 4 * scaled_variance(group, other)
    <= 1_000_000_000_000 * group.size * group.size * group.size * group.size

  squares_of_share(group)
  spec n = group.size
  spec t = total(group)
  prove (1_000_000 * n - 2 * t) * (1_000_000 * n - 2 * t) >= 0
}

proof fn squares_of_share(group: [Number]) {
  require is_yes_or_no(group)

  claim total_of_squares(group) == 1_000_000 * total(group)

  if group.size > 0 { squares_of_share(group[..group.size - 1]) }
}

proof fn gap_is_small(difference: Int, n: Int, variances: Int, limit: Int) {
  require n > 0, limit >= 0, 2 * variances <= 1_000_000_000_000 * n * n * n * n
  require (difference * n) * (difference * n) * 20_000 <= variances * (limit * limit)

  claim 200 * difference.abs() <= 1_000_000 * n * limit
  prove 2 * variances * (limit * limit) <= 1_000_000_000_000 * n * n * n * n * (limit * limit)
  prove difference * difference * 40_000 <= 1_000_000_000_000 * n * n * limit * limit
}
