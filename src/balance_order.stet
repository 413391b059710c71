// Proves that reordering the groups doesn't change their balance, which lets --aim sort the pairs.
part of balance

// Balance doesn't depend on the order of either group.
pub proof fn order_is_ignored(
  measure: Measure,
  children: [Child],
  a: [Size],
  b: [Size],
  new_a: [Size],
  new_b: [Size],
  limit: GapLimit,
) {
  require is_permutation(a, new_a), is_permutation(b, new_b)

  claim is_balanced_on(measure, children, a, b, limit)
    == is_balanced_on(measure, children, new_a, new_b, limit)

  cells_are_reordered(measure, children, a, new_a)
  cells_are_reordered(measure, children, b, new_b)  // The argument is the same for both groups.
  spec first = cells_of(measure, children, a)
  spec second = cells_of(measure, children, b)
  spec new_first = cells_of(measure, children, new_a)
  spec new_second = cells_of(measure, children, new_b)
  likeness_ignores_order(first, second, new_first, new_second, limit)

  spec pool = first + second
  spec new_pool = new_first + new_second
  ranks.are_reordered(first, pool, new_first, new_pool)
  ranks.are_reordered(second, pool, new_second, new_pool)  // And so it is for their ranks.
  likeness_ignores_order(
    ranks.within(first, pool),
    ranks.within(second, pool),
    ranks.within(new_first, new_pool),
    ranks.within(new_second, new_pool),
    limit,
  )
}

proof fn cells_are_reordered(measure: Measure, children: [Child], members: [Size], other: [Size]) {
  require is_permutation(members, other)

  claim is_permutation(cells_of(measure, children, members), cells_of(measure, children, other))

  if measure is :number(column) {
    prove every value: Number {
      cells_of(measure, children, members).count_of(value)
        == cells_of(measure, children, other).count_of(value)
    } by {
      count_of_number(children, members, column, value)
      count_of_number(children, other, column, value)
    }
  }
}

proof fn count_of_number(children: [Child], members: [Size], column: Size, value: Number) {
  claim cells_of(:number(column), children, members).count_of(value)
    == members.count(at => group.number_at(children, at, column) == value)

  if members.size > 0 {
    count_of_number(children, members[..members.size - 1], column, value)
  }
}

proof fn likeness_ignores_order(
  a: [Number],
  b: [Number],
  new_a: [Number],
  new_b: [Number],
  limit: GapLimit,
) {
  require is_permutation(a, new_a), is_permutation(b, new_b)

  claim are_alike(a, b, limit, false) == are_alike(new_a, new_b, limit, false)
  claim are_alike(a, b, limit, true) == are_alike(new_a, new_b, limit, true)

  // The rule sees a group only through its size and these sums.
  prove sums.total(a) == sums.total(new_a) and sums.total(b) == sums.total(new_b)

  // The spreads need the squares too.
  prove sums.total_of_squares(a) == sums.total_of_squares(new_a)
    and sums.total_of_squares(b) == sums.total_of_squares(new_b)
}
