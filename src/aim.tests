import ./balance { GapLimit }
import ./roster { Child }

// Sorts pairs by their lean on the widest of some number columns, which each have the participants'
// values and then their matches'. Earlier pairs are closer. Returns positions, first to go first.
fn order_of(columns: [(List<Number>, List<Number>)], limit: GapLimit = 0.1) -> List<Int> {
  count = columns[0].0.size
  children = List.filled_by(2 * count, at => Child {
    id: "",
    school: "Oak",
    joined: at < count,
    numbers: columns.map(((a, b)) => some(if at < count { a[at] } else { b[at - count] })),
    categories: [],
  })

  pairs = List
    .filled_by(count, at => Pair { participant: at, nonparticipant: count + at, distance: F64(at) })
    .reversed()

  joined = Group(children, pairs.map(pair => pair.participant))
  others = Group(children, pairs.map(pair => pair.nonparticipant))
  measures = List.filled_by(columns.size, column => Measure.number(column))
  comparisons = measures.map(measure => balance.compare_on(measure, joined, others, limit))
  by_lean(pairs, joined, others, measures, comparisons)
    .reversed()
    .map(pair => Int(pair.participant))
}

test "on averages, the pairs that favor the higher group most go first" {
  (a, b): (List<Number>, List<Number>) = ([5, 9, 1, 4], [3, 4, 2, 4])
  expect order_of([each((a, b), (b, a))]) == [1, 0, 3, 2]
}

test "among equal leans the farthest goes first, even if floats would tell them apart" {
  expect order_of([([0.4, 0.3, 0.2], [0.3, 0.2, 0.1])]) == [2, 1, 0]
}

test "on spreads, each child is scored from their own group's average" {
  // The averages are 0 and 0.25. From one center, the first two pairs would tie.
  (a, b): (List<Number>, List<Number>) = ([10, -10, 0, 0], [-1, 1, 3, -2])
  expect order_of([each((a, b), (b, a))]) == [1, 0, 3, 2]
  expect order_of([([-10, 10, 0, 0], [1, -1, 3, -2])]) == [0, 1, 3, 2]
}

test "averages come before spreads" {
  expect order_of([([-10, 20, 1, 2], [0, 0, 0, 0])]) == [1, 3, 2, 0]
}

test "if only the ranks' averages differ, the ranks are scored" {
  // The first pair is the farther apart in value, and the second in rank.
  expect order_of([([60, 5, 2, 4, 9999], [50, 0, 1, 3, 9999])]) == [1, 3, 2, 0, 4]
}

test "if only the ranks' spreads differ, their squared distances are scored" {
  wide: List<Number> = [-999, 999, 1, 2, 3, 4, 5, 6, 19, 20, 21, 22, 23, 24]
  narrow: List<Number> = [-999, 999, 7, 8, 9, 10, 11, 12, 13, 14, 15, 16, 17, 18]
  expect order_of([(wide, narrow)]) == [13, 2, 12, 3, 11, 4, 10, 5, 9, 6, 8, 7, 1, 0]
}

test "the widest gap is aimed at, whatever its sign, and an infinite one is widest" {
  small: (List<Number>, List<Number>) = ([2, 5, 9], [1, 5, 9])
  large: (List<Number>, List<Number>) = ([1, 5, 9], [1, 8, 9])
  infinite: (List<Number>, List<Number>) = ([1, 1, 1], [2, 2, 2])
  expect order_of([small, large]) == [1, 2, 0] and order_of([large, small]) == [1, 2, 0]
  expect order_of([large, infinite]) == [2, 1, 0] and order_of([infinite, large]) == [2, 1, 0]
}

test "of two equal gaps the first is aimed at, whatever their units" {
  unit = each(1..200)
  values = [2, 5, 9, 1].map(value => Number(value * unit))
  first: (List<Number>, List<Number>) = ([2, 5, 9], [1, 5, 9])
  second: (List<Number>, List<Number>) =
    ([values[1], values[0], values[2]], [values[1], values[3], values[2]])

  expect order_of([first, second])[0] == 0 and order_of([second, first])[0] == 1
}

test "the largest numbers are scored exactly, in many pairs" {
  var wide =
    List.filled_by(20_000, at => Number(if at % 2 == 0 { 999_999_999 } else { -999_999_999 }))
  wide[0] = 999_999_999.000001
  wide[1] = -999_999_999.000001
  expect order_of([(wide, List.filled(20_000, Number(0)))])[..3] == [1, 0, 19_999]
}
