// A value's place in the order of all the values. However far out a value is, it has only one
// place.
import ./number { Millionths, Number }

// Each value's rank in `pool`, in millionths. It's doubled so that ties can share a whole rank.
pub spec fn within(group: [Number], pool: [Number]) -> [Number] {
  group.map(value => {
    as_number(pool.count(each => each < value) + pool.count(each => each <= value))
  })
}

pub proof fn are_reordered(
  group: [Number],
  pool: [Number],
  new_group: [Number],
  new_pool: [Number],
) {
  require is_permutation(group, new_group), is_permutation(pool, new_pool)

  claim is_permutation(within(group, pool), within(new_group, new_pool))

  prove within(group, pool) == within(group, new_pool)
}

spec fn as_number(rank: Int) -> Number {
  if 0 <= rank <= 1_000_000_000_000_000 { Number(Millionths.units(rank)) } else { 0 }
}

// The ranks of each group's values among those of both.
pub fn of_groups(a: [Number], b: [Number]) -> (List<Number>, List<Number>) {
  claim result.0 == within(a, a + b) and result.1 == within(b, a + b)

  pool = (a + b).sorted()
  (a.map(value => rank_in(pool, value)), b.map(value => rank_in(pool, value)))
}

fn rank_in(pool: [Number], value: Number) -> Number {
  proved require pool.is_sorted()
  claim result == as_number(pool.count(each => each < value) + pool.count(each => each <= value))

  below = pool.partition_point(each => each < value)
  up_to = pool.partition_point(each => each <= value)
  Number(Millionths.units(below + up_to))
}

expect of_groups([7, 999], [7, -1]) == ([0.000004, 0.000007], [0.000004, 0.000001])
