// A value's place in the order of all the values. However far out a value is, it has only one
// place.
import ./number { Millionths, Number }

// Each value's rank in `pool`, in millionths. It's doubled so that ties can share a whole rank.
pub spec fn within(group: [Number], pool: [Number]) -> [Number] {
  group.map(value => {
    as_number(pool.count(each => each < value) + pool.count(each => each <= value))
  })
}

spec fn as_number(rank: Int) -> Number {
  if 0 <= rank <= 1_000_000_000_000_000 { Number(Millionths.units(rank)) } else { 0 }
}
