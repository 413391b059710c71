import random
import ./profile { Term }

// A child, with all that the pairing knows about them.
data Row { school: Text, joined: Bool, score: F64, background: F64 = 0.0 }

fn pairs_of(rows: [Row]) -> List<(Int, Int)> {
  children = rows.map(row => {
    Child { id: "", school: row.school, joined: row.joined, numbers: [], categories: [] }
  })

  scores = rows.map(row => row.score)
  profiles = rows.map(row => Profile { terms: [Term { measure: 0, value: row.background }] })
  pairs = closest_first(Candidates { children, scores, profiles })
  pairs.map(pair => (Int(pair.participant), Int(pair.nonparticipant)))
}

fn at_oak(joined: Bool, score: F64, background: F64 = 0.0) -> Row {
  Row { school: "Oak", joined, score, background }
}

test "the closer of two participants gets the nonparticipant that both want" {
  rows = [at_oak(true, 0.1), at_oak(true, 0.01), at_oak(false, 0.0), at_oak(false, 0.25)]
  expect pairs_of(rows) == [(1, 2), (0, 3)]
}

test "a like background beats a slightly closer score" {
  rows = [at_oak(true, 0.0), at_oak(false, 0.0, background: 2.0), at_oak(false, 0.1)]
  expect pairs_of(rows) == [(0, 2)]
}

test "a pair never crosses schools or the caliper" {
  expect pairs_of([at_oak(true, 0.0), Row { school: "Elm", joined: false, score: 0.0 }]) == []
  expect pairs_of([at_oak(true, 0.0), at_oak(false, each(-0.2001, 0.2001))]) == []
  expect pairs_of([at_oak(true, 0.0), at_oak(false, each(-0.2, 0.2))]) == [(0, 1)]
}

test "there's no pair without one child of each kind" {
  joined = each(true, false)
  expect pairs_of([at_oak(joined, 0.0), at_oak(joined, 0.0)]) == []
  expect pairs_of([]) == []
}

// Lists every possible pair, closest first, and takes each one whose children are still free.
fn plain_pairs(rows: [Row]) -> List<(Int, Int)> {
  var possible = List<(F64, Int, Int)>()
  for i, a in rows {
    for j, b in rows {
      gap = (a.score - b.score).abs()
      if a.joined and not b.joined and a.school == b.school and gap <= 0.2 {
        possible.push(((gap / 0.2).powi(2) + (a.background - b.background).powi(2), i, j))
      }
    }
  }

  var taken = Set<Int>(), pairs = List<(Int, Int)>()
  for (_, i, j) in possible.sorted_by(each => each) {
    if taken.has(i) or taken.has(j) { continue }
    taken.extend([i, j])
    pairs.push((i, j))
  }

  pairs
}

test "gives the same pairs as a plain search, with many ties or few" (seed: u32, size: u8) {
  var rng = random.new(seed)
  levels = [1, 3, 10, 1000][rng.below(4)]
  rows = List.filled_by(size % 80, _ => Row {
    school: ["Oak", "Elm"][rng.below(2)],
    joined: rng.chance(0.4),
    score: F64(rng.below(levels)) / F64(levels) - 0.5,
    background: F64(rng.below(levels)) / F64(levels),
  })

  expect pairs_of(rows) == plain_pairs(rows)
}
