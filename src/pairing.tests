import random
import ./profile { Profile, term_at }

// A child, with all that the pairing knows about them.
data Row { school: Text, joined: Bool, score: F64, background: F64 = 0.0 }

// Scores and backgrounds are in steps of this size. A score is a background too.
fn pairs_of(rows: [Row], step: F64 = 1.0) -> List<(Int, Int)> {
  children = rows.map(row => {
    Child { id: "", school: row.school, joined: row.joined, numbers: [], categories: [] }
  })

  scores = rows.map(row => row.score * step)
  profiles = rows.map(row => Profile {
    terms: [term_at(0, row.score, step), term_at(1, row.background, step)],
  })

  ruler = Ruler { profiles, scores, weights: [1.0, 0.0], order: :by_score(1e-14) }
  pairs = closest_first(Candidates { children, ruler })
  pairs.map(pair => (Int(pair.participant), Int(pair.nonparticipant)))
}

fn at_oak(joined: Bool, score: F64, background: F64 = 0.0) -> Row {
  Row { school: "Oak", joined, score, background }
}

test "the closer of two participants gets the nonparticipant that both want" {
  rows = [at_oak(true, 0.1), at_oak(true, 0.01), at_oak(false, 0.0), at_oak(false, 0.25)]
  expect pairs_of(rows) == [(1, 2), (0, 3)]
}

test "a like background beats a slightly closer score" {
  rows = [at_oak(true, 0.0), at_oak(false, 0.0, background: 2.0), at_oak(false, 0.1)]
  expect pairs_of(rows) == [(0, 2)]
}

test "a pair never crosses schools or the caliper" {
  expect pairs_of([at_oak(true, 0.0), Row { school: "Elm", joined: false, score: 0.0 }]) == []
  expect pairs_of([at_oak(true, 0.0), at_oak(false, each(-0.2001, 0.2001))]) == []
  expect pairs_of([at_oak(true, 0.0), at_oak(false, each(-0.2, 0.2))]) == [(0, 1)]
}

test "there's no pair without one child of each kind" {
  joined = each(true, false)
  expect pairs_of([at_oak(joined, 0.0), at_oak(joined, 0.0)]) == []
  expect pairs_of([]) == []
}

// Lists every possible pair, closest first, and takes each one whose children are still free.
// The rows are in whole steps, of which `levels` make 1, so the arithmetic is exact.
fn plain_pairs(rows: [Row], levels: Int) -> List<(Int, Int)> {
  var possible = List<(F64, Int, Int)>()
  for i, a in rows {
    for j, b in rows {
      gap = (a.score - b.score).abs()
      if a.joined and not b.joined and a.school == b.school and 5.0 * gap <= F64(levels) {
        possible.push(
          ((5.0 * gap).powi(2) + gap.powi(2) + (a.background - b.background).powi(2), i, j)
        )
      }
    }
  }

  var taken = Set<Int>(), pairs = List<(Int, Int)>()
  for (_, i, j) in possible.sorted_by(each => each) {
    if taken.has(i) or taken.has(j) { continue }
    taken.extend([i, j])
    pairs.push((i, j))
  }

  pairs
}

test "gives the same pairs as a plain search, with many ties or few" (seed: u32, size: u8) {
  var rng = random.new(seed)
  levels = [1, 3, 10, 1000][rng.below(4)]
  rows = List.filled_by(size % 80, _ => Row {
    school: ["Oak", "Elm"][rng.below(2)],
    joined: rng.chance(0.4),
    score: F64(rng.below(levels) - levels / 2),
    background: F64(rng.below(levels)),
  })

  expect pairs_of(rows, step: 1.0 / F64(levels)) == plain_pairs(rows, levels)
}
