import random
import ./profile { term_at }

fn profile_of(values: [F64]) -> Profile {
  Profile { terms: List.filled_by(values.size, axis => term_at(axis, values[axis])) }
}

test "each category's likelihood is the share of it who joined" {
  profiles = List.filled_by(2000, at => Profile { terms: [term_at(at % 2, 1.0)] })
  joined = List.filled_by(2000, at => if at % 2 == 0 { at < 500 } else { at < 1200 })
  log_odds = fit(profiles, joined, 2).log_odds
  expect probability(log_odds[0]).is_near(0.25, 0.001)
  expect probability(log_odds[1]).is_near(0.6, 0.001)
}

test "recovers the odds that made-up children joined with" {
  var rng = random.new(1)
  points = List.filled_by(20_000, _ => [rng.normal(), rng.normal()])
  truth = points.map(point => -1.0 + 0.8 * point[0] - 0.5 * point[1])
  joined = truth.map(log_odds => rng.chance(probability(log_odds)))
  fitted = fit(points.map(point => profile_of(point)), joined, 2).log_odds
  expect math.sum_of_pairs(fitted, truth, (a, b) => (a - b).abs()) / 20_000.0 < 0.05
}

test "a repeated column that predicts joining perfectly gives finite odds, in order" {
  profiles = [-2.0, -1.0, 1.0, 2.0].map(value => profile_of([value, value]))
  log_odds = fit(profiles, [false, false, true, true], 2).log_odds
  expect log_odds.is_sorted() and -10.0 < log_odds[0] and log_odds[3] < 10.0
  expect log_odds[1] < -1.0 and log_odds[2] > 1.0
}

expect fit([], [], 3).log_odds.is_empty()

// At the best fit, each weight is the sum of its coordinate × the child's error, over the pull.
test "the odds satisfy the equations of the best fit" (rows: List<(i8, i8, Bool)>) {
  points = rows.map(row => [F64(row.0) / 32.0, F64(row.1) / 32.0, 1.0])
  log_odds = fit(points.map(point => profile_of(point[..2])), rows.map(row => row.2), 2).log_odds

  var weights = [0.0, 0.0, 0.0]
  for child, row in rows {
    error = F64(Int(row.2)) - 1.0 / (1.0 + (-log_odds[child]).exp())
    for at in 0..3 { weights[at] += points[child][at] * error / 0.16 }
  }

  for child, point in points {
    expect math.dot(point, weights).is_near(log_odds[child], 0.01)
  }
}
