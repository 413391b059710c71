fn effect_of(differences: [Int]) -> Effect {
  estimate(differences.map(each => PairOutcomes {
    participant: Number(50 + each),
    nonparticipant: 50,
  }))
}

// The test's deviate, from the largest expectation that a bias of `gamma` allows, and its variance.
fn deviate(differences: [F64], gamma: F64) -> F64 {
  chance = gamma / (1.0 + gamma)
  expected = differences.sum(each => chance * each.abs() - (1.0 - chance) * each.abs())
  variance = differences.sum(each => chance * (1.0 - chance) * (2.0 * each).powi(2))
  (differences.sum().abs() - expected) / variance.sqrt()
}

// The margin and the first bias were found separately, by bisection on the test's deviate.
test "a worked example" {
  effect = effect_of([3, 5, -2, 4, 6, 1, 7, -1, 4, 3])
  expect effect.participant_average == 53.0 and effect.nonparticipant_average == 50.0
  expect effect.difference == 3.0 and effect.margin.is_near(2.1773, 0.0001)
  expect effect.bias_to_doubt is some(gamma) and gamma.is_near(1.3219, 0.0001)
  expect effect.bias_to_erase == 11.0
}

// The exact binomial bound for 110 of 122 discordant pairs reaches 2.5% at Γ = 5.04.
test "a yes-or-no outcome comes close to the exact bound" {
  effect = effect_of(List.filled(110, 1) + List.filled(12, -1) + List.filled(1000, 0))
  expect effect.bias_to_doubt is some(gamma) and gamma.is_near(5.04, 0.06)
}

test "no difference needs no bias" {
  effect = effect_of(each([0, 0, 0, 0], [2, -2, 1, -1]))
  expect effect.difference == 0.0 and effect.bias_to_doubt is none and effect.bias_to_erase == 1.0
}

test "if every pair goes one way, bias can cast doubt but can't erase it" {
  effect = effect_of(List.filled(30, each(2, -2)))
  expect effect.bias_to_doubt is some(gamma) and gamma.is_near(7.81, 0.01)
  expect effect.bias_to_erase == F64.infinity() and effect.margin == 0.0
}

test "the largest outcomes don't overflow" {
  pair = PairOutcomes { participant: 1_000_000_000, nonparticipant: -1_000_000_000 }
  expect estimate(List.filled(10_000, pair)).difference == 2e9
}

test "the interval and the biases are where the test's verdict changes" (
  some_pairs: List<i8>,
  lean: i8,
) {
  differences = (some_pairs.map(each => Int(each)) + [1, 2, 3, 4]).map(each => each + lean)
  effect = effect_of(differences)
  floats = differences.map(each => F64(each))

  expect (effect.bias_to_doubt is not none) == (effect.difference.abs() > effect.margin)
  expect deviate(floats.map(each => each - effect.difference - effect.margin), 1.0)
    .is_near(1.96, 0.001)
  if effect.bias_to_doubt is some(gamma) {
    expect 1.0 < gamma < effect.bias_to_erase and deviate(floats, gamma).is_near(1.96, 0.001)
  }

  if effect.bias_to_erase.is_finite() {
    expect deviate(floats, effect.bias_to_erase).is_near(0.0, 1e-9)
  }
}
