// Estimates each child's likelihood of joining from their background, by logistic regression.
import math
import ./profile { Profile }

// A weak pull of each weight toward 0, which is a normal prior with a standard deviation of 2.5. It
// gives the fit one finite answer, even if columns repeat each other or predict joining perfectly.
const pull = 0.16

// The fit is done when a step would lower the loss by about this much for each child.
const tolerance = 1e-13

// The model has a weight for each axis, and then one more for the intercept.
type Model { profiles: [Profile], joined: [Bool] }

pub fn probability(log_odds: F64) -> F64 { 1.0 / (1.0 + (-log_odds).exp()) }

// Each child's log odds of joining, and the model's weights that give them.
pub data Fit { log_odds: List<F64>, weights: List<F64> }

// The last weight is the intercept, and each of the others is an axis's.
pub fn Fit.axis_count(self) -> Size { @weights.size - 1 }

// The most that rounding can put into the difference between two children's log odds. A float is
// good to 1e-16 of its size, and each weight is involved in far fewer than 100 operations.
pub fn Fit.rounding_error(self, profiles: [Profile]) -> F64 {
  sizes = profiles.map(profile => {
    profile.terms.sum(term => (@weights[term.axis] * term.value).abs())
  })

  intercept = @weights[@weights.size - 1]
  (intercept.abs() + (sizes.max() else 0.0)) * F64(@weights.size) * 1e-14
}

pub fn fit(profiles: [Profile], joined: [Bool], axis_count: Size) -> Fit {
  require profiles.size == joined.size

  model = Model { profiles, joined }
  var weights = List.filled(axis_count + 1, 0.0)
  while model.improve(edit weights) {}
  Fit { log_odds: model.log_odds(weights), weights }
}

fn Model.log_odds(self, weights: [F64]) -> List<F64> {
  intercept = weights[weights.size - 1]
  @profiles.map(profile => {
    intercept + profile.terms.sum(term => weights[term.axis] * term.value)
  })
}

// The negative log likelihood, with the pull.
fn Model.loss(self, weights: [F64]) -> F64 {
  misfit = math.sum_of_pairs(@log_odds(weights), @joined, (log_odds, joined) => {
    against = if joined { -log_odds } else { log_odds }
    max(against, 0.0) + (-against.abs()).exp().log1p()
  })

  misfit + pull * math.dot(weights, weights) / 2.0
}

// Adds up the profiles, each multiplied by its child's amount, and adds the pull on `weights`.
fn Model.gather(self, amounts: [F64], weights: [F64]) -> List<F64> {
  var totals = weights.map(weight => pull * weight)
  for child, profile in @profiles {
    for term in profile.terms { totals[term.axis] += amounts[child] * term.value }
  }

  totals[weights.size - 1] += math.sum(amounts)
  totals
}

// Takes one step of Newton's method, halving it until the loss falls. Returns false at the minimum.
fn Model.improve(self, edit weights: List<F64>) -> Bool {
  chances = @log_odds(weights).map(log_odds => probability(log_odds))
  errors = List.filled_by(chances.size, child => chances[child] - F64(Int(@joined[child])))
  gradient = @gather(errors, weights)
  step = solve(gradient, direction => {
    var changes = @log_odds(direction)
    for child, chance in chances { changes[child] *= chance * (1.0 - chance) }
    @gather(changes, direction)
  })

  loss = @loss(weights)
  var fraction = 1.0
  while fraction * math.dot(gradient, step) > tolerance * F64(@profiles.size) {
    candidate = plus_multiple(weights, -fraction, step)
    if @loss(candidate) < loss {
      weights = candidate
      return true
    }

    fraction /= 2.0
  }

  // This step is too small to show in the loss. But without it, weights that should be equal can
  // differ by enough to break a tie between pairs.
  weights = plus_multiple(weights, -fraction, step)
  false
}

// Finds x such that `times(x)` is close to `target`, by conjugate gradients. That needs no matrix,
// so a study with thousands of measures takes little memory. A rough answer only costs Newton's
// method another step.
fn solve(target: [F64], times: fn([F64]) -> List<F64>) -> List<F64> {
  var x = List.filled(target.size, 0.0), residual = copy target, direction = copy target
  var error = math.dot(target, target)
  small_enough = error * 1e-8
  for _ in 0..2 * target.size {
    if error <= small_enough { break }
    image = times(direction)
    length = error / math.dot(direction, image)
    x = plus_multiple(x, length, direction)
    residual = plus_multiple(residual, -length, image)
    next_error = math.dot(residual, residual)
    direction = plus_multiple(residual, next_error / error, direction)
    error = next_error
  }

  x
}

fn plus_multiple(base: [F64], factor: F64, other: [F64]) -> List<F64> {
  List.filled_by(base.size, at => base[at] + factor * other[at])
}
