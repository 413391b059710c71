// A plain reading of README.md's rules, in floats. It starts from the drawn rows and the pairs
// file, and must not call the code that it's used to check.
import ./drawn { Drawn, Pupil }
import ./printed { Printed }
import ./study { Columns }

pub data Couple { participant: Pupil, partner: Pupil }

pub fn Couple.new(sample: Drawn, participant_id: Str, partner_id: Str) -> Couple {
  Couple { participant: sample.pupil(participant_id), partner: sample.pupil(partner_id) }
}

pub fn couples_in(sample: Drawn, output: Printed) -> List<Couple> {
  paired = output.listed().filter(row => row.status == "paired")
  paired.map(row => Couple(sample, row.participant, row.partner))
}

pub fn with_outcomes(couples: [Couple]) -> List<Couple> {
  couples.filter(each => each.participant.outcome is not none and each.partner.outcome is not none)
}

pub fn average(values: [F64]) -> F64 { values.sum() / F64(values.size) }

pub fn variance(values: [F64]) -> F64 {
  center = average(values)
  average(values.map(value => (value - center).powi(2)))
}

fn looks_balanced(
  couples: [Couple],
  limit: F64,
  is_number: Bool,
  value_of: fn(Pupil) -> F64?,
) -> Bool {
  a = couples.filter_map(each => value_of(each.participant))
  b = couples.filter_map(each => value_of(each.partner))
  values_look_balanced(a, b, limit, is_number)
}

pub fn values_look_balanced(a: [F64], b: [F64], limit: F64, is_number: Bool) -> Bool {
  if a.is_empty() or b.is_empty() { return false }
  look_alike(a, b, limit, is_number)
    and (not is_number or look_alike(ranks_of(a, a + b), ranks_of(b, a + b), limit, true))
}

// Values that tie share the average of their places.
pub fn ranks_of(group: [F64], pool: [F64]) -> List<F64> {
  group.map(value => {
    F64(pool.count(each => each < value)) + F64(pool.count(each => each == value) + 1) / 2.0
  })
}

// The room for rounding lets an exact tie count as balanced.
fn look_alike(a: [F64], b: [F64], limit: F64, is_number: Bool) -> Bool {
  (first, second) = (variance(a), variance(b))
  (average(a) - average(b)).abs() <= limit * ((first + second) / 2.0).sqrt() + 1e-11
    and (not is_number or max(first, second) <= 2.0 * min(first, second) + 1e-11)
}

// The labels of the measures that are out of balance, in the report's order.
pub fn unbalanced(sample: Drawn, couples: [Couple]) -> List<Text> {
  limit = F64(sample.standard.max_gap)
  var labels = List<Text>()
  for column, name in sample.columns.numbers {
    if not looks_balanced(couples, limit, true, pupil => pupil.numbers[column]) {
      labels.push(name)
    }

    if not looks_balanced(couples, limit, false, pupil => F64(Int(pupil.numbers[column] is none))) {
      labels.push("{name} is blank")
    }
  }

  for column, name in sample.columns.categories {
    for value in Set.of(sample.pupils.map(pupil => pupil.categories[column])).keys().sorted() {
      if not looks_balanced(couples, limit, false, pupil => {
        F64(Int(pupil.categories[column] == value))
      }) {
        labels.push(if value == "" { "{name} is blank" } else { "{name} = {value}" })
      }
    }
  }

  labels
}

pub type Ending =
  | shown
  | too_few_pairs
  | out_of_balance
  | too_few_outcomes
  | outcomes_out_of_balance

pub fn ending_of(sample: Drawn, couples: [Couple]) -> Ending {
  complete = with_outcomes(couples)
  if couples.size < sample.standard.min_pairs { return :too_few_pairs }
  if not unbalanced(sample, couples).is_empty() { return :out_of_balance }
  if complete.size < sample.standard.min_pairs { return :too_few_outcomes }
  if not unbalanced(sample, complete).is_empty() { return :outcomes_out_of_balance }
  :shown
}

// What the report should say under "The effect estimate is withheld".
pub fn reason_lines(sample: Drawn, couples: [Couple]) -> List<Text> {
  complete = with_outcomes(couples)
  needed = "{sample.standard.min_pairs} are needed"
  match ending_of(sample, couples) {
    :shown => []
    :too_few_pairs => ["There are too few pairs: {couples.size}, and {needed}."]
    :out_of_balance => [
      "Tighter matching would leave too few pairs, and these are still out of balance:",
    ] + unbalanced(sample, couples)
    :too_few_outcomes => ["Too few pairs have both outcomes: {complete.size}, and {needed}."]
    :outcomes_out_of_balance => [
      "Only {complete.size} pairs have both outcomes, and among them these are out of balance:",
    ] + unbalanced(sample, complete)
  }
}

// The regression's inputs, each with a value for every pupil. The first is for the intercept.
pub fn predictors(columns: Columns, pupils: [Pupil]) -> List<List<F64>> {
  var inputs: List<List<F64>> = [pupils.map(_ => 1.0)]
  for column in 0..columns.numbers.size {
    cells = pupils.map(pupil => pupil.numbers[column])
    known = cells.filter_map(cell => cell)
    (center, deviation) = (average(known), variance(known).sqrt())
    inputs.push(cells.map(cell => {
      if cell is some(value) and deviation > 0.0 { (value - center) / deviation } else { 0.0 }
    }))

    inputs.push(weighted_by_rarity(cells.map(cell => cell is none)))
  }

  for column in 0..columns.categories.size {
    cells = pupils.map(pupil => pupil.categories[column])
    for value in Set.of(cells) {
      inputs.push(weighted_by_rarity(cells.map(cell => cell == value)))
    }
  }

  inputs
}

fn weighted_by_rarity(flags: [Bool]) -> List<F64> {
  share = average(flags.map(flag => F64(Int(flag))))
  flags.map(flag => if flag { 1.0 / share.sqrt() } else { 0.0 })
}

// Whether all the participants and all the others have the same average of every measure.
pub fn says_nothing(sample: Drawn) -> Bool {
  joined = sample.pupils.count(pupil => pupil.joined)
  predictors(sample.columns, sample.pupils).all(input => {
    var total = 0.0
    for at, pupil in sample.pupils {
      if pupil.joined { total += input[at] }
    }

    (total - F64(joined) * average(input)).abs() <= 1e-9
  })
}

// The most that a pair's log odds may differ by.
pub fn closeness_limit(sample: Drawn, log_odds: [F64]) -> F64 {
  if says_nothing(sample) { F64.infinity() } else { 0.2 * variance(log_odds).sqrt() }
}

// At the best fit, each weight is the sum of its input × the pupil's error, over the pull of 0.16.
// So this gives back the same log odds only if they're the best fit.
pub fn refitted_log_odds(columns: Columns, pupils: [Pupil], log_odds: [F64]) -> List<F64> {
  var refitted = pupils.map(_ => 0.0)
  for input in predictors(columns, pupils) {
    var weight = 0.0
    for at, pupil in pupils {
      weight += input[at] * (F64(Int(pupil.joined)) - 1.0 / (1.0 + (-log_odds[at]).exp())) / 0.16
    }

    for at, value in input { refitted[at] += weight * value }
  }

  refitted
}

// The difference in outcomes within each pair that has both.
pub fn differences(couples: [Couple]) -> List<F64> {
  couples.filter_map(each => (try each.participant.outcome) - (try each.partner.outcome))
}

pub fn average_outcome(pupils: [Pupil]) -> F64 {
  average(pupils.filter_map(pupil => pupil.outcome))
}

// Whether the differences are beyond chance, if hidden bias makes either sign `gamma` times as
// likely.
pub fn is_beyond_chance(gaps: [F64], gamma: F64) -> Bool {
  chance = gamma / (1.0 + gamma)
  expected = gaps.sum(each => (2.0 * chance - 1.0) * each.abs())
  spread = gaps.sum(each => chance * (1.0 - chance) * (2.0 * each).powi(2)).sqrt()
  gaps.sum().abs() - expected > 1.959963984540054 * spread
}
