// A child's background as a point in space, with a coordinate for each measure.
import math
import ./measure { Measure }
import ./number { Number }
import ./roster { Child, Roster }

// A coordinate. A number is in standard deviations from its column's average, so that units don't
// matter. A blank or a category is 1 / √(the share of children who have it). A mismatch on a rare
// one upsets the balance more, so it has to count as farther.
pub data Term {
  measure: Size,
  value: F64,
  steps: F64 = 0.0,  // A number's place on its column's grid.
  step: F64 = 0.0,   // What one of those steps adds to the value.
}

Term is Ordered

// The difference between two of one column's numbers, or 0 for categories. It's taken in whole
// steps, so that equal differences come out equal wherever they are.
pub fn Term.minus(self, other: Term) -> F64 { (@steps - other.steps) * @step }

// One term for each background column, in the same order for every child. Other coordinates are 0.
pub data Profile { terms: List<Term> }

// Sums over the coordinates of two profiles' differences: squared, and times the measure's weight.
pub data Differences { squared: F64, weighted: F64 }

pub fn Profile.differences(self, other: Profile, weights: [F64]) -> Differences {
  var squared = 0.0, weighted = 0.0
  for at, a in @terms {
    b = other.terms[at]
    if a.measure == b.measure {
      difference = a.minus(b)
      squared += difference * difference
      weighted += weights[a.measure] * difference
    } else {
      squared += a.value * a.value + b.value * b.value
      weighted += weights[a.measure] * a.value - weights[b.measure] * b.value
    }
  }

  Differences { squared, weighted }
}

// Converts values to standard deviations from their average.
type Scale { average: F64, deviation: F64 }

fn Scale.new(values: [F64]) -> Scale {
  if values.is_empty() { return Scale { average: 0.0, deviation: 0.0 } }
  average = math.exact_sum(values) / F64(values.size)
  variance = math.sum(values.map(value => (value - average).powi(2))) / F64(values.size)
  Scale { average, deviation: variance.sqrt() }
}

fn Scale.standardize(self, value: F64) -> F64 {
  if @deviation == 0.0 { 0.0 } else { (value - @average) / @deviation }
}

// How many standard deviations `value` is above the average of `values`, or 0 if they don't vary.
pub spec fn standard_score(value: F64, values: [F64]) -> F64 {
  count = F64(values.size)
  average = math.exact_sum(values) / count
  deviation = (math.sum(values.map(each => (each - average).powi(2))) / count).sqrt()
  if deviation == 0.0 { 0.0 } else { (value - average) / deviation }
}

pub fn standard_scores(values: [F64]) -> List<F64> {
  claim result.size == values.size
  claim every at, value in values { identical(result[at], standard_score(value, values)) }

  scale = Scale(values)
  values.map(value => scale.standardize(value))
}

pub fn deviation_of(values: [F64]) -> F64 { Scale(values).deviation }

// Returns a profile for each child. The profiles are the same to the last bit in any units, and in
// whatever order the columns were named. A term's measure is less than `measures.size`.
pub fn profiles_of(roster: Roster, measures: [Measure]) -> List<Profile> {
  ordered = measures.sorted_by(each => (each is :category(_, _), each.column_name(roster)))
  var positions = Map<Measure, Size>()
  for position, measure in ordered { positions[measure] = position }

  grids = List.filled_by(roster.number_names.size, column => {
    Grid(roster.children.filter_map(child => child.numbers[column]))
  })

  var profiles = roster.children.map(child => raw_profile(child, grids, positions))
  var values = List.filled(measures.size, List<F64>())
  for profile in profiles {
    for term in profile.terms { values[term.measure].push(term.steps) }
  }

  scales = values.map(each => Scale(each))
  for edit profile in profiles {
    for edit term in profile.terms {
      if ordered[term.measure] is :number(_) {
        scale = scales[term.measure]
        term.value = scale.standardize(term.steps)
        term.step = if scale.deviation == 0.0 { 0.0 } else { 1.0 / scale.deviation }
      } else {
        term.value = (F64(roster.children.size) / F64(values[term.measure].size)).sqrt()
      }
    }
  }

  profiles
}

// The widest even steps that reach all of a column's numbers from its first, in millionths.
type Grid { start: Int, width: Int }

fn Grid.new(numbers: [Number]) -> Grid {
  start = numbers.first()?.units else 0
  var width = 0
  for number in numbers { width = width.gcd(number.units - start) }
  Grid { start, width }
}

// This is a whole number that's under 2^53, so it's exact, and so is the difference between two.
fn Grid.steps_to(self, number: Number) -> F64 {
  if @width == 0 { 0.0 } else { F64((number.units - @start) / @width) }
}

// The child's terms, before they're scaled.
fn raw_profile(child: Child, grids: [Grid], positions: Map<Measure, Size>) -> Profile {
  var terms = List<Term>()
  for column, cell in child.numbers {
    terms.push(match cell {
      some(number) => term_for(:number(column), grids[column].steps_to(number), positions)
      none => term_for(:blank(column), 0.0, positions)
    })
  }

  for column, value in child.categories {
    terms.push(term_for(:category(column, value), 0.0, positions))
  }

  terms.sort_by(term => term.measure)
  Profile { terms }
}

fn term_for(measure: Measure, steps: F64, positions: Map<Measure, Size>) -> Term {
  position = positions.get(measure) else panic("the measures cover every cell")
  Term { measure: position, value: 0.0, steps }
}
