// A child's background as a point in space, with a coordinate for each measure.
import math
import ./measure { Measure }
import ./roster { Child, Roster }

// A coordinate. A number is in standard deviations from its column's average, so that units don't
// matter. A blank or a category is 1 / √(the share of children who have it). A mismatch on a rare
// one upsets the balance more, so it has to count as farther.
pub data Term { measure: Size, value: F64 }

Term is Ordered

// One term for each background column, in the same order for every child. Other coordinates are 0.
pub data Profile { terms: List<Term> }

pub fn Profile.squared_distance(self, other: Profile) -> F64 {
  math.sum_of_pairs(@terms, other.terms, (a, b) => {
    if a.measure == b.measure {
      (a.value - b.value) * (a.value - b.value)
    } else {
      a.value * a.value + b.value * b.value
    }
  })
}

// Converts values to standard deviations from their average.
type Scale { average: F64, deviation: F64 }

fn Scale.new(values: [F64]) -> Scale {
  if values.is_empty() { return Scale { average: 0.0, deviation: 0.0 } }
  average = math.exact_sum(values) / F64(values.size)
  variance = math.sum(values.map(value => (value - average).powi(2))) / F64(values.size)
  Scale { average, deviation: variance.sqrt() }
}

fn Scale.standardize(self, value: F64) -> F64 {
  if @deviation == 0.0 { 0.0 } else { (value - @average) / @deviation }
}

// How many standard deviations `value` is above the average of `values`, or 0 if they don't vary.
pub spec fn standard_score(value: F64, values: [F64]) -> F64 {
  count = F64(values.size)
  average = math.exact_sum(values) / count
  deviation = (math.sum(values.map(each => (each - average).powi(2))) / count).sqrt()
  if deviation == 0.0 { 0.0 } else { (value - average) / deviation }
}

pub fn standard_scores(values: [F64]) -> List<F64> {
  claim result.size == values.size
  claim every at, value in values { identical(result[at], standard_score(value, values)) }

  scale = Scale(values)
  values.map(value => scale.standardize(value))
}

// Returns a profile for each child. A term's measure is a position in `measures`.
pub fn profiles_of(roster: Roster, measures: [Measure]) -> List<Profile> {
  var positions = Map<Measure, Size>()
  for position, measure in measures { positions[measure] = position }

  var profiles = roster.children.map(child => raw_profile(child, positions))
  var values = List.filled(measures.size, List<F64>())
  for profile in profiles {
    for term in profile.terms { values[term.measure].push(term.value) }
  }

  scales = values.map(each => Scale(each))
  for edit profile in profiles {
    for edit term in profile.terms {
      term.value = if measures[term.measure] is :number(_) {
        scales[term.measure].standardize(term.value)
      } else {
        (F64(roster.children.size) / F64(values[term.measure].size)).sqrt()
      }
    }
  }

  profiles
}

// The child's terms, before they're scaled.
fn raw_profile(child: Child, positions: Map<Measure, Size>) -> Profile {
  var terms = List<Term>()
  for column, cell in child.numbers {
    terms.push(match cell {
      some(number) => term_for(:number(column), F64(number), positions)
      none => term_for(:blank(column), 1.0, positions)
    })
  }

  for column, value in child.categories {
    terms.push(term_for(:category(column, value), 1.0, positions))
  }

  Profile { terms }
}

fn term_for(measure: Measure, value: F64, positions: Map<Measure, Size>) -> Term {
  Term { measure: positions.get(measure) else panic("the measures cover every cell"), value }
}
