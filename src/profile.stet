// A child's background as a point in space, with an axis for each measure.
import math
import ./group { Group }
import ./measure { Measure }
import ./number { Number }
import ./roster { Child, Roster }

// A coordinate. A number is in standard deviations from its column's average, so that units don't
// matter. A blank or a category is 1 / √(the share of children who have it). A mismatch on a rare
// one upsets the balance more, so it has to count as farther.
pub data Term {
  axis: Size,  // The axes have an order of their own, which `axes_of` gives.
  value: F64,
  place: Place,
}

// The same coordinate in whole steps along its axis. A number's steps are those of its column's
// grid. A blank or a category is one step from not having it.
pub data Place { steps: F64, value_per_step: F64 }

Term is Ordered
Place is Ordered

// The difference between two of one column's numbers, or 0 for categories. It's taken in whole
// steps, so that equal differences come out equal wherever they are.
pub fn Term.minus(self, other: Term) -> F64 {
  (@place.steps - other.place.steps) * @place.value_per_step
}

// One term for each background column, in the same order for every child. Other coordinates are 0.
pub data Profile { terms: List<Term> }

// Sums over the coordinates of two profiles' differences: squared, and times the axis's weight.
pub data Differences { squared: F64, weighted: F64 }

pub fn Profile.differences(self, other: Profile, weights: [F64]) -> Differences {
  var squared = 0.0, weighted = 0.0
  for at, a in @terms {
    b = other.terms[at]
    if a.axis == b.axis {
      difference = a.minus(b)
      squared += difference * difference
      weighted += weights[a.axis] * difference
    } else {
      squared += a.value * a.value + b.value * b.value
      weighted += weights[a.axis] * a.value - weights[b.axis] * b.value
    }
  }

  Differences { squared, weighted }
}

// Converts values to standard deviations from their average.
type Scale { average: F64, deviation: F64 }

fn Scale.new(values: [F64]) -> Scale {
  if values.is_empty() { return Scale { average: 0.0, deviation: 0.0 } }
  average = math.exact_sum(values) / F64(values.size)
  variance = math.sum(values.map(value => (value - average).powi(2))) / F64(values.size)
  Scale { average, deviation: variance.sqrt() }
}

fn Scale.standardize(self, value: F64) -> F64 {
  if @deviation == 0.0 { 0.0 } else { (value - @average) / @deviation }
}

// How many standard deviations `value` is above the average of `values`, or 0 if they don't vary.
pub spec fn standard_score(value: F64, values: [F64]) -> F64 {
  count = F64(values.size)
  average = math.exact_sum(values) / count
  deviation = (math.sum(values.map(each => (each - average).powi(2))) / count).sqrt()
  if deviation == 0.0 { 0.0 } else { (value - average) / deviation }
}

pub fn standard_scores(values: [F64]) -> List<F64> {
  claim result.size == values.size
  claim every at, value in values { identical(result[at], standard_score(value, values)) }

  scale = Scale(values)
  values.map(value => scale.standardize(value))
}

pub fn deviation_of(values: [F64]) -> F64 { Scale(values).deviation }

// Returns a profile for each child. The profiles are the same to the last bit in any units, and in
// whatever order the columns were named. There are `measures.size` axes. Each child is in just one
// of the `groups`, which have already counted their categories.
pub fn profiles_of(roster: Roster, measures: [Measure], groups: [Group]) -> List<Profile> {
  children = roster.children
  axes = axes_of(roster, measures)
  numbers = List.filled_by(roster.number_names.size, column => NumberColumn(children, column, axes))
  categories = category_terms(roster, groups, axes)

  children.map(child => {
    var terms = List<Term>()
    for column, cell in child.numbers { terms.push(numbers[column].term_for(cell)) }
    for column, value in child.categories {
      terms.push(categories[column].get(value) else panic("each value has a term"))
    }

    terms.sort_by(term => term.axis)
    Profile { terms }
  })
}

type Axes = Map<Measure, Size>

// Number columns come first, and each kind goes by name. The measures are in the order of the
// options, which mustn't change the order in which floats are added up.
fn axes_of(roster: Roster, measures: [Measure]) -> Axes {
  ordered = measures.sorted_by(each => (each is :category(_, _), each.column_name(roster)))
  var axes = Map<Measure, Size>()
  for axis, measure in ordered { axes[measure] = axis }
  axes
}

// The term for a blank or a category that `count` of the children have.
fn yes_or_no_term(axis: Size, count: Int, children: [Child]) -> Term {
  value = (F64(children.size) / F64(count)).sqrt()
  Term { axis, value, place: Place { steps: 1.0, value_per_step: value } }
}

// For each category column, the term for each of its values.
fn category_terms(roster: Roster, groups: [Group], axes: Axes) -> List<Map<Text, Term>> {
  var terms = roster.category_names.map(_ => Map<Text, Term>())
  for measure, axis in axes {
    :category(column, value) = measure else continue
    count = groups.sum(each => each.count_in(column, value))
    terms[column][value] = yes_or_no_term(axis, count, roster.children)
  }

  terms
}

// What it takes to turn a number column's cells into terms. The scale is of steps on the grid.
type NumberColumn { axis: Size, grid: Grid, scale: Scale, blank: Term? }

fn NumberColumn.new(children: [Child], column: Size, axes: Axes) -> NumberColumn {
  numbers = children.filter_map(child => child.numbers[column])
  grid = Grid(numbers)
  blank_count = children.size - numbers.size
  NumberColumn {
    axis: axes.get(:number(column)) else panic("each number column has a measure"),
    grid,
    scale: Scale(numbers.map(number => grid.steps_to(number))),
    blank: axes.get(:blank(column)).map(axis => yes_or_no_term(axis, blank_count, children)),
  }
}

fn NumberColumn.term_for(self, cell: Number?) -> Term {
  number = cell else return @blank else panic("a column with a blank has a measure for it")
  steps = @grid.steps_to(number)
  value_per_step = if @scale.deviation == 0.0 { 0.0 } else { 1.0 / @scale.deviation }
  Term { axis: @axis, value: @scale.standardize(steps), place: Place { steps, value_per_step } }
}

// The widest even steps that reach all of a column's numbers from its first, in millionths.
type Grid { start: Int, width: Int }

fn Grid.new(numbers: [Number]) -> Grid {
  start = numbers.first()?.units else 0
  var width = 0
  for number in numbers { width = width.gcd(number.units - start) }
  Grid { start, width }
}

// This is a whole number that's under 2^53, so it's exact, and so is the difference between two.
fn Grid.steps_to(self, number: Number) -> F64 {
  if @width == 0 { 0.0 } else { F64((number.units - @start) / @width) }
}
