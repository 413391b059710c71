// What the report shows of two groups on one measure. These floats are only for display.
import big { Integer }
import ./group { Group, cells_of }
import ./measure { Measure }
import ./number { Number }
import ./sums { Scaled, Sums, total }

pub data Figures {
  first_average: F64?,  // An average is none if the whole group's cells are blank.
  second_average: F64?,
  gap: F64?,  // In standard deviations. It's infinite if the groups differ and neither varies.
}

spec fn is_average_of(shown: F64?, group: [Number]) -> Bool {
  value = shown else return group.size == 0
  group.size > 0
    and i128.of(total(group)) is some(sum)
    and Size.of(group.size) is some(count)
    and identical(value, F64(sum) / F64(count) / 1e6)
}

// Each average is of just that group's cells, and there's a gap only if both groups have some.
pub spec fn are_figures_of(figures: Figures, a: [Number], b: [Number]) -> Bool {
  is_average_of(figures.first_average, a)
    and is_average_of(figures.second_average, b)
    and (figures.gap is none) == (a.size == 0 or b.size == 0)
}

pub fn of_values(a: [Number], b: [Number]) -> Figures {
  claim are_figures_of(result, a, b)

  (first, second) = (Sums(a), Sums(b))
  of_sums(first, second, Scaled(first, second))
}

pub fn on_measure(measure: Measure, first: Group, second: Group) -> Figures {
  claim are_figures_of(
    result,
    cells_of(measure, first.children, first.members),
    cells_of(measure, second.children, second.members),
  )

  (a, b) = (first.sums_on(measure), second.sums_on(measure))
  of_sums(a, b, Scaled(a, b))
}

pub fn of_sums(first: Sums, second: Sums, scaled: Scaled) -> Figures {
  Figures {
    first_average: average(first),
    second_average: average(second),
    gap: if first.count == 0 or second.count == 0 { none } else { standardized_gap(scaled) },
  }
}

fn average(group: Sums) -> F64? {
  if group.count == 0 { none } else { F64(group.total) / F64(group.count) / number.units_in_one }
}

fn standardized_gap(scaled: Scaled) -> F64 {
  if scaled.gap.is_zero() { return 0.0 }
  to_float(scaled.gap) / (to_float(scaled.first_variance.add(scaled.second_variance)) / 2.0).sqrt()
}

fn to_float(n: Integer) -> F64 { n.to_float() else panic("a scaled sum is far below 1e308") }
