// A plain reading of the table that --unmatched adds, in floats. It starts from the drawn rows and
// the pairs file, and must not call the code that it's used to check.
import ./drawn { Drawn, Pupil }
import ./plain
import ./printed { Printed }

pub const title = "Paired and unmatched participants"

// A row's cells that aren't blank.
data Row { label: Text, is_share: Bool, paired: List<F64>, unmatched: List<F64> }

data Groups { paired: List<Pupil>, unmatched: List<Pupil> }

fn Groups.numbers(self, label: Str, cell_of: fn(Pupil) -> F64?) -> Row {
  Row {
    label,
    is_share: false,
    paired: @paired.filter_map(cell_of),
    unmatched: @unmatched.filter_map(cell_of),
  }
}

fn Groups.shares(self, label: Str, is_in: fn(Pupil) -> Bool) -> Row {
  Row { ..@numbers(label, pupil => F64(Int(is_in(pupil)))), is_share: true }
}

fn rows_of(sample: Drawn, output: Printed) -> List<Row> {
  listed = output.listed()
  groups = Groups {
    paired: listed.filter(row => row.status == "paired").map(row => sample.pupil(row.participant)),
    unmatched: listed
      .filter(row => row.status != "paired")
      .map(row => sample.pupil(row.participant)),
  }

  var rows = List<Row>()
  for column, name in sample.columns.numbers {
    rows.push(groups.numbers(name, pupil => pupil.numbers[column]))
    if sample.pupils.any(pupil => pupil.numbers[column] is none) {
      rows.push(groups.shares("{name} is blank", pupil => pupil.numbers[column] is none))
    }
  }

  for column, name in sample.columns.categories {
    for value in Set.of(sample.pupils.map(pupil => pupil.categories[column])).keys().sorted() {
      label = if value == "" { "{name} is blank" } else { "{name} = {value}" }
      rows.push(groups.shares(label, pupil => pupil.categories[column] == value))
    }
  }

  is_shown = output.exit_code == 0
  rows.push(groups.numbers("outcome", pupil => if is_shown { pupil.outcome } else { none }))
  rows
}

fn average_of(cells: [F64]) -> F64? {
  if cells.is_empty() { none } else { plain.average(cells) }
}

fn Row.gap(self) -> F64? {
  difference = (try average_of(@paired)) - (try average_of(@unmatched))
  if difference == 0.0 { return 0.0 }
  difference / ((plain.variance(@paired) + plain.variance(@unmatched)) / 2.0).sqrt()
}

// Two places, or enough for two digits of the larger average.
fn Row.places(self) -> Int {
  larger = max((average_of(@paired) else 0.0).abs(), (average_of(@unmatched) else 0.0).abs())
  if larger == 0.0 { 2 } else { max(2, 1 - larger.log10().floor().to_int_clamped(-99, 99)) }
}

// An exact half may be rounded either way, since floats can't tell.
fn expect_figure(cell: Str, figure: F64?, places: Int, suffix: Str = "") {
  if figure is some(value) and value.is_finite() {
    digits = cell.strip_suffix(suffix) else panic("{cell} ends with {suffix}")
    shown = digits.to_float() else panic("{cell} is a number")
    expect digits.cut('.').1?.size == places
    expect (shown - value).abs() <= 0.500001 * 0.1.powi(places)
  } else if figure is some(value) {
    expect cell == if value > 0.0 { "Infinity" } else { "-Infinity" }
  } else {
    expect cell == "-"
  }
}

pub fn expect_table(sample: Drawn, output: Printed) {
  lines = output.section(title)
  rows = rows_of(sample, output)
  expect lines.size == 1 + rows.size
  for at, row in rows {
    cells = lines[1 + at].strip_prefix("{row.label}  ") else panic("the row is {row.label}")
    [paired, unmatched, gap] = cells.words().list()[..] else panic("the row has three figures")
    for (cell, average) in [
      (paired, average_of(row.paired)),
      (unmatched, average_of(row.unmatched)),
    ] {
      if row.is_share {
        expect_figure(cell, average.map(share => 100.0 * share), 1, "%")
      } else {
        expect_figure(cell, average, row.places())
      }
    }

    expect_figure(gap, row.gap(), 3)
  }
}
