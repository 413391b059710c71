// Small, awkward studies that are drawn from a seed. Tests keep the rows that they drew, so that
// they can judge the command's output without the help of its own code.
import csv
import random { Rng }
import ./balance { GapLimit }
import ./matching { Standard }
import ./study { Columns, Study }

// A row of the file. A cell that's none is blank.
pub data Pupil {
  id: Text,
  school: Text,
  joined: Bool,
  numbers: List<F64?>,
  categories: List<Text>,
  outcome: F64?,
}

pub fn Pupil.lacks_a_number(self) -> Bool { @numbers.any(cell => cell is none) }

pub data Drawn { columns: Columns, pupils: List<Pupil>, standard: Standard }

const gap_limits: List<GapLimit> = [0, 0.05, 0.1, 0.1, 0.25, 0.25]

// Some ids have to be quoted in a CSV file, or marked so that a spreadsheet won't run them.
const id_prefixes: List<Text> = ["c", "C", "0", "=", "'=", "a,\"b\" "]

const category_values: List<Text> = ["red", "Red", "", "blue"]

pub fn Drawn.new(seed: Int, size_limit: Int = 160) -> Drawn {
  var rng = random.new(seed)
  number_count = rng.below(3)
  category_count = if number_count == 0 { 1 + rng.below(3) } else { rng.below(3) }
  columns = Columns {
    id: "id",
    school: "school",
    joined: "joined",
    outcome: "outcome",
    numbers: List.filled_by(number_count, at => "number{at}"),
    categories: List.filled_by(category_count, at => "category{at}"),
  }

  // A twin has an earlier pupil's school and background, which makes balance likelier.
  twin_share = [0.0, 0.3, 0.6][rng.below(3)]
  blank_share = [0.0, 0.03, 0.15, 0.4][rng.below(4)]
  effect = [-4.0, 0.0, 2.0, 12.0][rng.below(4)]
  var pupils = List<Pupil>()
  for at in 0..rng.below(size_limit) {
    var pupil = draw_pupil(columns, edit rng)
    if at > 0 and rng.chance(twin_share) {
      pupil = Pupil { ..pupils[rng.below(at)], joined: pupil.joined }
    }

    pupil.id = "{id_prefixes[at % id_prefixes.size]}{at / id_prefixes.size}"
    outcome = F64(rng.below(40)) / 4.0 + if pupil.joined { effect } else { 0.0 }
    pupil.outcome = if rng.chance(blank_share) { none } else { outcome }
    pupils.push(pupil)
  }

  max_gap = gap_limits[rng.below(gap_limits.size)]
  Drawn { columns, pupils, standard: Standard { max_gap, min_pairs: 6 + rng.below(20) } }
}

// A study for --aim. In half of them the participants' numbers are bunched, and a few of everyone's
// are far out, which can leave only the ranks to show it.
pub fn aimed(seed: Int, size_limit: Int = 160) -> Drawn {
  var sample = Drawn(seed, size_limit), rng = random.new(seed + 1)
  sample.standard.is_aimed = true
  if rng.chance(0.5) { return sample }
  for edit pupil in sample.pupils {
    for edit cell in pupil.numbers {
      if pupil.joined { cell = cell.map(value => value.clamp(1.5, 2.0)) }
      if rng.chance(0.1) { cell = 50.0 }
    }
  }

  sample
}

// A study whose backgrounds say nothing about joining. In each column, the others have the
// participants' cells, one to three times over, but in a new order.
pub fn uninformative(seed: Int) -> Drawn {
  var sample = Drawn(seed, size_limit: 50), rng = random.new(seed + 1)
  sample.pupils.retain(pupil => pupil.joined)
  joined = copy sample.pupils
  for round in 0..1 + rng.below(3) {
    var others = joined.map(pupil => Pupil { ..pupil, id: "{pupil.id}/{round}", joined: false })
    for column in 0..sample.columns.numbers.size {
      for at, from in rng.sample(joined, joined.size) {
        others[at].numbers[column] = from.numbers[column]
      }
    }

    for column in 0..sample.columns.categories.size {
      for at, from in rng.sample(joined, joined.size) {
        others[at].categories[column] = from.categories[column]
      }
    }

    sample.pupils.append(others)
  }

  sample
}

// The backgrounds of those who join lean one way.
fn draw_pupil(columns: Columns, edit rng: Rng) -> Pupil {
  joined = rng.chance(0.45)
  lean = Int(joined and rng.chance(0.3))
  Pupil {
    id: "",
    school: if rng.chance(0.03) { "tiny{rng.below(5)}" } else { "large{rng.below(2)}" },
    joined,
    numbers: List.filled_by(columns.numbers.size, column => {
      if column == 0 and rng.chance(0.1) { none } else { F64(rng.below(8) - 3 * lean) / 2.0 }
    }),
    categories: List.filled_by(columns.categories.size, column => {
      category_values[max(rng.below(4 - column) - lean, 0)]
    }),
    outcome: none,
  }
}

fn cell_of(number: F64?) -> Text { number.map(each => "{each}") else "" }

pub fn Drawn.file(self) -> Text {
  var writer = csv.Writer.for_programs(',')
  writer.write_row(@columns.categories + ["joined", "outcome", "id", "school"] + @columns.numbers)
  for pupil in @pupils {
    writer.write_row(
      pupil.categories
        + ["{pupil.joined}", cell_of(pupil.outcome), pupil.id, pupil.school]
        + pupil.numbers.map(number => cell_of(number))
    )
  }

  writer.take_text()
}

pub fn Drawn.study(self) -> Study { study.parse(@file(), @columns) }

// The command's options for the columns and the standard.
pub fn Drawn.options(self) -> Text {
  @columns.numbers.map(name => "-n {name} ").join("")
    + @columns.categories.map(name => "-c {name} ").join("")
    + "--max-gap {@standard.max_gap} --min-pairs {@standard.min_pairs}"
    + if @standard.is_aimed { " --aim" } else { "" }
}

pub fn Drawn.pupil(self, id: Str) -> Pupil {
  @pupils.first_where(pupil => pupil.id == id) else panic("the id is in the file")
}
