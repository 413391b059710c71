// Made-up studies for tests, in which the club's true effect is known.
import random
import ./study { Columns, Study }

pub const columns = Columns {
  id: "id",
  school: "school",
  joined: "joined",
  outcome: "outcome",
  numbers: ["prior", "absences"],
  categories: ["lunch"],
}

pub const header = "id,school,joined,prior,absences,lunch,outcome\n"

// A row's cells, apart from the outcome, which comes last.
pub data Row { background: Text, outcome: Text }

pub fn Row.with_prior(self, prior: Str) -> Row {
  var cells = @background.split(',').map(cell => Text(cell))
  cells[3] = prior
  Row { ..self, background: cells.join(",") }
}

// Children with low prior scores and free lunches are likelier to join, and do worse with or
// without the club. So a plain comparison is about 8 points too low.
pub fn rows(seed: Int, count: Size, effect: F64) -> List<Row> {
  var rng = random.new(seed)
  List.filled_by(count, id => {
    school = rng.below(3)
    has_free_lunch = rng.chance(0.4)
    need = F64(Int(has_free_lunch))
    prior = (65.0 - 5.0 * need + 12.0 * rng.normal()).round()
    absences = if rng.chance(0.05) { "" } else { "{rng.below(12)}" }
    joined = rng.chance(1.0 / (1.0 + (1.3 + (prior - 65.0) / 16.0 - 0.6 * need).exp()))
    outcome =
      0.9 * prior - 3.0 * need + F64(school) + effect * F64(Int(joined)) + 5.0 * rng.normal()
    lunch = if has_free_lunch { "free" } else { "paid" }
    Row {
      background: "c{id},s{school},{joined},{prior},{absences},{lunch}",
      outcome: outcome.to_fixed(1),
    }
  })
}

pub fn csv_of(table_rows: [Row]) -> Text {
  header + table_rows.map(row => "{row.background},{row.outcome}\n").join("")
}

pub fn study_of(table_rows: [Row]) -> Study { study.parse(csv_of(table_rows), columns) }
