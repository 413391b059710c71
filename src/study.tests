import random
import ./drawn { Drawn }

const columns = Columns {
  id: "id",
  school: "school",
  joined: "joined",
  outcome: "outcome",
  numbers: ["prior"],
  categories: ["lunch"],
}

const header = "id,school,joined,prior,lunch,outcome\n"

test "columns are found by name, cells are trimmed, and other columns are ignored" {
  study = parse(
    "\u{feff}outcome, lunch ,note,prior,joined,school,id\r\n7,free,hi, 1.5 ,Yes,\"Oak, East\",a\r\n",
    columns,
  )

  expect study.roster.children
    == [Child { id: "a", school: "Oak, East", joined: true, numbers: [1.5], categories: ["free"] }]
  expect study.outcomes.size == 1 and study.outcomes.get("a") == 7
}

test "a background or an outcome may be blank" {
  study = parse(header + "a,Oak,0,,,\n", columns)
  expect study.roster.children
    == [Child { id: "a", school: "Oak", joined: false, numbers: [none], categories: [""] }]
  expect study.outcomes.is_empty()
}

test "a bad cell is refused, with its line and column" {
  good = header + "a,Oak,yes,1,free,2\n"
  expect parse(good + ",Oak,no,1,free,2", columns) fails :bad_cell(3, "id", :blank)
  expect parse(good + "a ,Elm,no,1,free,2", columns) fails :bad_cell(3, "id", :repeated_id)
  expect parse(good + "b,,no,1,free,2", columns) fails :bad_cell(3, "school", :blank)
  expect parse(good + "b,Oak,,1,free,2", columns) fails :bad_cell(3, "joined", :not_yes_or_no)
  expect parse(good + "b,Oak,no,NA,free,2", columns) fails :bad_cell(3, "prior", :not_a_number)
  expect parse(good + "b,Oak,no,1,free,B+", columns) fails :bad_cell(3, "outcome", :not_a_number)
}

test "the outcome's column can't be used for anything else" {
  name = each("id", "school", "joined", "prior", "lunch")
  expect parse(header, Columns { ..columns, outcome: name }) fails :column_used_twice(_)
}

test "a missing column is refused" {
  expect parse("id,school,joined,lunch,outcome\n", columns) fails :no_such_column("prior")
  expect parse("", columns) fails :no_such_column("id")
}

test "the children's order follows neither the rows nor the ids" {
  rows = ["1", "2", "3", "4"].map(id => "{id},Oak,yes,1,free,{id}\n")
  ordered = each(rows, rows.reversed())
  children = parse(header + ordered.join(""), columns).roster.children
  expect children.map(child => child.id) == ["4", "3", "1", "2"]
}

test "every row becomes one child, with that row's cells and outcome" (seed: u32) {
  sample = Drawn(seed)
  Study { roster, outcomes } = parse(sample.file(), sample.columns)
  expect roster.children.size == sample.pupils.size
  expect roster.number_names == sample.columns.numbers
  expect roster.category_names == sample.columns.categories

  for pupil in sample.pupils {
    child = roster.children.first_where(each => each.id == pupil.id) else panic("a row was lost")
    expect child.school == pupil.school and child.joined == pupil.joined
    expect child.numbers.map(cell => cell.map(each => F64(each))) == pupil.numbers
    expect child.categories == pupil.categories
    expect outcomes.get(pupil.id).map(each => F64(each)) == pupil.outcome
  }
}

// Cells that are blank or 0, that aren't 0 but round to it, and that survive rounding.
const empty_cells: List<Text> = ["", "0", "-0.000", "0e12", "0.0E-7"]
const tiny_cells: List<Text> = ["0.0000004", "-0.0000005", "1.2e-17", "9E-300", "1e-400"]
const ordinary_cells: List<Text> = ["0.00000051", "-1e-6", "20"]

test "a number column is refused just when rounding leaves nothing of its values" {
  all = empty_cells + tiny_cells + ordinary_cells
  numbers: List<Text> = each(["dose", "prior"], ["prior", "dose"])
  prior = each("0", "7")
  for cells in all.flat_map(a => all.flat_map(b => all.map(c => [a, b, c]))) {
    var text: Text = "id,school,joined,prior,dose,lunch,outcome\n"
    for id, cell in cells { text += "{id},Oak,{id % 2},{prior},{cell},1e-9,1e-9\n" }
    is_lost =
      cells.any(cell => tiny_cells.has(cell)) and not cells.any(cell => ordinary_cells.has(cell))

    _ = parse(text, Columns { ..columns, numbers }) catch e {
      expect is_lost and "{e}".contains("column dose") and "{e}".contains("rescale")
      continue
    }

    expect not is_lost
  }
}

test "just a category column of over 50 values is refused, whichever children have them" {
  count = each(1, 50, 51, 52, 120)
  categories: List<Text> = each(["area", "lunch"], ["lunch", "area"])
  (joined, prior) = each(("yes", "7"), ("no", "7"), ("no", ""))

  // Each child has a school and an age of their own. Spaces make no new value, but case does.
  var text: Text = "id,school,joined,prior,age,lunch,area,outcome\n"
  for id in 0..2 * count {
    value = id / 2
    area: Text = if value == 0 { "" } else { "{["a", "A"][value % 2]}{value / 2}" }
    text += "{id},s{id},{joined},{prior},{id},{id % 50},{" ".repeat(id % 2)}{area},\n"
  }

  _ = parse(text, Columns { ..columns, numbers: ["prior", "age"], categories }) catch e {
    expect count > 50 and "{e}".starts_with("column area has {count} different values")
    return
  }

  expect count <= 50
}

// Returns why the file is refused, or nothing if it isn't.
fn refusal_of(text: Str) -> Text {
  _ = parse(text, columns) catch e { return "{e}" }
  ""
}

test "two stray quotes are refused, whichever cells they're in" {
  ending = each("\n", "\r\n")
  cells: List<Text> = ["", "", "Oak", "yes", "1", "free", "2", ""]
  for first in 0..4 * cells.size {
    for second in first + 1..4 * cells.size {
      var rows = List.filled(4, cells)
      for id, edit row in rows { row[1] = "{id}" }
      for at in [first, second] { rows[at / cells.size][at % cells.size] = "\"" }

      lines = rows.map(row => row.join(",") + ending)
      text = "before,id,school,joined,prior,lunch,outcome,after{ending}" + lines.join("")
      expect refusal_of(text).contains("line {first / cells.size + 2}")
    }
  }
}

test "a row that's short because it swallowed others is blamed on a stray quote" {
  expect refusal_of(header + "a,\",yes,1,free,2\nb,Oak,no,1,\",2\n").contains("stray quote")
}

test "a quoted cell is refused just if it has a line break and a row's worth of commas" {
  commas = ",".repeat(each(0, 5, 6, 7, 20))
  line_break = each("", "\n", "\r\n")
  cell = each("{line_break}x{commas}", "{commas}x{line_break}", "x{line_break}\"\"{commas}x")
  last_cells = each("\"{cell}\",2,", "free,2,\"{cell}\"")

  // The second row begins on line 5.
  text = "id,school,joined,prior,lunch,outcome,note\n\na,Oak,yes,1,free,2,\"two\nlines\"\n"
    + "b,\"Oak,\nEast\",no,1,{last_cells}\n"
  is_suspect = line_break != "" and commas.size >= 6
  study = parse(text, columns) catch e {
    expect is_suspect and "{e}".starts_with("line 5:") and "{e}".contains("stray quote")
    return
  }

  expect not is_suspect and study.roster.children.size == 2
}

test "whatever the unused columns' headings are, the study is the same" (
  headings: List<Text>,
  seed: u32,
) {
  used: List<Text> = ["id", "school", "joined", "prior", "lunch", "outcome"]
  awkward: List<Text> = ["", " ", "note", " note", "ID", "a,\nb,,,,,,,,,,,,,,,,,,,,,,,,,,,,,,"]
  var names = copy used, cells: List<Text> = ["a", "Oak", "yes", "1", "free", "2"]
  var rng = random.new(seed)
  for heading in headings + awkward {
    if used.has(unicode.trim(heading)) { continue }
    for _ in 0..rng.below(3) {
      at = rng.below(names.size + 1)
      names.insert(at, heading)
      cells.insert(at, "x")
    }
  }

  var writer = csv.Writer.for_programs(',')
  writer.write_row(names)
  writer.write_row(cells)
  expect parse(writer.take_text(), columns) == parse(header + "a,Oak,yes,1,free,2\n", columns)
}

test "any used column with a repeated heading is refused by name" {
  name = each("id", "school", "joined", "prior", "lunch", "outcome")
  text = each("{name},{header}", header.replace("\n", ", {name} \n"))
  expect refusal_of(text) == "more than one column is named {name}"
}
