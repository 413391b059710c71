// Reads a study from CSV, and splits the outcomes from the rest as it does.
import csv
import sha256
import unicode
import ./number { Number }
import ./roster { Child, Roster }

// Each outcome that isn't blank, by the child's id.
pub type Outcomes = Map<Text, Number>

pub data Study { roster: Roster, outcomes: Outcomes }

// The names of the columns to read. Any others are ignored.
pub data Columns {
  id: Text,
  school: Text,
  joined: Text,
  outcome: Text,
  numbers: List<Text>,
  categories: List<Text>,
}

// A rare value is only loosely balanced, and many of them can add up to a false effect.
const max_category_values = 50

pub type Problem =
  | not_utf8
  | bad_row(line: Int, kind: csv.ErrorKind)
  | swallowed_rows(line: Int)
  | no_such_column(name: Text)
  | repeated_heading(name: Text)
  | column_used_twice(name: Text)
  | bad_cell(line: Int, column: Text, flaw: Flaw)
  | column_too_small(name: Text)
  | too_many_values(name: Text, count: Size)

pub table Flaw  | message: LogLine {
  blank         | "it can't be blank"
  repeated_id   | "an earlier row has the same id"
  not_yes_or_no | "expected yes or no, true or false, or 1 or 0"
  not_a_number  | "expected a number from -1,000,000,000 to 1,000,000,000, or a blank"
}

Problem is Shown {
  fn text(self) -> LogLine {
    match self {
      :not_utf8 => "the file isn't UTF-8 text"
      :bad_row(line, kind) => "line {line}: {kind.message()}"
      :swallowed_rows(line) => "line {line}: a cell has a line break and many commas, so a stray quote may have swallowed rows"
      :no_such_column(name) => "there's no column named {name}"
      :repeated_heading(name) => "more than one column is named {name}"
      :column_used_twice(name) => "column {name} is used for two things"
      :bad_cell(line, column, flaw) => "line {line}, column {column}: {flaw.message}"
      :column_too_small(name) =>
        "every number in column {name} rounds to 0 at six places, so rescale it"
      :too_many_values(name, count) => {
        limit: LogLine = "a category column may have at most {max_category_values}"
        advice: LogLine = "Group the values, or give the column as --school and pair within each"
        "column {name} has {count} different values, and {limit}. {advice}"
      }
    }
  }
}

// Where each column is in a row.
pub type Layout {
  id: Size,
  school: Size,
  joined: Size,
  outcome: Size,
  numbers: List<Size>,
  categories: List<Size>,
}
  // The outcome's column is read as nothing else.
  claim @outcome != @id and @outcome != @school and @outcome != @joined
  claim not @numbers.has(@outcome) and not @categories.has(@outcome)

fn Layout.new(header: [Text], columns: Columns) -> Layout {
  var used = List<Size>()
  id = assign_column(header, columns.id, edit used)
  school = assign_column(header, columns.school, edit used)
  joined = assign_column(header, columns.joined, edit used)
  numbers = assign_columns(header, columns.numbers, edit used)
  categories = assign_columns(header, columns.categories, edit used)
  outcome = assign_column(header, columns.outcome, edit used)
  Layout { id, school, joined, outcome, numbers, categories }
}

// Finds a column that has no use yet, and marks it as used.
fn assign_column(header: [Text], name: Str, edit used: List<Size>) -> Size {
  position = header.find_where(each => each == name) else fail Problem.no_such_column(name)
  if header.count(each => each == name) > 1 { fail Problem.repeated_heading(name) }
  if used.has(position) { fail Problem.column_used_twice(name) }
  used.push(position)
  position
}

fn assign_columns(header: [Text], names: [Text], edit used: List<Size>) -> List<Size> {
  claim if succeeds { used == old used + result }

  var positions = List<Size>()
  for name in names { positions.push(assign_column(header, name, edit used)) }
  positions
}

fn trimmed(row: [Text]) -> List<Text> { row.map(cell => Text(unicode.trim(cell))) }

pub data Cell { position: Size, text: Text }

// The part of a row that describes the child.
pub data ChildCells {
  id: Cell,
  school: Cell,
  joined: Cell,
  numbers: List<Cell>,
  categories: List<Cell>,
}

fn cell_at(row: [Text], position: Size) -> Cell { Cell { position, text: row[position] } }

fn Layout.child_cells(self, row: [Text]) -> ChildCells {
  ChildCells {
    id: cell_at(row, @id),
    school: cell_at(row, @school),
    joined: cell_at(row, @joined),
    numbers: @numbers.map(position => cell_at(row, position)),
    categories: @categories.map(position => cell_at(row, position)),
  }
}

// Two rows that differ only in their outcomes describe the same child.
pub proof fn child_ignores_outcome(layout: Layout, row: [Text], other: [Text]) {
  require row.size == other.size
  require every at in 0..row.size { at == layout.outcome or row[at] == other[at] }

  claim if layout.child_cells(row) returns cells {
    if layout.child_cells(other) returns other_cells { cells == other_cells }
  }
}

type BadCell { position: Size, flaw: Flaw }

fn read_name(cell: Cell) -> Text {
  if cell.text.is_empty() { fail BadCell { position: cell.position, flaw: :blank } }
  cell.text
}

fn read_yes_or_no(cell: Cell) -> Bool {
  match cell.text.lower_ascii() {
    "yes" | "y" | "true" | "1" => true
    "no" | "n" | "false" | "0" => false
    else => fail BadCell { position: cell.position, flaw: :not_yes_or_no }
  }
}

fn read_number(cell: Cell) -> Number? {
  if cell.text.is_empty() { return none }
  number.parse(cell.text) else fail BadCell { position: cell.position, flaw: :not_a_number }
}

fn read_child(cells: ChildCells) -> Child {
  Child {
    id: read_name(cells.id),
    school: read_name(cells.school),
    joined: read_yes_or_no(cells.joined),
    numbers: cells.numbers.map(cell => read_number(cell)),
    categories: cells.categories.map(cell => cell.text),
  }
}

// Two stray quotes make one cell of all the rows between them. The cell mustn't be trimmed first,
// since in the first or last column, its only line break can be at one end.
fn may_hold_rows(cell: Str, column_count: Int) -> Bool {
  cell.has('\n') and cell.count(",") >= column_count - 1
}

fn check_shape(row: [Text], line: Int, column_count: Int) {
  if row.any(cell => may_hold_rows(cell, column_count)) { fail Problem.swallowed_rows(line) }
  if row.size != column_count { fail Problem.bad_row(line, :wrong_cell_count) }
}

// What the rows have said so far, in the file's order.
type Rows {
  children: List<Child>,
  ids: Set<Text>,
  outcomes: Outcomes,
  has_nonzero: List<Bool>,  // For each number column, as it's written and before any rounding.
}
  claim @children.all_distinct(child => child.id)
  claim every child in @children { @ids.has(child.id) }

fn Rows.new(layout: Layout) -> Rows {
  Rows { children: [], ids: Set(), outcomes: Map(), has_nonzero: layout.numbers.map(_ => false) }
}

fn Rows.add(edit self, row: [Text], layout: Layout) {
  child = read_child(layout.child_cells(row))
  if not @ids.add(child.id) { fail BadCell { position: layout.id, flaw: :repeated_id } }
  if read_number(cell_at(row, layout.outcome)) is some(outcome) { @outcomes[child.id] = outcome }
  @children.push(child)

  for column, position in layout.numbers {
    @has_nonzero[column] = @has_nonzero[column] or number.is_nonzero(row[position])
  }
}

// Reads the rows below the headings, and stops at the first that's bad.
fn read_rows(edit reader: csv.Reader, headings: [Text], layout: Layout) -> Rows {
  var rows = Rows(layout)
  while reader.next() {
    check_shape(reader.row, reader.line, headings.size)
    rows.add(trimmed(reader.row), layout) catch BadCell(bad) {
      fail Problem.bad_cell(reader.line, headings[bad.position], bad.flaw)
    }
  }

  rows
}

// A column that's lost in rounding would look balanced, however the groups differ.
fn check_number_sizes(rows: Rows, names: [Text]) {
  for column, name in names {
    if rows.has_nonzero[column]
        and rows.children.all(child => (child.numbers[column] else 0) == 0) {
      fail Problem.column_too_small(name)
    }
  }
}

fn check_category_values(children: [Child], names: [Text]) {
  claim if succeeds { roster.have_few_values(children, names.size) }

  for column, name in names {
    count = Set.of(children.map(child => child.categories[column])).size
    if count > max_category_values { fail Problem.too_many_values(name, count) }
  }
}

// Ties in the matching go to the earlier child. But files are often sorted by outcome, and are
// sometimes given their ids afterward, so neither the rows' order nor the ids' may decide a tie.
fn in_neutral_order(take children: List<Child>) -> List<Child> {
  claim is_permutation(result, old children)

  var keyed = List<([u8; 32], Child)>()
  for at, child in take children {
    invariant keyed.map(each => each.1) == (old children)[..at]

    keyed.push((sha256.sha256(child.id), child))
  }

  spec unsorted = keyed
  keyed.sort_with((first, second) => first.0[..] < second.0[..])
  spec sorted = keyed
  proof permutation_map(sorted, unsorted, each => each.1)

  var ordered = List<Child>()
  for at, (_, child) in take keyed {
    invariant ordered == sorted[..at].map(each => each.1)

    ordered.push(child)
  }

  ordered
}

pub fn parse(text: Str, columns: Columns) -> Study {
  // `csv.named_reader` would refuse a repeated heading, even of a column that isn't used.
  var reader = csv.reader(text, ',')
  headings = if reader.next() { trimmed(reader.row) } else { [] }
  layout = Layout(headings, columns)
  rows = read_rows(edit reader, headings, layout)
  check_number_sizes(rows, columns.numbers)

  Rows { children, outcomes, .. } = take rows
  ordered = in_neutral_order(children)
  check_category_values(ordered, columns.categories)
  Study { roster: Roster(columns.numbers, columns.categories, ordered), outcomes }
}
