// The background measures: the numbers about a child that the two groups are compared on.
import ./number { Number }
import ./roster { Child, Roster }

// A column is a position among the roster's number columns, or among its category columns.
pub type Measure =
  | number(column: Size)                 // the cell's number, if it has one
  | blank(column: Size)                  // 1 if that cell is blank, and otherwise 0
  | category(column: Size, value: Text)  // 1 if the cell has this value, and otherwise 0

pub fn Measure.value(self, child: Child) -> Number? {
  match self {
    :number(column) => child.numbers[column]
    :blank(column) => if child.numbers[column] is none { 1 } else { 0 }
    :category(column, value) => if child.categories[column] == value { 1 } else { 0 }
  }
}

pub fn Measure.column_name(self, roster: Roster) -> Text {
  match self {
    :number(column) | :blank(column) => roster.number_names[column]
    :category(column, _) => roster.category_names[column]
  }
}

pub fn Measure.label(self, roster: Roster) -> Text {
  match self {
    :number(column) => roster.number_names[column]
    :blank(column) => "{roster.number_names[column]} is blank"
    :category(column, "") => "{roster.category_names[column]} is blank"
    :category(column, value) => "{roster.category_names[column]} = {value}"
  }
}

// Whether there's a measure for every number column, every kind of blank and every category.
pub spec fn covers(measures: [Measure], roster: Roster) -> Bool {
  covers_numbers(measures, roster, roster.number_names.size)
    and covers_categories(measures, roster, roster.category_names.size)
}

spec fn covers_numbers(measures: [Measure], roster: Roster, columns: Size) -> Bool {
  every column in 0..columns {
    measures.has(:number(column)) and every child in roster.children {
      if column < child.numbers.size and child.numbers[column] is none {
        measures.has(:blank(column))
      }
    }
  }
}

spec fn covers_categories(measures: [Measure], roster: Roster, columns: Size) -> Bool {
  every column in 0..columns {
    every child in roster.children {
      if column < child.categories.size {
        measures.has(:category(column, child.categories[column]))
      }
    }
  }
}

pub fn measures_of(roster: Roster) -> List<Measure> {
  claim covers(result, roster)

  var measures = List<Measure>()
  for column in 0..roster.number_names.size {
    measures.push(:number(column))
    if roster.children.any(child => child.numbers[column] is none) { measures.push(:blank(column)) }
  }

  for column in 0..roster.category_names.size {
    invariant covers_categories(measures, roster, column)

    values = Set.of(roster.children.map(child => child.categories[column])).keys().sorted()
    measures.append(values.map(value => Measure.category(column, value)))
  }

  measures
}
