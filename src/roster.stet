// All that the matching may know about the children. Outcomes have no place here.
import ./number { Number }

pub data Child {
  id: Text,
  school: Text,
  joined: Bool,
  numbers: List<Number?>,  // One for each number column, and none for a blank cell.
  categories: List<Text>,  // One for each category column. Blank is a category like any other.
}

pub fn Child.has_blank_number(self) -> Bool { @numbers.has(none) }

pub type Roster {
  pub readonly number_names: List<Text>,
  pub readonly category_names: List<Text>,
  pub readonly children: List<Child>,
}
  // No id appears twice, so a position stands for one child, and each child has one position.
  claim @children.all_distinct(child => child.id)

  // Every report is made from a roster, so none rests on a category column of many values.
  claim have_few_values(@children, @category_names.size)

pub spec fn have_few_values(children: [Child], category_columns: Size) -> Bool {
  every column in 0..category_columns {
    Set.of(children.map(child => child.categories.get(column) else "")).size <= 50
  }
}

pub fn Roster.new(
  take number_names: List<Text>,
  take category_names: List<Text>,
  take children: List<Child>,
) -> Roster {
  proved require children.all_distinct(child => child.id)
  proved require have_few_values(children, category_names.size)

  Roster { number_names, category_names, children }
}

pub fn Roster.participant_count(self) -> Int { @children.count(child => child.joined) }
