// All that the matching may know about the children. Outcomes have no place here.
import ./number { Number }

pub data Child {
  id: Text,
  school: Text,
  joined: Bool,
  numbers: List<Number?>,  // One for each number column, and none for a blank cell.
  categories: List<Text>,  // One for each category column. Blank is a category like any other.
}

pub data Roster { number_names: List<Text>, category_names: List<Text>, children: List<Child> }

pub fn Roster.participant_count(self) -> Int { @children.count(child => child.joined) }
