import ./measure { measures_of }
import ./number { Number }

pub fn term_at(axis: Size, steps: F64, value_per_step: F64 = 1.0) -> Term {
  Term { axis, value: steps * value_per_step, place: Place { steps, value_per_step } }
}

fn profiles_for(cells: [(Number?, Text)]) -> List<Profile> {
  children = List.filled_by(cells.size, at => {
    (number, category) = cells[at]
    Child { id: "{at}", school: "", joined: false, numbers: [number], categories: [category] }
  })

  roster = Roster(["income"], ["lunch"], children)
  profiles_of(roster, measures_of(roster), [
    Group(children, List.filled_by(cells.size, at => Size(at))),
  ])
}

fn Profile.squared_distance(self, other: Profile) -> F64 { @differences(other, [0.0; 4]).squared }

test "numbers count in standard deviations, and blanks and categories by how rare they are" {
  [low, high, blank] = profiles_for([(20_000, "free"), (60_000, "free"), (none, "paid")])[..]
    else panic("there are three children")
  expect low.squared_distance(low) == 0.0
  expect low.squared_distance(high) == 4.0

  // 1 for the number, 3 for the blank, 3 / 2 for "free" and 3 for "paid".
  expect low.squared_distance(blank).is_near(8.5, 1e-12)
  expect blank.squared_distance(low) == low.squared_distance(blank)
}

test "a column that doesn't vary adds no distance" {
  profiles = profiles_for([(0.1, "free"), (0.1, "free"), (0.1, "free")])
  expect profiles[0].squared_distance(profiles[2]) == 0.0
}
