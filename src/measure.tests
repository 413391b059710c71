const ann = Child { id: "a", school: "Oak", joined: true, numbers: [9, 71.5], categories: ["paid"] }
const ben = Child { id: "b", school: "Oak", joined: false, numbers: [8, none], categories: [""] }

const both = Roster(["age", "prior"], ["lunch"], [ann, ben])

test "each number, each column with blanks and each category is a measure" {
  measures = measures_of(both)
  expect measures.map(measure => measure.label(both))
    == ["age", "prior", "prior is blank", "lunch is blank", "lunch = paid"]
  expect measures.map(measure => measure.value(ann)) == [9, 71.5, 0, 0, 1]
  expect measures.map(measure => measure.value(ben)) == [8, none, 1, 1, 0]
}
