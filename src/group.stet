// A group of children, and their values of each measure.
import ./measure { Measure }
import ./number { Number }
import ./roster { Child }
import ./sums { Scaled, Sums, scaled_average }

// What the claims compare, straight from the children's cells. It mustn't call `Measure.value` or
// `Group.values_on`, or a slip there would change the claims too.
pub spec fn cells_of(measure: Measure, children: [Child], members: [Size]) -> [Number] {
  match measure {
    :number(column) => members.filter_map(at => number_at(children, at, column))
    :blank(column) => members.map(at => one_if(number_at(children, at, column) is none))
    :category(column, value) => members.map(at => one_if(is_in(children, at, column, value)))
  }
}

pub spec fn number_at(children: [Child], at: Size, column: Size) -> Number? {
  if at < children.size and column < children[at].numbers.size {
    children[at].numbers[column]
  } else {
    none
  }
}

pub spec fn is_in(children: [Child], at: Size, column: Size, value: Text) -> Bool {
  at < children.size
    and column < children[at].categories.size
    and children[at].categories[column] == value
}

spec fn one_if(condition: Bool) -> Number {
  if condition { 1 } else { 0 }
}

// Some of the children, by their positions. Their categories are counted once and for all, since a
// column can have dozens.
pub type Group {
  pub readonly children: [Child],
  pub readonly members: List<Size>,
  tally: Map<(Size, Text), Int>,
}
  claim is_tally_of(@tally, @children, @members)

spec fn is_tally_of(tally: Map<(Size, Text), Int>, children: [Child], members: [Size]) -> Bool {
  every column: Size {
    every value: Text {
      (tally.get((column, value)) else 0) == members.count(at => is_in(children, at, column, value))
    }
  }
}

pub fn Group.new(children: [Child], take members: List<Size>) -> Group {
  claim result.children == children and result.members == old members

  var tally = Map<(Size, Text), Int>()
  for done, member in members {
    invariant is_tally_of(tally, children, members[..done])

    for next, category in children[member].categories {
      invariant every column: Size {
        every value: Text {
          (tally.get((column, value)) else 0)
            == members[..done].count(at => is_in(children, at, column, value))
              + Int(column < next and is_in(children, member, column, value))
        }
      }

      tally.get_or_insert((next, category), 0) += 1
    }
  }

  Group { children, members, tally }
}

pub fn Group.values_on(self, measure: Measure) -> List<Number> {
  claim result == cells_of(measure, @children, @members)

  @members.filter_map(member => measure.value(@children[member]))
}

pub fn Group.sums_on(self, measure: Measure) -> Sums {
  claim result.values == cells_of(measure, @children, @members)

  if measure is :category(column, value) { return @sums_in(column, value) }
  Sums(@values_on(measure))
}

pub fn Group.count_in(self, column: Size, value: Text) -> Int { @tally.get((column, value)) else 0 }

fn Group.sums_in(self, column: Size, value: Text) -> Sums {
  claim result.values == cells_of(:category(column, value), @children, @members)

  spec cells = cells_of(:category(column, value), @children, @members)
  Sums.of_share(proof_only(cells), @members.size, @count_in(column, value))
}

pub spec fn averages_are_equal(a: [Number], b: [Number]) -> Bool {
  scaled_average(a, b) == scaled_average(b, a)
}

pub fn have_one_average(measure: Measure, first: Group, second: Group) -> Bool {
  claim result == averages_are_equal(
    cells_of(measure, first.children, first.members),
    cells_of(measure, second.children, second.members),
  )

  Scaled(first.sums_on(measure), second.sums_on(measure)).gap.is_zero()
}
