// Pairs participants with nonparticipants at the same school, closest first.
import ./distance { Ruler }
import ./profile { Term }
import ./roster { Child }

// The caliper, and a little room so that rounding doesn't choose among the children who are just
// that far away.
const widest_gap = distance.caliper + 1e-9

// The ruler measures these same children, in the same order.
pub data Candidates { children: [Child], ruler: Ruler }

// The children are positions in the roster.
pub data Pair { participant: Size, nonparticipant: Size, distance: F64 }

pub fn Pair.has(self, child: Int) -> Bool { @participant == child or @nonparticipant == child }

pub spec fn appearances(pairs: [Pair], child: Int) -> Int { pairs.count(pair => pair.has(child)) }

pub spec fn share_no_child(pairs: [Pair], children: [Child]) -> Bool {
  every child in 0..children.size { appearances(pairs, child) <= 1 }
}

// A child's appearances are those in the first pairs and those in the rest.
pub proof fn appearances_split(pairs: [Pair], at: Size, child: Int) {
  require at <= pairs.size

  claim appearances(pairs, child)
    == appearances(pairs[..at], child) + appearances(pairs[at..], child)
}

// Each of `part` is one of `whole`, and no child appears in it more often.
pub spec fn are_among(part: [Pair], whole: [Pair]) -> Bool {
  (every pair in part {
    any each in whole { identical(each, pair) }
  }) and every child: Int { appearances(part, child) <= appearances(whole, child) }
}

pub proof fn part_is_among(part: [Pair], rest: [Pair], whole: [Pair]) {
  require is_permutation(part + rest, whole)

  claim are_among(part, whole)
}

pub spec fn is_allowed(pair: Pair, children: [Child], scores: [F64]) -> Bool {
  max(pair.participant, pair.nonparticipant) < min(children.size, scores.size)
    and children[pair.participant].joined
    and not children[pair.nonparticipant].joined
    and children[pair.participant].school == children[pair.nonparticipant].school
    and (scores[pair.participant] - scores[pair.nonparticipant]).abs() <= 0.200_000_001
}

spec fn is_complete(children: [Child], at: Size) -> Bool {
  at < children.size and not children[at].numbers.has(none)
}

pub spec fn has_no_blank(pair: Pair, children: [Child]) -> Bool {
  is_complete(children, pair.participant) and is_complete(children, pair.nonparticipant)
}

// Returns the participant and the nonparticipant, or none if two children can't make a pair.
fn Candidates.sides(self, child: Size, other: Size) -> (Size, Size)? {
  claim if result is some((participant, nonparticipant)) {
    is_allowed(Pair { participant, nonparticipant, distance: 0.0 }, @children, @ruler.scores)
      and (result == (child, other) or result == (other, child))
  }

  if @children[child].joined == @children[other].joined { return none }
  if @children[child].school != @children[other].school { return none }
  (participant, nonparticipant) = if @children[child].joined {
    (child, other)
  } else {
    (other, child)
  }

  gap = (@ruler.scores[participant] - @ruler.scores[nonparticipant]).abs()
  if gap <= widest_gap { (participant, nonparticipant) } else { none }
}

// No two pairs tie in this order, which `closest_first` needs in order to end.
pub fn Pair.comes_before(self, other: Pair) -> Bool {
  if @distance != other.distance { return @distance < other.distance }
  (@participant, @nonparticipant) < (other.participant, other.nonparticipant)
}

// In this order, all who could pair with a child are next to each other.
fn Candidates.search_key(self, child: Size) -> (Str, Bool, F64) {
  (@children[child].school, @children[child].joined, @ruler.scores[child])
}

// Children with the same key here make equally close pairs with anyone.
fn Candidates.twin_key(self, child: Size) -> ((Str, Bool, F64), [Term]) {
  (@search_key(child), @ruler.profiles[child].terms[..])
}

// Children who have one twin key, in the roster's order. Ties go to the earlier child, so a search
// only needs the first who isn't paired, however many there are.
type Twins { members: [Size] }

spec fn are_complete(groups: [Twins], children: [Child]) -> Bool {
  every twins in groups {
    every member in twins.members { is_complete(children, member) }
  }
}

// Returns the first who isn't paired, or the last if all are.
fn Twins.next_up(edit self, is_paired: [Bool]) -> Size {
  claim (old @members).has(result)
  claim every member in @members { (old @members).has(member) }

  while @members.size > 1 and is_paired[@members[0]] { @members = @members[1..] }
  @members[0]
}

// Returns the closest pair that `child` can make with a child who isn't paired yet.
fn Candidates.closest_pair(self, child: Size, edit groups: [Twins], is_paired: [Bool]) -> Pair? {
  require not is_paired[child]
  proved require is_complete(@children, child) and are_complete(groups, @children)
  claim are_complete(groups, @children)
  claim if result is some(pair) { is_available(pair, self, is_paired) }

  ((school, joined, score), terms) = @twin_key(child)
  middle = groups.partition_point(twins => {
    @twin_key(twins.members[0]) < ((school, not joined, score), terms)
  })

  // Participants are taken from the top, so those above are mostly paired. A pair that's found
  // below cuts short the search among them.
  var best: Pair? = none
  for step in [-1, 1] {
    var at = if step > 0 { middle } else { middle - 1 }
    while 0 <= at < groups.size {
      other = groups[at].next_up(is_paired)
      (participant, nonparticipant) = @sides(child, other) else break

      // From here on, everyone is farther away than the best pair is.
      least = @ruler.least_from(child, other, @ruler.scores[other] - score)
      if best is some(closest) and least > closest.distance { break }

      if not is_paired[other] {
        apart = @ruler.between(participant, nonparticipant)
        pair = Pair { participant, nonparticipant, distance: apart }
        if best is not some(closest) or pair.comes_before(closest) { best = pair }
      }

      at += step
    }
  }

  best
}

spec fn is_available(pair: Pair, candidates: Candidates, is_paired: [Bool]) -> Bool {
  is_allowed(pair, candidates.children, candidates.ruler.scores)
    and has_no_blank(pair, candidates.children)
    and is_paired.get(pair.participant) == false
    and is_paired.get(pair.nonparticipant) == false
}

// Makes the closest pair of all, then the closest among the children who are left, and so on.
// Returns them in that order. A child with a blank number is never paired.
//
// Listing every possible pair would take too much memory. But two children who are each other's
// closest are sure to be paired, and a chain from each child to their closest always ends in two
// such children. That gives the same pairs, for a few searches per child.
pub fn closest_first(candidates: Candidates) -> List<Pair> {
  claim share_no_child(result, candidates.children)
  claim every pair in result {
    is_allowed(pair, candidates.children, candidates.ruler.scores)
  }

  claim every pair in result { has_no_blank(pair, candidates.children) }

  count = candidates.children.size
  var order = List.filled_by(count, child => Size(child))

  // A blank could stand for any value, so nobody is known to be like a child who has one.
  order.retain(child => not candidates.children[child].has_blank_number())
  order.sort_by(child => candidates.twin_key(child))
  var groups =
    order.chunks_by(child => candidates.twin_key(child)).map(members => Twins { members })

  var pairs = List<Pair>(), is_paired = List.filled(count, false)
  var waiting = order.filter(child => candidates.children[child].joined), chain = List<Size>()
  while (chain.pop() else waiting.pop()) is some(child) {
    invariant every each in 0..count { appearances(pairs, each) == Int(is_paired[each]) }
    invariant every pair in pairs {
      is_allowed(pair, candidates.children, candidates.ruler.scores)
    }

    invariant every pair in pairs { has_no_blank(pair, candidates.children) }
    invariant are_complete(groups, candidates.children)
    invariant every each in chain { is_complete(candidates.children, each) }
    invariant every each in waiting { is_complete(candidates.children, each) }

    if is_paired[child] { continue }
    pair = candidates.closest_pair(child, edit groups, is_paired) else continue
    partner = if pair.participant == child { pair.nonparticipant } else { pair.participant }
    if chain.last() == partner {
      is_paired[pair.participant] = true
      is_paired[pair.nonparticipant] = true
      pairs.push(pair)
    } else {
      chain.extend([child, partner])
    }
  }

  pairs.sort_with((pair, other) => pair.comes_before(other))
  pairs
}
