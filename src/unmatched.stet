// Accounts for the participants who have no pair.
import ./pairing { Pair }
import ./roster { Child }

pub table Reason  | description: Str {
  blank_number    | "had a blank background number"
  alone_at_school | "had no nonparticipant at their school"
  no_close_match  | "had no close nonparticipant left"
  dropped         | "lost their pair in tightening"
}

pub data Unmatched { participant: Size, reason: Reason }

// Each participant is in one pair or is listed once as unmatched, and nobody else is listed.
pub spec fn accounts_for_all(children: [Child], pairs: [Pair], unmatched: [Unmatched]) -> Bool {
  pairs.size + unmatched.size == children.count(child => child.joined)
    and every at, child in children {
      pairs.count(pair => pair.participant == at) + unmatched.count(each => each.participant == at)
        == Int(child.joined)
    }
}

// `dropped` has the pairs that were made at first, and then given up.
pub fn find(children: [Child], pairs: [Pair], dropped: [Pair]) -> List<Unmatched> {
  proved require pairing.share_no_child(pairs, children)
  proved require every pair in pairs {
    pair.participant < children.size and children[pair.participant].joined
  }

  claim accounts_for_all(children, pairs, result)

  var is_unmatched = children.map(child => child.joined)
  for done, pair in pairs {
    invariant is_unmatched.count(each => each) + done == children.count(child => child.joined)
    invariant every at, child in children {
      pairs[..done].count(each => each.participant == at) + Int(is_unmatched[at])
        == Int(child.joined)
    }

    // No earlier pair has this participant.
    proof pairing.appearances_split(pairs, done, pair.participant)
    is_unmatched[pair.participant] = false
  }

  was_dropped = Set.of(dropped.map(pair => pair.participant))
  schools_with_others =
    Set.of(children.filter_map(child => if child.joined { none } else { child.school }))

  var unmatched = List<Unmatched>()
  for participant, child in children {
    invariant unmatched.size == is_unmatched[..participant].count(each => each)
    invariant every at in 0..children.size {
      unmatched.count(each => each.participant == at) == Int(at < participant and is_unmatched[at])
    }

    if not is_unmatched[participant] { continue }
    reason: Reason = if child.has_blank_number() {
      :blank_number
    } else if was_dropped.has(participant) {
      :dropped
    } else if schools_with_others.has(child.school) {
      :no_close_match
    } else {
      :alone_at_school
    }

    unmatched.push(Unmatched { participant, reason })
  }

  unmatched
}
