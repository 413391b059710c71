// The rules about who is paired, for claims. They speak of children by id, as the user's file does.
import ./matching { Matching }
import ./pairing
import ./roster { Roster }
import ./unmatched

// How many of these positions in the roster have this id.
spec fn mentions(positions: [Size], roster: Roster, id: Text) -> Int {
  positions.count(at => at < roster.children.size and roster.children[at].id == id)
}

pub spec fn none_is_paired_twice(matched: Matching, roster: Roster) -> Bool {
  participants = matched.tightening.pairs.map(pair => pair.participant)
  partners = matched.tightening.pairs.map(pair => pair.nonparticipant)
  every child in roster.children {
    mentions(participants, roster, child.id) + mentions(partners, roster, child.id) <= 1
  }
}

// Each participant's id is paired or unmatched just once, and the two lists have nothing else.
pub spec fn every_participant_is_counted(matched: Matching, roster: Roster) -> Bool {
  paired = matched.tightening.pairs.map(pair => pair.participant)
  left = matched.unmatched.map(each => each.participant)
  paired.size + left.size == roster.children.count(child => child.joined)
    and every child in roster.children {
      mentions(paired, roster, child.id) + mentions(left, roster, child.id) == Int(child.joined)
    }
}

proof fn mentions_are_of_one_position(positions: [Size], roster: Roster, at: Size) {
  require at < roster.children.size

  claim mentions(positions, roster, roster.children[at].id) == positions.count(each => each == at)
}

// No id appears twice in a roster, so what the matching claims of positions is true of ids.
pub proof fn follow_from_positions(matched: Matching, roster: Roster) {
  require pairing.share_no_child(matched.tightening.pairs, roster.children)
  require unmatched.accounts_for_all(roster.children, matched.tightening.pairs, matched.unmatched)
  require every pair in matched.tightening.pairs { pair.participant != pair.nonparticipant }

  claim none_is_paired_twice(matched, roster)
  claim every_participant_is_counted(matched, roster)

  spec participants = matched.tightening.pairs.map(pair => pair.participant)
  spec partners = matched.tightening.pairs.map(pair => pair.nonparticipant)
  spec left = matched.unmatched.map(each => each.participant)
  prove every at, child in roster.children {
    mentions(participants, roster, child.id) + mentions(partners, roster, child.id) <= 1
      and mentions(participants, roster, child.id) + mentions(left, roster, child.id)
        == Int(child.joined)
  } by {
    mentions_are_of_one_position(participants, roster, at)
    mentions_are_of_one_position(partners, roster, at)
    mentions_are_of_one_position(left, roster, at)
    prove participants.count(each => each == at) + partners.count(each => each == at)
      == pairing.appearances(matched.tightening.pairs, at)
  }
}
