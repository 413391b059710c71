// A plain reading of how the first round's pairs are made. It's given the log odds, and must not
// call the code that it's used to check.
import sha256
import ./drawn { Drawn, Pupil }
import ./plain

// Drawn cells are coarse, so two distances that are nearer than this differ only by rounding.
const rounding = 1e-9

data Possible { distance: F64, participant: Size, partner: Size }

// Returns each pair's ids, closest first. There's one of `log_odds` for each of the pupils.
pub fn first_round(sample: Drawn, log_odds: [F64]) -> List<(Text, Text)> {
  pupils = sample.pupils
  hashes = pupils.map(pupil => copy sha256.sha256(pupil.id)[..])
  var left = possible_pairs(sample, log_odds), pairs = List<(Text, Text)>()
  while left.map(each => each.distance).min() is some(least) {
    closest = left.filter(each => each.distance <= least + rounding)
    next = closest.min_by(each => hashes[each.participant] + hashes[each.partner])
      else panic("some pair is the closest")

    pairs.push((pupils[next.participant].id, pupils[next.partner].id))
    left.retain(each => each.participant != next.participant and each.partner != next.partner)
  }

  pairs
}

fn possible_pairs(sample: Drawn, log_odds: [F64]) -> List<Possible> {
  pupils = sample.pupils
  inputs = plain.predictors(sample.columns, pupils)
  limit = plain.closeness_limit(sample, log_odds)
  var possible = List<Possible>()
  for participant, a in pupils {
    for partner, b in pupils {
      if not may_pair(a, b) { continue }
      gap = (log_odds[participant] - log_odds[partner]) / limit
      if gap.abs() > 1.0 + rounding { continue }
      backgrounds = inputs.sum(input => (input[participant] - input[partner]).powi(2))
      possible.push(Possible { distance: gap * gap + backgrounds, participant, partner })
    }
  }

  possible
}

fn may_pair(participant: Pupil, partner: Pupil) -> Bool {
  participant.joined
    and not partner.joined
    and participant.school == partner.school
    and not participant.lacks_a_number()
    and not partner.lacks_a_number()
}
