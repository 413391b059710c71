// The difference in outcomes within pairs, and how much hidden bias could explain it away.
//
// The interval and the bias both come from one test, so they can't contradict each other. If the
// club did nothing, each pair's difference was as likely to have had the other sign. A hidden bias
// of Γ lets one child of a pair have up to Γ times the other's odds of joining, and so makes one
// sign up to Γ times as likely. This is Rosenbaum's bound for the permutational t-test (Biometrics
// 63, 2007), with the normal approximation.
import ./number { Number }

// The normal deviate for a two-sided test at the 5% level.
const z = 1.959963984540054

pub data PairOutcomes { participant: Number, nonparticipant: Number }

pub data Effect {
  participant_average: F64,
  nonparticipant_average: F64,
  difference: F64,
  untied_count: Int,    // The pairs whose outcomes differ. The test learns nothing from the others.
  margin: F64,          // Half the width of the 95% interval.
  bias_to_doubt: F64?,  // The Γ at which it could be chance, or none if it could be already.
  bias_to_erase: F64,   // The Γ that could cause all of it. Infinite if no pair goes the other way.
}

// In millionths.
spec fn total_difference(pairs: [PairOutcomes]) -> Int {
  pairs.sum(pair => pair.participant.units - pair.nonparticipant.units)
}

pub fn estimate(pairs: [PairOutcomes]) -> Effect {
  // The interval has no ends unless there are more than z² pairs.
  require pairs.size >= 4
  claim identical(result.difference, F64(i128(total_difference(pairs))) / F64(pairs.size) / 1e6)

  count = F64(pairs.size)
  differences = pairs.map(pair => pair.participant.units - pair.nonparticipant.units)
  gains = differences.sum(each => i128(max(each, 0)))
  losses = differences.sum(each => i128(max(-each, 0)))
  prove gains - losses == total_difference(pairs)
  average = F64(gains - losses) / count
  scatter = differences.sum(each => (F64(each) - average).powi(2))

  toward = F64(max(gains, losses))
  against = F64(min(gains, losses))
  noise = z * differences.sum(each => F64(each).powi(2)).sqrt()
  Effect {
    participant_average: number.average(pairs.map(pair => pair.participant)),
    nonparticipant_average: number.average(pairs.map(pair => pair.nonparticipant)),
    difference: average / number.units_in_one,
    untied_count: differences.count(each => each != 0),
    margin: z * (scatter / (count * (count - z * z))).sqrt() / number.units_in_one,
    bias_to_doubt: bias_to_doubt(toward, against, noise),
    bias_to_erase: if gains == losses { 1.0 } else { toward / against },
  }
}

// `toward` and `against` total the differences that have the effect's sign and the other sign. The
// test passes while toward - Γ × against > noise × √Γ, which is a quadratic in √Γ.
fn bias_to_doubt(toward: F64, against: F64, noise: F64) -> F64? {
  if toward - against <= noise { return none }
  root = 2.0 * toward / (noise + (noise * noise + 4.0 * toward * against).sqrt())
  root * root
}
