// How far apart two children are. Equally close pairs have to get the very same distance, so that
// the hash of their ids decides between them, and rounding doesn't.
import ./likelihood { Fit }
import ./profile { Profile }

// The most that a pair's scores may differ by. A score is the log odds of joining, in standard
// deviations.
pub const caliper = 0.2

pub data Ruler {
  profiles: [Profile],
  scores: List<F64>,   // There's a profile and a score for each child.
  weights: List<F64>,  // What each axis adds to a score.
  order: Order,
}

// What sets children apart when they're sorted by score, and then by profile.
pub type Order =
  | by_score(error: F64)  // The most that rounding can put into the gap between two scores.
  | by_profile            // Everyone has the same score.

// Measures by the backgrounds alone.
pub fn Ruler.by_background(profiles: [Profile], axis_count: Size) -> Ruler {
  Ruler {
    profiles,
    scores: List.filled(profiles.size, 0.0),
    weights: List.filled(axis_count, 0.0),
    order: :by_profile,
  }
}

// Measures by the likelihood of joining too.
pub fn Ruler.by_likelihood(profiles: [Profile], fit: Fit) -> Ruler {
  // Averages that barely differ can give weights that are too small to show in the log odds.
  deviation = profile.deviation_of(fit.log_odds)
  if deviation == 0.0 { return Ruler.by_background(profiles, fit.axis_count()) }

  unit = 1.0 / deviation
  Ruler {
    profiles,
    scores: profile.standard_scores(fit.log_odds),
    weights: fit.weights.map(weight => weight * unit),
    order: :by_score(fit.rounding_error(profiles) * unit),
  }
}

// The gap is worked out from the backgrounds' differences, and not from the two scores, whose
// rounding would tell a child above from one as far below.
pub fn Ruler.between(self, child: Size, other: Size) -> F64 {
  differences = @profiles[child].differences(@profiles[other], @weights)

  // Children with one score can have very different backgrounds, so those count too.
  rounded(of_gap(differences.weighted) + differences.squared)
}

// With the children in order of score and then of profile, neither `other` nor anyone beyond is
// closer to `child` than this. A distance is a sum of squares, and this is the one that the order
// goes by, which can only grow from `other` on. `gap` is the difference between their scores.
pub fn Ruler.least_from(self, child: Size, other: Size, gap: F64) -> F64 {
  match @order {
    :by_score(error) => rounded(of_gap(max(gap.abs() - error, 0.0)))

    // Profiles sort by their first term. That's a number if the study has one, since nobody with a
    // blank is searched. If it's a category, this is 0, and rules nobody out.
    :by_profile => {
      difference = @profiles[child].terms[0].minus(@profiles[other].terms[0])
      rounded(difference * difference)
    }
  }
}

// A gap of one caliper counts as much as one standard deviation in one column.
const gap_weight = (1.0 / caliper) * (1.0 / caliper)

fn of_gap(gap: F64) -> F64 { gap_weight * gap * gap }

// Keeps about 11 digits, by rounding off the last 16 bits. Pairs can be equally close through
// different columns or categories, and then their last digits differ.
fn rounded(distance: F64) -> F64 { F64.from_bits(((distance.bits() + 0x8000) >> 16) << 16) }
