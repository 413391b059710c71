// How far apart two children are. Equally close pairs have to get the very same distance, so that
// the hash of their ids decides between them, and rounding doesn't.
import ./likelihood { Fit }
import ./profile { Profile }

// A score is the log odds of joining, in standard deviations.
pub data Ruler {
  profiles: [Profile],
  weights: List<F64>,  // What each coordinate adds to a score.
  score_error: F64,    // The most that rounding can put into the gap between two scores.
  is_flat: Bool,       // Whether everyone has the same score.
}

pub fn Ruler.new(profiles: [Profile], fit: Fit) -> Ruler {
  deviation = profile.deviation_of(fit.log_odds)
  unit = if deviation == 0.0 { 0.0 } else { 1.0 / deviation }
  Ruler {
    profiles,
    weights: fit.weights.map(weight => weight * unit),
    score_error: fit.rounding_error(profiles) * unit,
    is_flat: deviation == 0.0,
  }
}

// The gap is worked out from the backgrounds' differences, and not from the two scores, whose
// rounding would tell a child above from one as far below.
pub fn Ruler.between(self, child: Size, other: Size) -> F64 {
  differences = @profiles[child].differences(@profiles[other], @weights)

  // Children with one score can have very different backgrounds, so those count too.
  rounded(of_gap(differences.weighted) + differences.squared)
}

// With the children in order of score and then of profile, neither `other` nor anyone beyond is
// closer to `child` than this. `gap` is the difference between their scores.
pub fn Ruler.least_from(self, child: Size, other: Size, gap: F64) -> F64 {
  if not @is_flat { return rounded(of_gap(max(gap.abs() - @score_error, 0.0))) }
  difference = @profiles[child].terms[0].minus(@profiles[other].terms[0])
  rounded(difference * difference)
}

// A gap of 0.2, the most allowed, counts as much as one standard deviation in one column.
fn of_gap(gap: F64) -> F64 { 25.0 * gap * gap }

// Keeps about 11 digits, by rounding off the last 16 bits. Pairs can be equally close through
// different columns or categories, and then their last digits differ.
fn rounded(distance: F64) -> F64 { F64.from_bits(((distance.bits() + 0x8000) >> 16) << 16) }
