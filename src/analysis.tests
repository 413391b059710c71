import random
import ./made_up { Row }

const usual = Standard { max_gap: 0.1, min_pairs: 30 }

fn analysis_of(rows: [Row], standard: Standard = usual) -> Analysis {
  analyze(made_up.study_of(rows), standard)
}

// Pairs of twins, each pair at a school of its own, so that they can only be paired one way.
fn twins(count: Size) -> List<Row> {
  List.filled_by(2 * count, at => Row {
    background: "c{at},s{at / 2},{at % 2 == 0},{at / 2},1,free",
    outcome: "{at / 2 + if at % 2 == 0 { 2 } else { 0 }}",
  })
}

// One more pair, at a school of its own, of which only one child has a free lunch.
fn mismatched_pair(name: Str, is_participant_free: Bool, outcome: Str) -> List<Row> {
  [true, false].map(joined => {
    lunch = if joined == is_participant_free { "free" } else { "paid" }
    Row { background: "{name}{joined},{name},{joined},15,1,{lunch}", outcome }
  })
}

test "finds the true effect where a plain comparison gets its sign wrong" {
  :shown(estimate) = analysis_of(made_up.rows(each(0..3), 3000, effect: 4.0)).finding
    else panic("a study this large can be balanced")
  expect estimate.effect.difference.is_near(4.0, 1.0) and estimate.effect.bias_to_doubt is not none
  expect estimate.plain_difference < -2.0
}

test "the interval usually holds 0 when the club does nothing" {
  var shown = 0, misses = 0
  for seed in 0..40 {
    if analysis_of(made_up.rows(seed, 500, effect: 0.0)).finding is :shown(estimate) {
      shown += 1
      if estimate.effect.difference.abs() > estimate.effect.margin { misses += 1 }
    }
  }

  expect shown >= 36 and misses <= 6
}

test "the fewest pairs allowed are enough, and one fewer isn't" {
  expect analysis_of(twins(30)).finding is :shown(estimate) and estimate.effect.difference == 2.0
  expect analysis_of(twins(29)).finding is :too_few_pairs
}

test "the estimate is withheld if one measure is out of balance" {
  // Every participant's absences vary, and nobody else's do. Their averages are the same.
  rows = List.filled_by(80, at => {
    absences = if at % 2 == 1 { 5 } else if at % 4 == 0 { 0 } else { 10 }
    Row { background: "c{at},s{at / 2},{at % 2 == 0},50,{absences},free", outcome: "1" }
  })

  analysis = analysis_of(rows)
  expect analysis.finding is :out_of_balance and analysis.matching.pairs.size == 30
}

test "a pair with a blank outcome stays paired, and is left out of the estimate" {
  var rows = twins(31)
  rows[each(0, 1)].outcome = ""
  analysis = analysis_of(rows)
  expect analysis.matching.pairs.size == 31
  :shown(estimate) = analysis.finding else panic("30 pairs of twins are left")
  expect estimate.pair_count == 30 and estimate.effect.difference == 2.0

  rows[2].outcome = ""
  expect analysis_of(rows).finding is :too_few_outcomes(29)
}

test "the estimate is withheld if blank outcomes spoil the balance" {
  rows = twins(30) + mismatched_pair("x", true, "1")
  expect analysis_of(rows + mismatched_pair("y", false, "1")).finding is :shown(_)
  expect analysis_of(rows + mismatched_pair("y", false, "")).finding is :outcomes_out_of_balance(_)
}

test "new outcomes and a new order of rows leave the matching as it was" (seed: u32, count: u8) {
  var rng = random.new(seed)
  rows = made_up.rows(seed, count, effect: 4.0)
  var changed = rows.map(row => {
    Row { ..row, outcome: if rng.chance(0.2) { "" } else { "{rng.below(100)}" } }
  })

  rng.shuffle(edit changed)
  lenient = Standard { max_gap: 0.1, min_pairs: 6 }
  expect analysis_of(changed, lenient).matching == analysis_of(rows, lenient).matching
}

// If ties went by row or by id, the participants would get the worst of the children just like
// them.
test "a file that's sorted and numbered by outcome shows no false effect" {
  rows = List.filled_by(1000, at => {
    Row { background: "{at.zero_pad(4)},Oak,{at % 5 == 2},50,1,free", outcome: "{at}" }
  })

  expect analysis_of(rows).finding is :shown(estimate) and estimate.effect.bias_to_doubt is none
}
