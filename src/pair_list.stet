// The file that --pairs writes, with a row for every participant. It has no outcomes.
import csv
import ./likelihood
import ./matching { Matching }
import ./roster { Child }

const header: List<Text> = [
  "school",
  "participant",
  "likelihood",
  "match",
  "match_likelihood",
  "status",
]

// How every list begins, with the line's end.
pub fn first_line() -> Text { header.join(",") + "\n" }

pub fn csv_of(children: [Child], matched: Matching) -> Text {
  var rows = List<List<Text>>()
  for pair in matched.tightening.pairs {
    rows.push([
      children[pair.participant].school,
      children[pair.participant].id,
      likelihood_cell(matched, pair.participant),
      children[pair.nonparticipant].id,
      likelihood_cell(matched, pair.nonparticipant),
      "paired",
    ])
  }

  for each in matched.unmatched {
    child = children[each.participant]
    rows.push([
      child.school,
      child.id,
      likelihood_cell(matched, each.participant),
      "",
      "",
      each.reason.name,
    ])
  }

  rows.sort()
  var writer = csv.Writer.for_people(',', line_ending: :lf)
  writer.write_row(header)
  for row in rows { writer.write_row(row) }
  writer.take_text()
}

fn likelihood_cell(matched: Matching, child: Size) -> Text {
  likelihood.probability(matched.log_odds[child]).to_fixed(4)
}
