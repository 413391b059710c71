import ./drawn { Drawn }
import ./made_up
import ./standards { fewest_pairs }
import ./study

test "every participant has a row, and no cell can run as a formula" {
  rows = "b,Oak,yes,1,1,free,5\nd,Oak,no,1,1,free,6\n=a,Elm,yes,1,1,free,7\nc,Ash,no,1,1,free,8\n"
  roster = study.parse(made_up.header + rows, made_up.columns).roster
  matched = matching.match_children(roster, fewest_pairs)
  expect csv_of(roster.children, matched) == """
    school,participant,likelihood,match,match_likelihood,status
    "Elm","'=a","0.5000","","","alone_at_school"
    Oak,b,0.5000,d,0.5000,paired

    """
}

test "each likelihood is that of the child beside it" (seed: u32) {
  sample = Drawn(seed)
  roster = sample.study().roster
  matched = matching.match_children(roster, sample.standard)

  for row in csv.rows(csv_of(roster.children, matched), ',')[1..] {
    for column in [1, 3] {
      if row[column] == "" { continue }
      id = csv.unescape_formula(row[column])
      at = roster.children.find_where(child => child.id == id) else panic("the id is in the file")
      odds = matched.log_odds[at].exp()
      expect row[column + 1].to_float() is some(chance)
        and chance.is_near(odds / (1.0 + odds), 0.000051)
    }
  }
}
