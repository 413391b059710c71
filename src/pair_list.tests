import ./made_up
import ./matching { Standard }
import ./study

test "every participant has a row, and no cell can run as a formula" {
  rows = "b,Oak,yes,1,1,free,5\nd,Oak,no,1,1,free,6\n=a,Elm,yes,1,1,free,7\nc,Ash,no,1,1,free,8\n"
  roster = study.parse(made_up.header + rows, made_up.columns).roster
  matched = matching.match_children(roster, Standard { max_gap: 0.1, min_pairs: 6 })
  expect csv_of(roster.children, matched) == """
    school,participant,likelihood,match,match_likelihood,status
    "Elm","'=a","0.5000","","","alone_at_school"
    Oak,b,0.5000,d,0.5000,paired

    """
}
