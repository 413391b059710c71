fn child_at(school: Str, joined: Bool) -> Child {
  Child { id: "", school, joined, numbers: [], categories: [] }
}

test "each participant without a pair is listed, with the reason" {
  children = [
    child_at("Oak", true),
    child_at("Oak", false),
    child_at("Oak", true),
    child_at("Oak", false),
    child_at("Oak", true),
    child_at("Elm", true),
  ]

  kept = [Pair { participant: 0, nonparticipant: 1, distance: 0.0 }]
  dropped = [Pair { participant: 2, nonparticipant: 3, distance: 1.0 }]
  expect find(children, kept, dropped).map(each => (each.participant, each.reason))
    == [(2, :dropped), (4, :no_close_match), (5, :alone_at_school)]
}
