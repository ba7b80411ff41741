import ./necks { find_necks }

test "no design starts out with a neck under 2 mm" {
  paper = Design.all[each(0..7)].cut_out().paper
  expect find_necks(paper, 2.0).map(neck => neck.narrowest.middle()) == []
}
