import ./grid { cell_at }

// A round trip would still work if both of its halves changed, but saved banners wouldn't load.
test "runs begin with paper, and go in reading order" {
  expect to_runs(Mask.full()) == [172800]
  expect to_runs(Mask.empty()) == [0, 172800]
  expect to_runs(Mask.of([cell_at(2, 0), cell_at(2, 1), cell_at(479, 359)]))
    == [0, 2, 1, 479, 1, 172316, 1]
}

test "saved paper that nothing holds is left out, and an empty run does no harm" {
  loaded = json.decode<Banner>(`{"id":7,"tissue":"blue","runs":[1,0,1,1000,5,171793]}`)
  expect loaded.sheet().paper.cells() == [cell_at(0, 0), cell_at(1, 0)]
}
