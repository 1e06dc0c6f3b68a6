import ./roll { Roll }

test "the rounded figures still add up" {
  var paper = Paper([Roll { length: 10_000 }, Roll { length: 8000 }])
  paper.run(2150)
  paper.change_roll()
  expect (paper.printed(), paper.wasted(), paper.remaining()) == (2000, 1450, 14_550)
  expect Ledger.of(paper) == Ledger { printed: 20, wasted: 14, remaining: 146, supplied: 180 }
}
