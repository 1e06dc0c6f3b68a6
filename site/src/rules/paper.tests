fn two_rolls() -> Paper { Paper([Roll { length: 10_000 }, Roll { length: 8000 }]) }

fn amounts(paper: Paper) -> (Int, Int, Int) { (paper.printed(), paper.wasted(), paper.remaining()) }

test "paper is printed only once it has been through the press" {
  var paper = two_rolls()
  expect paper.left == 3600 and amounts(paper) == (0, 0, 18_000)
  paper.run(1000)
  expect paper.left == 2600 and amounts(paper) == (800, 0, 17_200)
}

test "a change of roll wastes the stub at once, and the joined page when it's cut" {
  var paper = two_rolls()
  paper.run(2100)
  paper.change_roll()
  expect paper.left == 8000 and amounts(paper) == (2000, 1500, 14_500)

  // The web is 16,500 long in the end, which makes 41 pages and 100 over.
  paper.run(8000 + press_length)
  paper.sweep()
  expect amounts(paper) == (40 * 400, 1500 + 400 + 100, 0)
}

test "a stop wastes what's in the press, but not what's on the rolls" {
  var paper = two_rolls()
  paper.run(1000)
  paper.sweep()
  expect amounts(paper) == (800, 6600, 10_600)
}
