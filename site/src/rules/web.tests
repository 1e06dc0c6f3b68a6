// Cuts a web of four pages that has one join.
fn pages_with_join_at(place: Size) -> List<Page> {
  var web = Web()
  web.feed(place)
  web.add_join()
  web.feed(1600 - place)
  web.cut_up_to(1600)
  web.pages
}

test "a join spoils each page that it touches, and no other" {
  expect pages_with_join_at(400) == [:good, :joined, :good, :good]
  expect pages_with_join_at(600) == [:good, :joined, :good, :good]
  expect pages_with_join_at(601) == [:good, :joined, :joined, :good]
  expect pages_with_join_at(399) == [:joined, :joined, :good, :good]
}

test "smudged pages aren't copies either" {
  var web = Web()
  web.feed(800)
  web.add_smudge(401)
  web.feed(1200)
  web.cut_up_to(2000)
  expect web.pages == [:good, :good, :smudged, :smudged, :good]
  expect web.copies == 3 and web.spoiled_pages() == 2
}

test "only whole pages that have been fed are cut" {
  var web = Web()
  web.feed(1100)
  web.cut_up_to(799)
  expect web.copies == 1 and web.uncut() == 700
  web.cut_up_to(5000)
  expect web.copies == 2 and web.uncut() == 300
}
