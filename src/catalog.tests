import ./samples { code_of, codes, fix, replacing }

test "a lineage is followed to its end, in whatever order it's listed" {
  catalog = Catalog([replacing("C", "B", false), fix("X"), replacing("B", "UNLISTED", true)])
  latest = catalog.recalls[code_of("C")]
  expect latest.lineage.map(link => link.campaign) == codes("B UNLISTED")
  expect latest.lineage.map(link => link.redo) == [false, true]
  expect latest.replaces(code_of("UNLISTED")) and not latest.replaces(code_of(each("C", "X")))
}

test "an exact repeat is kept once, and any other is refused" {
  expect Catalog([fix("B"), fix("A"), fix("B")]).recalls.keys() == codes("B A")
  expect Catalog([fix("A"), Campaign { ..fix("A"), repair_minutes: 1 }]) fails :listed_twice(_)
}

test "campaigns can't replace each other in a circle" {
  circle = [replacing("A", "B", true), replacing("B", "A", false)]
  expect Catalog([replacing("A", "A", false)]) fails :replacement_loop(_)
  expect Catalog(circle) fails :replacement_loop(_)
  expect Catalog([replacing("C", "A", true), circle[0], circle[1]]) fails :replacement_loop(_)
}
