import pagination { Level, Page, paginate }
import ./helpers { group, headed, kept, row, rows, sketch, stock }

// The top and the index of each band.
fn places(page: Page) -> List<(Int, Int)> {
  page.bands.map(band => (Int(band.top), Int(band.index)))
}

test "an empty group at the end of a report is left out" {
  tools = group("Tools", [row("Saw", 1)], headed)
  pages = paginate(stock([tools, group("Paint", [], headed)], headed), 10)
  expect sketch(pages) == ["Stock: Tools: Saw"]
  expect places(pages[0]) == [(0, 0), (1, 1), (2, 0)]
}

test "empty groups take no room, but are still counted" {
  empties = List.filled(10, group("Empty", [], headed))
  pages = paginate(stock(empties + [group("Tools", [row("Saw", 1)], headed)]), 10)
  expect sketch(pages) == ["Tools: Saw"]
  expect places(pages[0]) == [(0, 11), (1, 0)]
}

test "a report that's empty has no pages, even if it has a title" {
  paint = group("Paint", [group("Gloss", [], headed)], headed)
  expect paginate(stock([paint], headed), 10).is_empty()
  expect paginate(stock([], Level { heading: 99 }), 10).is_empty()
}

test "a footer of height 0 makes its group show, and those around it" {
  matt = group("Matt", [], Level { heading: 1, footer: 0 })
  pages = paginate(stock([group("Paint", [group("Gloss", [], headed), matt], headed)]), 10)
  expect sketch(pages) == ["Paint: Matt: Matt=0"]
  expect places(pages[0]) == [(0, 1), (1, 3), (2, 3)]
}

test "an empty group doesn't make the group around it run onto another page" {
  level = Level { heading: 1, running_total: 1, continuation_mark: 1 }
  tools = group("Tools", [row("Saw", 2), row("Vise", 2), group("Spares", [], headed)], level)
  pages = paginate(stock([tools, group("Paint", [row("Gloss", 2)], headed)]), 5)
  expect sketch(pages) == ["Tools: Saw Vise", "Paint: Gloss"]
  expect pages.map(page => places(page)) == [[(0, 1), (1, 0), (3, 1)], [(0, 3), (1, 2)]]
  expect pages[0].bands.all(band => (band.page_in_group, band.pages_in_group) == (1, 1))
}

// In the tests below, P ends in the empty group E, and has a tall mark. If E's heading were
// printed, a break below P's last row would need room for that mark, and the pages would come out
// otherwise.

test "an empty group's heading takes no room from a kept group that just fits" {
  empty = group("E", [], headed)
  before = group("P", [row("a", 2), empty], Level { continuation_mark: 9 })
  expect sketch(paginate(stock([before, group("K", rows("b c"), kept)]), 4)) == ["a b c"]
}

test "a group that ends in an empty one can fill its page, with no mark or repeated heading" {
  level = Level { heading: 1, repeated_heading: 3, continuation_mark: 3 }
  before = group("P", [row("a", 1), row("b", 3), group("E", [], Level { heading: 0 })], level)
  after = group("K", [row("c", 1), row("d", 4)], kept)
  expect sketch(paginate(stock([row("z", 3), before, after]), 8)) == ["z P: a b", "c d"]
}

test "a page can break below an empty group, so that nested kept groups move whole" {
  before =
    group("P", [row("a", 1), group("E", [], Level { heading: 0 })], Level { continuation_mark: 9 })
  outer = group("K", [row("b", 1), group("L", rows("c d"), kept)], kept)
  expect sketch(paginate(stock([before, outer]), 3)) == ["a", "b c d"]
}

test "a page can break at an empty group between two kept ones, so that both are whole" {
  inner = group("K", rows("a b"), kept)
  before = group("P", [inner, group("E", [], Level { heading: 0 })], Level { continuation_mark: 2 })
  expect sketch(paginate(stock([before, group("L", rows("c d"), kept)]), 3)) == ["a b", "c d"]
}
