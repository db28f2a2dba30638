import pagination { Level, Page, paginate }
import ./helpers { group, headed, row, sketch, stock }

// The top and the index of each band.
fn places(page: Page) -> List<(Int, Int)> {
  page.bands.map(band => (Int(band.top), Int(band.index)))
}

test "an empty group at the end of a report is left out" {
  tools = group("Tools", [row("Saw", 1)], headed)
  pages = paginate(stock([tools, group("Paint", [], headed)], headed), 10)
  expect sketch(pages) == ["Stock: Tools: Saw"]
  expect places(pages[0]) == [(0, 0), (1, 1), (2, 0)]
}

test "empty groups take no room, but are still counted" {
  empties = List.filled(10, group("Empty", [], headed))
  pages = paginate(stock(empties + [group("Tools", [row("Saw", 1)], headed)]), 10)
  expect sketch(pages) == ["Tools: Saw"]
  expect places(pages[0]) == [(0, 11), (1, 0)]
}

test "a report that's empty has no pages, even if it has a title" {
  paint = group("Paint", [group("Gloss", [], headed)], headed)
  expect paginate(stock([paint], headed), 10).is_empty()
  expect paginate(stock([], Level { heading: 99 }), 10).is_empty()
}

test "a footer of height 0 makes its group show, and those around it" {
  matt = group("Matt", [], Level { heading: 1, footer: 0 })
  pages = paginate(stock([group("Paint", [group("Gloss", [], headed), matt], headed)]), 10)
  expect sketch(pages) == ["Paint: Matt: Matt=0"]
  expect places(pages[0]) == [(0, 1), (1, 3), (2, 3)]
}

test "an empty group doesn't make the group around it run onto another page" {
  level = Level { heading: 1, running_total: 1, continuation_mark: 1 }
  tools = group("Tools", [row("Saw", 2), row("Vise", 2), group("Spares", [], headed)], level)
  pages = paginate(stock([tools, group("Paint", [row("Gloss", 2)], headed)]), 5)
  expect sketch(pages) == ["Tools: Saw Vise", "Paint: Gloss"]
  expect pages.map(page => places(page)) == [[(0, 1), (1, 0), (3, 1)], [(0, 3), (1, 2)]]
  expect pages[0].bands.all(band => (band.page_in_group, band.pages_in_group) == (1, 1))
}
