import pagination { Level, paginate }
import ./helpers { group, row, rows, sketch, stock }

test "rows fill each page in order, right to its edge" {
  rows = stock([row("a", 4), row("b", 6), row("c", 5), row("d", 6), row("e", 0)])
  pages = paginate(rows, 10)
  expect sketch(pages) == ["a b", "c", "d e"]
  expect pages.map(page => page.number) == [1, 2, 3]
  expect pages.flat_map(page => page.bands.map(band => band.top)) == [0, 4, 0, 0, 6]
}

test "rows are counted through nested groups" {
  nested = stock([row("a", 1, 5), group("G", [group("H", [row("b", 1, -7)])]), row("c", 1, 0)])
  pages = paginate(nested, 9)
  expect pages[0].bands.map(band => (band.index, band.depth, band.amount))
    == [(0, 0, 5), (1, 2, -7), (2, 0, 0)]
}

test "a report with nothing to print has no pages" {
  expect paginate(stock([group("G", [])]), 10).is_empty()
}

test "the largest heights don't overflow" {
  most = Int.max_value()
  expect sketch(paginate(stock([row("a", most), row("b", most)]), most)) == ["a", "b"]
}

test "a page of height 0 holds any bands of height 0" {
  pages = paginate(stock(rows("A B", 0), Level { heading: 0, footer: 0 }), 0)
  expect sketch(pages) == ["Stock: A B Stock=2"]
  expect pages[0].bands.all(band => band.top == 0)
}
