import pagination { Level, Page, paginate }
import ./helpers { group, row, stock }

fn numbers(pages: [Page]) -> List<Text> {
  pages.map(
    page => page.bands
      .map(band => "{band.name} {band.page_in_group}/{band.pages_in_group}")
      .join(", ")
  )
}

test "each group counts its own pages, from the one that it starts on" {
  level = Level { heading: 0 }
  first = group("G", [row("a", 2), row("b", 1)], level)
  second = group("H", [row("c", 1), row("d", 2), row("e", 2)], level)
  expect numbers(paginate(stock([first, second], level), 2)) == [
    "Stock 1/4, G 1/2, a 1/2",
    "Stock 2/4, G 2/2, b 2/2, H 1/3, c 1/3",
    "Stock 3/4, H 2/3, d 2/3",
    "Stock 4/4, H 3/3, e 3/3",
  ]
}

test "a page that has only a group's footer is counted" {
  spilled = group("G", [row("a", 2)], Level { footer: 1, continuation_mark: 0 })
  expect numbers(paginate(stock([spilled, group("empty", [])]), 2)) == ["a 1/2, G 1/2", "G 2/2"]
}
