import pagination { Group, Level, paginate }
import ./helpers { group, report, row, rows, sketch, tied_row }

fn stock(first_rows: Size) -> Group {
  report([
    group("Tools", rows("A B C D"), Level { heading: 1 }),
    group("Paint", rows("E F G H"), Level { heading: 1, first_rows }),
  ])
}

test "a group starts on the next page if too few of its rows fit on this one" {
  pages = paginate(stock(2), 7)
  expect sketch(pages) == ["Tools: A B C D", "Paint: E F G H"]
  expect (pages[1].bands[0].page_in_group, pages[1].bands[0].pages_in_group) == (1, 1)
  expect sketch(paginate(stock(1), 7)) == ["Tools: A B C D Paint: E", "(Paint): F G H"]
}

test "first rows include inner groups' rows and those of height 0, but not headings or footers" {
  inner = group("H", [row("b", 0)], Level { heading: 1, footer: 1 })
  outer = group("G", [inner] + rows("c d"), Level { first_rows: each(2, 3) })
  expect sketch(paginate(report([row("a", 2), outer]), 4)) == ["a", "H: b H=0 c d"]

  shorter = group("G", [inner] + rows("c d"), Level { first_rows: 2 })
  expect sketch(paginate(report([row("a", 1), shorter]), 4)) == ["a H: b H=0 c", "d"]
}

test "a count of first rows that's too large asks for all the rows, but not for the footer" {
  level = Level { footer: 1, first_rows: Int.max_value() }
  expect sketch(paginate(report([row("a", 1), group("G", rows("b c"), level)]), 3))
    == ["a b c", "G=2"]
  expect sketch(paginate(report([row("a", 1), group("G", rows("b c d e"), level)]), 3))
    == ["a", "b c d", "e G=4"]
}

test "first rows move nothing if the group has no row, or its first page can't have one" {
  level = Level { heading: 1, first_rows: 2 }
  totals = ["H", "K"].map(name => group(name, [], Level { footer: 1 }))
  expect sketch(paginate(report([row("a", 1), group("G", totals, level)]), 3))
    == ["a G: H=0", "(G): K=0"]
  expect sketch(paginate(report([row("a", 1), group("G", totals + [row("b", 1)], level)]), 3))
    == ["a G: H=0", "(G): K=0 b"]
}

test "an outer group gets its first rows before an inner one" {
  inner = group("H", rows("b c d"), Level { first_rows: 3 })
  expect sketch(paginate(report(rows("a") + [inner]), 3)) == ["a", "b c d"]
  expect sketch(paginate(report(rows("a") + [inner], Level { first_rows: 2 }), 3)) == ["a b c", "d"]
}

test "a row keeps with the next before a group gets its first rows" {
  later = group("G", rows("c d e"), Level { first_rows: 3 })
  expect sketch(paginate(report([row("a", 1), tied_row("b", 1), later]), 3)) == ["a", "b c d", "e"]
}
