import pagination { Group, Level, paginate }
import ./helpers { group, headed, row, rows, sketch, stock, tied_row, totaled }

fn tools_and_paint(first_rows: Size) -> Group {
  stock([
    group("Tools", rows("A B C D"), headed),
    group("Paint", rows("E F G H"), Level { heading: 1, first_rows }),
  ])
}

test "a group starts on the next page if too few of its rows fit on this one" {
  pages = paginate(tools_and_paint(2), 7)
  expect sketch(pages) == ["Tools: A B C D", "Paint: E F G H"]
  expect (pages[1].bands[0].page_in_group, pages[1].bands[0].pages_in_group) == (1, 1)
  expect sketch(paginate(tools_and_paint(1), 7)) == ["Tools: A B C D Paint: E", "(Paint): F G H"]
}

test "first rows include inner groups' rows and those of height 0, but not headings or footers" {
  inner = group("H", [row("b", 0, 0)], Level { heading: 1, footer: 1 })
  outer = group("G", [inner] + rows("c d"), Level { first_rows: each(2, 3) })
  expect sketch(paginate(stock([row("a", 2), outer]), 4)) == ["a", "H: b H=0 c d"]

  shorter = group("G", [inner] + rows("c d"), Level { first_rows: 2 })
  expect sketch(paginate(stock([row("a", 1), shorter]), 4)) == ["a H: b H=0 c", "d"]
}

test "a count of first rows that's too large asks for all the rows, but not for the footer" {
  level = Level { footer: 1, first_rows: Int.max_value() }
  expect sketch(paginate(stock([row("a", 1), group("G", rows("b c"), level)]), 3))
    == ["a b c", "G=2"]
  expect sketch(paginate(stock([row("a", 1), group("G", rows("b c d e"), level)]), 3))
    == ["a", "b c d", "e G=4"]
}

test "first rows move nothing if the group has no row, or its first page can't have one" {
  level = Level { heading: 1, first_rows: 2 }
  totals = ["H", "K"].map(name => group(name, [], totaled))
  expect sketch(paginate(stock([row("a", 1), group("G", totals, level)]), 3))
    == ["a G: H=0", "(G): K=0"]
  expect sketch(paginate(stock([row("a", 1), group("G", totals + [row("b", 1)], level)]), 3))
    == ["a G: H=0", "(G): K=0 b"]
}

test "an outer group gets its first rows before an inner one" {
  inner = group("H", rows("b c d"), Level { first_rows: 3 })
  expect sketch(paginate(stock(rows("a") + [inner]), 3)) == ["a", "b c d"]
  expect sketch(paginate(stock(rows("a") + [inner], Level { first_rows: 2 }), 3)) == ["a b c", "d"]
}

test "a row keeps with the next before a group gets its first rows" {
  later = group("G", rows("c d e"), Level { first_rows: 3 })
  expect sketch(paginate(stock([row("a", 1), tied_row("b", 1), later]), 3)) == ["a", "b c d", "e"]
}

test "footers take their last rows with them, and the totals follow the new break" {
  timber = group("Timber", rows("A B C D E"), Level { heading: 1, footer: 1 })
  level = Level { heading: 1, running_total: 1, footer: 2 }
  expect sketch(paginate(stock([timber], level), 9))[1] == "(Stock): 5>Stock Stock=5"

  pages = paginate(stock([timber], Level { ..level, last_rows: 2 }), 9)
  expect sketch(pages)
    == ["Stock: Timber: A B C Stock>3", "(Stock): 3>Stock (Timber): D E Timber=5 Stock=5"]
  expect pages[0].bands[5].top == 5 and pages[1].bands[6].top == 6
  expect (pages[1].bands[2].page_in_group, pages[1].bands[2].pages_in_group) == (2, 2)
}

test "a footer gets as many last rows as fit, and moves nothing if none does" {
  level = Level { running_total: 1, footer: 3, last_rows: each(1_000_000, Int.max_value()) }
  expect sketch(paginate(stock(rows("A B C D E", 2), level), 9))
    == ["A B C Stock>3", "3>Stock D E Stock=5"]
  expect sketch(paginate(stock(rows("A B C D E", 2), Level { ..level, footer: 7 }), 9))
    == ["A B C D Stock>4", "4>Stock E Stock>5", "5>Stock Stock=5"]
}

test "a grand total gets its last rows before a subtotal" {
  timber = group("Timber", rows("A B C D E"), Level { footer: 1, last_rows: 3 })
  expect sketch(paginate(stock([timber], Level { footer: 4, last_rows: 1 }), 7))
    == ["A B C", "D E Timber=5 Stock=5"]
}

test "a kept group stays whole, even if the footer then gets no row" {
  items = rows("A") + [group("Fittings", rows("B C D"), Level { heading: 1, keep_together: true })]
  expect sketch(paginate(stock(items, Level { footer: 2, last_rows: 1 }), 6))
    == ["A", "Fittings: B C D Stock=4"]
  expect sketch(paginate(stock(items, Level { footer: 3, last_rows: 1 }), 6))
    == ["A Fittings: B C D", "Stock=4"]
}

test "last rows come before first rows" {
  paint = group("Paint", rows("B C D E F"), Level { heading: 1, first_rows: 3, last_rows: 3 })
  expect sketch(paginate(stock([row("A", 2), paint]), 4)) == ["A", "Paint: B C", "(Paint): D E F"]
}

test "a row keeps with the next before a footer gets its last rows" {
  items = rows("A B") + [tied_row("Saw", 1)] + rows("Discount C")
  invoice = stock(items, Level { footer: 2, last_rows: 2 })
  expect sketch(paginate(invoice, 4)) == ["A B Saw Discount", "C Stock=5"]
  expect sketch(paginate(invoice, 5)) == ["A B", "Saw Discount C Stock=5"]
}

test "a group with no footer gets its last rows too, and one with no rows asks for nothing" {
  expect sketch(paginate(stock(rows("a b c d"), Level { last_rows: 2 }), 3)) == ["a b", "c d"]

  total = group("G", [], Level { footer: 1, last_rows: 2 })
  expect sketch(paginate(stock(rows("a b c") + [total]), 3)) == ["a b c", "G=0"]
}

test "an earlier page ends early, if that's the only way to grant a request" {
  // A break below b would leave c no room to share with d, because of the repeated heading.
  before = group("G", [row("b", 1), row("c", 2)], Level { repeated_heading: 3 })
  items = [row("a", 3), before, row("d", 2)]
  expect sketch(paginate(stock(items), 5)) == ["a b", "(G): c", "d"]
  expect sketch(paginate(stock(items, Level { last_rows: 2 }), 5)) == ["a", "b c d"]
}
