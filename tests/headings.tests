import pagination { Level, paginate }
import ./helpers { group, headed, row, sketch, stock }

test "headings move to the next page with their first row" {
  nested = stock([row("a", 2), group("G", [group("H", [row("b", 2)], headed)], headed)])
  expect sketch(paginate(nested, 5)) == ["a", "G: H: b"]
  expect sketch(paginate(nested, 6)) == ["a G: H: b"]
}

test "a heading with no rows stays with its footer, or else is left out" {
  with_footer = stock([row("a", 2), group("G", [], Level { heading: 1, footer: 1 })])
  expect sketch(paginate(with_footer, 3)) == ["a", "G: G=0"]

  without = stock([row("a", 2), group("G", [], headed), row("b", 1)])
  expect sketch(paginate(without, 3)) == ["a b"]
}

test "a row of height 0 is enough to have below a heading" {
  east = group("East", [row("Z", 0), row("B", 1)], headed)
  expect sketch(paginate(stock([row("A", 2), east]), 3)) == ["A East: Z", "(East): B"]
}

test "the headings of open groups are repeated, outermost first, and take room" {
  inner = group("H", [row("a", 1), row("b", 1), row("c", 1)], headed)
  nested = stock([group("G", [inner, row("d", 1), row("e", 1), row("f", 1)], headed), row("g", 4)])
  expect sketch(paginate(nested, 4)) == ["G: H: a b", "(G): (H): c d", "(G): e f", "g"]
}

test "a repeated heading can have a height of its own" {
  letter = stock([row("a", 2), row("b", 2), row("c", 2)], Level { heading: 3, repeated_heading: 1 })
  pages = paginate(letter, 5)
  expect sketch(pages) == ["Stock: a", "(Stock): b c"]
  expect pages[1].bands.map(band => band.top) == [0, 1, 3]
}

test "a footer that doesn't fit starts the next page, below the repeated heading" {
  full = stock([row("a", 3, 7)], Level { heading: 1, footer: 1 })
  expect sketch(paginate(full, 4)) == ["Stock: a", "(Stock): Stock=7"]
}

test "a page ends early if that's the only way to place a later row" {
  // The tall row doesn't fit below the repeated heading, but does fit below the first one.
  tight = group("G", [row("b", 1), row("tall", 8)], Level { heading: 1, repeated_heading: 3 })
  expect sketch(paginate(stock([row("a", 2), tight]), 10)) == ["a", "G: b tall"]
}
