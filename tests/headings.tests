import pagination { Level, TooTall, paginate }
import ./helpers { group, headed, row, sketch, stock, totaled }

test "each footer has the total of its own rows, however deep they are" {
  inner = group("H", [row("b", 1, 20), row("c", 1, -3)], totaled)
  outer = group("G", [row("a", 1, 100), inner], Level { heading: 1, footer: 1 })
  pages = paginate(stock([row("z", 1, 1000), outer], totaled), 99)
  expect sketch(pages) == ["z G: a b c H=17 G=117 Stock=1117"]
  expect pages[0].bands.map(band => band.index) == [0, 1, 1, 2, 3, 2, 1, 0]
}

test "headings move to the next page with their first row" {
  nested = stock([row("a", 2), group("G", [group("H", [row("b", 2)], headed)], headed)])
  expect sketch(paginate(nested, 5)) == ["a", "G: H: b"]
  expect sketch(paginate(nested, 6)) == ["a G: H: b"]
}

test "a heading with no rows stays with its footer, or else is left out" {
  with_footer = stock([row("a", 2), group("G", [], Level { heading: 1, footer: 1 })])
  expect sketch(paginate(with_footer, 3)) == ["a", "G: G=0"]

  without = stock([row("a", 2), group("G", [], headed), row("b", 1)])
  expect sketch(paginate(without, 3)) == ["a b"]
}

test "a first row is too tall if it can't share a page with its heading" {
  expect paginate(stock([group("G", [row("a", 10)], headed)]), 10) fails :row_too_tall(TooTall {
    name: "a",
    index: 0,
    height: 10,
    needed: 11,
  })
}

test "a footer that's too tall is reported by its group's name" {
  expect paginate(
    stock([group("G", [row("a", 1)], Level { footer: 11 })]),
    10,
  ) fails :footer_too_tall(TooTall { name: "G", index: 1, height: 11, needed: 11 })
}

test "a total is only refused if it's printed and doesn't fit" {
  most = Int.max_value()
  expect paginate(stock([row("a", 1, most), row("b", 1, 1)], totaled), 9) fails :total_too_large(
    "Stock"
  )

  and_back = stock([row("a", 1, most), row("b", 1, 1), row("c", 1, -1)], totaled)
  expect sketch(paginate(and_back, 9)) == ["a b c Stock={most}"]
}

test "a total can reach either end of Int, whatever the rows outside its group add up to" {
  most = Int.max_value()
  least = Int.min_value()
  ends = stock([
    row("a", 1, most),
    group("G", [row("b", 1, most - 1), row("c", 1, 1)], totaled),
    group("H", [row("d", 1, least + 1), row("e", 1, -1)], totaled),
  ])
  expect sketch(paginate(ends, 9)) == ["a b c G={most} d e H={least}"]

  below = stock([group("G", [row("a", 1, least), row("b", 1, -1)], totaled)])
  expect paginate(below, 9) fails :total_too_large("G")
}

test "each problem has a message that names its cause" {
  ladder = TooTall { name: "ladder", index: 3, height: 12, needed: 12 }
  expect "{pagination.Problem.row_too_tall(ladder)}" == `row "ladder" needs a page 12 tall`
  expect "{pagination.Problem.footer_too_tall(ladder)}"
    == `the footer of "ladder" needs a page 12 tall`
  expect "{pagination.Problem.total_too_large("G")}" == `a total of "G" doesn't fit in an Int`
}

test "the headings of open groups are repeated, outermost first, and take room" {
  inner = group("H", [row("a", 1), row("b", 1), row("c", 1)], headed)
  nested = stock([group("G", [inner, row("d", 1), row("e", 1), row("f", 1)], headed), row("g", 4)])
  expect sketch(paginate(nested, 4)) == ["G: H: a b", "(G): (H): c d", "(G): e f", "g"]
}

test "a repeated heading can have a height of its own" {
  letter = stock([row("a", 2), row("b", 2), row("c", 2)], Level { heading: 3, repeated_heading: 1 })
  pages = paginate(letter, 5)
  expect sketch(pages) == ["Stock: a", "(Stock): b c"]
  expect pages[1].bands.map(band => band.top) == [0, 1, 3]
}

test "a footer that doesn't fit starts the next page, below the repeated heading" {
  full = stock([row("a", 3, 7)], Level { heading: 1, footer: 1 })
  expect sketch(paginate(full, 4)) == ["Stock: a", "(Stock): Stock=7"]
}

test "a later row is too tall if it can't share a page with the repeated headings" {
  expect paginate(stock([row("a", 1), row("b", 10)], headed), 10) fails :row_too_tall(TooTall {
    name: "b",
    index: 1,
    height: 10,
    needed: 11,
  })
}

test "a page ends early if that's the only way to place a later row" {
  // The tall row doesn't fit below the repeated heading, but does fit below the first one.
  tight = group("G", [row("b", 1), row("tall", 8)], Level { heading: 1, repeated_heading: 3 })
  expect sketch(paginate(stock([row("a", 2), tight]), 10)) == ["a", "G: b tall"]
}
