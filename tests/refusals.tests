import pagination { Group, Height, Item, Level, TooTall, paginate }
import ./helpers { carrying, fresh, group, headed, row, rows, sketch, stock, totaled }

fn refusal(report: Group, page_height: Height) -> Text? {
  _ = paginate(report, page_height) catch problem { return "{problem}" }
  none
}

// Rows and footers that are taller than the page.

test "the first row that's too tall is reported by name" {
  rows = stock([row("a", 10), group("G", [row("ladder", 11)]), row("mast", 50)])
  expect paginate(rows, 10) fails :row_too_tall(TooTall {
    name: "ladder",
    index: 1,
    height: 11,
    needed: 11,
  })
}

test "a row of height 1 is too tall for a page of height 0" {
  report = stock([row("A", 0), row("B", 1)], Level { heading: 0, footer: 0 })
  expect paginate(report, 0) fails :row_too_tall(TooTall {
    name: "B",
    index: 1,
    height: 1,
    needed: 1,
  })

  expect refusal(report, 0) == `row "B" needs a page 1 tall`
}

test "a footer that's too tall is reported by its group's name" {
  expect paginate(
    stock([group("G", [row("a", 1)], Level { footer: 11 })]),
    10,
  ) fails :footer_too_tall(TooTall { name: "G", index: 1, height: 11, needed: 11 })
}

test "a row that's taller than the page is named before an earlier one that can't be placed" {
  expect paginate(
    stock([row("Saw", 8), row("Ladder", 11)], Level { running_total: 3 }),
    10,
  ) fails :row_too_tall(TooTall { name: "Ladder", index: 1, height: 11, needed: 14 })
}

test "a row that's just as tall as the page isn't named before an earlier one" {
  expect paginate(
    stock([row("Saw", 8), row("Ladder", 10)], Level { running_total: 3 }),
    10,
  ) fails :row_too_tall(TooTall { name: "Saw", index: 0, height: 8, needed: 11 })
}

test "the first oversized row is named, with the bands that would share its page" {
  level = Level { heading: 2, repeated_heading: 1, continuation_mark: 9 }
  report = stock([row("Saw", 2), row("Ladder", 50), row("Pole", 70), row("Nail", 1)], level)
  expect paginate(report, 10) fails :row_too_tall(TooTall {
    name: "Ladder",
    index: 1,
    height: 50,
    needed: 60,
  })
}

test "a footer that's taller than the page is named first too" {
  report = stock([row("Saw", 8), row("Vise", 1)], Level { running_total: 3, footer: 11 })
  expect paginate(report, 10) fails :footer_too_tall(TooTall {
    name: "Stock",
    index: 0,
    height: 11,
    needed: 14,
  })
}

// Rows that don't fit with the bands around them.

test "a first row is too tall if it can't share a page with its heading" {
  expect paginate(stock([group("G", [row("a", 10)], headed)]), 10) fails :row_too_tall(TooTall {
    name: "a",
    index: 0,
    height: 10,
    needed: 11,
  })
}

test "a later row is too tall if it can't share a page with the repeated headings" {
  expect paginate(stock([row("a", 1), row("b", 10)], headed), 10) fails :row_too_tall(TooTall {
    name: "b",
    index: 1,
    height: 10,
    needed: 11,
  })
}

test "a row is too tall if it leaves no room for the running totals" {
  expect paginate(stock([row("a", 5), row("b", 9), row("c", 5)], carrying), 10) fails :row_too_tall(
    TooTall { name: "b", index: 1, height: 9, needed: 11 }
  )
}

// Reports that a `new_page` break makes too tall.

fn tall_first(height: Size, new_page: Bool) -> Group {
  south = group("South", rows("B"), Level { new_page })
  stock([row("A", height), south], Level { running_total: 2 })
}

test "a report is too tall if it only fits without a new page's break" {
  expect paginate(tall_first(3, true), 4) fails :row_too_tall(TooTall {
    name: "A",
    index: 0,
    height: 3,
    needed: 5,
  })

  expect sketch(paginate(tall_first(3, false), 4)) == ["A B"]
}

test "a page across the break doesn't count toward what an oversized row needs" {
  expect paginate(tall_first(5, true), 4) fails :row_too_tall(TooTall {
    name: "A",
    index: 0,
    height: 5,
    needed: 7,
  })

  expect paginate(tall_first(5, false), 4) fails :row_too_tall(TooTall {
    name: "A",
    index: 0,
    height: 5,
    needed: 6,
  })
}

test "a page across the break doesn't count, even if the break's bands are taller than an Int" {
  most = Int.max_value()
  height = each(1, 5)
  south = group("South", [row("B", height)], fresh)

  above = stock([row("A", height), south], Level { running_total: most, continuation_mark: most })
  expect paginate(above, 4) fails :row_too_tall(TooTall {
    name: "A",
    index: 0,
    height,
    needed: 2 * i128(most) + height,
  })

  repeating = Level { repeated_heading: most }
  below = stock([group("Yard", [row("A", 1), south], repeating)], repeating)
  expect paginate(below, 4) fails :row_too_tall(TooTall {
    name: "B",
    index: 1,
    height,
    needed: 2 * i128(most) + height,
  })
}

// Totals that don't fit in an Int.

test "a total is only refused if it's printed and doesn't fit" {
  most = Int.max_value()
  expect paginate(stock([row("a", 1, most), row("b", 1, 1)], totaled), 9) fails :total_too_large(
    "Stock"
  )

  and_back = stock([row("a", 1, most), row("b", 1, 1), row("c", 1, -1)], totaled)
  expect sketch(paginate(and_back, 9)) == ["a b c Stock={most}"]
}

test "a total can reach either end of Int, whatever the rows outside its group add up to" {
  most = Int.max_value()
  least = Int.min_value()
  ends = stock([
    row("a", 1, most),
    group("G", [row("b", 1, most - 1), row("c", 1, 1)], totaled),
    group("H", [row("d", 1, least + 1), row("e", 1, -1)], totaled),
  ])
  expect sketch(paginate(ends, 9)) == ["a b c G={most} d e H={least}"]

  below = stock([group("G", [row("a", 1, least), row("b", 1, -1)], totaled)])
  expect paginate(below, 9) fails :total_too_large("G")
}

test "a total is too large even if only a repeated heading would hold it" {
  report = stock([row("A", 1, Int.max_value()), row("B", 1), row("C", 1, -1)], headed)
  expect refusal(report, 3) == `a total of "Stock" doesn't fit in an Int`
  expect sketch(paginate(report, 4)) == ["Stock: A B C"]
}

test "of several totals that are too large, the first is named" {
  items: List<Item> = [row("A", 1, Int.max_value()), row("B", 1)]
  report = stock([group("North", items, totaled), group("South", items, totaled)], totaled)
  expect paginate(report, 10) fails :total_too_large("North")
}

test "a total that's too large goes by the layout that the requests lead to" {
  items = [row("a", 1, Int.max_value()), row("b", 1, 1), row("c", 1, -1), row("d", 1, 0)]
  expect paginate(stock(items, Level { running_total: 0 }), 3).size == 2
  expect paginate(stock(items, Level { running_total: 0, last_rows: 2 }), 3) fails :total_too_large(
    "Stock"
  )
}

// Messages.

test "each problem has a message that names its cause" {
  ladder = TooTall { name: "ladder", index: 3, height: 12, needed: 12 }
  expect "{pagination.Problem.row_too_tall(ladder)}" == `row "ladder" needs a page 12 tall`
  expect "{pagination.Problem.footer_too_tall(ladder)}"
    == `the footer of "ladder" needs a page 12 tall`
  expect "{pagination.Problem.total_too_large("G")}" == `a total of "G" doesn't fit in an Int`
}

test "a refusal shows that a short row isn't at fault for a tall heading" {
  report = stock(rows("A"), Level { heading: 11 })
  expect paginate(report, 10) fails :row_too_tall(TooTall {
    name: "A",
    index: 0,
    height: 1,
    needed: 12,
  })

  expect refusal(report, 10)
    == `row "A" needs a page 12 tall: 1 for itself, and 11 for the bands that must share its page`
}

test "a refusal shows the room for a tall mark, which is only needed once the page breaks" {
  marked = Level { continuation_mark: 5 }
  expect paginate(stock(rows("A B C D E"), marked), 5).size == 1
  expect refusal(stock(rows("A B C D E F"), marked), 5)
    == `row "A" needs a page 6 tall: 1 for itself, and 5 for the bands that must share its page`
}

test "a refusal counts the next row, if that takes less room than a break would" {
  expect refusal(stock([row("A", 3), row("B", 2)], Level { running_total: 4 }), 4)
    == `row "A" needs a page 5 tall: 3 for itself, and 2 for the bands that must share its page`
}

test "a refusal tells a footer's own height from that of the bands around it" {
  report = stock([row("Saw", 8), row("Vise", 1)], Level { running_total: 3, footer: 11 })
  expect refusal(report, 10)
    == `the footer of "Stock" needs a page 14 tall: `
      + "11 for itself, and 3 for the bands that must share its page"
}

test "a row that would have its page to itself gets just one figure" {
  report = stock([row("Ladder", 11)])
  expect paginate(report, 10) fails :row_too_tall(TooTall {
    name: "Ladder",
    index: 0,
    height: 11,
    needed: 11,
  })

  expect refusal(report, 10) == `row "Ladder" needs a page 11 tall`
}
