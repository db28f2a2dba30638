import pagination { Group, Height, Level, TooTall, paginate }
import ./helpers { row, rows, stock }

test "a row that's taller than the page is named before an earlier one that can't be placed" {
  expect paginate(
    stock([row("Saw", 8), row("Ladder", 11)], Level { running_total: 3 }),
    10,
  ) fails :row_too_tall(TooTall { name: "Ladder", index: 1, height: 11, needed: 14 })
}

test "a row that's just as tall as the page isn't" {
  expect paginate(
    stock([row("Saw", 8), row("Ladder", 10)], Level { running_total: 3 }),
    10,
  ) fails :row_too_tall(TooTall { name: "Saw", index: 0, height: 8, needed: 11 })
}

test "the first such row is named, with the bands that would share its page" {
  level = Level { heading: 2, repeated_heading: 1, continuation_mark: 9 }
  report = stock([row("Saw", 2), row("Ladder", 50), row("Pole", 70), row("Nail", 1)], level)
  expect paginate(report, 10) fails :row_too_tall(TooTall {
    name: "Ladder",
    index: 1,
    height: 50,
    needed: 60,
  })
}

test "a footer that's taller than the page is named first too" {
  report = stock([row("Saw", 8), row("Vise", 1)], Level { running_total: 3, footer: 11 })
  expect paginate(report, 10) fails :footer_too_tall(TooTall {
    name: "Stock",
    index: 0,
    height: 11,
    needed: 14,
  })
}

fn refusal(report: Group, page_height: Height) -> Text? {
  _ = paginate(report, page_height) catch problem { return "{problem}" }
  none
}

test "a refusal shows that a short row isn't at fault for a tall heading" {
  report = stock(rows("A"), Level { heading: 11 })
  expect paginate(report, 10) fails :row_too_tall(TooTall {
    name: "A",
    index: 0,
    height: 1,
    needed: 12,
  })

  expect refusal(report, 10)
    == `row "A" needs a page 12 tall: 1 for itself, and 11 for the bands that must share its page`
}

test "nor for a tall mark, which only takes room once the page breaks" {
  marked = Level { continuation_mark: 5 }
  expect paginate(stock(rows("A B C D E"), marked), 5).size == 1
  expect refusal(stock(rows("A B C D E F"), marked), 5)
    == `row "A" needs a page 6 tall: 1 for itself, and 5 for the bands that must share its page`
}

test "a footer's height is told apart in the same way" {
  report = stock([row("Saw", 8), row("Vise", 1)], Level { running_total: 3, footer: 11 })
  expect refusal(report, 10)
    == `the footer of "Stock" needs a page 14 tall: `
      + "11 for itself, and 3 for the bands that must share its page"
}

test "a row that would have its page to itself gets just one figure" {
  report = stock([row("Ladder", 11)])
  expect paginate(report, 10) fails :row_too_tall(TooTall {
    name: "Ladder",
    index: 0,
    height: 11,
    needed: 11,
  })

  expect refusal(report, 10) == `row "Ladder" needs a page 11 tall`
}
