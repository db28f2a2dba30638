import pagination { Group, Item, Level, TooTall, paginate }
import ./helpers { row }

fn stock(take items: List<Item>, level: Level) -> Group { Group { name: "Stock", level, items } }

const carrying = Level { running_total: 3 }

test "a row that's taller than the page is named before an earlier one that can't be placed" {
  expect paginate(stock([row("Saw", 8), row("Ladder", 11)], carrying), 10) fails :row_too_tall(
    TooTall { name: "Ladder", index: 1, needed: 14 }
  )
}

test "a row that's just as tall as the page isn't" {
  expect paginate(stock([row("Saw", 8), row("Ladder", 10)], carrying), 10) fails :row_too_tall(
    TooTall { name: "Saw", index: 0, needed: 11 }
  )
}

test "the first such row is named, with the bands that would share its page" {
  level = Level { heading: 2, repeated_heading: 1, continuation_mark: 9 }
  rows = stock([row("Saw", 2), row("Ladder", 50), row("Pole", 70), row("Nail", 1)], level)
  expect paginate(rows, 10) fails :row_too_tall(TooTall { name: "Ladder", index: 1, needed: 60 })
}

test "a footer that's taller than the page is named first too" {
  rows = stock([row("Saw", 8), row("Vise", 1)], Level { ..carrying, footer: 11 })
  expect paginate(rows, 10) fails :footer_too_tall(TooTall { name: "Stock", index: 0, needed: 14 })
}
