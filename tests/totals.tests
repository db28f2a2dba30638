import pagination { Level, paginate }
import ./helpers { carrying, group, row, rows, sketch, stock, totaled }

test "each footer has the total of its own rows, however deep they are" {
  inner = group("H", [row("b", 1, 20), row("c", 1, -3)], totaled)
  outer = group("G", [row("a", 1, 100), inner], Level { heading: 1, footer: 1 })
  pages = paginate(stock([row("z", 1, 1000), outer], totaled), 99)
  expect sketch(pages) == ["z G: a b c H=17 G=117 Stock=1117"]
  expect pages[0].bands.map(band => band.index) == [0, 1, 1, 2, 3, 2, 1, 0]
}

test "each open group's total is carried forward, and brought forward on the next page" {
  inner = group("G", [row("b", 2, 10), row("c", 2, 20), row("d", 2, -5)], carrying)
  nested = stock([row("a", 1, 100), inner, row("e", 4, 1)], Level { ..carrying, footer: 1 })
  expect sketch(paginate(nested, 6)) == [
    "a b G>10 Stock>110",
    "110>Stock 10>G c G>30 Stock>130",
    "130>Stock 30>G d Stock>125",
    "125>Stock e Stock=126",
  ]
}

test "each group's bands come in order, and are stacked without gaps" {
  level = Level { heading: 1, footer: 2, running_total: 3, continuation_mark: 4 }
  inner = group("G", [row("a", 9, 1), row("b", 12, 2)], level)
  pages = paginate(stock([inner], level), 25)
  expect sketch(pages)
    == ["Stock: G: a G>1 G... Stock>1 Stock...", "(Stock): 1>Stock (G): 1>G b G=3 Stock=3"]
  expect pages[0].bands.map(band => band.top) == [0, 1, 2, 11, 14, 18, 21]
  expect pages[1].bands.map(band => band.top) == [0, 1, 4, 5, 8, 20, 22]
}

test "no room is kept for a total that won't be carried" {
  // There's no room to break after the second row, but all three fit if the page doesn't break.
  rows = stock([row("a", 4), row("b", 5), row("c", 1)], Level { running_total: 3 })
  expect sketch(paginate(rows, 10)) == ["a b c"]
}

test "a group that ends at the foot of a page carries nothing forward" {
  level = Level { heading: 1, running_total: 1, continuation_mark: 1 }
  two = stock([group("G", [row("a", 4, 1)], level), group("H", [row("b", 4, 2)], level)])
  expect sketch(paginate(two, 5)) == ["G: a", "H: b"]
}

test "a band with no height is still returned, for drawing in the margin" {
  rows = stock([row("a", 5, 1), row("b", 5, 2)], Level { running_total: 0, continuation_mark: 0 })
  expect sketch(paginate(rows, 5)) == ["a Stock>1 Stock...", "1>Stock b"]
}

test "a row that only fits as its group's last is placed" {
  expect sketch(paginate(stock([row("a", 5, 2), row("b", 9)], carrying), 10))
    == ["a Stock>2", "2>Stock b"]
}

test "headings and marks hold their group's total so far" {
  level = Level { heading: 1, continuation_mark: 1 }
  north = group("North", [row("B", 1, 20)] + rows("C D", 2), level)
  pages = paginate(stock([row("A", 1, 100), north], level), 6)
  expect sketch(pages) == ["Stock: A North: B North... Stock...", "(Stock): (North): C D"]
  expect pages[0].bands.map(band => band.amount) == [0, 100, 0, 20, 20, 120]
  expect pages[1].bands.map(band => band.amount) == [120, 20, 1, 1]
}
