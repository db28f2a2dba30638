import pagination { Count, Group, Item, Level, paginate }
import ./helpers { group, headed, kept, row, rows, sketch, stock, tied_row }

test "a group moves whole, but only when it's asked to" {
  expect sketch(paginate(stock([row("a", 2), group("G", rows("b c d"), kept)]), 4))
    == ["a", "b c d"]
  expect sketch(paginate(stock([row("a", 2), group("G", rows("b c d"))]), 4)) == ["a b c", "d"]
}

test "a group that fits where it is stays there" {
  expect sketch(paginate(stock([row("a", 2), group("G", rows("b c"), kept), row("d", 1)]), 4))
    == ["a b c", "d"]
}

test "a group that no page could hold is split where it stands" {
  expect sketch(paginate(stock([row("a", 2), group("G", rows("b c d e f"), kept)]), 4))
    == ["a b c", "d e f"]
}

test "a group moves with its footer, and with the headings above it" {
  inner = group("H", rows("b"), Level { ..kept, heading: 1, footer: 1 })
  nested = stock([row("a", 1), group("G", [inner], headed)])
  expect sketch(paginate(nested, 4)) == ["a", "G: H: b H=1"]
}

test "a fresh page has less room, once the outer groups' bands are on it" {
  level = Level { heading: 1, running_total: 1 }
  outer = stock([row("a", 2, 0), group("G", rows("b c d"), kept), row("e", 2)], level)
  expect sketch(paginate(outer, 5))[0] == "Stock: a b Stock>1"
  expect sketch(paginate(outer, 6))[0] == "Stock: a Stock>0"
}

test "the groups inside one that can't be whole are still kept whole" {
  large = stock([group("G", rows("a b"), kept), group("H", rows("c d"), kept)], kept)
  expect sketch(paginate(large, 3)) == ["a b", "c d"]
}

// North fits below A, but not between two running totals.
fn tight_stock(take north: Item, last_rows: Count = 0) -> Group {
  level = Level { running_total: 2, footer: 1, last_rows }
  Group { name: "Stock", level, items: [row("A", 1), north, row("F", 2)] }
}

test "no request splits a group that only fits where it stands" {
  whole: List<Text> = ["A B C D E Stock>5", "5>Stock F Stock=6"]
  expect sketch(paginate(tight_stock(group("North", rows("B C D E"), kept), each(0, 2)), 7))
    == whole

  tied = rows("B C D") + [tied_row("E", 1)]
  expect sketch(paginate(tight_stock(group("North", tied, kept)), 7)) == whole
}

test "a request may split a group that didn't ask to be kept whole" {
  expect sketch(paginate(tight_stock(group("North", rows("B C D E")), 2), 7))
    == ["A B C D Stock>4", "4>Stock E F Stock=6"]
}

fn depot(north_rows: Str) -> Group {
  items: List<Item> = [row("A", 1), group("North", rows(north_rows), kept), row("G", 3)]
  stock([row("X", 2), group("Depot", items, Level { running_total: 2 })])
}

test "an earlier page ends early if that's the only way to keep a group whole" {
  expect sketch(paginate(depot("B C D E"), 7)) == ["X", "A B C D E Depot>5", "5>Depot G"]
}

test "a group that no layout has whole moves nothing" {
  expect sketch(paginate(depot("B C D E F"), 7))
    == ["X A B C Depot>3", "3>Depot D E F Depot>6", "6>Depot G"]
}
