import pagination { Level, paginate }
import ./helpers { group, headed, kept, row, rows, sketch, stock, tied_row, totaled }

test "a row moves to be with the next, whether that's a row, a heading or a footer" {
  expect sketch(paginate(stock([row("a", 1), tied_row("b", 1), row("c", 1)]), 2)) == ["a", "b c"]

  titled = group("G", [row("c", 1)], headed)
  expect sketch(paginate(stock([row("a", 1), tied_row("b", 1), titled]), 3)) == ["a", "b G: c"]

  with_footer = stock([row("a", 1, 0), tied_row("b", 1, 0)], totaled)
  expect sketch(paginate(with_footer, 2)) == ["a", "b Stock=0"]
}

test "a chain that's longer than a page is granted in reading order" {
  items = [row("A", 2)] + ["B", "C", "D", "E"].map(name => tied_row(name, 2))
  expect sketch(paginate(stock(items), 6)) == ["A", "B C D", "E"]
}

test "a row with nothing after it asks for nothing" {
  empty = group("E", [], headed)
  expect sketch(paginate(stock([row("a", 1), row("b", 1), tied_row("c", 1), empty]), 2))
    == ["a b", "c"]
}

test "a request that can't be granted moves nothing" {
  expect sketch(paginate(stock([row("a", 1), tied_row("b", 2), row("c", 2)]), 3)) == ["a b", "c"]
}

test "a kept group stays whole, though the row above it can't then be with it" {
  whole = group("K", [row("c", 1), row("d", 1), row("e", 1)], kept)
  expect sketch(paginate(stock([row("a", 1), tied_row("b", 1), whole]), 3)) == ["a b", "c d e"]
}

test "a kept group stays whole, though its last row can't then be with the next" {
  whole = group("K", [row("b", 1), row("c", 1), tied_row("d", 1)], kept)
  expect sketch(paginate(stock([row("a", 1), whole, row("e", 1)]), 3)) == ["a", "b c d", "e"]
}

test "a chain that fills its page leaves the footer alone, despite its last rows" {
  items = ["A", "B", "C", "D"].map(name => tied_row(name, 1)) + rows("E")
  expect sketch(paginate(stock(items, Level { footer: 1, last_rows: 2 }), 5))
    == ["A B C D E", "Stock=5"]
}
