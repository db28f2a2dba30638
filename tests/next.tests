import pagination { Level, paginate }
import ./helpers { group, report, row, sketch, tied_row }

test "a row moves to be with the next, whether that's a row, a heading or a footer" {
  expect sketch(paginate(report([row("a", 1), tied_row("b", 1), row("c", 1)]), 2)) == ["a", "b c"]

  titled = group("G", [row("c", 1)], Level { heading: 1 })
  expect sketch(paginate(report([row("a", 1), tied_row("b", 1), titled]), 3)) == ["a", "b G: c"]

  totaled = report([row("a", 1), tied_row("b", 1)], Level { footer: 1 })
  expect sketch(paginate(totaled, 2)) == ["a", "b report=0"]
}

test "a chain that's longer than a page is granted in reading order" {
  items = [row("A", 2)] + ["B", "C", "D", "E"].map(name => tied_row(name, 2))
  expect sketch(paginate(report(items), 6)) == ["A", "B C D", "E"]
}

test "a row with nothing after it asks for nothing" {
  empty = group("E", [], Level { heading: 1 })
  expect sketch(paginate(report([row("a", 1), row("b", 1), tied_row("c", 1), empty]), 2))
    == ["a b", "c"]
}

test "a request that can't be granted moves nothing" {
  expect sketch(paginate(report([row("a", 1), tied_row("b", 2), row("c", 2)]), 3)) == ["a b", "c"]
}

test "a kept group stays whole, though the row above it can't then be with it" {
  kept = group("K", [row("c", 1), row("d", 1), row("e", 1)], Level { keep_together: true })
  expect sketch(paginate(report([row("a", 1), tied_row("b", 1), kept]), 3)) == ["a b", "c d e"]
}

test "it also stays whole though its last row can't then be with the next" {
  kept = group("K", [row("b", 1), row("c", 1), tied_row("d", 1)], Level { keep_together: true })
  expect sketch(paginate(report([row("a", 1), kept, row("e", 1)]), 3)) == ["a", "b c d", "e"]
}
