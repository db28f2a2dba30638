import pagination { Level, paginate }
import ./helpers { group, report, row, rows, sketch }

const kept = Level { keep_together: true }

test "a small group moves whole, but only when it's asked to" {
  expect sketch(paginate(report([row("a", 2), group("G", rows("b c d"), kept)]), 4))
    == ["a", "b c d"]
  expect sketch(paginate(report([row("a", 2), group("G", rows("b c d"))]), 4)) == ["a b c", "d"]
}

test "a group that fits where it is stays there" {
  expect sketch(paginate(report([row("a", 2), group("G", rows("b c"), kept), row("d", 1)]), 4))
    == ["a b c", "d"]
}

test "a group that no page could hold is split where it stands" {
  expect sketch(paginate(report([row("a", 2), group("G", rows("b c d e f"), kept)]), 4))
    == ["a b c", "d e f"]
}

test "a group moves with its footer, and with the headings above it" {
  inner = group("H", rows("b"), Level { ..kept, heading: 1, footer: 1 })
  nested = report([row("a", 1), group("G", [inner], Level { heading: 1 })])
  expect sketch(paginate(nested, 4)) == ["a", "G: H: b H=1"]
}

test "a fresh page has less room, once the outer groups' bands are on it" {
  level = Level { heading: 1, running_total: 1 }
  outer = report([row("a", 2), group("G", rows("b c d"), kept), row("e", 2)], level)
  expect sketch(paginate(outer, 5))[0] == "report: a b report>1"
  expect sketch(paginate(outer, 6))[0] == "report: a report>0"
}

test "the small groups inside a large one are still kept whole" {
  large = report([group("G", rows("a b"), kept), group("H", rows("c d"), kept)], kept)
  expect sketch(paginate(large, 3)) == ["a b", "c d"]
}

test "an empty group above a small one doesn't get it split" {
  // If E's heading were printed, it would have to move with K, and a break above it needs P's mark.
  empty = group("E", [], Level { heading: 1 })
  before = group("P", [row("a", 2), empty], Level { continuation_mark: 9 })
  expect sketch(paginate(report([before, group("K", rows("b c"), kept)]), 4)) == ["a b c"]
}

test "nor does it make an earlier page end early" {
  level = Level { heading: 1, repeated_heading: 3, continuation_mark: 3 }
  before = group("P", [row("a", 1), row("b", 3), group("E", [], Level { heading: 0 })], level)
  after = group("K", [row("c", 1), row("d", 4)], kept)
  expect sketch(paginate(report([row("z", 3), before, after]), 8)) == ["z P: a b", "c d"]
}

test "nor does it get the outer of two small groups split" {
  before =
    group("P", [row("a", 1), group("E", [], Level { heading: 0 })], Level { continuation_mark: 9 })
  outer = group("K", [row("b", 1), group("L", rows("c d"), kept)], kept)
  expect sketch(paginate(report([before, outer]), 3)) == ["a", "b c d"]
}

test "an empty group between two small ones leaves both whole" {
  inner = group("K", rows("a b"), kept)
  before = group("P", [inner, group("E", [], Level { heading: 0 })], Level { continuation_mark: 2 })
  expect sketch(paginate(report([before, group("L", rows("c d"), kept)]), 3)) == ["a b", "c d"]
}
