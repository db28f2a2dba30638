// Paginates reports of the shapes that could be slow, and checks a summary of each.

import pagination { Group, Item, Level, Row, paginate }

const level = Level {
  heading: 2,
  footer: 2,
  running_total: 1,
  continuation_mark: 1,
  keep_together: true,
}

fn rows(count: Size) -> List<Item> {
  List.filled_by(count, at => Item.row(Row { name: "row {at}", height: 1, amount: 3 }))
}

// Every third row is free to end a page.
fn tied_rows(count: Size) -> List<Item> {
  List.filled_by(count, at => {
    Item.row(Row { name: "row {at}", height: 1, amount: 3, keep_with_next: at % 3 < 2 })
  })
}

fn groups(count: Size, make_items: fn() -> List<Item>) -> List<Item> {
  List.filled_by(count, at => Item.group(Group { name: "group {at}", level, items: make_items() }))
}

// Each has one row, and starts on a new page.
fn warehouses(count: Size) -> List<Item> {
  fresh = Level { ..level, new_page: true }
  rows(count).map(row => Item.group(Group { name: "warehouse", level: fresh, items: [row] }))
}

// Adds one row at a time, by wrapping all that came before it in a group with no bands.
fn folded(count: Size, asking: Level = Level {}) -> List<Item> {
  var items = List<Item>()
  for row in take rows(count) {
    items = [:group(Group { name: "so far", level: asking, items }), row]
  }

  items
}

fn try_shape(
  name: Str,
  take items: List<Item>,
  page_height: Size,
  page_count: Size,
  row_count: Size,
) {
  started = Clock.monotonic()
  pages = paginate(Group { name, level, items }, page_height)

  // Each shape takes about a second at most, unless the work grows faster than the report.
  if Clock.monotonic() - started > 30s { panic("too slow") }

  placed = pages.sum(page => page.bands.count(band => band.kind is :row))
  total = pages.last()?.bands.last()?.amount else panic("the report has a footer")
  Console.print("{name}: pages {pages.size}, rows {placed}, total {total}")
  if (pages.size, placed, total) != (page_count, row_count, 3 * row_count) {
    panic("wrong summary")
  }
}

// The last row is taller than the page, so all the others are looked at first.
fn try_refusal(take items: List<Item>) {
  items.push(:row(Row { name: "ladder", height: 61 }))
  message = "{paginate(Group { name: "refused", level, items }, 60).size} pages" catch problem {
    "{problem}"
  }

  Console.print("refused: {message}")
  shares = "61 for itself, and 5 for the bands that must share its page"
  if message != "row \"ladder\" needs a page 66 tall: {shares}" { panic("wrong refusal") }
}

fn main() {
  // Three of the 100,000 inner groups fit on each page.
  try_shape("grouped", groups(1000, () => groups(100, () => rows(10))), 60, 33_334, 1_000_000)

  // The last page has two rows, since it needs no mark.
  try_shape("one row a page", rows(300_000), 6, 299_999, 300_000)
  try_shape("one page", rows(1_000_000), 2_000_000, 1, 1_000_000)

  var nested = rows(100_000)
  for _ in 0..5000 {
    nested = [:group(Group { name: "inner", level, items: nested })]
  }

  try_shape("deep", nested, 90_000, 2, 100_000)
  try_shape("folded, one page", folded(1_000_000), 2_000_000, 1, 1_000_000)
  try_shape("folded", folded(500_000), 60, 9091, 500_000)
  try_refusal(rows(1_000_000))

  // A page has room for 55 rows, and so takes 54.
  try_shape("tied", tied_rows(1_000_000), 60, 18_519, 1_000_000)

  // Each page is filled from the end, since the groups that end last get their rows first. The
  // last row is in none of them, and so is left for a page of its own.
  greedy = Level { first_rows: Int.max_value(), last_rows: Int.max_value() }
  try_shape("folded, asking for all", folded(1_000_000, greedy), 60, 18_183, 1_000_000)

  try_shape("new pages", warehouses(500_000), 60, 500_000, 500_000)
  try_refusal(warehouses(500_000))
}
