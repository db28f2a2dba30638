// Checks that the time grows only with a report and the bands that it prints, whatever its shape.

import pagination { Count, Group, Height, Item, Level, Row, paginate }

const count = 30_000

// This is over ten times what an item or a band takes, which leaves room for a slow machine.
const time_each = 10us

type Shape = side_by_side | empty_groups | rows_inside | row_before_group | row_after_group

// Most groups print nothing at a break, so that there's little output for slow code to hide behind.
fn level_at(at: Int, usual: Level) -> Level {
  if at % 5000 > 0 {
    usual
  } else {
    Level { heading: 0, footer: 0, running_total: 0, continuation_mark: 0 }
  }
}

fn row(keep_with_next: Bool = false) -> Item {
  :row(Row { name: "row", height: 1, amount: 1, keep_with_next })
}

// Returns a report with `count` rows and `count` groups.
fn report_of(shape: Shape, usual: Level, keep_with_next: Bool = false) -> Group {
  one = row(keep_with_next)
  var items = if shape is :rows_inside { List.filled(count, one) } else { List<Item>() }
  for at in 0..count {
    var group = Group { name: "group", level: level_at(at, usual), items: [] }
    if shape is :rows_inside | :row_before_group | :row_after_group {
      swap(edit group.items, edit items)
    }

    match shape {
      :side_by_side => items.push(:group(Group { ..group, items: [one] }))
      :rows_inside => items.push(:group(group))
      :row_before_group => {
        items.push(one)
        items.push(:group(group))
      }
      :row_after_group | :empty_groups => {
        items.push(:group(group))
        items.push(one)
      }
    }
  }

  Group { name: "report", items }
}

// Only the innermost group can tell whether the others are empty, and each has a heading to drop.
fn deep_report(take innermost: List<Item>, new_page: Bool = false) -> Group {
  var group = Group { name: "group", items: innermost }
  for _ in 0..count {
    group = Group { name: "group", level: Level { heading: 0, new_page }, items: [:group(group)] }
  }

  group
}

fn is_quick(report: Group, page_height: Height) -> Bool {
  started = Clock.monotonic()
  pages = paginate(report, page_height)
  Clock.monotonic() - started <= time_each * (2 * count + pages.sum(page => page.bands.size))
}

fn check(name: Str, report: Group) {
  for page_height in [1, 60, 2 * count] {
    // A busy machine can hold up one call, so it gets a second.
    if not is_quick(report, page_height) and not is_quick(report, page_height) {
      Log.line("{name}, on pages {page_height} tall")
      panic("too slow")
    }
  }
}

fn check_requests(shape: Shape, rows: Count) {
  for footer in [none, some(1)] {
    for keep_with_next in [false, true] {
      level = Level { footer, first_rows: rows, last_rows: rows }
      check("{shape.name}, asking for {rows} rows", report_of(shape, level, keep_with_next))
    }
  }
}

fn check_new_pages(shape: Shape) {
  for footer in [none, some(1)] {
    level = Level { footer, new_page: true }
    check("{shape.name}, on new pages", report_of(shape, level))

    asking = Level { ..level, keep_together: true, first_rows: count, last_rows: count }
    check("{shape.name}, on new pages and asking", report_of(shape, asking, keep_with_next: true))
  }
}

fn main() {
  for shape in Shape.all {
    for footer in [none, some(1)] {
      for keep_together in [false, true] {
        check(shape.name, report_of(shape, Level { footer, keep_together }))
      }
    }

    for rows in [2, count / 2, Int.max_value()] { check_requests(shape, rows) }
    check_new_pages(shape)
  }

  check("headings around nothing", deep_report([]))
  check("headings around one row", deep_report([row()]))
  check("headings that share a new page", deep_report([row()], new_page: true))
}
