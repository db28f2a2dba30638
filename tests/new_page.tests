import pagination { Group, Height, Item, Level, paginate }
import ./helpers {
  carrying, fresh, group, headed, kept, row, rows, sketch, stock, tied_row, totaled,
}

const fresh_headed = Level { ..fresh, heading: 1 }

fn warehouses(new_page: Bool) -> Group {
  level = Level { heading: 1, footer: 1, new_page }
  items: List<Item> = [group("North", rows("A B"), level), group("South", rows("C"), level)]
  stock(items, totaled)
}

test "each group starts on a new page, but only if its level says so" {
  expect sketch(paginate(warehouses(true), 10))
    == ["North: A B North=2", "South: C South=1 Stock=3"]
  expect sketch(paginate(warehouses(false), 10)) == ["North: A B North=2 South: C South=1 Stock=3"]
}

test "the break gets its headings, totals and marks, and there's none below the group" {
  level = Level { heading: 1, running_total: 1, continuation_mark: 1, footer: 1 }
  pages =
    paginate(stock(rows("A") + [group("South", rows("B C"), fresh_headed)] + rows("D"), level), 10)
  expect sketch(pages) == ["Stock: A Stock>1 Stock...", "(Stock): 1>Stock South: B C D Stock=4"]
  expect pages[0].bands[2].top == 2 and pages[1].bands[6].top == 6
  expect (pages[1].bands[0].page_in_group, pages[1].bands[0].pages_in_group) == (2, 2)
  expect (pages[1].bands[2].page_in_group, pages[1].bands[2].pages_in_group) == (1, 1)
}

test "no page is blank, and groups that start together share a break" {
  south = group("South", [group("Yard", rows("C D E"), fresh_headed)], fresh)
  expect sketch(paginate(stock([group("North", rows("A B"), fresh_headed), south], fresh), 3))
    == ["North: A B", "Yard: C D", "(Yard): E"]
}

test "no request undoes the break" {
  level = Level { footer: 1, keep_together: true, last_rows: 3 }
  items: List<Item> = [row("A", 1), tied_row("B", 1), group("South", rows("C"), fresh)]
  expect sketch(paginate(stock(items, level), 10)) == ["A B", "C Stock=3"]
}

test "requests are still granted above it" {
  north = group("North", rows("A B C D"), Level { ..fresh, footer: 1, last_rows: 2 })
  expect sketch(paginate(stock([north, group("South", rows("E"), fresh)]), 4))
    == ["A B", "C D North=4", "E"]
}

test "room is made for the total that it carries forward" {
  report = stock(rows("A B C D") + [group("South", rows("E"), fresh)], carrying)
  expect sketch(paginate(report, 4)) == ["A B C Stock>3", "3>Stock D Stock>4", "4>Stock E"]
}

test "headings directly above the group go with it" {
  north = group("North", rows("A"), fresh_headed)
  expect sketch(paginate(stock([north], headed), 10)) == ["Stock: North: A"]

  region = group("Region", [group("South", rows("B"), fresh_headed)], headed)
  expect sketch(paginate(stock([north, region], headed), 10))
    == ["Stock: North: A", "(Stock): Region: South: B"]
}

test "an empty group makes no break, but one with just a footer does" {
  expect sketch(paginate(stock(rows("A") + [group("South", [], fresh_headed)] + rows("B")), 10))
    == ["A B"]

  south = group("South", [], Level { ..fresh, footer: 0 })
  expect sketch(paginate(stock(rows("A") + [south] + rows("B")), 10)) == ["A", "South=0 B"]
}

test "a group with the break inside it can't be whole, and is split where it stands" {
  items = rows("B C") + [group("South", rows("D"), fresh)]
  region = group("Region", items, kept)
  expect sketch(paginate(stock([row("A", 3), region]), 4)) == ["A B", "C", "D"]
}

test "a group that only starts with the break can still be kept whole" {
  south = group("South", rows("B C"), fresh)
  region = group("Region", [south], Level { heading: 1, keep_together: true })
  report = stock(rows("A") + [region] + rows("D E"), Level { last_rows: 3 })
  expect sketch(paginate(report, 4)) == ["A", "Region: B C", "D E"]
}

test "a group's page can show the report's totals, and a later group that has no break" {
  report = stock(
    [
      group("North", [row("A", 1, 700)], fresh),
      group("South", [row("B", 1, 5)], fresh),
      group("Office", [row("C", 1, 40)]),
    ],
    Level { running_total: 1, footer: 1 },
  )
  expect sketch(paginate(report, 10)) == ["A Stock>700", "700>Stock B C Stock=745"]
}

fn aisles(heading: Height?) -> Item {
  items: List<Item> = [group("Aisle 1", rows("A B"), headed), group("Aisle 2", rows("C D"), headed)]
  group("North", items, Level { ..fresh, heading })
}

test "a last group with just a footer takes the grand total to a page of its own" {
  summary = group("Summary", [], Level { ..fresh, footer: 0 })
  report = stock([aisles(0), summary], totaled)
  expect sketch(paginate(report, 3))
    == ["North: Aisle 1: A B", "(North): Aisle 2: C D", "Summary=0 Stock=4"]
  expect sketch(paginate(report, 10)) == ["North: Aisle 1: A B Aisle 2: C D", "Summary=0 Stock=4"]
}

test "a group that holds only groups needs a band for its page numbers, even one of height 0" {
  bare = paginate(stock([aisles(none)]), 3)
  expect bare.size == 2 and bare.all(page => page.bands.all(band => band.pages_in_group == 1))

  tops = paginate(stock([aisles(0)]), 3).map(page => page.bands[0])
  expect tops.map(band => "{band.name} {band.page_in_group} of {band.pages_in_group}")
    == ["North 1 of 2", "North 2 of 2"]
}
