import pagination { Band, Count, Group, Height, Item, Kind, Level, Page, Row, paginate }
import random { Rng }
import ./model { Outcome, kept_groups, plain_paginate }

fn random_band(edit rng: Rng) -> Height? {
  if rng.below(2) == 0 { none } else { rng.below(4) }
}

fn random_level(edit rng: Rng) -> Level {
  Level {
    heading: random_band(edit rng),
    footer: random_band(edit rng),
    repeated_heading: random_band(edit rng),
    running_total: random_band(edit rng),
    continuation_mark: random_band(edit rng),
    keep_together: rng.below(2) == 0,
  }
}

// Every row and group gets a name of its own, which starts with its parent's.
fn random_group(edit rng: Rng, name: Str, depth: Size) -> Group {
  level = random_level(edit rng)
  var items = List<Item>()
  for at in 0..rng.below(6 - depth) {
    items.push(
      if depth < 3 and rng.below(2) == 0 {
        :group(random_group(edit rng, "{name}.{at}", depth + 1))
      } else {
        :row(Row { name: "{name}.{at}", height: rng.below(9), amount: rng.below(200) - 100 })
      }
    )
  }

  Group { name, level, items }
}

// Multiplies the heights by `unit`, and draws new amounts, half of them near the ends of Int.
fn make_extreme(edit group: Group, edit rng: Rng, unit: Height) {
  level = group.level
  group.level = Level {
    heading: level.heading.map(height => height * unit),
    footer: level.footer.map(height => height * unit),
    repeated_heading: level.repeated_heading.map(height => height * unit),
    running_total: level.running_total.map(height => height * unit),
    continuation_mark: level.continuation_mark.map(height => height * unit),
    keep_together: level.keep_together,
  }

  for edit item in group.items {
    match edit item {
      :group(inner) => make_extreme(edit inner, edit rng, unit)
      :row(row) => {
        row.height *= unit
        row.amount = match rng.below(4) {
          0 => Int.max_value() - rng.below(2)
          1 => Int.min_value() + rng.below(2)
          else => rng.below(3) - 1
        }
      }
    }
  }
}

type Ending = few_pages | many_pages | row_too_tall | footer_too_tall | too_large

fn outcome_of(report: Group, page_height: Height) -> Outcome {
  Outcome.pages(paginate(report, page_height)) catch problem { Outcome.refused(problem) }
}

// Compares every field of the pages or the refusal, and returns how the call ended.
fn expect_plain(report: Group, page_height: Height) -> Ending {
  actual = outcome_of(report, page_height)
  expect actual == plain_paginate(report, page_height)
  match actual {
    :pages(pages) => if pages.size >= 3 { :many_pages } else { :few_pages }
    :refused(:row_too_tall(_)) => :row_too_tall
    :refused(:footer_too_tall(_)) => :footer_too_tall
    :refused(:total_too_large(_)) => :too_large
  }
}

test "random reports come out as the plain paginator has them" {
  set_time_limit(120s)
  var rng = random.new(1), endings = List<Ending>()
  for _ in 0..3000 {
    report = random_group(edit rng, "r", 0)
    endings.push(expect_plain(report, rng.below(40)))
  }

  expect endings.count(ending => ending is :many_pages) > 200
  expect Ending.all.filter(ending => not endings.has(ending)) == [:too_large]
}

test "so do reports whose heights and amounts are near the ends of Int" {
  set_time_limit(120s)
  unit = Int.max_value() / 24
  var rng = random.new(3), endings = List<Ending>()
  for _ in 0..2000 {
    var report = random_group(edit rng, "r", 0)
    make_extreme(edit report, edit rng, unit)
    endings.push(expect_plain(report, rng.below(25) * unit))
  }

  expect Ending.all.all(wanted => endings.count(ending => ending == wanted) >= 20)
}

fn random_empty_group(edit rng: Rng, depth: Size) -> Item {
  level = Level { ..random_level(edit rng), footer: none }
  items = List.filled_by(rng.below(3 - depth), _ => random_empty_group(edit rng, depth + 1))
  :group(Group { name: "empty", level, items })
}

// Each place before, between and after the items, at any depth, may get some.
fn with_empty_groups(group: Group, edit rng: Rng) -> Group {
  var items = List<Item>()
  for at in 0..=group.items.size {
    while rng.below(3) == 0 { items.push(random_empty_group(edit rng, 0)) }
    item = group.items.get(at) else break
    items.push(
      if item is :group(inner) { :group(with_empty_groups(inner, edit rng)) } else { item }
    )
  }

  Group { ..group, items }
}

fn group_names(group: Group) -> List<Text> {
  [group.name]
    + group.items.flat_map(item => if item is :group(inner) { group_names(inner) } else { [] })
}

// Gives each group the index that its name has in another report.
fn renumbered(take outcome: Outcome, report: Group) -> Outcome {
  names = group_names(report)
  match edit outcome {
    :pages(pages) => {
      for edit page in pages {
        for edit band in page.bands {
          if band.kind is not :row {
            band.index = names.find(band.name) else panic("no such group")
          }
        }
      }
    }
    :refused(:footer_too_tall(group)) => {
      group.index = names.find(group.name) else panic("no such group")
    }
    :refused(_) => {}
  }

  outcome
}

test "adding or removing empty groups changes nothing but the indexes of later groups" {
  set_time_limit(120s)
  var rng = random.new(5)
  for at in 0..3000 {
    var report = random_group(edit rng, "r", 0)
    if at % 3 == 0 { make_extreme(edit report, edit rng, 1) }
    padded = with_empty_groups(report, edit rng)
    page_height = rng.below(40)
    expect outcome_of(padded, page_height) == renumbered(outcome_of(report, page_height), padded)
  }
}

// Their requests are left out, as a band has none.
fn rows_in(group: Group) -> List<Row> {
  group.items.flat_map(item => match item {
    :row(row) => List.filled(1, Row { ..row, keep_with_next: false })
    :group(inner) => rows_in(inner)
  })
}

// The names of the rows, and of the groups of the footers, that are taller than the page.
fn oversized_in(group: Group, page_height: Height) -> List<Text> {
  inner = group.items.flat_map(item => match item {
    :row(row) => if row.height > page_height { List.filled(1, row.name) } else { [] }
    :group(each) => oversized_in(each, page_height)
  })

  if group.level.footer is some(height) and height > page_height {
    inner + [group.name]
  } else {
    inner
  }
}

test "if any row or footer is taller than the page, the first of them is named" {
  set_time_limit(120s)
  var rng = random.new(6), endings = List<Ending>()
  for _ in 0..3000 {
    report = random_group(edit rng, "r", 0)
    page_height = rng.below(8)
    first = oversized_in(report, page_height).first() else continue
    named = match outcome_of(report, page_height) {
      :refused(:row_too_tall(culprit) | :footer_too_tall(culprit)) => some(culprit.name)
      else => none
    }

    expect named == first
    endings.push(expect_plain(report, page_height))
  }

  expect endings.count(ending => ending is :row_too_tall) > 1000
  expect endings.count(ending => ending is :footer_too_tall) > 50
}

fn totals(page: Page, kind: Kind) -> List<(Size, Int)> {
  page.bands.filter(band => band.kind == kind).map(band => (band.index, band.amount))
}

// Reads the pages as their reader would, with no model.
fn expect_sensible(report: Group, page_height: Height, pages: [Page]) {
  rows = pages.flat_map(page => page.bands.filter(band => band.kind is :row))
  expect rows.map(band => Row { name: band.name, height: band.height, amount: band.amount })
    == rows_in(report)

  var carried = List<(Size, Int)>()
  for page in pages {
    expect totals(page, :brought_forward) == carried
    carried = totals(page, :carried_forward).reversed()

    last = page.bands.last_where(band => band.kind is not :carried_forward | :continuation_mark)
    expect last?.kind == :row or last?.kind == :footer

    var bottom: i128 = 0
    for band in page.bands {
      expect band.top == bottom and 1 <= band.page_in_group <= band.pages_in_group
      bottom += band.height
    }

    expect bottom <= page_height
  }

  expect carried.is_empty()
}

test "any report is laid out sensibly or refused" (report: Group, page_height: Height) {
  _ = expect_plain(report, page_height)
  pages = paginate(report, page_height) catch _ { return }
  expect_sensible(report, page_height, pages)
}

// Returns the names of the groups that ask to be kept whole, and are at most 20 tall.
fn short_kept_groups(group: Group) -> List<Text> {
  inner =
    group.items.flat_map(item => if item is :group(each) { short_kept_groups(each) } else { [] })
  if group.level.keep_together and height_of(group) <= 20 { inner + [group.name] } else { inner }
}

fn height_of(group: Group) -> Int {
  (group.level.heading else 0) + (group.level.footer else 0) + group.items.sum(item => match item {
    :row(row) => Int(row.height)
    :group(inner) => height_of(inner)
  })
}

// This goes by names, so it only suits what `random_group` makes.
fn has_no_bare_heading(bands: [Band]) -> Bool {
  for at, band in bands {
    is_followed = bands[at + 1..].any(
      below => below.kind is :row | :footer and "{below.name}.".starts_with("{band.name}.")
    )
    if band.kind is :heading | :repeated_heading and not is_followed { return false }
  }

  true
}

test "on roomy pages, nothing is too tall, no heading is bare and no short group is split" {
  set_time_limit(120s)
  var rng = random.new(2), long_count = 0
  for _ in 0..1000 {
    items = List.filled_by(8, at => Item.group(random_group(edit rng, "r.{at}", 1)))
    report = Group { name: "r", level: Level { footer: 1, running_total: 1 }, items }
    pages = paginate(report, 70)
    expect_sensible(report, 70, pages)
    expect pages.all(page => has_no_bare_heading(page.bands))
    for name in short_kept_groups(report) {
      expect pages.count(page => page.bands.any(band => "{band.name}.".starts_with("{name}."))) <= 1
    }

    if pages.size >= 3 { long_count += 1 }
  }

  expect long_count > 200
}

// A short report whose groups often end in an empty group, and have a tall mark. That makes a break
// in the wrong place costly.
fn awkward_report(edit rng: Rng) -> Group {
  var items = List<Item>()
  for at in 0..3 {
    var inner = random_group(edit rng, "r.{at}", 2)
    inner.level.footer = none
    inner.level.continuation_mark = rng.below(2) * rng.below(12)
    if at < 2 {
      inner.items.push(:group(Group { name: "empty", level: Level { heading: 1 }, items: [] }))
    }

    items.push(:group(inner))
  }

  Group { name: "r", items }
}

test "a kept group that fits on a fresh page is never split" {
  set_time_limit(120s)
  var rng = random.new(4), whole_count = 0
  for at in 0..6000 {
    report = if at < 3000 { awkward_report(edit rng) } else { random_group(edit rng, "r", 0) }
    page_height = 12 + rng.below(12)
    pages = paginate(report, page_height) catch _ { continue }
    verdicts = kept_groups(report, page_height, pages).filter(group => group.fits_fresh_page)
    expect not verdicts.any(group => group.is_split)
    if pages.size > 1 { whole_count += verdicts.size }
    _ = expect_plain(report, page_height)
  }

  expect whole_count >= 1000
}

fn random_count(edit rng: Rng) -> Count {
  if rng.below(8) == 0 { Int.max_value() } else { rng.below(2) * rng.below(6) }
}

// Each row asks to keep with the next at a chance of one in `rarity`.
fn with_requests(group: Group, edit rng: Rng, rarity: Int) -> Group {
  items = group.items.map(item => match item {
    :row(row) => Item.row(Row { ..row, keep_with_next: rng.below(rarity) == 0 })
    :group(inner) => Item.group(with_requests(inner, edit rng, rarity))
  })

  first_rows = random_count(edit rng)
  last_rows = random_count(edit rng)
  Group { ..group, level: Level { ..group.level, first_rows, last_rows }, items }
}

// Its rows are short, so that many of them share a page and a request has something to move.
fn long_report(edit rng: Rng) -> Group {
  var items = List<Item>()
  for at in 0..4 {
    var inner = random_group(edit rng, "r.{at}", 2)
    for more in 0..rng.below(5) {
      row = Row { name: "r.{at}.x{more}", height: rng.below(4), amount: 1 }
      inner.items.insert(rng.below(inner.items.size + 1), :row(row))
    }

    items.push(:group(inner))
  }

  Group { name: "r", level: random_level(edit rng), items }
}

// Draws reports with and without requests, and counts those whose pages the requests change.
fn count_changed(seed: Int, check: fn(Group, Group, Height)) -> Size {
  var rng = random.new(seed), changed_count = 0
  for at in 0..3000 {
    plain = match at % 3 {
      0 => random_group(edit rng, "r", 0)
      1 => awkward_report(edit rng)
      else => long_report(edit rng)
    }

    asking = with_requests(plain, edit rng, 2 + rng.below(8))
    page_height = 6 + rng.below(30)
    check(plain, asking, page_height)
    if outcome_of(asking, page_height) != outcome_of(plain, page_height) { changed_count += 1 }
  }

  changed_count
}

test "requests are granted as the plain paginator grants them" {
  set_time_limit(120s)
  changed_count =
    count_changed(7, (_, asking, page_height) => { _ = expect_plain(asking, page_height) })

  expect changed_count > 150
}

test "requests change no refusal, and split no kept group" {
  set_time_limit(120s)
  changed_count = count_changed(8, (plain, asking, page_height) => {
    match outcome_of(plain, page_height) {
      :refused(problem) => expect outcome_of(asking, page_height) == :refused(problem)
      :pages(before) => {
        pages = paginate(asking, page_height) catch problem { panic("refused: {problem}") }
        expect_sensible(asking, page_height, pages)
        expect pages.all(page => has_no_bare_heading(page.bands))
        expect kept_groups(plain, page_height, pages) == kept_groups(plain, page_height, before)
      }
    }
  })

  expect changed_count > 150
}

test "empty groups ask for nothing, and change nothing that's granted" {
  set_time_limit(120s)
  var rng = random.new(9)
  for _ in 0..1000 {
    report = with_requests(long_report(edit rng), edit rng, 4)
    var padded = with_empty_groups(report, edit rng)
    for edit item in padded.items {
      if edit item is :group(inner) and inner.name == "empty" {
        inner = with_requests(inner, edit rng, 4)
      }
    }

    page_height = 10 + rng.below(30)
    expect outcome_of(padded, page_height) == renumbered(outcome_of(report, page_height), padded)
  }
}

test "requests are granted alike when heights and amounts are near the ends of Int" {
  set_time_limit(120s)
  unit = Int.max_value() / 24
  var rng = random.new(10), endings = List<Ending>()
  for _ in 0..2000 {
    var report = random_group(edit rng, "r", 0)
    make_extreme(edit report, edit rng, unit)
    endings.push(expect_plain(with_requests(report, edit rng, 4), rng.below(25) * unit))
  }

  expect Ending.all.all(wanted => endings.count(ending => ending == wanted) >= 20)
}

// Each group starts on a new page at a chance of one in `rarity`.
fn with_new_pages(group: Group, edit rng: Rng, rarity: Int) -> Group {
  items = group.items.map(item => match item {
    :row(_) => item
    :group(inner) => Item.group(with_new_pages(inner, edit rng, rarity))
  })

  Group { ..group, level: Level { ..group.level, new_page: rng.below(rarity) == 0 }, items }
}

fn new_page_groups(group: Group) -> List<Text> {
  inner =
    group.items.flat_map(item => if item is :group(each) { new_page_groups(each) } else { [] })
  if group.level.new_page { inner + [group.name] } else { inner }
}

// Whether a page's first row or footer is in every `new_page` group that has a band on the page.
// This goes by names too.
fn starts_groups_afresh(bands: [Band], groups: [Text]) -> Bool {
  first = bands.first_where(band => band.kind is :row | :footer) else return false
  groups.all(name => {
    "{first.name}.".starts_with("{name}.")
      or not bands.any(band => "{band.name}.".starts_with("{name}."))
  })
}

// Draws reports of each shape, with and without new pages. Returns how many of them those change.
fn count_moved(seed: Int, check: fn(Group, Group, Height)) -> Size {
  var rng = random.new(seed), moved_count = 0
  _ = count_changed(seed, (plain, asking, page_height) => {
    rarity = 1 + rng.below(5)
    var twin = copy rng  // So that both reports get the same new pages.
    forced = with_new_pages(plain, edit twin, rarity)
    check(forced, with_new_pages(asking, edit rng, rarity), page_height)
    if outcome_of(forced, page_height) != outcome_of(plain, page_height) { moved_count += 1 }
  })

  moved_count
}

test "new pages come out as the plain paginator has them, with requests and without" {
  set_time_limit(120s)
  moved_count = count_moved(11, (forced, asking, page_height) => {
    _ = expect_plain(forced, page_height)
    _ = expect_plain(asking, page_height)
  })

  expect moved_count > 1000
}

test "no page has a row from before a new page's group, and requests still do no harm" {
  set_time_limit(120s)
  moved_count = count_moved(12, (forced, asking, page_height) => {
    match outcome_of(forced, page_height) {
      :refused(problem) => expect outcome_of(asking, page_height) == :refused(problem)
      :pages(before) => {
        after = paginate(asking, page_height) catch problem { panic("refused: {problem}") }
        for pages in [before, after] {
          expect_sensible(forced, page_height, pages)
          expect pages.all(page => has_no_bare_heading(page.bands))
          expect pages.all(page => starts_groups_afresh(page.bands, new_page_groups(forced)))
          verdicts = kept_groups(forced, page_height, pages)
          expect not verdicts.any(group => group.is_split and group.fits_fresh_page)
        }

        expect kept_groups(forced, page_height, after) == kept_groups(forced, page_height, before)
      }
    }
  })

  expect moved_count > 1000
}

test "an empty group makes no new page" {
  set_time_limit(120s)
  var rng = random.new(13)
  for _ in 0..1000 {
    report = with_new_pages(long_report(edit rng), edit rng, 4)
    var padded = with_empty_groups(report, edit rng)
    for edit item in padded.items {
      if edit item is :group(inner) and inner.name == "empty" {
        inner = with_new_pages(inner, edit rng, 1)
      }
    }

    page_height = 10 + rng.below(30)
    expect outcome_of(padded, page_height) == renumbered(outcome_of(report, page_height), padded)
  }
}

test "new pages come out alike when heights and amounts are near the ends of Int" {
  set_time_limit(120s)
  var rng = random.new(14), endings = List<Ending>()
  for at in 0..3000 {
    // With the larger unit, the bands at one break often add up to more than an Int.
    parts = if at % 2 == 0 { 24 } else { 8 }
    unit = Int.max_value() / parts
    var report = random_group(edit rng, "r", 0)
    make_extreme(edit report, edit rng, unit)
    forced = with_new_pages(with_requests(report, edit rng, 4), edit rng, 3)
    endings.push(expect_plain(forced, rng.below(parts + 1) * unit))
  }

  expect Ending.all.all(wanted => endings.count(ending => ending == wanted) >= 20)
}

// Its groups have short rows and tall bands at a break, so one often fits further down a page and
// not at the top.
fn cramped_group(edit rng: Rng, name: Str, depth: Size) -> Group {
  var items = List<Item>()
  for at in 0..2 + rng.below(2) {
    items.push(
      if depth < 3 and rng.below(2) == 0 {
        :group(cramped_group(edit rng, "{name}.{at}", depth + 1))
      } else {
        :row(Row { name: "{name}.{at}", height: 1 + rng.below(2), amount: 1 })
      }
    )
  }

  level = Level {
    heading: random_band(edit rng).map(height => height / 2),
    footer: random_band(edit rng).map(height => height / 2),
    repeated_heading: if depth == 1 { rng.below(8) } else { none },
    running_total: if depth < 2 { random_band(edit rng) } else { none },
    keep_together: rng.below(4) > 0,
  }

  Group { name, level, items }
}

test "a kept group is whole wherever a layout has it whole, whatever the requests" {
  set_time_limit(120s)
  var rng = random.new(15), tight_count = 0, split_count = 0
  for _ in 0..3000 {
    plain = with_new_pages(cramped_group(edit rng, "r", 0), edit rng, 12)
    asking = with_requests(plain, edit rng, 3)
    page_height = 8 + rng.below(10)
    for report in [plain, asking] { _ = expect_plain(report, page_height) }

    pages = paginate(plain, page_height) catch _ { continue }
    verdicts = kept_groups(plain, page_height, pages)
    expect kept_groups(asking, page_height, paginate(asking, page_height)) == verdicts
    expect not verdicts.any(group => group.is_split and group.fits_fresh_page)
    tight_count += verdicts.count(group => not group.is_split and not group.fits_fresh_page)
    split_count += verdicts.count(group => group.is_split)
  }

  expect tight_count > 100
  expect split_count > 1000
}

// Each row and footer, as a message would name it, with its height.
fn own_heights(group: Group) -> List<(Text, Height)> {
  var heights = List<(Text, Height)>()
  for item in group.items {
    match item {
      :row(row) => heights.push(("row \"{row.name}\"", row.height))
      :group(inner) => heights += own_heights(inner)
    }
  }

  if group.level.footer is some(height) { heights.push(("the footer of \"{group.name}\"", height)) }

  heights
}

test "a refusal says how much of the height is that of the row or footer that it names" {
  set_time_limit(120s)
  var rng = random.new(16), alone_count = 0, shared_count = 0
  for at in 0..3000 {
    // With the larger unit, the rest of the page is often taller than an Int.
    unit = if at % 2 == 0 { 1 } else { Int.max_value() / 8 }
    var plain = random_group(edit rng, "r", 0)
    make_extreme(edit plain, edit rng, unit)
    report = with_new_pages(plain, edit rng, 4)
    :refused(problem) = outcome_of(report, rng.below(9) * unit) else continue
    needed = match problem {
      :row_too_tall(culprit) | :footer_too_tall(culprit) => culprit.needed
      :total_too_large(_) => continue
    }

    message = "{problem}"
    (named, figures) = message.cut_text(" needs a page ")
    height = Map.of_pairs(own_heights(report)).get(named) else panic("no such row or footer")
    if needed == height {
      expect figures == "{needed} tall"
      alone_count += 1
    } else {
      expect figures
        == "{needed} tall: {height} for itself, "
          + "and {needed - height} for the bands that must share its page"
      shared_count += 1
    }
  }

  expect alone_count > 30 and shared_count > 1000
}
