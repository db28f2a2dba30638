// What random.tests checks of a report's pages or its refusal.

import pagination { Band, Group, Height, Kind, Page, Row, paginate }
import ./model { Outcome, plain_paginate }

pub type Ending = few_pages | many_pages | row_too_tall | footer_too_tall | too_large

pub fn outcome_of(report: Group, page_height: Height) -> Outcome {
  Outcome.pages(paginate(report, page_height)) catch problem { Outcome.refused(problem) }
}

// Compares every field of the pages or the refusal, and returns how the call ended.
pub fn expect_plain(report: Group, page_height: Height) -> Ending {
  actual = outcome_of(report, page_height)
  expect actual == plain_paginate(report, page_height)
  match actual {
    :pages(pages) => if pages.size >= 3 { :many_pages } else { :few_pages }
    :refused(:row_too_tall(_)) => :row_too_tall
    :refused(:footer_too_tall(_)) => :footer_too_tall
    :refused(:total_too_large(_)) => :too_large
  }
}

// Reads the pages as their reader would, with no model.
pub fn expect_sensible(report: Group, page_height: Height, pages: [Page]) {
  rows = pages.flat_map(page => page.bands.filter(band => band.kind is :row))
  expect rows.map(band => Row { name: band.name, height: band.height, amount: band.amount })
    == rows_in(report)

  var carried = List<(Size, Int)>()
  for page in pages {
    expect totals(page, :brought_forward) == carried
    carried = totals(page, :carried_forward).reversed()

    last = page.bands.last_where(band => band.kind is not :carried_forward | :continuation_mark)
    expect last?.kind == :row or last?.kind == :footer

    var bottom: i128 = 0
    for band in page.bands {
      expect band.top == bottom and 1 <= band.page_in_group <= band.pages_in_group
      bottom += band.height
    }

    expect bottom <= page_height
  }

  expect carried.is_empty()
}

fn totals(page: Page, kind: Kind) -> List<(Size, Int)> {
  page.bands.filter(band => band.kind == kind).map(band => (band.index, band.amount))
}

// This goes by names, so it only suits what `random_group` makes.
pub fn has_no_bare_heading(bands: [Band]) -> Bool {
  for at, band in bands {
    is_followed = bands[at + 1..].any(
      below => below.kind is :row | :footer and "{below.name}.".starts_with("{band.name}.")
    )
    if band.kind is :heading | :repeated_heading and not is_followed { return false }
  }

  true
}

// Whether a page's first row or footer is in every `new_page` group that has a band on the page.
// This goes by names too.
pub fn starts_groups_afresh(bands: [Band], groups: [Text]) -> Bool {
  first = bands.first_where(band => band.kind is :row | :footer) else return false
  groups.all(name => {
    "{first.name}.".starts_with("{name}.")
      or not bands.any(band => "{band.name}.".starts_with("{name}."))
  })
}

// Gives each group the index that its name has in another report.
pub fn renumbered(take outcome: Outcome, report: Group) -> Outcome {
  names = group_names(report)
  match edit outcome {
    :pages(pages) => {
      for edit page in pages {
        for edit band in page.bands {
          if band.kind is not :row {
            band.index = names.find(band.name) else panic("no such group")
          }
        }
      }
    }
    :refused(:footer_too_tall(group)) => {
      group.index = names.find(group.name) else panic("no such group")
    }
    :refused(_) => {}
  }

  outcome
}

fn group_names(group: Group) -> List<Text> {
  [group.name]
    + group.items.flat_map(item => if item is :group(inner) { group_names(inner) } else { [] })
}

pub fn new_page_groups(group: Group) -> List<Text> {
  inner =
    group.items.flat_map(item => if item is :group(each) { new_page_groups(each) } else { [] })
  if group.level.new_page { inner + [group.name] } else { inner }
}

// Returns the names of the groups that ask to be kept whole, and are at most 20 tall.
pub fn short_kept_groups(group: Group) -> List<Text> {
  inner =
    group.items.flat_map(item => if item is :group(each) { short_kept_groups(each) } else { [] })
  if group.level.keep_together and height_of(group) <= 20 { inner + [group.name] } else { inner }
}

fn height_of(group: Group) -> Int {
  (group.level.heading else 0) + (group.level.footer else 0) + group.items.sum(item => match item {
    :row(row) => Int(row.height)
    :group(inner) => height_of(inner)
  })
}

// Their requests are left out, as a band has none.
fn rows_in(group: Group) -> List<Row> {
  group.items.flat_map(item => match item {
    :row(row) => List.filled(1, Row { ..row, keep_with_next: false })
    :group(inner) => rows_in(inner)
  })
}

// The names of the rows, and of the groups of the footers, that are taller than the page.
pub fn oversized_in(group: Group, page_height: Height) -> List<Text> {
  inner = group.items.flat_map(item => match item {
    :row(row) => if row.height > page_height { List.filled(1, row.name) } else { [] }
    :group(each) => oversized_in(each, page_height)
  })

  if group.level.footer is some(height) and height > page_height {
    inner + [group.name]
  } else {
    inner
  }
}

// Each row and footer, as a message would name it, with its height.
pub fn own_heights(group: Group) -> List<(Text, Height)> {
  var heights = List<(Text, Height)>()
  for item in group.items {
    match item {
      :row(row) => heights.push(("row \"{row.name}\"", row.height))
      :group(inner) => heights += own_heights(inner)
    }
  }

  if group.level.footer is some(height) { heights.push(("the footer of \"{group.name}\"", height)) }

  heights
}
