// What random.tests checks of a report's pages or its refusal.

import pagination { Band, Group, Height, Kind, Page, Row, paginate }
import ./model { Outcome, kept_groups, plain_paginate }
import ./random_reports { Trial }

pub type Ending = few_pages | many_pages | row_too_tall | footer_too_tall | too_large

pub fn outcome_of(report: Group, page_height: Height) -> Outcome {
  Outcome.pages(paginate(report, page_height)) catch problem { Outcome.refused(problem) }
}

pub fn come_out_differently(a: Group, b: Group, page_height: Height) -> Bool {
  outcome_of(a, page_height) != outcome_of(b, page_height)
}

// Compares every field of the pages or the refusal, and returns how the call ended.
pub fn expect_plain(report: Group, page_height: Height) -> Ending {
  actual = outcome_of(report, page_height)
  expect actual == plain_paginate(report, page_height)
  match actual {
    :pages(pages) => if pages.size >= 3 { :many_pages } else { :few_pages }
    :refused(:row_too_tall(_)) => :row_too_tall
    :refused(:footer_too_tall(_)) => :footer_too_tall
    :refused(:total_too_large(_)) => :too_large
  }
}

// Reads the pages as their reader would, with no model.
pub fn expect_sensible(report: Group, page_height: Height, pages: [Page]) {
  rows = pages.flat_map(page => page.bands.filter(band => band.kind is :row))
  expect rows.map(band => Row { name: band.name, height: band.height, amount: band.amount })
    == rows_in(report)

  var carried = List<(Size, Int)>()
  for page in pages {
    expect totals(page, :brought_forward) == carried
    carried = totals(page, :carried_forward).reversed()

    last = page.bands.last_where(band => band.kind is not :carried_forward | :continuation_mark)
    expect last?.kind == :row or last?.kind == :footer

    var bottom: i128 = 0
    for band in page.bands {
      expect band.top == bottom and 1 <= band.page_in_group <= band.pages_in_group
      bottom += band.height
    }

    expect bottom <= page_height
  }

  expect carried.is_empty()
}

fn totals(page: Page, kind: Kind) -> List<(Size, Int)> {
  page.bands.filter(band => band.kind == kind).map(band => (band.index, band.amount))
}

// Expects the same refusal with requests as without, or else sound pages with the same groups
// whole.
pub fn expect_harmless_requests(trial: Trial) {
  Trial { plain, asking, page_height } = trial
  before = paginate(plain, page_height) catch problem {
    expect outcome_of(asking, page_height) == :refused(problem)
    return
  }

  after = paginate(asking, page_height)
  for pages in [before, after] {
    expect_sensible(plain, page_height, pages)
    expect pages.all(page => has_no_bare_heading(page.bands))
    expect pages.all(page => starts_groups_afresh(page.bands, plain))
  }

  verdicts = kept_groups(plain, page_height, before)
  expect not verdicts.any(group => group.is_split and group.fits_fresh_page)
  expect kept_groups(plain, page_height, after) == verdicts
}

// Whether a band belongs to a group, or to one inside it. This goes by how random_reports.tests
// names things: "r.1.0" is in "r.1", and the last dot keeps "r.10" out of it.
pub fn is_in_group(band: Band, group: Str) -> Bool { "{band.name}.".starts_with("{group}.") }

pub fn has_no_bare_heading(bands: [Band]) -> Bool {
  for at, band in bands {
    is_followed =
      bands[at + 1..].any(below => below.kind is :row | :footer and is_in_group(below, band.name))
    if band.kind is :heading | :repeated_heading and not is_followed { return false }
  }

  true
}

// Whether a page's first row or footer is in every `new_page` group that has a band on the page.
fn starts_groups_afresh(bands: [Band], report: Group) -> Bool {
  first = bands.first_where(band => band.kind is :row | :footer) else return false
  group_names(report, group => group.level.new_page)
    .all(name => is_in_group(first, name) or not bands.any(band => is_in_group(band, name)))
}

// Gives each group the index that its name has in another report.
pub fn renumbered(take outcome: Outcome, report: Group) -> Outcome {
  names = group_names(report, _ => true)
  match edit outcome {
    :pages(pages) => {
      for edit page in pages {
        for edit band in page.bands {
          if band.kind is not :row {
            band.index = names.find(band.name) else panic("no such group")
          }
        }
      }
    }
    :refused(:footer_too_tall(group)) => {
      group.index = names.find(group.name) else panic("no such group")
    }
    :refused(_) => {}
  }

  outcome
}

// Returns the names of the groups that are wanted, at any depth, in reading order.
pub fn group_names(group: Group, is_wanted: fn(Group) -> Bool) -> List<Text> {
  inner = group.items.flat_map(item => if item is :group(each) {
    group_names(each, is_wanted)
  } else {
    []
  })

  if is_wanted(group) { [group.name] + inner } else { inner }
}

pub fn height_of(group: Group) -> Int {
  (group.level.heading else 0) + (group.level.footer else 0) + group.items.sum(item => match item {
    :row(row) => Int(row.height)
    :group(inner) => height_of(inner)
  })
}

// Their requests are left out, as a band has none.
fn rows_in(group: Group) -> List<Row> {
  group.items.flat_map(item => match item {
    :row(row) => List.filled(1, Row { ..row, keep_with_next: false })
    :group(inner) => rows_in(inner)
  })
}

// A row or a footer, which are all that a refusal for being too tall can name.
pub data Suspect { name: Text, in_message: Text, height: Height }

// Returns them in reading order.
pub fn suspects_in(group: Group) -> List<Suspect> {
  var suspects = List<Suspect>()
  for item in group.items {
    match item {
      :row(Row { name, height, .. }) =>
        suspects.push(Suspect { name, in_message: "row \"{name}\"", height })
      :group(inner) => suspects += suspects_in(inner)
    }
  }

  if group.level.footer is some(height) {
    name = group.name
    suspects.push(Suspect { name, in_message: "the footer of \"{name}\"", height })
  }

  suspects
}
