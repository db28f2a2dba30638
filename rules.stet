// The terms that `paginate`'s claims are written in. They only look at what a caller can see, and
// are never compiled.

import ./pagination { Band, Group, Item, Kind, Page, Row }

// All the rows, at any depth, in reading order. Their requests are left out, as a band has none.
pub spec fn rows_in(items: [Item]) -> [Row] {
  items.flat_map(item => match item {
    :row(row) => [Row { ..row, keep_with_next: false }]
    :group(inner) => rows_in(inner.items)
  })
}

// Whether a group has no row and no footer, counting those of the groups inside it.
pub spec fn is_empty(group: Group) -> Bool { group.level.footer is none and are_empty(group.items) }

pub spec fn are_empty(items: [Item]) -> Bool {
  items.count(item => not (item is :group(inner) and is_empty(inner))) == 0
}

pub spec fn rows_among(bands: [Band]) -> [Row] {
  bands
    .filter(band => band.kind is :row)
    .map(band => Row { name: band.name, height: band.height, amount: band.amount })
}

pub spec fn rows_on(pages: [Page]) -> [Row] { pages.flat_map(page => rows_among(page.bands)) }

// Whether each heading, repeated or not, has a row or a footer somewhere below it.
pub spec fn has_no_stranded_heading(bands: [Band]) -> Bool {
  every i, band in bands {
    if band.kind is :heading | :repeated_heading {
      any j in i + 1..bands.size { bands[j].kind is :row | :footer }
    }
  }
}

pub spec fn height_of(bands: [Band]) -> Int { bands.sum(band => band.height) }

// Whether each band ends within the page, and above all the bands that follow it.
pub spec fn is_within(bands: [Band], page_height: Int) -> Bool {
  every i, band in bands {
    band.top + band.height <= page_height
      and every j in i + 1..bands.size { band.top + band.height <= bands[j].top }
  }
}

// The group and the amount of each band of one kind, from top to bottom.
pub spec fn totals(bands: [Band], kind: Kind) -> [(Size, Int)] {
  bands.filter(band => band.kind == kind).map(band => (band.index, band.amount))
}

// Totals are carried innermost first, and brought forward outermost first.
pub spec fn totals_run_on(pages: [Page]) -> Bool {
  every at, page in pages {
    brought = totals(page.bands, :brought_forward)
    (if at == 0 {
      brought.size == 0
    } else {
      brought.reversed() == totals(pages[at - 1].bands, :carried_forward)
    }) and (at < pages.size - 1 or totals(page.bands, :carried_forward).size == 0)
  }
}
