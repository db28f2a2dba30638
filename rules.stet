// The terms that `paginate`'s claims are written in. They only look at what a caller can see, and
// are never compiled.

import ./pagination { Band, Item, Page, Row }

// All the rows, at any depth, in reading order.
pub spec fn rows_in(items: [Item]) -> [Row] {
  items.flat_map(item => match item {
    :row(row) => [row]
    :group(inner) => rows_in(inner.items)
  })
}

pub spec fn rows_among(bands: [Band]) -> [Row] {
  bands
    .filter(band => band.kind is :row)
    .map(band => Row { name: band.name, height: band.height, amount: band.amount })
}

pub spec fn rows_on(pages: [Page]) -> [Row] { pages.flat_map(page => rows_among(page.bands)) }

// Whether each heading, repeated or not, has a row or a footer somewhere below it.
pub spec fn has_no_stranded_heading(bands: [Band]) -> Bool {
  every i, band in bands {
    if band.kind is :heading | :repeated_heading {
      any j in i + 1..bands.size { bands[j].kind is :row | :footer }
    }
  }
}

pub spec fn height_of(bands: [Band]) -> Int { bands.sum(band => band.height) }

// Whether each band ends within the page, and above all the bands that follow it.
pub spec fn is_within(bands: [Band], page_height: Int) -> Bool {
  every i, band in bands {
    band.top + band.height <= page_height
      and every j in i + 1..bands.size { band.top + band.height <= bands[j].top }
  }
}
