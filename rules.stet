// The terms that `paginate`'s claims are written in. They only look at what a caller can see, and
// are never compiled.

import ./pagination { Band, Item, Page, Row }

// All the rows, at any depth, in reading order.
pub spec fn rows_in(items: [Item]) -> [Row] {
  items.flat_map(item => match item {
    :row(row) => [row]
    :group(inner) => rows_in(inner.items)
  })
}

pub spec fn rows_among(bands: [Band]) -> [Row] {
  bands
    .filter(band => band.kind is :row)
    .map(band => Row { name: band.name, height: band.height, amount: band.amount })
}

pub spec fn rows_on(pages: [Page]) -> [Row] { pages.flat_map(page => rows_among(page.bands)) }
