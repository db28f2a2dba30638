// Breaks grouped rows into pages, with repeated headings, continuation marks and carried-forward
// totals. It only decides what goes where: the caller measures the rows, and draws the bands.

pub module

import ./layout/bands
import ./layout/breaks
import ./layout/outline { Outline }

// A whole number of any unit, such as lines or hundredths of a point.
pub type Height = Int where it >= 0

// The amount is a whole number too, such as cents.
pub data Row { name: Text, height: Height, amount: Int = 0 }

pub type Item = row(Row) | group(Group)

pub data Group { name: Text, items: List<Item> }

pub type Kind = row

// A strip across a page, for the caller to draw.
pub data Band {
  kind: Kind,
  name: Text,
  index: Size,  // Counts the report's rows from 0, in reading order.
  depth: Size,  // How deeply its group is nested. The report itself is at depth 0.
  top: Height,  // Measured down from the top of the page.
  height: Height,
  amount: Int,
}

// Pages are numbered from 1, and their bands run from top to bottom.
pub data Page { number: Size, bands: List<Band> }

// `needed` is the height of the shortest page that could hold it.
pub data TooTall { name: Text, index: Size, needed: i128 }

pub type Problem = row_too_tall(TooTall)

Problem is Shown {
  fn text(self) -> Text {
    match self {
      :row_too_tall(row) => "row \"{row.name}\" needs a page {row.needed} tall"
    }
  }
}

// Lays out a report on pages that each have `page_height` of room for bands.
pub fn paginate(report: Group, page_height: Height) -> List<Page> fails Problem {
  outline = Outline.of(report)
  cuts = breaks.choose(outline.gaps(), page_height) catch stuck { fail outline.too_tall(stuck) }

  bands.pages(outline, cuts)
}
