// Turns an outline into pages of bands, once the breaks have been chosen.

import ../pagination { Band, Page }
import ./outline { Line, Outline }

pub fn pages(outline: Outline, cuts: [Size]) -> List<Page> {
  var pages = List<Page>()
  for number in 1..cuts.size {
    var bands = outline.lines[cuts[number - 1]..cuts[number]].map(line => line_band(line))
    stack(edit bands)
    pages.push(Page { number, bands })
  }

  pages
}

fn line_band(line: Line) -> Band {
  Band {
    kind: :row,
    name: line.name,
    index: line.index,
    depth: line.depth,
    top: 0,
    height: line.height,
    amount: line.amount,
  }
}

// Puts each band directly below the one before it.
fn stack(edit bands: [Band]) {
  var top = 0
  for edit band in bands {
    band.top = top
    top += band.height
  }
}
