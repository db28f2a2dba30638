// Turns an outline into pages of bands, once the breaks have been chosen.

import ../pagination { Band, Page, Problem }
import ./outline { Outline }

pub fn pages(outline: Outline, cuts: [Size]) -> List<Page> fails Problem {
  var pages = List<Page>()
  for number in 1..cuts.size {
    var bands = List<Band>()
    for at in cuts[number - 1]..cuts[number] { bands.push(line_band(outline, at)) }
    stack(edit bands)
    pages.push(Page { number, bands })
  }

  pages
}

fn line_band(outline: Outline, at: Size) -> Band fails Problem {
  line = outline.lines[at]
  Band {
    kind: line.kind,
    name: line.name,
    index: line.index,
    depth: outline.sections[line.section].depth,
    top: 0,
    height: line.height,
    amount: if line.kind is :row { line.amount } else { outline.total(line.section, at) },
  }
}

// Puts each band directly below the one before it.
fn stack(edit bands: [Band]) {
  var top = 0
  for edit band in bands {
    band.top = top
    top += band.height
  }
}
