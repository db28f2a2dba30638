// Turns an outline into pages of bands, once the breaks have been chosen.

import ../pagination { Band, Height, Kind, Page, Problem }
import ./outline { Outline, repeated_heading }

pub fn pages(outline: Outline, cuts: [Size]) -> List<Page> fails Problem {
  var pages = List<Page>()
  for number in 1..cuts.size {
    (start, end) = (cuts[number - 1], cuts[number])
    var bands = head(outline, start)
    for at in start..end { bands.push(line_band(outline, at)) }
    bands.append(foot(outline, end))
    stack(edit bands)
    pages.push(Page { number, bands })
  }

  pages
}

// Returns the bands that top a page which starts at a gap, outermost group first.
fn head(outline: Outline, gap: Size) -> List<Band> fails Problem {
  var bands = List<Band>()
  for section in reverse outline.open_sections(gap) {
    level = outline.sections[section].level
    if repeated_heading(level) is some(height) {
      bands.push(group_band(outline, section, gap, :repeated_heading, height))
    }

    if level.running_total is some(height) {
      bands.push(group_band(outline, section, gap, :brought_forward, height))
    }
  }

  bands
}

// Returns the bands that close a page which ends at a gap, innermost group first.
fn foot(outline: Outline, gap: Size) -> List<Band> fails Problem {
  var bands = List<Band>()
  for section in outline.open_sections(gap) {
    level = outline.sections[section].level
    if level.running_total is some(height) {
      bands.push(group_band(outline, section, gap, :carried_forward, height))
    }

    if level.continuation_mark is some(height) {
      bands.push(group_band(outline, section, gap, :continuation_mark, height))
    }
  }

  bands
}

fn line_band(outline: Outline, at: Size) -> Band fails Problem {
  line = outline.lines[at]
  if line.kind is not :row {
    return group_band(outline, line.section, at, line.kind, line.height)
  }

  Band {
    kind: :row,
    name: line.name,
    index: line.index,
    depth: outline.sections[line.section].depth,
    top: 0,
    height: line.height,
    amount: line.amount,
  }
}

fn group_band(outline: Outline, section: Size, gap: Size, kind: Kind, height: Height) -> Band
    fails Problem {
  Band {
    kind,
    name: outline.sections[section].name,
    index: section,
    depth: outline.sections[section].depth,
    top: 0,
    height,
    amount: outline.total(section, gap),
  }
}

// Puts each band directly below the one before it.
fn stack(edit bands: [Band]) {
  var top = 0
  for edit band in bands {
    band.top = top
    top += band.height
  }
}
