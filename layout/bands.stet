// Turns an outline into pages of bands, once the breaks have been chosen.
//
// A page has a head for the groups that run onto it, a body with a band for each of its lines, and
// a foot for the groups that run past it. Each band is made at top 0, and then they're stacked.

part lemmas/bands

import ../flow { Flow, content_of, contents, has_overflow, room_for }
import ../pagination { Band, Height, Kind, Page }
import ../rules {
  has_no_stranded_heading, height_of, is_within, rows_among, rows_on, totals, totals_run_on,
}
import ./outline { Line, Outline, Overflow, Section, repeated_heading, rows_of }

// The numbers of the first and last pages that a section is on.
data Extent { first: Size, last: Size }

// What's needed to make the bands of the page that runs from gap `start` to gap `end`.
type Sheet { outline: read Outline, extents: [Extent], number: Size, start: Size, end: Size }
  claim @start < @end <= @outline.lines.size and @extents.size == @outline.sections.size
  claim every at, extent in @extents {
    1 <= extent.first <= extent.last + 1
      and if @outline.sections[at].first < @end { extent.first <= @number }
  }

pub fn pages(outline: Outline, cuts: [Size]) -> List<Page> fails Overflow {
  proved require outline.flow().fits(cuts, Int.max_value())
  claim if succeeds { rows_on(result) == rows_of(outline.lines) }
  claim if succeeds {
    every page in result { has_no_stranded_heading(page.bands) }
  }

  claim if succeeds {
    result.size == cuts.size - 1 and every at, page in result {
      is_within(page.bands, outline.flow().page_height(cuts[at], cuts[at + 1]))
    }
  }

  claim if succeeds { totals_run_on(result) }
  claim if succeeds { outline.flow().is_printed(result, cuts) }
  claim if fails Overflow(total) { outline.flow().overflows(cuts, total.group) }

  prove every i in 1..cuts.size { cuts[i - 1] < cuts[i] <= outline.lines.size }
  prove every i in 0..cuts.size {
    every j in 0..i { cuts[j] < cuts[i] }
  }

  extents = outline.sections.map(section => Extent {
    first: cuts.partition_point(cut => cut <= section.first),
    last: cuts.partition_point(cut => cut < section.end),
  })

  var pages = List<Page>()
  for number in 1..cuts.size {
    invariant rows_on(pages) == rows_of(outline.lines[..cuts[number - 1]])
    invariant every at, page in pages { carries(outline, page.bands, cuts[at], cuts[at + 1]) }
    invariant every at, page in pages {
      contents(page.bands) == outline.flow().page(cuts[at], cuts[at + 1])
    }

    pages.push(
      Sheet { outline, extents, number, start: cuts[number - 1], end: cuts[number] }.page()
    )
  }

  prove outline.carried_at(0).size == 0 and outline.carried_at(outline.lines.size).size == 0
  pages
}

fn Sheet.page(self) -> Page fails Overflow {
  proved require @outline.lines[@end - 1].kind is not :heading
  proved require @outline.flow().page_height(@start, @end) <= Int.max_value()
  claim if succeeds { has_no_stranded_heading(result.bands) }
  claim if succeeds {
    rows_among(result.bands) == rows_of(@outline.lines[@start..@end])
  }

  claim if succeeds {
    is_within(result.bands, @outline.flow().page_height(@start, @end))
  }

  claim if succeeds { carries(@outline, result.bands, @start, @end) }
  claim if succeeds { contents(result.bands) == @outline.flow().page(@start, @end) }
  claim if fails Overflow(total) {
    has_overflow(@outline.flow().page(@start, @end), total.group)
  }

  head = @head()
  body = @body()
  foot = @foot()
  proof three_parts(head, body, foot)

  var bands = List<Band>()
  bands.reserve(head.size + body.size + foot.size)
  bands.append(head)
  bands.append(body)
  bands.append(foot)
  stack(edit bands)
  Page { number: @number, bands }
}

fn Sheet.body(self) -> List<Band> fails Overflow {
  claim if succeeds {
    result.size == @end - @start
      and (every at, band in result { band.kind == @outline.lines[@start + at].kind })
      and rows_among(result) == rows_of(@outline.lines[@start..@end])
      and contents(result) == @outline.flow().body(@start, @end)
  }

  claim if fails Overflow(total) {
    has_overflow(@outline.flow().body(@start, @end), total.group)
  }

  var bands = List<Band>()
  bands.reserve(@end - @start)
  for at in @start..@end {
    invariant bands.size == at - @start
    invariant every done, band in bands { band.kind == @outline.lines[@start + done].kind }
    invariant rows_among(bands) == rows_of(@outline.lines[@start..at])
    invariant contents(bands) == @outline.flow().body(@start, at)

    proof overflow_is_in_body(@outline.flow(), @start, at, @end)
    bands.push(@line_band(at))
  }

  bands
}

// Returns the bands that top the page, outermost group first.
fn Sheet.head(self) -> List<Band> fails Overflow {
  claim if succeeds {
    every band in result { band.kind is :repeated_heading | :brought_forward }
  }

  claim if succeeds {
    contents(result) == @outline.flow().head(@outline.flow().split_at(@start), @start)
  }

  claim if fails Overflow(total) {
    has_overflow(@outline.flow().head(@outline.flow().split_at(@start), @start), total.group)
  }

  claim if succeeds {
    totals(result, :brought_forward).reversed() == @outline.carried_at(@start)
  }

  var bands = List<Band>()
  open = @outline.banded_sections(@start)
  for at, section in reverse open {
    invariant contents(bands) == @outline.flow().head(open[at..], @start)
    invariant totals(bands, :brought_forward)
      == @outline.running_totals(open[at..], @start).reversed()

    proof overflow_is_at_break(@outline.flow(), open, at, @start)
    proof head_grows(@outline, open, at, @start)

    level = @outline.sections[section].level
    if repeated_heading(level) is some(height) {
      bands.push(@group_band(section, @start, :repeated_heading, height))
    }

    if level.running_total is some(height) {
      bands.push(@group_band(section, @start, :brought_forward, height))
    }
  }

  bands
}

// Returns the bands that close the page, innermost group first.
fn Sheet.foot(self) -> List<Band> fails Overflow {
  claim if succeeds {
    every band in result { band.kind is :carried_forward | :continuation_mark }
  }

  claim if succeeds {
    contents(result) == @outline.flow().foot(@outline.flow().split_at(@end), @end)
  }

  claim if fails Overflow(total) {
    has_overflow(@outline.flow().foot(@outline.flow().split_at(@end), @end), total.group)
  }

  claim if succeeds {
    totals(result, :carried_forward) == @outline.carried_at(@end)
  }

  var bands = List<Band>()
  open = @outline.banded_sections(@end)
  for at, section in open {
    invariant contents(bands) == @outline.flow().foot(open[..at], @end)
    invariant totals(bands, :carried_forward) == @outline.running_totals(open[..at], @end)

    proof overflow_is_at_break(@outline.flow(), open, at, @end)

    level = @outline.sections[section].level
    if level.running_total is some(height) {
      bands.push(@group_band(section, @end, :carried_forward, height))
    }

    if level.continuation_mark is some(height) {
      bands.push(@group_band(section, @end, :continuation_mark, height))
    }
  }

  bands
}

fn Sheet.line_band(self, at: Size) -> Band fails Overflow {
  proved require at < @end
  claim if succeeds { [content_of(result)] == @outline.flow().piece_band(at) }
  claim if fails Overflow(total) { has_overflow(@outline.flow().piece_band(at), total.group) }

  Line { kind, name, index, height, amount, section, .. } = @outline.lines[at]
  if kind is not :row { return @group_band(section, at, kind, height) }

  depth = @outline.sections[section].depth
  (page_in_group, pages_in_group) = @page_numbers(section)
  Band { kind, name, index, depth, top: 0, height, amount, page_in_group, pages_in_group }
}

// Returns one of a group's own bands, which holds the total of its rows above a gap.
fn Sheet.group_band(self, section: Size, gap: Size, kind: Kind, height: Height) -> Band
    fails Overflow {
  proved require section < @outline.sections.size
    and @outline.sections[section].first <= gap <= @end
    and @outline.sections[section].first < @end
  claim if succeeds {
    [content_of(result)] == @outline.flow().group_band(section, gap, kind, height)
  }

  claim if fails Overflow(total) {
    has_overflow(@outline.flow().group_band(section, gap, kind, height), total.group)
  }

  Section { name, depth, .. } = @outline.sections[section]
  amount = @outline.total(section, gap)
  (page_in_group, pages_in_group) = @page_numbers(section)
  Band { kind, name, index: section, depth, top: 0, height, amount, page_in_group, pages_in_group }
}

// Returns "page 2 of 3", among the pages that a section is on.
fn Sheet.page_numbers(self, section: Size) -> (Size, Size) {
  proved require section < @extents.size and @outline.sections[section].first < @end

  Extent { first, last } = @extents[section]
  (@number - first + 1, last - first + 1)
}

// Puts each band directly below the one before it.
fn stack(edit bands: [Band]) {
  proved require room_for(contents(bands)) <= Int.max_value()
  claim bands.size == old bands.size
  claim every i, band in bands { band == Band { ..(old bands)[i], top: band.top } }
  claim contents(bands) == contents(old bands)
  claim rows_among(bands) == rows_among(old bands)
  claim totals(bands, :brought_forward) == totals(old bands, :brought_forward)
  claim totals(bands, :carried_forward) == totals(old bands, :carried_forward)
  claim is_within(bands, room_for(contents(old bands)))

  prove height_of(bands) == room_for(contents(bands))
  var top = 0
  for at, edit band in bands {
    invariant top == height_of((old bands)[..at]) and is_within(bands[..at], top)

    band.top = top
    top += band.height
  }

  proof tops_are_ignored(bands, old bands)
}
