// Measures the gaps between an outline's lines, so that any page's height takes one subtraction.
//
// A forced break is a gap with a spacer in it, which is too tall for any page and which a break
// there drops. So every layout has that break, and only a refusal has to look for it.

part lemmas/gaps

import ../flow { Flow, Span, row_count }
import ./outline { Outline, length_of, page_height_is_right }

// A place on one endless page. No list of heights can add up to this much, and the difference of
// two positions can't overflow.
pub type Position = i128 where -(1 << 120) <= it <= 1 << 120

// More than any page's height.
pub const spacer: i128 = 1 << 63

// A page from gap a to gap b is `b.bottom - a.top` tall, counting any spacers between them.
pub data Gap {
  top: Position,     // Where the top edge of a page that starts here would be.
  bottom: Position,  // Where the bottom edge of a page that ends here would be.
  can_break: Bool,
  must_break: Bool = false,  // Whether it has a spacer.
  rows: Size = 0,            // How many rows are above it.
}

// Returns the gap above each line, and then the one below the last.
pub fn measure_gaps(outline: Outline) -> List<Gap> {
  claim describes(result, outline.flow())
    and counts_rows(result)
    and has_row_counts(result, outline.flow())
  claim are_spaced(result)

  forced = forced_breaks(outline)
  var gaps: List<Gap> = [Gap { top: 0, bottom: 0, can_break: true }], y: i128 = 0, rows = 0
  gaps.reserve(outline.lines.size)
  for at, line in outline.lines {
    invariant y == length_of(outline.lines[..at]) + spacers_above(forced, at + 1)
      and gaps.size == at + 1
    invariant rows == row_count(outline.flow().pieces[..at]) and rows <= at
    invariant every i, gap in gaps { gap.rows == row_count(outline.flow().pieces[..i]) }

    // A gap's own spacer is below its `bottom` and above its `top`, so neither page has it.
    invariant every i, gap in gaps { measures(outline, forced, i, gap) }

    y += line.height
    if line.kind is :row { rows += 1 }
    open = outline.innermost_open(at + 1)
    bottom = y + outline.foot_room(open)
    if forced[at + 1] { y += spacer }
    gaps.push(Gap {
      top: y - outline.head_room(open),
      bottom,
      can_break: line.kind is not :heading,
      must_break: forced[at + 1],
      rows,
    })
  }

  proof measures_are_right(outline, forced, gaps)
  gaps
}

// Says of each gap whether a page has to end there, so that a group starts on a new one.
fn forced_breaks(outline: Outline) -> List<Bool> {
  claim result.size == outline.lines.size + 1 and not result[0]
  claim every gap, is_forced in result { is_forced == outline.flow().must_break(gap) }

  var forced = List.filled(outline.lines.size + 1, false)
  for at, section in outline.sections {
    invariant every gap, is_forced in forced {
      is_forced == starts_new_page(outline.flow().groups[..at], gap)
    }

    if section.level.new_page and section.first < section.end { forced[section.first] = true }
  }

  // A page can't end in a heading, so each break moves up past those.
  proof new_page_is_next(outline.flow(), outline.lines.size)
  for at, line in reverse outline.lines {
    invariant forced.size == outline.lines.size + 1
      and forced[at] == outline.flow().leads_to_new_page(at)
    invariant every gap in 0..at { forced[gap] == starts_new_page(outline.flow().groups, gap) }
    invariant every gap in at + 1..forced.size { forced[gap] == outline.flow().must_break(gap) }

    // This line's gap leads to a new page if one starts there, or a heading passes one up.
    proof new_page_is_next(outline.flow(), at)
    if forced[at + 1] and line.kind is :heading {
      forced[at + 1] = false
      forced[at] = true
    }
  }

  forced[0] = false  // The first page is new already.
  forced
}
