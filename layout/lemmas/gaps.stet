// What it means to break gaps into pages, and why the gaps are true to the report's flow.

part of gaps

pub spec fn is_page(gaps: [Gap], start: Int, end: Int, page_height: Int) -> Bool {
  0 <= start < end < gaps.size
    and gaps[end].can_break
    and gaps[end].bottom - gaps[start].top <= page_height
}

// Whether no break is forced between two gaps.
pub spec fn is_unforced(gaps: [Gap], start: Int, end: Int) -> Bool {
  every at, gap in gaps {
    if start < at < end { not gap.must_break }
  }
}

// Whether a page may run from one gap to another, if it's tall enough.
pub spec fn can_end(gaps: [Gap], start: Int, end: Int) -> Bool {
  0 <= end < gaps.size and gaps[end].can_break and is_unforced(gaps, start, end)
}

// Whether each forced break is allowed, and no page has room to run across one.
pub spec fn are_spaced(gaps: [Gap]) -> Bool {
  (every gap in gaps { gap.can_break or not gap.must_break }) and every end in 0..gaps.size {
    every start in 0..end {
      is_unforced(gaps, start, end) or gaps[end].bottom - gaps[start].top >= spacer
    }
  }
}

pub spec fn leads_on(gaps: [Gap], cuts: [Size], page_height: Int) -> Bool {
  cuts.size > 0
    and cuts[0] == 0
    and every i in 1..cuts.size { is_page(gaps, cuts[i - 1], cuts[i], page_height) }
}

pub spec fn is_pagination(gaps: [Gap], cuts: [Size], page_height: Int) -> Bool {
  leads_on(gaps, cuts, page_height) and cuts[cuts.size - 1] == gaps.size - 1
}

// Whether the rows above the gaps start from 0, and rise by one at most at each line.
pub spec fn counts_rows(gaps: [Gap]) -> Bool {
  gaps.size > 0 and gaps[0].rows == 0 and every at, gap in gaps {
    every above in 0..at {
      gaps[above].rows <= gap.rows <= gaps[above].rows + at - above
    }
  }
}

pub spec fn row_counts(gaps: [Gap]) -> [Int] { gaps.map(gap => Int(gap.rows)) }

pub spec fn has_row_counts(gaps: [Gap], flow: Flow) -> Bool {
  gaps.size == flow.pieces.size + 1
    and every at, gap in gaps { gap.rows == row_count(flow.pieces[..at]) }
}

// Whether the gaps say where a flow's pages can break, and how tall each page would be.
pub spec fn describes(gaps: [Gap], flow: Flow) -> Bool {
  gaps.size == flow.pieces.size + 1
    and (every at, gap in gaps { gap.can_break == flow.can_break(at) })
    and every end in 0..gaps.size {
      every start in 0..end { describes_page(gaps, flow, start, end) }
    }
}

// No page has room for a spacer, so the gaps only have to be right about a page that has none.
spec fn describes_page(gaps: [Gap], flow: Flow, start: Int, end: Int) -> Bool {
  0 <= start < end < gaps.size
    and flow.can_end(start, end) == can_end(gaps, start, end)
    and if is_unforced(gaps, start, end) {
      gaps[end].bottom - gaps[start].top == flow.page_height(start, end)
    } else {
      gaps[end].bottom - gaps[start].top >= spacer
    }
}

spec fn starts_new_page(groups: [Span], gap: Int) -> Bool {
  any group in groups { group.level.new_page and gap == group.first < group.end }
}

spec fn spacers_above(forced: [Bool], gap: Int) -> Int {
  if 0 <= gap <= forced.size { forced[..gap].count(is_forced => is_forced) * spacer } else { 0 }
}

spec fn measures(outline: Outline, forced: [Bool], at: Int, gap: Gap) -> Bool {
  gap.top == length_of(outline.lines[..at]) + spacers_above(forced, at + 1) - outline.head_at(at)
    and gap.bottom
      == length_of(outline.lines[..at]) + spacers_above(forced, at) + outline.foot_at(at)
}

// A gap leads to a new page if one starts there, or if a heading comes next and the gap below does.
proof fn new_page_is_next(flow: Flow, gap: Size) {
  require every group in flow.groups { group.end <= flow.pieces.size }
  claim flow.leads_to_new_page(gap)
    == (starts_new_page(flow.groups, gap)
      or (not flow.can_break(gap + 1) and flow.leads_to_new_page(gap + 1)))
}

proof fn measures_are_right(outline: Outline, forced: [Bool], gaps: [Gap]) {
  spec flow = outline.flow()

  require gaps.size == forced.size == outline.lines.size + 1
  require every at, gap in gaps { measures(outline, forced, at, gap) }
  require every at, is_forced in forced { is_forced == flow.must_break(at) }
  require every at, gap in gaps {
    gap.can_break == flow.can_break(at) and gap.must_break == forced[at]
  }

  claim every end in 0..gaps.size {
    every start in 0..end { describes_page(gaps, flow, start, end) }
  } by {
    page_height_is_right(outline, start, end)
    spacers_add_up(forced, start + 1, end)
  }
}

proof fn spacers_add_up(forced: [Bool], first: Size, end: Size) {
  require first <= end <= forced.size

  spec added = spacers_above(forced, end) - spacers_above(forced, first)
  claim if any at in first..end { forced[at] } { added >= spacer } else { added == 0 }

  decreases end

  if first < end { spacers_add_up(forced, first, end - 1) }
}
