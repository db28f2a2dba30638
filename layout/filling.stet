// Makes each page as full as it can be, while the rest of the report still fits.
//
// Filling each page until a line doesn't fit isn't enough. What a break costs depends on the groups
// that are open there, so a later break may fit where an earlier one doesn't, and the fullest page
// may leave the next one too little room. So a backward pass first finds the breaks from which the
// rest can be laid out, and each page then runs to the furthest of those that fits.

part lemmas/filling

import ./gaps { Gap, Position, counts_rows, is_pagination, leads_on }

// What the backward pass knows about a gap.
pub data Outlook {
  is_usable: Bool,         // A page may end here, and the rest of the report can then be laid out.
  least_bottom: Position,  // The least `bottom` of the usable gaps from this one on.
}

// Returns each gap's outlook. The report has a layout just if the first gap is usable.
pub fn look_ahead(gaps: [Gap], page_height: Int) -> List<Outlook> {
  proved require gaps.size > 0 and gaps[0].can_break
  claim is_outlook_from(gaps, result, page_height, 0)
  claim every cuts: List<Size> {
    if is_pagination(gaps, cuts, page_height) { result[0].is_usable }
  } by {
    cut_is_usable(gaps, result, page_height, cuts, 0)
  }

  last = gaps.size - 1
  var outlooks =
    List.filled(gaps.size, Outlook { is_usable: true, least_bottom: gaps[last].bottom })
  for at in reverse 0..last {
    later = outlooks[at + 1].least_bottom
    is_usable = gaps[at].can_break and later - gaps[at].top <= page_height
    least_bottom = if is_usable { min(gaps[at].bottom, later) } else { later }
    outlooks[at] = Outlook { is_usable, least_bottom }
  }

  outlooks
}

// Runs each page on for as long as a later usable gap would still fit on it.
pub fn fill_pages(gaps: [Gap], outlooks: [Outlook], page_height: Int) -> List<Size> {
  proved require is_outlook_from(gaps, outlooks, page_height, 0) and gaps[gaps.size - 1].can_break
  proved require outlooks[0].is_usable
  claim is_pagination(gaps, result, page_height)

  last = gaps.size - 1
  var cuts: List<Size> = [0], start = 0
  for at in 1..gaps.size {
    invariant leads_on(gaps, cuts, page_height) and cuts[cuts.size - 1] == start
    invariant if at > last {
      start == last
    } else {
      start < at and outlooks[at].least_bottom - gaps[start].top <= page_height
    }

    if at == last or outlooks[at + 1].least_bottom - gaps[start].top > page_height {
      cuts.push(at)
      start = at
    }
  }

  cuts
}
