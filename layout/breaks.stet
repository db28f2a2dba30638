// Chooses where pages end. It knows nothing of rows or groups, but only of the gaps between lines.
//
// Filling each page until a line doesn't fit isn't enough. What a break costs depends on the groups
// that are open there, so a later break may fit where an earlier one doesn't, and the fullest page
// may leave the next one too little room. So a backward pass first finds the breaks from which the
// rest can be laid out, and each page then runs to the furthest of those that fits.
//
// A group is kept whole by closing the gaps inside it before that, so that the pages above it end
// early too, if that's what it takes.

// Positions are measured along one endless page, so a page from gap a to gap b is
// `b.bottom - a.top` tall. They're i128s so that no sum of heights can overflow.
pub data Gap {
  top: i128,     // Where the top edge of a page that starts here would be.
  bottom: i128,  // Where the bottom edge of a page that ends here would be.
  can_break: Bool,
}

// Asks that there be no break between the gaps `first` and `end`, if those lines can share a page.
pub data Keep { first: Size, end: Size }

// Pages can get as far as gap `at`, and one that went further would have to be `needed` tall.
pub data Stuck { at: Size, needed: i128 }

// What the backward pass knows about a gap.
data Outlook {
  is_usable: Bool,     // A page may end here, and the rest of the report can then be laid out.
  least_bottom: i128,  // The least `bottom` of the usable gaps from this one on.
}

// Returns the gaps that pages start and end at, from the first gap to the last. The keeps have to
// be in the order of their first gaps.
pub fn choose(take gaps: List<Gap>, keeps: [Keep], page_height: Int) -> List<Size> fails Stuck {
  require gaps.size > 0 and gaps[0].can_break and gaps[gaps.size - 1].can_break
  claim if succeeds { is_pagination(old gaps, result, page_height) }

  // A report is only refused if there's no way at all to break it.
  claim if fails {
    every other: List<Size> { not is_pagination(old gaps, other, page_height) }
  }

  var outlooks = look_ahead(gaps, page_height)
  prove every other: List<Size> {
    if is_pagination(gaps, other, page_height) { outlooks[0].is_usable }
  } by {
    cut_is_usable(gaps, outlooks, page_height, other, 0)
  }

  if not outlooks[0].is_usable { fail find_stuck(gaps, page_height) }

  small = small_keeps(gaps, keeps, page_height)
  if not small.is_empty() {
    close_gaps(edit gaps, small, outlooks, page_height)
    outlooks = look_ahead(gaps, page_height)
  }

  fill_pages(gaps, outlooks, page_height)
}

fn fill_pages(gaps: [Gap], outlooks: [Outlook], page_height: Int) -> List<Size> {
  proved require is_outlook_from(gaps, outlooks, page_height, 0) and gaps[gaps.size - 1].can_break
  claim is_pagination(gaps, result, page_height)

  var cuts: List<Size> = [0], start = 0
  while start < gaps.size - 1 {
    invariant cuts.size > 0 and cuts[0] == 0 and cuts[cuts.size - 1] == start
    decreases gaps.size - start

    start = page_end(gaps, outlooks, start, gaps[start].top + page_height)
    cuts.push(start)
  }

  cuts
}

fn look_ahead(gaps: [Gap], page_height: Int) -> List<Outlook> {
  claim is_outlook_from(gaps, result, page_height, 0)

  last = gaps.size - 1
  var outlooks =
    List.filled(gaps.size, Outlook { is_usable: true, least_bottom: gaps[last].bottom })
  for at in reverse 0..last {
    later = outlooks[at + 1].least_bottom
    is_usable = gaps[at].can_break and later - gaps[at].top <= page_height
    least_bottom = if is_usable { min(gaps[at].bottom, later) } else { later }
    outlooks[at] = Outlook { is_usable, least_bottom }
  }

  outlooks
}

// Returns the keeps that fit on a fresh page, along with any headings just above them.
fn small_keeps(gaps: [Gap], keeps: [Keep], page_height: Int) -> List<Keep> {
  if keeps.is_empty() { return [] }

  tops = fresh_tops(gaps)
  bottoms = least_bottoms(gaps)
  keeps.filter(keep => bottoms[keep.end] - tops[keep.first] <= page_height)
}

// Returns, for each gap, the top of the nearest break at or above it.
fn fresh_tops(gaps: [Gap]) -> List<i128> {
  var tops = List.filled(gaps.size, gaps[0].top)
  for at in 1..gaps.size {
    tops[at] = if gaps[at].can_break { gaps[at].top } else { tops[at - 1] }
  }

  tops
}

// Returns, for each gap, the least bottom of the breaks at or below it.
fn least_bottoms(gaps: [Gap]) -> List<i128> {
  last = gaps.size - 1
  var bottoms = List.filled(gaps.size, gaps[last].bottom)
  for at in reverse 0..last {
    later = bottoms[at + 1]
    bottoms[at] = if gaps[at].can_break { min(gaps[at].bottom, later) } else { later }
  }

  bottoms
}

// Closes the gaps inside each keep in turn, unless the report could then no longer be laid out.
// That takes a page from a break that pages can reach to one that's usable, with the keep on it.
fn close_gaps(edit gaps: [Gap], keeps: [Keep], outlooks: [Outlook], page_height: Int) {
  proved require outlooks.size == gaps.size
  claim gaps.size == old gaps.size
  claim every at, gap in gaps {
    gap == (old gaps)[at]
      or (0 < at < gaps.size - 1 and gap == Gap { ..(old gaps)[at], can_break: false })
  }

  var best_top = gaps[0].top, closed_to = 0, next = 0
  for at, edit gap in gaps {
    invariant closed_to < gaps.size and (at > 0 or closed_to == 0)
    invariant every i in 0..at {
      gaps[i] == (old gaps)[i]
        or (0 < i < gaps.size - 1 and gaps[i] == Gap { ..(old gaps)[i], can_break: false })
    }

    if at < closed_to { gap.can_break = false }
    if gap.can_break and gap.bottom - best_top <= page_height { best_top = max(best_top, gap.top) }

    while keeps.get(next) is some(keep) and keep.first == at {
      if outlooks[keep.end].least_bottom - best_top <= page_height {
        closed_to = max(closed_to, keep.end)
      }

      next += 1
    }
  }
}

// Returns the furthest usable gap whose bottom is within the limit.
fn page_end(gaps: [Gap], outlooks: [Outlook], start: Size, limit: i128) -> Size {
  claim start < result < gaps.size and outlooks[result].is_usable and gaps[result].bottom <= limit

  var best: Size? = none
  for at in start + 1..gaps.size {
    if outlooks[at].least_bottom > limit { break }
    if outlooks[at].is_usable and gaps[at].bottom <= limit { best = at }
  }

  best else panic("a usable gap leads to another")
}

// Finds how far pages can get, in a report that can't be laid out.
fn find_stuck(gaps: [Gap], page_height: Int) -> Stuck {
  var furthest = 0, best_top = gaps[0].top
  for at in 1..gaps.size {
    if gaps[at].can_break and gaps[at].bottom - best_top <= page_height {
      furthest = at
      best_top = max(best_top, gaps[at].top)
    }
  }

  nearest = gaps[furthest + 1..].filter(gap => gap.can_break).min_by(gap => gap.bottom)
    else panic("pages can't get as far as the last gap")
  Stuck { at: furthest, needed: nearest.bottom - best_top }
}

// The rest of this file is only for the proofs.

pub spec fn is_page(gaps: [Gap], start: Int, end: Int, page_height: Int) -> Bool {
  0 <= start < end < gaps.size
    and gaps[end].can_break
    and gaps[end].bottom - gaps[start].top <= page_height
}

pub spec fn is_pagination(gaps: [Gap], cuts: [Size], page_height: Int) -> Bool {
  cuts.size > 0
    and cuts[0] == 0
    and cuts[cuts.size - 1] == gaps.size - 1
    and every i in 1..cuts.size { is_page(gaps, cuts[i - 1], cuts[i], page_height) }
}

// Whether the backward pass has been done for the gaps from `first` on.
spec fn is_outlook_from(gaps: [Gap], outlooks: [Outlook], page_height: Int, first: Int) -> Bool {
  last = gaps.size - 1
  0 <= first <= last
    and outlooks.size == gaps.size
    and outlooks[last].is_usable
    and (every at in first..last {
      outlooks[at].is_usable
        == (gaps[at].can_break and outlooks[at + 1].least_bottom - gaps[at].top <= page_height)
    })
    and every at in first..gaps.size {
      every later in at..gaps.size {
        if outlooks[later].is_usable { outlooks[at].least_bottom <= gaps[later].bottom }
      }
    }
}

// The backward pass misses no way of breaking the report.
proof fn cut_is_usable(gaps: [Gap], outlooks: [Outlook], page_height: Int, cuts: [Size], i: Size) {
  require is_outlook_from(gaps, outlooks, page_height, 0) and gaps[0].can_break
  claim if is_pagination(gaps, cuts, page_height) and i < cuts.size { outlooks[cuts[i]].is_usable }
  decreases cuts.size - i

  if i + 1 < cuts.size { cut_is_usable(gaps, outlooks, page_height, cuts, i + 1) }
}
