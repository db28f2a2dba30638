// Chooses where pages end. It knows nothing of rows or groups, but only of the gaps between lines.
//
// Filling each page until a line doesn't fit isn't enough. What a break costs depends on the groups
// that are open there, so a later break may fit where an earlier one doesn't, and the fullest page
// may leave the next one too little room. So a backward pass first finds the breaks from which the
// rest can be laid out, and each page then runs to the furthest of those that fits.
//
// A group is kept whole by closing the gaps inside it before that, so that the pages above it end
// early too, if that's what it takes.

// Positions are measured along one endless page, so a page from gap a to gap b is
// `b.bottom - a.top` tall. They're i128s so that no sum of heights can overflow.
pub data Gap {
  top: i128,     // Where the top edge of a page that starts here would be.
  bottom: i128,  // Where the bottom edge of a page that ends here would be.
  can_break: Bool,
}

// Asks that there be no break between the gaps `first` and `end`, if those lines can share a page.
pub data Keep { first: Size, end: Size }

// Pages can get as far as gap `at`, and one that went further would have to be `needed` tall.
pub data Stuck { at: Size, needed: i128 }

// What the backward pass knows about a gap.
data Outlook {
  is_usable: Bool,     // A page may end here, and the rest of the report can then be laid out.
  least_bottom: i128,  // The least `bottom` of the usable gaps from this one on.
}

// Returns the gaps that pages start and end at, from the first gap to the last. The keeps have to
// be in the order of their first gaps.
pub fn choose(take gaps: List<Gap>, keeps: [Keep], page_height: Int) -> List<Size> fails Stuck {
  require gaps.size > 0 and gaps[0].can_break and gaps[gaps.size - 1].can_break
  claim if succeeds { is_pagination(old gaps, result, page_height) }

  // A report is only refused if there's no way at all to break it.
  claim if fails {
    every other: List<Size> { not is_pagination(old gaps, other, page_height) }
  }

  claim if fails Stuck(stuck) { is_stuck(old gaps, stuck, page_height) }

  var outlooks = look_ahead(gaps, page_height)
  prove every other: List<Size> {
    if is_pagination(gaps, other, page_height) { outlooks[0].is_usable }
  } by {
    cut_is_usable(gaps, outlooks, page_height, other, 0)
  }

  proof reaching_a_usable_gap(gaps, outlooks, page_height, gaps.size - 1)
  if not outlooks[0].is_usable { fail find_stuck(gaps, page_height) }

  small = small_keeps(gaps, keeps, page_height)
  if not small.is_empty() {
    close_gaps(edit gaps, small, outlooks, page_height)
    outlooks = look_ahead(gaps, page_height)
  }

  fill_pages(gaps, outlooks, page_height)
}

fn fill_pages(gaps: [Gap], outlooks: [Outlook], page_height: Int) -> List<Size> {
  proved require is_outlook_from(gaps, outlooks, page_height, 0) and gaps[gaps.size - 1].can_break
  claim is_pagination(gaps, result, page_height)

  var cuts: List<Size> = [0], start = 0
  while start < gaps.size - 1 {
    invariant cuts.size > 0 and cuts[0] == 0 and cuts[cuts.size - 1] == start
    decreases gaps.size - start

    start = page_end(gaps, outlooks, start, gaps[start].top + page_height)
    cuts.push(start)
  }

  cuts
}

fn look_ahead(gaps: [Gap], page_height: Int) -> List<Outlook> {
  claim is_outlook_from(gaps, result, page_height, 0)

  last = gaps.size - 1
  var outlooks =
    List.filled(gaps.size, Outlook { is_usable: true, least_bottom: gaps[last].bottom })
  for at in reverse 0..last {
    later = outlooks[at + 1].least_bottom
    is_usable = gaps[at].can_break and later - gaps[at].top <= page_height
    least_bottom = if is_usable { min(gaps[at].bottom, later) } else { later }
    outlooks[at] = Outlook { is_usable, least_bottom }
  }

  outlooks
}

// Returns the keeps that fit on a fresh page, along with any headings just above them.
fn small_keeps(gaps: [Gap], keeps: [Keep], page_height: Int) -> List<Keep> {
  proved require gaps.size > 0 and gaps[gaps.size - 1].can_break

  if keeps.is_empty() { return [] }

  tops = fresh_tops(gaps)
  bottoms = least_bottoms(gaps)
  keeps.filter(keep => bottoms[keep.end] - tops[keep.first] <= page_height)
}

// Returns, for each gap, the top of the nearest break at or above it.
fn fresh_tops(gaps: [Gap]) -> List<i128> {
  var tops = List.filled(gaps.size, gaps[0].top)
  for at in 1..gaps.size {
    tops[at] = if gaps[at].can_break { gaps[at].top } else { tops[at - 1] }
  }

  tops
}

// Returns, for each gap, the least bottom of the breaks at or below it.
fn least_bottoms(gaps: [Gap]) -> List<i128> {
  proved require gaps.size > 0 and gaps[gaps.size - 1].can_break
  claim result.size == gaps.size
    and every at, bottom in result { is_least_bottom(gaps, at, bottom) }

  last = gaps.size - 1
  var bottoms = List.filled(gaps.size, gaps[last].bottom)
  for at in reverse 0..last {
    invariant bottoms.size == gaps.size
    invariant every done in at..gaps.size { is_least_bottom(gaps, done, bottoms[done]) }

    later = bottoms[at + 1]
    bottoms[at] = if gaps[at].can_break { min(gaps[at].bottom, later) } else { later }
  }

  bottoms
}

// Closes the gaps inside each keep in turn, unless the report could then no longer be laid out.
// That takes a page from a break that pages can reach to one that's usable, with the keep on it.
fn close_gaps(edit gaps: [Gap], keeps: [Keep], outlooks: [Outlook], page_height: Int) {
  proved require outlooks.size == gaps.size
  claim gaps.size == old gaps.size
  claim every at, gap in gaps {
    gap == (old gaps)[at]
      or (0 < at < gaps.size - 1 and gap == Gap { ..(old gaps)[at], can_break: false })
  }

  var best_top = gaps[0].top, closed_to = 0, next = 0
  for at, edit gap in gaps {
    invariant closed_to < gaps.size and (at > 0 or closed_to == 0)
    invariant every i in 0..at {
      gaps[i] == (old gaps)[i]
        or (0 < i < gaps.size - 1 and gaps[i] == Gap { ..(old gaps)[i], can_break: false })
    }

    if at < closed_to { gap.can_break = false }
    if gap.can_break and gap.bottom - best_top <= page_height { best_top = max(best_top, gap.top) }

    while keeps.get(next) is some(keep) and keep.first == at {
      if outlooks[keep.end].least_bottom - best_top <= page_height {
        closed_to = max(closed_to, keep.end)
      }

      next += 1
    }
  }
}

// Returns the furthest usable gap whose bottom is within the limit.
fn page_end(gaps: [Gap], outlooks: [Outlook], start: Size, limit: i128) -> Size {
  claim start < result < gaps.size and outlooks[result].is_usable and gaps[result].bottom <= limit

  var best: Size? = none
  for at in start + 1..gaps.size {
    if outlooks[at].least_bottom > limit { break }
    if outlooks[at].is_usable and gaps[at].bottom <= limit { best = at }
  }

  best else panic("a usable gap leads to another")
}

// Finds how far pages can get, in a report that can't be laid out.
fn find_stuck(gaps: [Gap], page_height: Int) -> Stuck {
  proved require gaps.size > 0 and gaps[gaps.size - 1].can_break
  proved require not is_reached(gaps, gaps.size - 1, page_height)
  claim is_stuck(gaps, result, page_height)

  var furthest = 0, best_top = gaps[0].top
  for at in 1..gaps.size {
    invariant 0 <= furthest < at and is_reached(gaps, furthest, page_height)
    invariant any best in 0..=furthest {
      is_reached(gaps, best, page_height) and gaps[best].top == best_top
    }

    invariant every done in 0..at {
      if is_reached(gaps, done, page_height) { done <= furthest and gaps[done].top <= best_top }
    }

    invariant every end in furthest + 1..at {
      if gaps[end].can_break { gaps[end].bottom - best_top > page_height }
    }

    prove is_reached(gaps, at, page_height)
      == (gaps[at].can_break and gaps[at].bottom - best_top <= page_height)
    if gaps[at].can_break and gaps[at].bottom - best_top <= page_height {
      furthest = at
      best_top = max(best_top, gaps[at].top)
    }
  }

  Stuck { at: furthest, needed: least_bottoms(gaps)[furthest + 1] - best_top }
}

// The rest of this file is only for the proofs.

pub spec fn is_page(gaps: [Gap], start: Int, end: Int, page_height: Int) -> Bool {
  0 <= start < end < gaps.size
    and gaps[end].can_break
    and gaps[end].bottom - gaps[start].top <= page_height
}

pub spec fn is_pagination(gaps: [Gap], cuts: [Size], page_height: Int) -> Bool {
  cuts.size > 0
    and cuts[0] == 0
    and cuts[cuts.size - 1] == gaps.size - 1
    and every i in 1..cuts.size { is_page(gaps, cuts[i - 1], cuts[i], page_height) }
}

// Whether pages can run from the first gap to this one.
pub spec fn is_reached(gaps: [Gap], at: Int, page_height: Int) -> Bool {
  decreases at

  at == 0 or any start in 0..at {
    is_reached(gaps, start, page_height) and is_page(gaps, start, at, page_height)
  }
}

// Whether pages reach a gap, and `needed` is the least height of a further page that gets past it.
pub spec fn is_stuck(gaps: [Gap], stuck: Stuck, page_height: Int) -> Bool {
  stuck.at < gaps.size - 1
    and stuck.needed > page_height
    and is_reached(gaps, stuck.at, page_height)
    and (every start in 0..gaps.size {
      if is_reached(gaps, start, page_height) {
        start <= stuck.at and every end in stuck.at + 1..gaps.size {
          if gaps[end].can_break { gaps[end].bottom - gaps[start].top >= stuck.needed }
        }
      }
    })
    and any start in 0..=stuck.at {
      any end in stuck.at + 1..gaps.size {
        is_reached(gaps, start, page_height)
          and gaps[end].can_break
          and gaps[end].bottom - gaps[start].top == stuck.needed
      }
    }
}

spec fn is_least_bottom(gaps: [Gap], at: Size, bottom: Int) -> Bool {
  (every end in at..gaps.size {
    if gaps[end].can_break { bottom <= gaps[end].bottom }
  }) and any end in at..gaps.size { gaps[end].can_break and bottom == gaps[end].bottom }
}

// Whether the backward pass has been done for the gaps from `first` on.
spec fn is_outlook_from(gaps: [Gap], outlooks: [Outlook], page_height: Int, first: Int) -> Bool {
  last = gaps.size - 1
  0 <= first <= last
    and outlooks.size == gaps.size
    and outlooks[last].is_usable
    and (every at in first..last {
      outlooks[at].is_usable
        == (gaps[at].can_break and outlooks[at + 1].least_bottom - gaps[at].top <= page_height)
    })
    and every at in first..gaps.size {
      every later in at..gaps.size {
        if outlooks[later].is_usable { outlooks[at].least_bottom <= gaps[later].bottom }
      }
    }
}

// The backward pass misses no way of breaking the report.
proof fn cut_is_usable(gaps: [Gap], outlooks: [Outlook], page_height: Int, cuts: [Size], i: Size) {
  require is_outlook_from(gaps, outlooks, page_height, 0) and gaps[0].can_break
  claim if is_pagination(gaps, cuts, page_height) and i < cuts.size { outlooks[cuts[i]].is_usable }
  decreases cuts.size - i

  if i + 1 < cuts.size { cut_is_usable(gaps, outlooks, page_height, cuts, i + 1) }
}

// If pages reach a gap from which the rest can be laid out, then the whole report can be.
proof fn reaching_a_usable_gap(gaps: [Gap], outlooks: [Outlook], page_height: Int, at: Size) {
  require is_outlook_from(gaps, outlooks, page_height, 0) and gaps[0].can_break and at < gaps.size
  claim if is_reached(gaps, at, page_height) and outlooks[at].is_usable { outlooks[0].is_usable }
  decreases at

  prove every start in 0..at {
    if is_reached(gaps, start, page_height)
        and is_page(gaps, start, at, page_height)
        and outlooks[at].is_usable {
      outlooks[0].is_usable
    }
  } by {
    reaching_a_usable_gap(gaps, outlooks, page_height, start)
  }
}
