// The lemmas behind the claims of breaks.stet.

part of breaks

// The backward pass misses no way of breaking the report.
proof fn cut_is_usable(gaps: [Gap], outlooks: [Outlook], page_height: Int, cuts: [Size], i: Size) {
  require is_outlook_from(gaps, outlooks, page_height, 0) and gaps[0].can_break
  claim if is_pagination(gaps, cuts, page_height) and i < cuts.size { outlooks[cuts[i]].is_usable }
  decreases cuts.size - i

  if i + 1 < cuts.size { cut_is_usable(gaps, outlooks, page_height, cuts, i + 1) }
}

// If pages reach a gap from which the rest can be laid out, then the whole report can be.
proof fn reaching_a_usable_gap(gaps: [Gap], outlooks: [Outlook], page_height: Int, at: Size) {
  require is_outlook_from(gaps, outlooks, page_height, 0) and gaps[0].can_break and at < gaps.size
  claim if is_reached(gaps, at, page_height) and outlooks[at].is_usable { outlooks[0].is_usable }
  decreases at

  prove every start in 0..at {
    if is_reached(gaps, start, page_height)
        and is_page(gaps, start, at, page_height)
        and outlooks[at].is_usable {
      outlooks[0].is_usable
    }
  } by {
    reaching_a_usable_gap(gaps, outlooks, page_height, start)
  }
}

// `close_gaps` only leaves a keep open if an earlier one has crowded it out.
proof fn sweep_is_right(
  gaps: [Gap],
  closed: [Gap],
  keeps: [Keep],
  kept: [Keep],
  tops: [i128],
  outlooks: [Outlook],
  page_height: Int,
) {
  require is_outlook_from(gaps, outlooks, page_height, 0) and gaps[0].can_break
  require is_closed_above(gaps, closed, kept, gaps.size)
    and are_best_tops(closed, tops, page_height)
  require are_decided(keeps, keeps.size, kept, tops, outlooks, page_height)
  require every keep in keeps { keep.first < keep.end }
  claim every keep in keeps {
    is_closed(closed, keep) or is_crowded_out(gaps, closed, keeps, keep, page_height)
  }

  prove every keep in kept { is_closed(closed, keep) }
  prove every keep in keeps {
    every other: List<Size> {
      if not kept.has(keep)
          and is_pagination(gaps, other, page_height)
          and not splits(other, keep.first, keep.end) {
        any cut in other { cut <= keep.first and is_inside(kept, cut) }
      }
    }
  } by {
    room_is_found(gaps, closed, kept, tops, outlooks, page_height, keep, other, 0)
  }
}

// If some layout has a keep whole, and breaks in no closed gap above it, the sweep finds room for
// it.
proof fn room_is_found(
  gaps: [Gap],
  closed: [Gap],
  kept: [Keep],
  tops: [i128],
  outlooks: [Outlook],
  page_height: Int,
  keep: Keep,
  cuts: [Size],
  i: Size,
) {
  require is_outlook_from(gaps, outlooks, page_height, 0) and gaps[0].can_break
  require is_closed_above(gaps, closed, kept, gaps.size)
    and are_best_tops(closed, tops, page_height)
  require keep.first < keep.end < gaps.size and keep.first < tops.size
  require is_pagination(gaps, cuts, page_height) and not splits(cuts, keep.first, keep.end)
  require i < cuts.size and cuts[i] <= keep.first and gaps[cuts[i]].top <= tops[cuts[i]]
  claim outlooks[keep.end].least_bottom - tops[keep.first] <= page_height
    or any cut in cuts { cut <= keep.first and is_inside(kept, cut) }
  decreases cuts.size - i

  if cuts[i + 1] > keep.first {
    cut_is_usable(gaps, outlooks, page_height, cuts, i + 1)
  } else if not is_inside(kept, cuts[i + 1]) {
    room_is_found(gaps, closed, kept, tops, outlooks, page_height, keep, cuts, i + 1)
  }
}

// Any pagination of the closed gaps keeps groups whole.
proof fn closing_keeps_whole(
  gaps: [Gap],
  closed: [Gap],
  keeps: [Keep],
  small: [Keep],
  cuts: [Size],
  page_height: Int,
) {
  require small == keeps.filter(keep => is_small(gaps, keep, page_height))
  require only_closes(gaps, closed) and is_pagination(closed, cuts, page_height)
  require every keep in small {
    is_closed(closed, keep) or is_crowded_out(gaps, closed, small, keep, page_height)
  }

  claim is_pagination(gaps, cuts, page_height) and keeps_whole(gaps, keeps, cuts, page_height)

  prove every keep in small {
    if is_closed(closed, keep) { not splits(cuts, keep.first, keep.end) }
  }

  prove every keep in small { keeps.has(keep) and is_small(gaps, keep, page_height) }
}
