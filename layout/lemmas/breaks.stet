// The lemmas behind the claims of breaks.stet.

part of breaks

// `close_gaps` only leaves a run open if an earlier one has crowded it out.
proof fn sweep_is_right(
  gaps: [Gap],
  closed: [Gap],
  keeps: [Keep],
  kept: [Run],
  tops: [i128],
  outlooks: [Outlook],
  page_height: Int,
) {
  spec rows = row_counts(gaps)

  require is_outlook_from(gaps, outlooks, page_height, 0) and gaps[0].can_break
  require is_closed_above(gaps, closed, kept, gaps.size)
    and are_best_tops(closed, tops, page_height)
  require are_decided(rows, keeps, keeps.size, kept, tops, outlooks, page_height)

  claim is_settled(gaps, closed, keeps, :from_start, page_height)

  prove every run in kept {
    is_closed(closed, run) and is_asked(rows, keeps, :from_start, run)
  }

  prove every run: Run {
    every other: List<Size> {
      if is_asked(rows, keeps, :from_start, run)
          and not is_covered(kept, run)
          and is_pagination(gaps, other, page_height)
          and not splits(other, run.first, run.end) {
        any cut in other { cut <= run.first and is_inside(kept, cut) }
      }
    }
  } by {
    room_is_found(gaps, closed, kept, tops, outlooks, page_height, run, other, 0)
  }
}

// If some layout has a run on one page, and breaks in no closed gap above it, the sweep finds room
// for it.
proof fn room_is_found(
  gaps: [Gap],
  closed: [Gap],
  kept: [Run],
  tops: [i128],
  outlooks: [Outlook],
  page_height: Int,
  run: Run,
  cuts: [Size],
  i: Size,
) {
  require is_outlook_from(gaps, outlooks, page_height, 0) and gaps[0].can_break
  require is_closed_above(gaps, closed, kept, gaps.size)
    and are_best_tops(closed, tops, page_height)
  require 0 <= run.first < run.end < gaps.size and run.first < tops.size
  require is_pagination(gaps, cuts, page_height) and not splits(cuts, run.first, run.end)
  require i < cuts.size and cuts[i] <= run.first and gaps[cuts[i]].top <= tops[cuts[i]]
  claim outlooks[run.end].least_bottom - tops[run.first] <= page_height
    or any cut in cuts { cut <= run.first and is_inside(kept, cut) }
  decreases cuts.size - i

  if cuts[i + 1] > run.first {
    cut_is_usable(gaps, outlooks, page_height, cuts, i + 1)
  } else if not is_inside(kept, cuts[i + 1]) {
    room_is_found(gaps, closed, kept, tops, outlooks, page_height, run, cuts, i + 1)
  }
}
