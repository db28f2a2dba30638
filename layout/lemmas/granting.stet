// What it means for one kind of keep to have had its turn, and why a sweep from either end of the
// report gives it that.

part of granting

// Whether one kind of keep has had its turn. A gap is only closed for the sake of a run that was
// asked for, and such a run is only left open if an earlier one has crowded it out.
pub spec fn is_settled(
  gaps: [Gap],
  closed: [Gap],
  keeps: [Keep],
  direction: Direction,
  page_height: Int,
) -> Bool {
  rows = row_counts(gaps)
  only_closes(gaps, closed)
    and (every at, gap in gaps {
      if gap.can_break and not closed[at].can_break {
        any run: Run {
          is_asked(rows, keeps, direction, run)
            and is_closed(closed, run)
            and run.first < at < run.end
        }
      }
    })
    and every run: Run {
      if is_asked(rows, keeps, direction, run) and not is_closed(closed, run) {
        is_crowded_out(gaps, closed, keeps, direction, run, page_height)
      }
    }
}

// Whether every way to have a run on one page splits an earlier one that's been closed.
spec fn is_crowded_out(
  gaps: [Gap],
  closed: [Gap],
  keeps: [Keep],
  direction: Direction,
  run: Run,
  page_height: Int,
) -> Bool {
  every other: List<Size> {
    if is_pagination(gaps, other, page_height) and not splits(other, run.first, run.end) {
      any earlier: Run {
        is_asked(row_counts(gaps), keeps, direction, earlier)
          and is_ahead(earlier, run, direction)
          and is_closed(closed, earlier)
          and splits(other, earlier.first, earlier.end)
      }
    }
  }
}

// Whether one run has its turn before another of the same kind.
pub spec fn is_ahead(a: Run, b: Run, direction: Direction) -> Bool {
  match direction {
    :from_start => a.first < b.first
    :from_end => a.end > b.end
  }
}

spec fn only_closes(gaps: [Gap], closed: [Gap]) -> Bool {
  closed.size == gaps.size and every at, gap in closed {
    gap == Gap { ..gaps[at], can_break: gaps[at].can_break and gap.can_break }
  }
}

pub spec fn is_closed(gaps: [Gap], run: Run) -> Bool {
  every at, gap in gaps {
    if run.first < at < run.end { not gap.can_break }
  }
}

// The sweep in `close_gaps`.

spec fn is_inside(kept: [Run], at: Int) -> Bool { kept.any(run => run.first < at < run.end) }

// Whether the gaps above `end` that have been closed are just those inside `kept`.
spec fn is_closed_above(gaps: [Gap], closed: [Gap], kept: [Run], end: Int) -> Bool {
  end <= gaps.size and closed.size == gaps.size and every at in 0..end {
    closed[at] == Gap { ..gaps[at], can_break: gaps[at].can_break and not is_inside(kept, at) }
  }
}

// Whether `tops` never falls, and takes in each break that a page from it could end at.
spec fn are_best_tops(gaps: [Gap], tops: [i128], page_height: Int) -> Bool {
  tops.size <= gaps.size and every at, top in tops {
    (every above in 0..at { tops[above] <= top })
      and if at == 0 or (gaps[at].can_break and gaps[at].bottom - tops[at - 1] <= page_height) {
        gaps[at].top <= top
      }
  }
}

// Whether `kept` covers each run of the first `count` keeps that there was room for, and has only
// runs that were asked for.
spec fn are_decided(
  rows: [Int],
  keeps: [Keep],
  count: Int,
  kept: [Run],
  tops: [i128],
  outlooks: [Outlook],
  page_height: Int,
) -> Bool {
  kept.size <= count <= keeps.size
    and rows.size == outlooks.size
    and (every run in kept { is_asked(rows, keeps, :from_start, run) })
    and every i in 0..count {
      keeps[i].first < tops.size and every run: Run {
        if asks(rows, keeps[i], :from_start, run)
            and outlooks[run.end].least_bottom - tops[keeps[i].first] <= page_height {
          is_covered(kept, run)
        }
      }
    }
}

spec fn is_covered(kept: [Run], run: Run) -> Bool {
  kept.any(each => each.first <= run.first and run.end <= each.end)
}

// Whether `end` is that of the longest run that a keep asks for and that there's room for, if any.
spec fn is_granted_end(
  rows: [Int],
  outlooks: [Outlook],
  keep: Keep,
  top: Int,
  page_height: Int,
  end: Int,
) -> Bool {
  rows.size == outlooks.size
    and (end <= keep.first
      or (asks(rows, keep, :from_start, Run { first: keep.first, end })
        and outlooks[end].least_bottom - top <= page_height))
    and every run: Run {
      if asks(rows, keep, :from_start, run)
          and outlooks[run.end].least_bottom - top <= page_height {
        run.end <= end
      }
    }
}

// `close_gaps` only leaves a run open if an earlier one has crowded it out.
proof fn sweep_is_right(
  gaps: [Gap],
  closed: [Gap],
  keeps: [Keep],
  kept: [Run],
  tops: [i128],
  outlooks: [Outlook],
  page_height: Int,
) {
  spec rows = row_counts(gaps)

  require is_outlook_from(gaps, outlooks, page_height, 0) and gaps[0].can_break
  require is_closed_above(gaps, closed, kept, gaps.size)
    and are_best_tops(closed, tops, page_height)
  require are_decided(rows, keeps, keeps.size, kept, tops, outlooks, page_height)

  claim is_settled(gaps, closed, keeps, :from_start, page_height)

  prove every run in kept {
    is_closed(closed, run) and is_asked(rows, keeps, :from_start, run)
  }

  prove every run: Run {
    every other: List<Size> {
      if is_asked(rows, keeps, :from_start, run)
          and not is_covered(kept, run)
          and is_pagination(gaps, other, page_height)
          and not splits(other, run.first, run.end) {
        any cut in other { cut <= run.first and is_inside(kept, cut) }
      }
    }
  } by {
    room_is_found(gaps, closed, kept, tops, outlooks, page_height, run, other, 0)
  }
}

// If some layout has a run on one page, and breaks in no closed gap above it, the sweep finds room
// for it.
proof fn room_is_found(
  gaps: [Gap],
  closed: [Gap],
  kept: [Run],
  tops: [i128],
  outlooks: [Outlook],
  page_height: Int,
  run: Run,
  cuts: [Size],
  i: Size,
) {
  require is_outlook_from(gaps, outlooks, page_height, 0) and gaps[0].can_break
  require is_closed_above(gaps, closed, kept, gaps.size)
    and are_best_tops(closed, tops, page_height)
  require 0 <= run.first < run.end < gaps.size and run.first < tops.size
  require is_pagination(gaps, cuts, page_height) and not splits(cuts, run.first, run.end)
  require i < cuts.size and cuts[i] <= run.first and gaps[cuts[i]].top <= tops[cuts[i]]
  claim outlooks[run.end].least_bottom - tops[run.first] <= page_height
    or any cut in cuts { cut <= run.first and is_inside(kept, cut) }
  decreases cuts.size - i

  if cuts[i + 1] > run.first {
    cut_is_usable(gaps, outlooks, page_height, cuts, i + 1)
  } else if not is_inside(kept, cuts[i + 1]) {
    room_is_found(gaps, closed, kept, tops, outlooks, page_height, run, cuts, i + 1)
  }
}

// Turning a report upside down.

spec fn are_flipped(gaps: [Gap], flipped: [Gap]) -> Bool {
  last = gaps.size - 1
  flipped.size == gaps.size and every at, gap in flipped {
    gap.top == -gaps[last - at].bottom
      and gap.bottom == -gaps[last - at].top
      and gap.can_break == gaps[last - at].can_break
      and gap.must_break == gaps[last - at].must_break
      and gap.rows == gaps[last].rows - gaps[last - at].rows
  }
}

spec fn has_flips_of(flipped: [Keep], keeps: [Keep], last: Int) -> Bool {
  every keep in keeps {
    any each in flipped {
      each.first == last - keep.end and each.end == last - keep.first and each.count == keep.count
    }
  }
}

spec fn flip_cuts(cuts: [Size], last: Size) -> [Size] {
  cuts.reversed().map(cut => max(last - cut, 0))
}

spec fn flip_run(run: Run, last: Int) -> Run {
  Run { first: last - run.end, end: last - run.first }
}

// Each layout has a mirror image, which splits the mirror images of the same runs.
proof fn cuts_flip(gaps: [Gap], flipped: [Gap], cuts: List<Size>, page_height: Int) {
  require are_flipped(gaps, flipped) and gaps.size > 0 and gaps[0].can_break
  require is_pagination(gaps, cuts, page_height)

  spec last = gaps.size - 1
  claim any other: List<Size> {
    is_pagination(flipped, other, page_height) and every run: Run {
      splits(other, run.first, run.end) == splits(cuts, last - run.end, last - run.first)
    }
  }

  spec other = flip_cuts(cuts, last)

  // Its cuts are those of the original, counted from the other end.
  prove other.size == cuts.size and every i, cut in other { cut == last - cuts[cuts.size - 1 - i] }

  // So each of its pages is as tall as one of the original's.
  prove is_pagination(flipped, other, page_height)
}

proof fn a_layout_flips(gaps: [Gap], flipped: [Gap], page_height: Int) {
  require are_flipped(gaps, flipped) and gaps.size > 0 and gaps[0].can_break
  require any cuts: List<Size> { is_pagination(gaps, cuts, page_height) }
  claim any cuts: List<Size> { is_pagination(flipped, cuts, page_height) }

  prove every cuts: List<Size> {
    if is_pagination(gaps, cuts, page_height) {
      any other: List<Size> { is_pagination(flipped, other, page_height) }
    }
  } by {
    cuts_flip(gaps, flipped, cuts, page_height)
  }
}

// What's settled from the start of the flipped gaps is settled from the end of the real ones.
proof fn settling_flips(
  gaps: [Gap],
  closed: [Gap],
  keeps: [Keep],
  flipped: [Gap],
  flipped_closed: [Gap],
  flipped_keeps: [Keep],
  page_height: Int,
) {
  spec last = gaps.size - 1

  require gaps.size > 0 and gaps[0].can_break and gaps[0].rows == 0
  require are_flipped(gaps, flipped) and are_flipped(flipped_closed, closed)
  require has_flips_of(flipped_keeps, keeps, last) and has_flips_of(keeps, flipped_keeps, last)
  require is_settled(flipped, flipped_closed, flipped_keeps, :from_start, page_height)

  claim is_settled(gaps, closed, keeps, :from_end, page_height)

  spec rows = row_counts(gaps)
  spec flipped_rows = row_counts(flipped)
  prove every run: Run {
    is_asked(flipped_rows, flipped_keeps, :from_start, run)
        == is_asked(rows, keeps, :from_end, flip_run(run, last))
      and is_closed(flipped_closed, run) == is_closed(closed, flip_run(run, last))
  }

  prove every run: Run {
    if is_asked(rows, keeps, :from_end, run) and not is_closed(closed, run) {
      is_crowded_out(gaps, closed, keeps, :from_end, run, page_height)
    }
  } by {
    prove is_crowded_out(
      flipped,
      flipped_closed,
      flipped_keeps,
      :from_start,
      flip_run(run, last),
      page_height,
    )
    prove every other: List<Size> {
      if is_pagination(gaps, other, page_height) and not splits(other, run.first, run.end) {
        any earlier: Run {
          is_asked(rows, keeps, :from_end, earlier)
            and is_ahead(earlier, run, :from_end)
            and is_closed(closed, earlier)
            and splits(other, earlier.first, earlier.end)
        }
      }
    } by {
      cuts_flip(gaps, flipped, other, page_height)
    }
  }
}
