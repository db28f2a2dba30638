// The lemmas that turn a report upside down, and that put the kinds of keep together.

part of breaks

spec fn flip_cuts(cuts: [Size], last: Size) -> [Size] {
  cuts.reversed().map(cut => max(last - cut, 0))
}

spec fn flip_run(run: Run, last: Int) -> Run {
  Run { first: last - run.end, end: last - run.first }
}

// Each layout has a mirror image, which splits the mirror images of the same runs.
proof fn cuts_flip(gaps: [Gap], flipped: [Gap], cuts: List<Size>, page_height: Int) {
  require are_flipped(gaps, flipped) and gaps.size > 0 and gaps[0].can_break
  require is_pagination(gaps, cuts, page_height)

  spec last = gaps.size - 1
  claim any other: List<Size> {
    is_pagination(flipped, other, page_height) and every run: Run {
      splits(other, run.first, run.end) == splits(cuts, last - run.end, last - run.first)
    }
  }

  spec other = flip_cuts(cuts, last)

  // Its cuts are those of the original, counted from the other end.
  prove other.size == cuts.size and every i, cut in other { cut == last - cuts[cuts.size - 1 - i] }

  // So each of its pages is as tall as one of the original's.
  prove is_pagination(flipped, other, page_height)
}

proof fn a_layout_flips(gaps: [Gap], flipped: [Gap], page_height: Int) {
  require are_flipped(gaps, flipped) and gaps.size > 0 and gaps[0].can_break
  require any cuts: List<Size> { is_pagination(gaps, cuts, page_height) }
  claim any cuts: List<Size> { is_pagination(flipped, cuts, page_height) }

  prove every cuts: List<Size> {
    if is_pagination(gaps, cuts, page_height) {
      any other: List<Size> { is_pagination(flipped, other, page_height) }
    }
  } by {
    cuts_flip(gaps, flipped, cuts, page_height)
  }
}

// What's settled from the start of the flipped gaps is settled from the end of the real ones.
proof fn settling_flips(
  gaps: [Gap],
  closed: [Gap],
  keeps: [Keep],
  flipped: [Gap],
  flipped_closed: [Gap],
  flipped_keeps: [Keep],
  page_height: Int,
) {
  spec last = gaps.size - 1

  require gaps.size > 0 and gaps[0].can_break and gaps[0].rows == 0
  require are_flipped(gaps, flipped) and are_flipped(flipped_closed, closed)
  require has_flips_of(flipped_keeps, keeps, last) and has_flips_of(keeps, flipped_keeps, last)
  require is_settled(flipped, flipped_closed, flipped_keeps, :from_start, page_height)

  claim is_settled(gaps, closed, keeps, :from_end, page_height)

  spec rows = row_counts(gaps)
  spec flipped_rows = row_counts(flipped)
  prove every run: Run {
    is_asked(flipped_rows, flipped_keeps, :from_start, run)
        == is_asked(rows, keeps, :from_end, flip_run(run, last))
      and is_closed(flipped_closed, run) == is_closed(closed, flip_run(run, last))
  }

  prove every run: Run {
    if is_asked(rows, keeps, :from_end, run) and not is_closed(closed, run) {
      is_crowded_out(gaps, closed, keeps, :from_end, run, page_height)
    }
  } by {
    prove is_crowded_out(
      flipped,
      flipped_closed,
      flipped_keeps,
      :from_start,
      flip_run(run, last),
      page_height,
    )
    prove every other: List<Size> {
      if is_pagination(gaps, other, page_height) and not splits(other, run.first, run.end) {
        any earlier: Run {
          is_asked(rows, keeps, :from_end, earlier)
            and is_ahead(earlier, run, :from_end)
            and is_closed(closed, earlier)
            and splits(other, earlier.first, earlier.end)
        }
      }
    } by {
      cuts_flip(gaps, flipped, other, page_height)
    }
  }
}

// Whether `cuts` grants a run of these keeps that `other` doesn't.
spec fn wins_a_run(
  rows: [Int],
  keeps: [Keep],
  direction: Direction,
  cuts: [Size],
  other: [Size],
) -> Bool {
  any run: Run {
    is_asked(rows, keeps, direction, run) and does_better(cuts, other, run)
  }
}

// Whether `other` only does better than `cuts` on a run of these keeps at an earlier one's expense.
spec fn wins_first(
  rows: [Int],
  keeps: [Keep],
  direction: Direction,
  cuts: [Size],
  other: [Size],
) -> Bool {
  every run: Run {
    if is_asked(rows, keeps, direction, run) and does_better(other, cuts, run) {
      any earlier: Run {
        is_asked(rows, keeps, direction, earlier)
          and is_ahead(earlier, run, direction)
          and does_better(cuts, other, earlier)
      }
    }
  }
}

// Compares a layout of the gaps that are left after one turn with a layout of those before it.
proof fn turn_is_fair(
  gaps: [Gap],
  closed: [Gap],
  keeps: [Keep],
  direction: Direction,
  cuts: [Size],
  other: List<Size>,
  page_height: Int,
) {
  spec rows = row_counts(gaps)

  require is_settled(gaps, closed, keeps, direction, page_height)
  require is_pagination(closed, cuts, page_height)

  claim is_pagination(gaps, cuts, page_height) and row_counts(closed) == rows
  claim if is_pagination(gaps, other, page_height) {
    wins_first(rows, keeps, direction, cuts, other)
  }

  claim if is_pagination(gaps, other, page_height) {
    is_pagination(closed, other, page_height) or wins_a_run(rows, keeps, direction, cuts, other)
  }

  prove every run: Run {
    if is_asked(rows, keeps, direction, run) and is_closed(closed, run) {
      not splits(cuts, run.first, run.end)
    }
  }
}

// A layout that an earlier turn ruled out has lost one of that turn's runs. Any other layout was
// still to be had in the wish's own turn.
proof fn turns_add_up(
  gaps: [Gap],
  after_whole: [Gap],
  after_next: [Gap],
  after_last: [Gap],
  after_first: [Gap],
  keeps: Keeps,
  cuts: [Size],
  page_height: Int,
) {
  require is_settled(gaps, after_whole, keeps.whole_group, :from_start, page_height)
  require is_settled(after_whole, after_next, keeps.with_next, :from_start, page_height)
  require is_settled(after_next, after_last, keeps.last_rows, :from_end, page_height)
  require is_settled(after_last, after_first, keeps.first_rows, :from_start, page_height)
  require is_pagination(after_first, cuts, page_height)
  claim is_pagination(gaps, cuts, page_height)
  claim grants_in_order(gaps, keeps, cuts, page_height)

  prove every other: List<Size> {
    is_pagination(gaps, cuts, page_height)
      and if is_pagination(gaps, other, page_height) { wins_in_order(gaps, keeps, cuts, other) }
  } by {
    turn_is_fair(after_last, after_first, keeps.first_rows, :from_start, cuts, other, page_height)
    turn_is_fair(after_next, after_last, keeps.last_rows, :from_end, cuts, other, page_height)
    turn_is_fair(after_whole, after_next, keeps.with_next, :from_start, cuts, other, page_height)
    turn_is_fair(gaps, after_whole, keeps.whole_group, :from_start, cuts, other, page_height)
    if is_pagination(gaps, other, page_height) { wins_add_up(gaps, keeps, cuts, other) }
  }
}

proof fn wins_add_up(gaps: [Gap], keeps: Keeps, cuts: [Size], other: [Size]) {
  spec rows = row_counts(gaps)

  require wins_first(rows, keeps.whole_group, :from_start, cuts, other)
  require wins_a_run(rows, keeps.whole_group, :from_start, cuts, other)
    or (wins_first(rows, keeps.with_next, :from_start, cuts, other)
      and (wins_a_run(rows, keeps.with_next, :from_start, cuts, other)
        or (wins_first(rows, keeps.last_rows, :from_end, cuts, other)
          and (wins_a_run(rows, keeps.last_rows, :from_end, cuts, other)
            or wins_first(rows, keeps.first_rows, :from_start, cuts, other)))))

  claim wins_in_order(gaps, keeps, cuts, other)

  prove every run: Run {
    is_asked(rows, keeps.whole_group, :from_start, run)
      == keeps.make(Wish { kind: :whole_group, run }, gaps)
  }

  prove every run: Run {
    is_asked(rows, keeps.with_next, :from_start, run)
      == keeps.make(Wish { kind: :with_next, run }, gaps)
  }

  prove every run: Run {
    is_asked(rows, keeps.last_rows, :from_end, run)
      == keeps.make(Wish { kind: :last_rows, run }, gaps)
  }

  prove every run: Run {
    is_asked(rows, keeps.first_rows, :from_start, run)
      == keeps.make(Wish { kind: :first_rows, run }, gaps)
  }
}
