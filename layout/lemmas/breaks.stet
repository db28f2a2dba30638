// What it means to grant all the keeps in order, and why four turns add up to that.

part of breaks

// `Flow.grants_in_order`, in terms of gaps.
spec fn grants_in_order(gaps: [Gap], keeps: Keeps, cuts: [Size], page_height: Int) -> Bool {
  every other: List<Size> {
    if is_pagination(gaps, other, page_height) { wins_in_order(gaps, keeps, cuts, other) }
  }
}

spec fn wins_in_order(gaps: [Gap], keeps: Keeps, cuts: [Size], other: [Size]) -> Bool {
  every wish: Wish {
    if keeps.make(wish, gaps) and does_better(other, cuts, wish.run) {
      any earlier: Wish {
        keeps.make(earlier, gaps)
          and comes_before(earlier, wish)
          and does_better(cuts, other, earlier.run)
      }
    }
  }
}

// Whether `cuts` grants a run of these keeps that `other` doesn't.
spec fn wins_a_run(
  rows: [Int],
  keeps: [Keep],
  direction: Direction,
  cuts: [Size],
  other: [Size],
) -> Bool {
  any run: Run {
    is_asked(rows, keeps, direction, run) and does_better(cuts, other, run)
  }
}

// Whether `other` only does better than `cuts` on a run of these keeps at an earlier one's expense.
spec fn wins_first(
  rows: [Int],
  keeps: [Keep],
  direction: Direction,
  cuts: [Size],
  other: [Size],
) -> Bool {
  every run: Run {
    if is_asked(rows, keeps, direction, run) and does_better(other, cuts, run) {
      any earlier: Run {
        is_asked(rows, keeps, direction, earlier)
          and is_ahead(earlier, run, direction)
          and does_better(cuts, other, earlier)
      }
    }
  }
}

// Compares a layout of the gaps that are left after one turn with a layout of those before it.
proof fn turn_is_fair(
  gaps: [Gap],
  closed: [Gap],
  keeps: [Keep],
  direction: Direction,
  cuts: [Size],
  other: List<Size>,
  page_height: Int,
) {
  spec rows = row_counts(gaps)

  require is_settled(gaps, closed, keeps, direction, page_height)
  require is_pagination(closed, cuts, page_height)

  claim is_pagination(gaps, cuts, page_height) and row_counts(closed) == rows
  claim if is_pagination(gaps, other, page_height) {
    wins_first(rows, keeps, direction, cuts, other)
  }

  claim if is_pagination(gaps, other, page_height) {
    is_pagination(closed, other, page_height) or wins_a_run(rows, keeps, direction, cuts, other)
  }

  prove every run: Run {
    if is_asked(rows, keeps, direction, run) and is_closed(closed, run) {
      not splits(cuts, run.first, run.end)
    }
  }
}

// A layout that an earlier turn ruled out has lost one of that turn's runs. Any other layout was
// still to be had in the wish's own turn.
proof fn turns_add_up(
  gaps: [Gap],
  after_whole: [Gap],
  after_next: [Gap],
  after_last: [Gap],
  after_first: [Gap],
  keeps: Keeps,
  cuts: [Size],
  page_height: Int,
) {
  require is_settled(gaps, after_whole, keeps.whole_group, :from_start, page_height)
  require is_settled(after_whole, after_next, keeps.with_next, :from_start, page_height)
  require is_settled(after_next, after_last, keeps.last_rows, :from_end, page_height)
  require is_settled(after_last, after_first, keeps.first_rows, :from_start, page_height)
  require is_pagination(after_first, cuts, page_height)
  claim is_pagination(gaps, cuts, page_height)
  claim grants_in_order(gaps, keeps, cuts, page_height)

  prove every other: List<Size> {
    is_pagination(gaps, cuts, page_height)
      and if is_pagination(gaps, other, page_height) { wins_in_order(gaps, keeps, cuts, other) }
  } by {
    turn_is_fair(after_last, after_first, keeps.first_rows, :from_start, cuts, other, page_height)
    turn_is_fair(after_next, after_last, keeps.last_rows, :from_end, cuts, other, page_height)
    turn_is_fair(after_whole, after_next, keeps.with_next, :from_start, cuts, other, page_height)
    turn_is_fair(gaps, after_whole, keeps.whole_group, :from_start, cuts, other, page_height)
    if is_pagination(gaps, other, page_height) { wins_add_up(gaps, keeps, cuts, other) }
  }
}

proof fn wins_add_up(gaps: [Gap], keeps: Keeps, cuts: [Size], other: [Size]) {
  spec rows = row_counts(gaps)

  require wins_first(rows, keeps.whole_group, :from_start, cuts, other)
  require wins_a_run(rows, keeps.whole_group, :from_start, cuts, other)
    or (wins_first(rows, keeps.with_next, :from_start, cuts, other)
      and (wins_a_run(rows, keeps.with_next, :from_start, cuts, other)
        or (wins_first(rows, keeps.last_rows, :from_end, cuts, other)
          and (wins_a_run(rows, keeps.last_rows, :from_end, cuts, other)
            or wins_first(rows, keeps.first_rows, :from_start, cuts, other)))))

  claim wins_in_order(gaps, keeps, cuts, other)

  prove every run: Run {
    is_asked(rows, keeps.whole_group, :from_start, run)
      == keeps.make(Wish { kind: :whole_group, run }, gaps)
  }

  prove every run: Run {
    is_asked(rows, keeps.with_next, :from_start, run)
      == keeps.make(Wish { kind: :with_next, run }, gaps)
  }

  prove every run: Run {
    is_asked(rows, keeps.last_rows, :from_end, run)
      == keeps.make(Wish { kind: :last_rows, run }, gaps)
  }

  prove every run: Run {
    is_asked(rows, keeps.first_rows, :from_start, run)
      == keeps.make(Wish { kind: :first_rows, run }, gaps)
  }
}

pub proof fn wishes_are_granted(flow: Flow, gaps: [Gap], keeps: Keeps, cuts: [Size], limit: Int) {
  require describes(gaps, flow) and has_row_counts(gaps, flow)
  require are_keeps_of(keeps, flow) and keeps.are_each_sorted_within(gaps.size)
  require grants_in_order(gaps, keeps, cuts, limit)
  claim flow.grants_in_order(cuts, limit)

  prove every other: List<Size> {
    if flow.fits(other, limit) { is_pagination(gaps, other, limit) }
  }

  // The report's rows and groups make just the wishes that its keeps do.
  prove every wish: Wish { flow.makes(wish) == keeps.make(wish, gaps) }
}
