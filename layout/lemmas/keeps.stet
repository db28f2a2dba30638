// What each keep asks for, and what it means for the keeps to be those of a report.

part of keeps

// Whether the keeps are sorted by where they start, and each has some of the report's lines.
pub spec fn are_sorted_within(keeps: [Keep], gap_count: Int) -> Bool {
  every i, keep in keeps {
    keep.first < keep.end < gap_count and every j in 0..i { keeps[j].first <= keep.first }
  }
}

spec fn Keeps.of_kind(self, kind: WishKind) -> [Keep] {
  match kind {
    :whole_group => @whole_group
    :with_next => @with_next
    :last_rows => @last_rows
    :first_rows => @first_rows
  }
}

pub spec fn Keeps.are_each_sorted_within(self, gap_count: Int) -> Bool {
  every kind: WishKind { are_sorted_within(@of_kind(kind), gap_count) }
}

pub spec fn Keeps.make(self, wish: Wish, gaps: [Gap]) -> Bool {
  rows = row_counts(gaps)
  match wish.kind {
    :whole_group => is_asked(rows, @whole_group, :from_start, wish.run)
    :with_next => is_asked(rows, @with_next, :from_start, wish.run)
    :last_rows => is_asked(rows, @last_rows, :from_end, wish.run)
    :first_rows => is_asked(rows, @first_rows, :from_start, wish.run)
  }
}

pub spec fn is_asked(rows: [Int], keeps: [Keep], direction: Direction, run: Run) -> Bool {
  any keep in keeps { asks(rows, keep, direction, run) }
}

// Whether a keep asks for a run to share a page. One with a count asks for each run from one of its
// ends to a row within that count.
pub spec fn asks(rows: [Int], keep: Keep, direction: Direction, run: Run) -> Bool {
  Run { first, end } = run
  keep.first <= first < end <= keep.end < rows.size and match keep.count {
    none => first == keep.first and end == keep.end
    some(count) => rows[end] - rows[first] <= count
      and if direction is :from_end {
        end == keep.end and rows[first] < rows[first + 1]
      } else {
        first == keep.first and rows[end - 1] < rows[end]
      }
  }
}

pub spec fn are_keeps_of(keeps: Keeps, flow: Flow) -> Bool {
  are_whole_group_keeps(keeps.whole_group, flow)
    and are_with_next_keeps(keeps.with_next, flow, flow.pieces.size)
    and are_count_keeps(keeps.last_rows, flow.groups, :from_end)
    and are_count_keeps(keeps.first_rows, flow.groups, :from_start)
}

// Whether these are the places of just the groups that ask to be kept whole.
spec fn are_whole_group_keeps(keeps: [Keep], flow: Flow) -> Bool {
  (every keep in keeps {
    any group in flow.groups { is_whole_group_keep(keep, group) }
  })
    and every group in flow.groups {
      if group.asks_to_be_whole() {
        any keep in keeps { is_whole_group_keep(keep, group) }
      }
    }
}

spec fn is_whole_group_keep(keep: Keep, group: Span) -> Bool {
  group.asks_to_be_whole()
    and keep.first == group.first
    and keep.end == group.end
    and keep.count is none
}

// Whether these are just the pairs of pieces above gap `end` whose first keeps with the next.
spec fn are_with_next_keeps(keeps: [Keep], flow: Flow, end: Int) -> Bool {
  end <= flow.pieces.size
    and (every keep in keeps {
      keep.end == keep.first + 2 <= end
        and keep.count is none
        and flow.pieces[keep.first].keep_with_next
    })
    and every at in 0..end - 1 {
      if flow.pieces[at].keep_with_next {
        any keep in keeps { keep.first == at }
      }
    }
}

// Whether these are the places and counts of just the groups that ask for rows at one end.
spec fn are_count_keeps(keeps: [Keep], groups: [Span], direction: Direction) -> Bool {
  (every keep in keeps {
    any group in groups { is_count_keep(keep, group, direction) }
  })
    and every group in groups {
      if rows_wanted(group.level, direction) > 0 and group.first < group.end {
        any keep in keeps { is_count_keep(keep, group, direction) }
      }
    }
}

spec fn is_count_keep(keep: Keep, group: Span, direction: Direction) -> Bool {
  keep.first == group.first
    and keep.end == group.end
    and keep.count == rows_wanted(group.level, direction)
}
