// What a refusal measures, and why it names the row or the footer that the report's flow does.

part of refusal

// Whether pages can run from the first gap to this one.
spec fn is_reached(gaps: [Gap], at: Int, page_height: Int) -> Bool {
  decreases at

  at == 0 or any start in 0..at {
    is_reached(gaps, start, page_height) and is_page(gaps, start, at, page_height)
  }
}

// Whether pages reach a gap, and `needed` is the least height of a further page that gets past it.
spec fn is_stuck(gaps: [Gap], stuck: Stuck, page_height: Int) -> Bool {
  stuck.at < gaps.size - 1
    and stuck.needed > page_height
    and is_reached(gaps, stuck.at, page_height)
    and (every start in 0..gaps.size {
      if is_reached(gaps, start, page_height) {
        start <= stuck.at and every end in stuck.at + 1..gaps.size {
          if can_end(gaps, start, end) { gaps[end].bottom - gaps[start].top >= stuck.needed }
        }
      }
    })
    and any start in 0..=stuck.at {
      any end in stuck.at + 1..gaps.size {
        is_reached(gaps, start, page_height)
          and can_end(gaps, start, end)
          and gaps[end].bottom - gaps[start].top == stuck.needed
      }
    }
}

// `Flow.is_shortest_page`, in terms of gaps.
spec fn is_shortest_page(gaps: [Gap], at: Size, height: Int) -> Bool {
  at < gaps.size
    and (every start in 0..=at {
      every end in at + 1..gaps.size {
        if gaps[start].can_break and can_end(gaps, start, end) {
          gaps[end].bottom - gaps[start].top >= height
        }
      }
    })
    and any start in 0..=at {
      any end in at + 1..gaps.size {
        gaps[start].can_break
          and can_end(gaps, start, end)
          and gaps[end].bottom - gaps[start].top == height
      }
    }
}

// Whether `bottom` is the least among the breaks that a page from above a gap can end at.
spec fn is_best_bottom(gaps: [Gap], at: Size, bottom: Int) -> Bool {
  (every end in at..gaps.size {
    if can_end(gaps, at - 1, end) { bottom <= gaps[end].bottom }
  }) and any end in at..gaps.size { can_end(gaps, at - 1, end) and bottom == gaps[end].bottom }
}

// If pages reach a gap from which the rest can be laid out, then the whole report can be.
proof fn reaching_a_usable_gap(gaps: [Gap], outlooks: [Outlook], page_height: Int, at: Size) {
  require is_outlook_from(gaps, outlooks, page_height, 0) and gaps[0].can_break and at < gaps.size
  claim if is_reached(gaps, at, page_height) and outlooks[at].is_usable { outlooks[0].is_usable }
  decreases at

  prove every start in 0..at {
    if is_reached(gaps, start, page_height)
        and is_page(gaps, start, at, page_height)
        and outlooks[at].is_usable {
      outlooks[0].is_usable
    }
  } by {
    reaching_a_usable_gap(gaps, outlooks, page_height, start)
  }
}

// Every layout has a page that's at least as tall as any one line.
proof fn oversized_is_to_blame(outline: Outline, gaps: [Gap], at: Size, needed: Int, limit: Int) {
  spec flow = outline.flow()

  require describes(gaps, flow) and is_shortest_page(gaps, at, needed)
  require at < outline.lines.size and outline.lines[at].height > limit

  claim needed > limit and flow.is_shortest_page(at, needed)
  claim every cuts: List<Size> { not flow.fits(cuts, limit) }

  prove every start in 0..=at {
    every end in at + 1..=outline.lines.size { flow.page_height(start, end) > limit }
  } by {
    page_height_is_right(outline, start, end)
  }

  prove every cuts: List<Size> {
    if flow.fits(cuts, limit) {
      every i in 0..cuts.size { cuts[i] <= at }
    }
  }
}

// The next row or footer below the gap where pages are stuck is too tall.
proof fn next_is_to_blame(flow: Flow, gaps: [Gap], stuck: Stuck, limit: Int) {
  require describes(gaps, flow) and is_stuck(gaps, stuck, limit)
  claim every at in stuck.at..flow.pieces.size {
    if every gap in stuck.at + 1..=at { not flow.can_break(gap) } {
      flow.is_next(at, limit) and flow.needs(at, stuck.needed, limit)
    }
  }

  prove every at in 0..gaps.size { flow.is_reached(at, limit) == is_reached(gaps, at, limit) } by {
    reach_is_right(flow, gaps, at, limit)
  }
}

proof fn reach_is_right(flow: Flow, gaps: [Gap], at: Size, limit: Int) {
  require describes(gaps, flow) and at < gaps.size
  claim flow.is_reached(at, limit) == is_reached(gaps, at, limit)
  decreases at

  prove every start in 0..at {
    flow.is_reached(start, limit) == is_reached(gaps, start, limit)
  } by {
    reach_is_right(flow, gaps, start, limit)
  }
}
