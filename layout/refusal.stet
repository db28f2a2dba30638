// Refuses a report that's too tall, and works out which row or footer to name and the room that it
// needs. It never sees the keeps, so they can't cause a refusal or change one.

part lemmas/refusal

import ../flow { Flow }
import ../pagination { Height, Problem, TooTall }
import ./filling { Outlook, can_be_laid_out, is_outlook_from, look_ahead }
import ./gaps {
  Gap, Position, are_spaced, can_end, counts_rows, describes, is_page, is_pagination, is_unforced,
}
import ./outline { Line, Outline, page_height_is_right }

// Fails if the report has no layout. Otherwise it returns the outlooks, which show that it has one.
pub fn look_ahead_or_refuse(outline: Outline, gaps: [Gap], page_height: Height) -> List<Outlook>
    fails Problem {
  spec flow = outline.flow()

  proved require describes(gaps, flow) and gaps[gaps.size - 1].can_break
  proved require counts_rows(gaps) and are_spaced(gaps)

  claim if succeeds { can_be_laid_out(gaps, result, page_height) }
  claim if succeeds { flow.first_oversized(page_height) is none }
  claim if fails { fails :row_too_tall(_) | :footer_too_tall(_) }
  claim if fails :row_too_tall(row) { flow.is_to_blame(:row, row, page_height) }
  claim if fails :footer_too_tall(group) { flow.is_to_blame(:footer, group, page_height) }
  claim if fails {
    every cuts: List<Size> { not flow.fits(cuts, page_height) }
  }

  // A line that's taller than the page is named first, even if pages can't get as far as it.
  if first_oversized(outline, page_height) is some(at) {
    needed = shortest_page(gaps, at)
    proof oversized_is_to_blame(outline, gaps, at, needed, page_height)
    fail too_tall(outline.lines[at], needed)
  }

  outlooks = look_ahead(gaps, page_height)
  if outlooks[0].is_usable { return outlooks }

  // Otherwise the first one that pages can't get past is named.
  prove every cuts: List<Size> {
    if flow.fits(cuts, page_height) { is_pagination(gaps, cuts, page_height) }
  }

  proof reaching_a_usable_gap(gaps, outlooks, page_height, gaps.size - 1)
  stuck = find_stuck(gaps, page_height)
  proof next_is_to_blame(flow, gaps, stuck, page_height)
  fail too_tall(outline.lines[next_row_or_footer(outline, stuck.at)], stuck.needed)
}

fn too_tall(line: Line, needed: i128) -> Problem {
  proved require line.kind is not :heading

  culprit = TooTall { name: line.name, index: line.index, height: line.height, needed }
  if line.kind is :row { :row_too_tall(culprit) } else { :footer_too_tall(culprit) }
}

// Returns the first row or footer that's taller than the page by itself.
fn first_oversized(outline: Outline, page_height: Height) -> Size? {
  claim result == outline.flow().first_oversized(page_height)

  outline.lines.find_where(line => line.kind is not :heading and line.height > page_height)
}

// Returns the first line below a gap that isn't a heading.
fn next_row_or_footer(outline: Outline, gap: Size) -> Size {
  proved require gap < outline.lines.size
  proved require outline.lines[outline.lines.size - 1].kind is not :heading
  claim gap <= result < outline.lines.size and outline.lines[result].kind is not :heading
  claim every later in gap + 1..=result { not outline.flow().can_break(later) }

  var at = gap
  while outline.lines[at].kind is :heading {
    decreases outline.lines.size - at

    at += 1
  }

  at
}

// Pages can get as far as gap `at`, and one that went further would have to be `needed` tall.
data Stuck { at: Size, needed: i128 }

// Finds how far pages can get, in a report that can't be laid out.
fn find_stuck(gaps: [Gap], page_height: Int) -> Stuck {
  proved require gaps.size > 0 and gaps[gaps.size - 1].can_break and are_spaced(gaps)
  proved require not is_reached(gaps, gaps.size - 1, page_height)
  claim is_stuck(gaps, result, page_height)

  var furthest = 0, best_top = gaps[0].top
  for at in 1..gaps.size {
    invariant 0 <= furthest < at and is_reached(gaps, furthest, page_height)
    invariant any best in 0..=furthest {
      is_reached(gaps, best, page_height)
        and is_unforced(gaps, best, furthest + 1)
        and gaps[best].top == best_top
    }

    invariant every done in 0..at {
      if is_reached(gaps, done, page_height) {
        done <= furthest and if is_unforced(gaps, done, furthest + 1) { gaps[done].top <= best_top }
      }
    }

    if gaps[at].can_break and gaps[at].bottom - best_top <= page_height {
      furthest = at
      best_top = best_top_after(gaps[at], best_top)
    }
  }

  Stuck { at: furthest, needed: best_bottom(gaps, furthest + 1) - best_top }
}

// Returns the height of the shortest page that has the line below a gap, even if no page reaches
// it.
fn shortest_page(gaps: [Gap], at: Size) -> i128 {
  proved require at + 1 < gaps.size and gaps[0].can_break and gaps[gaps.size - 1].can_break
  proved require are_spaced(gaps)
  claim is_shortest_page(gaps, at, result)

  var best_top = gaps[0].top
  for start in 1..at + 1 {
    invariant any best in 0..start {
      gaps[best].can_break and is_unforced(gaps, best, start) and gaps[best].top == best_top
    }

    invariant every done in 0..start {
      if gaps[done].can_break and is_unforced(gaps, done, start) { gaps[done].top <= best_top }
    }

    if gaps[start].can_break { best_top = best_top_after(gaps[start], best_top) }
  }

  best_bottom(gaps, at + 1) - best_top
}

// Takes in one more break that a page could start at. If it's forced, those above it don't count.
fn best_top_after(gap: Gap, best_top: Position) -> Position {
  if gap.must_break { gap.top } else { max(best_top, gap.top) }
}

// Returns the least bottom of the breaks from a gap on, as far as the first that's forced.
fn best_bottom(gaps: [Gap], first: Size) -> Position {
  proved require first < gaps.size and gaps[gaps.size - 1].can_break and are_spaced(gaps)
  claim is_best_bottom(gaps, first, result)

  var best = gaps[gaps.size - 1].bottom
  for at in reverse first..gaps.size - 1 {
    gap = gaps[at]
    if gap.can_break {
      best = if gap.must_break { gap.bottom } else { min(best, gap.bottom) }
    }
  }

  best
}
