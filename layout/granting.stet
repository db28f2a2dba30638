// Grants the keeps of one kind, in turn.
//
// A keep is granted by closing its gaps before any page is filled, so that the pages above it end
// early too, if that's what it takes. A closed gap is never opened again, so no keep can undo an
// earlier one.

part lemmas/granting

import ../flow { Run, splits }
import ./filling {
  Outlook, a_layout_exists, can_be_laid_out, cut_is_usable, is_outlook_from, look_ahead,
  never_falls, outlooks_never_fall,
}
import ./gaps { Gap, Position, counts_rows, is_pagination, leads_on, row_counts }
import ./keeps { Direction, Keep, are_sorted_within, asks, is_asked }

// Grants one kind of keep, and brings the outlooks up to date.
pub fn grant_from_start(
  edit gaps: [Gap],
  edit outlooks: List<Outlook>,
  keeps: [Keep],
  page_height: Int,
) {
  proved require can_be_laid_out(gaps, outlooks, page_height)
    and are_sorted_within(keeps, gaps.size)
  claim can_be_laid_out(gaps, outlooks, page_height)
  claim is_settled(old gaps, gaps, keeps, :from_start, page_height)

  if keeps.is_empty() { return }

  close_gaps(edit gaps, keeps, outlooks, page_height)
  outlooks = look_ahead(gaps, page_height)
}

// Last rows are the first rows of the report turned upside down, where the group that ends last
// starts first. Of groups that end together, each gets the same rows whichever goes first.
pub fn grant_from_end(
  edit gaps: List<Gap>,
  edit outlooks: List<Outlook>,
  keeps: [Keep],
  page_height: Int,
) {
  proved require can_be_laid_out(gaps, outlooks, page_height)
    and are_sorted_within(keeps, gaps.size)
  claim can_be_laid_out(gaps, outlooks, page_height)
  claim is_settled(old gaps, gaps, keeps, :from_end, page_height)

  if keeps.is_empty() { return }

  flipped_keeps = flip_keeps(keeps, gaps.size - 1)
  var flipped = flip_gaps(gaps)
  spec before = flipped
  proof a_layout_exists(gaps, outlooks, page_height)
  proof a_layout_flips(gaps, flipped, page_height)
  close_gaps(edit flipped, flipped_keeps, look_ahead(flipped, page_height), page_height)
  gaps = flip_gaps(flipped)
  proof a_layout_flips(flipped, gaps, page_height)
  proof settling_flips(old gaps, gaps, keeps, before, flipped, flipped_keeps, page_height)
  outlooks = look_ahead(gaps, page_height)
}

// Each page is as tall as before, but runs from what was its end to what was its start.
fn flip_gaps(gaps: [Gap]) -> List<Gap> {
  proved require counts_rows(gaps)
  claim are_flipped(gaps, result) and counts_rows(result)

  last = gaps.size - 1
  List.filled_by(gaps.size, at => {
    Gap { top, bottom, can_break, must_break, rows } = gaps[last - at]
    Gap { top: -bottom, bottom: -top, can_break, must_break, rows: gaps[last].rows - rows }
  })
}

// Returns them in the order that they start, once flipped.
fn flip_keeps(keeps: [Keep], last: Size) -> List<Keep> {
  proved require are_sorted_within(keeps, last + 1)
  claim are_sorted_within(result, last + 1)
  claim has_flips_of(result, keeps, last) and has_flips_of(keeps, result, last)

  var flipped = keeps.map(keep => Keep { ..keep, first: last - keep.end, end: last - keep.first })
  flipped.sort_by_int(keep => keep.first)
  flipped
}

// Closes the gaps that each keep asks for in turn, so long as the report can still be laid out.
// That takes a page from a break that pages can reach to one that's usable, with the keep on it.
fn close_gaps(edit gaps: [Gap], keeps: [Keep], outlooks: [Outlook], page_height: Int) {
  proved require gaps.size > 1 and can_be_laid_out(gaps, outlooks, page_height)
  proved require are_sorted_within(keeps, gaps.size)
  claim counts_rows(gaps) and gaps[0].can_break and gaps[gaps.size - 1].can_break
  claim any cuts: List<Size> { is_pagination(gaps, cuts, page_height) }
  claim is_settled(old gaps, gaps, keeps, :from_start, page_height)

  proof outlooks_never_fall(gaps, outlooks, page_height)
  spec rows = row_counts(gaps)
  var best_top = gaps[0].top  // The greatest `top` of the breaks that pages can reach.
  var closed_to = 0, next = 0
  spec var tops: [i128] = []   // What `best_top` was at each gap.
  spec var path: [Size] = [0]  // The cuts that lead to its break.
  spec var kept: [Run] = []
  last = gaps.size - 1
  for at in 0..last {
    invariant is_closed_above(old gaps, gaps, kept, at)
    invariant gaps.size == rows.size and every i, each in gaps { each.rows == rows[i] }
    invariant every later in at..=last { is_inside(kept, later) == (later < closed_to) }

    // This is why no way to grant a keep is missed.
    invariant tops.size == at and are_best_tops(gaps, tops, page_height)
    invariant best_top == if at == 0 { gaps[0].top } else { tops[at - 1] }
    invariant 0 <= next <= keeps.size and every i in next..keeps.size { keeps[i].first >= at }
    invariant are_decided(rows, keeps, next, kept, tops, outlooks, page_height)

    // And this is why the report can still be laid out: pages reach a break that leads on.
    invariant leads_on(gaps, path, page_height) and path.size <= max(at, 1)
    invariant (every cut in path { cut < max(at, 1) }) and gaps[path[path.size - 1]].top == best_top
    invariant outlooks[max(max(at, closed_to), 1)].least_bottom - best_top <= page_height

    if at < closed_to { gaps[at].can_break = false }
    gap = gaps[at]
    if gap.can_break and gap.bottom - best_top <= page_height and gap.top > best_top {
      best_top = gap.top
      spec path += [at]
    }

    spec tops += [best_top]
    while keeps.get(next) is some(keep) and keep.first == at {
      decreases keeps.size - next
      invariant is_closed_above(old gaps, gaps, kept, at + 1)
      invariant outlooks[max(at + 1, closed_to)].least_bottom - best_top <= page_height

      prove row_counts(gaps) == rows
      end = granted_end(gaps, outlooks, keep, best_top, page_height)
      closed_to = max(closed_to, end)
      spec kept += if end > at { [Run { first: at, end }] } else { [] }
      next += 1
    }
  }

  prove is_pagination(gaps, path + [last], page_height)
  proof sweep_is_right(old gaps, gaps, keeps, kept, tops, outlooks, page_height)
}

// Returns the gap that a keep can be closed up to, on a page whose top edge is at `top`. It's at or
// above the keep's first gap if nothing can be granted.
fn granted_end(
  gaps: [Gap],
  outlooks: [Outlook],
  keep: Keep,
  top: Position,
  page_height: Int,
) -> Size {
  proved require counts_rows(gaps) and outlooks.size == gaps.size and never_falls(outlooks)
  proved require keep.first < keep.end < gaps.size
  proved require outlooks[keep.first].least_bottom - top <= page_height
  claim is_granted_end(row_counts(gaps), outlooks, keep, top, page_height, result)

  count = keep.count else {
    return if outlooks[keep.end].least_bottom - top <= page_height { keep.end } else { keep.first }
  }

  // These are binary searches, since groups inside each other would all walk the same rows.
  too_far = outlooks.partition_point(outlook => outlook.least_bottom - top <= page_height)
  above = gaps[keep.first].rows
  granted = min(count, gaps[min(keep.end, too_far - 1)].rows - above)
  gaps.partition_point(gap => gap.rows < above + granted)
}
