// What the backward pass finds, and why it misses no layout.

part of filling

// Whether the backward pass has been done for the gaps from `first` on.
pub spec fn is_outlook_from(
  gaps: [Gap],
  outlooks: [Outlook],
  page_height: Int,
  first: Int,
) -> Bool {
  last = gaps.size - 1
  0 <= first <= last
    and outlooks.size == gaps.size
    and outlooks[last].is_usable
    and outlooks[last].least_bottom == gaps[last].bottom
    and (every at in first..last {
      outlooks[at].least_bottom == outlooks[at + 1].least_bottom
        or (outlooks[at].is_usable and outlooks[at].least_bottom == gaps[at].bottom)
    })
    and (every at in first..last {
      outlooks[at].is_usable
        == (gaps[at].can_break and outlooks[at + 1].least_bottom - gaps[at].top <= page_height)
    })
    and every at in first..gaps.size {
      every later in at..gaps.size {
        if outlooks[later].is_usable { outlooks[at].least_bottom <= gaps[later].bottom }
      }
    }
}

pub spec fn can_be_laid_out(gaps: [Gap], outlooks: [Outlook], page_height: Int) -> Bool {
  counts_rows(gaps)
    and gaps[0].can_break
    and gaps[gaps.size - 1].can_break
    and is_outlook_from(gaps, outlooks, page_height, 0)
    and outlooks[0].is_usable
}

pub spec fn never_falls(outlooks: [Outlook]) -> Bool {
  every at, outlook in outlooks {
    every above in 0..at { outlooks[above].least_bottom <= outlook.least_bottom }
  }
}

// The backward pass misses no way of breaking the report.
pub proof fn cut_is_usable(
  gaps: [Gap],
  outlooks: [Outlook],
  page_height: Int,
  cuts: [Size],
  i: Size,
) {
  require is_outlook_from(gaps, outlooks, page_height, 0) and gaps[0].can_break
  claim if is_pagination(gaps, cuts, page_height) and i < cuts.size { outlooks[cuts[i]].is_usable }
  decreases cuts.size - i

  if i + 1 < cuts.size { cut_is_usable(gaps, outlooks, page_height, cuts, i + 1) }
}

pub proof fn outlooks_never_fall(gaps: [Gap], outlooks: [Outlook], page_height: Int) {
  require is_outlook_from(gaps, outlooks, page_height, 0)
  claim never_falls(outlooks)
}

pub proof fn a_layout_exists(gaps: [Gap], outlooks: [Outlook], page_height: Int) {
  require can_be_laid_out(gaps, outlooks, page_height)
  claim any cuts: List<Size> { is_pagination(gaps, cuts, page_height) }

  prove is_pagination(gaps, fill_pages(gaps, outlooks, page_height), page_height)
}
