// Chooses where pages end. It knows nothing of groups or bands, but only of the gaps between lines.
// Each kind of keep has its turn to close some of them, and then the pages are filled.

part lemmas/breaks

import ../flow { Flow, Run, Wish, comes_before, does_better, splits }
import ./filling { Outlook, can_be_laid_out, fill_pages }
import ./gaps { Gap, describes, has_row_counts, is_pagination, row_counts }
import ./granting { grant_from_end, grant_from_start, is_ahead, is_closed, is_settled }
import ./keeps { Direction, Keep, Keeps, are_keeps_of, is_asked }

// Returns the gaps that pages start and end at, from the first gap to the last.
pub fn choose(
  take gaps: List<Gap>,
  take outlooks: List<Outlook>,
  keeps: Keeps,
  page_height: Int,
) -> List<Size> {
  proved require can_be_laid_out(gaps, outlooks, page_height)
  proved require keeps.are_each_sorted_within(gaps.size)
  claim is_pagination(old gaps, result, page_height)
  claim grants_in_order(old gaps, keeps, result, page_height)

  grant_from_start(edit gaps, edit outlooks, keeps.whole_group, page_height)
  spec after_whole = gaps
  grant_from_start(edit gaps, edit outlooks, keeps.with_next, page_height)
  spec after_next = gaps
  grant_from_end(edit gaps, edit outlooks, keeps.last_rows, page_height)
  spec after_last = gaps
  grant_from_start(edit gaps, edit outlooks, keeps.first_rows, page_height)
  cuts = fill_pages(gaps, outlooks, page_height)
  proof turns_add_up(old gaps, after_whole, after_next, after_last, gaps, keeps, cuts, page_height)
  cuts
}
