// Breaks grouped rows into pages, with repeated headings, continuation marks and carried-forward
// totals. It only decides what goes where: the caller measures the rows, and draws the bands.

pub module

must only panic explicitly

import ./flow { Flow, groups_start_afresh, groups_stay_whole, no_heading_is_bare }
import ./layout/bands
import ./layout/breaks { wishes_are_granted }
import ./layout/gaps { measure_gaps }
import ./layout/keeps { Keeps }
import ./layout/outline { Outline }
import ./layout/refusal { look_ahead_or_refuse }
import ./rules

// A whole number of any unit, such as lines or hundredths of a point.
pub type Height = Int where it >= 0

// A number of rows. It may be more than a group has, and then means all of them.
pub type Count = Int where it >= 0

pub data Row {
  name: Text,
  height: Height,
  amount: Int = 0,  // A whole number too, such as cents.

  // Asks that the page not break directly below this row, whatever comes next.
  keep_with_next: Bool = false,
}

pub type Item = row(Row) | group(Group)

// The heights of the bands that a group prints around its items. A band that's none is left out,
// and one that's 0 is returned but takes no room. The groups at one level usually share one Level.
pub data Level {
  heading: Height? = none,
  footer: Height? = none,

  // Tops each later page that the group runs onto. If it's none, the heading's height is used.
  repeated_heading: Height? = none,

  // The height of both the total that's carried forward and the one that's brought forward.
  running_total: Height? = none,

  // Says "continued overleaf" at the foot of each page that the group runs past.
  continuation_mark: Height? = none,

  // Keeps the group on one page if any layout can, even if earlier pages have to end early.
  // Otherwise it moves nothing.
  keep_together: Bool = false,

  // Starts the group on a new page, along with any headings directly above it. Unlike a request,
  // this is never turned down.
  new_page: Bool = false,

  // Asks for at least this many of the group's rows on the first page that it's on.
  first_rows: Count = 0,

  // And for at least this many on the last, with its footer.
  last_rows: Count = 0,
}

// A report is a group too, whose heading is its title and whose footer is its grand total. A group
// is left out if it's empty: if neither it nor any group inside it has a row or a footer.
pub data Group { name: Text, level: Level = Level {}, items: List<Item> }

pub type Kind =
  | heading
  | repeated_heading
  | brought_forward
  | row
  | footer
  | carried_forward
  | continuation_mark

// A strip across a page, for the caller to draw. It stands for a row, or else belongs to a group.
pub data Band {
  kind: Kind,
  name: Text,
  index: Size,  // Rows and groups are each counted from 0, in reading order. The report is group 0.
  depth: Size,  // How deeply its group is nested. The report is at depth 0.
  top: Height,  // Measured down from the top of the page.
  height: Height,
  amount: Int,  // A row's own amount, or else the total of the group's rows so far.

  // "Page 2 of 3", counting only the pages that its group is on.
  page_in_group: Size,
  pages_in_group: Size,
}

// Pages are numbered from 1, and their bands run from top to bottom.
pub data Page { number: Size, bands: List<Band> }

// `height` is the row's or the footer's own. `needed` is how tall its page would have to be, with
// all the bands that must share that page. A heading, a running total or a mark is never named, so
// look at those if `needed` is much more than `height`.
pub data TooTall { name: Text, index: Size, height: Height, needed: i128 }

fn TooTall.needed_page(self) -> Text {
  page = "a page {@needed} tall"
  if @needed <= @height { return page }
  "{page}: {@height} for itself, and {@needed - @height} for the bands that must share its page"
}

// The first case names a row, and the others name a group. A report may have other faults too.
pub type Problem = row_too_tall(TooTall) | footer_too_tall(TooTall) | total_too_large(Text)

Problem is Shown {
  fn text(self) -> Text {
    match self {
      :row_too_tall(row) => "row \"{row.name}\" needs {row.needed_page()}"
      :footer_too_tall(group) => "the footer of \"{group.name}\" needs {group.needed_page()}"
      :total_too_large(name) => "a total of \"{name}\" doesn't fit in an Int"
    }
  }
}

// Lays out a report on pages that each have `page_height` of room for bands.
pub fn paginate(report: Group, page_height: Height) -> List<Page> fails Problem {
  spec flow = Flow.of(report)

  // Every row appears exactly once, in order.
  claim if succeeds { rules.rows_on(result) == rules.rows_in(report.items) }

  // A heading is never the last thing on a page, even if the marks at its foot are left out.
  claim if succeeds {
    every page in result { rules.has_no_stranded_heading(page.bands) }
  }

  // What's below a heading includes a row or a footer of its own group, or of one inside it.
  claim if succeeds {
    every page in result { flow.has_no_bare_heading(page.bands) }
  }

  // What's carried forward is what the next page brings forward.
  claim if succeeds { rules.totals_run_on(result) }

  // Each page has just the bands that its groups ask for, and each total is the sum of its group's
  // rows so far.
  claim if succeeds {
    any cuts: List<Size> {
      flow.fits(cuts, page_height) and flow.is_printed(result, cuts)
    }
  }

  // No page has both a part of a `new_page` group, and a row or a footer from before that group.
  claim if succeeds {
    any cuts: List<Size> {
      flow.fits(cuts, page_height) and flow.is_printed(result, cuts) and flow.starts_afresh(cuts)
    }
  }

  // A group that asks to be kept whole is only split if no layout has it whole, short of splitting
  // such a group that comes before it.
  claim if succeeds {
    any cuts: List<Size> {
      flow.fits(cuts, page_height)
        and flow.is_printed(result, cuts)
        and flow.keeps_whole(cuts, page_height)
    }
  }

  // A request only gets less than it asked for if no layout gives it more, short of taking
  // something from one that comes before it.
  claim if succeeds {
    any cuts: List<Size> {
      flow.fits(cuts, page_height)
        and flow.is_printed(result, cuts)
        and flow.grants_in_order(cuts, page_height)
    }
  }

  // Nothing overlaps, or runs off the page.
  claim if succeeds {
    every page in result { rules.is_within(page.bands, page_height) }
  }

  // Nothing is called too tall if there's any way to break the report into pages that fit.
  claim if fails :row_too_tall(_) | :footer_too_tall(_) {
    every cuts: List<Size> { not flow.fits(cuts, page_height) }
  }

  // What's named is the first row or footer that's taller than the page, whenever there is one, or
  // else the first that no page has room for. The refusal gives its true height.
  claim if flow.first_oversized(page_height) is not none {
    fails :row_too_tall(_) | :footer_too_tall(_)
  }

  claim if fails :row_too_tall(row) { flow.is_to_blame(:row, row, page_height) }
  claim if fails :footer_too_tall(group) { flow.is_to_blame(:footer, group, page_height) }

  // A total is only called too large if it's on a page that fits, and it doesn't fit in an Int.
  claim if fails :total_too_large(name) {
    any cuts: List<Size> { flow.fits(cuts, page_height) and flow.overflows(cuts, name) }
  }

  // It always ends, and never panics, however deeply the groups are nested.
  claim terminates
  claim never panics

  outline = Outline.of(report)
  gaps = measure_gaps(outline)
  spec measured = gaps
  outlooks = look_ahead_or_refuse(outline, gaps, page_height)
  keeps = Keeps.of(outline)
  cuts = breaks.choose(gaps, outlooks, keeps, page_height)

  proof wishes_are_granted(flow, measured, keeps, cuts, page_height)
  proof groups_stay_whole(flow, cuts, page_height)
  proof groups_start_afresh(flow, cuts, page_height)
  pages = bands.pages(outline, cuts) catch overflow { fail Problem.total_too_large(overflow.group) }
  proof no_heading_is_bare(report, pages, cuts, page_height)
  pages
}
