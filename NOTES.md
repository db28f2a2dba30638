# Notes

## Open questions about the spec
None.

## Rules that must always hold
1. Every row appears exactly once, and in order.
2. Every heading has a row or a footer of its own group, or of a group inside it, below it on its page.
3. Each total that's carried forward is brought forward on the next page, and every total is the sum
   of its group's rows so far. Every group that a break splits gets the repeated heading, totals and
   mark that it asks for.
4. Nothing overlaps, and nothing runs off the page.
5. A row that's too tall for any page is reported by name, and a report that can be laid out is never
   called too tall. If any row or footer is taller than the page, the refusal names the first of them.
   A refusal for being too tall gives the true height of the row or footer that it names.
6. A group that asks to be kept whole is only split if no layout has it whole, short of splitting such
   a group that comes before it. They go in reading order, an outer group before those inside it.
7. A report is only refused if it's too tall, or has a total that's too large.
8. Adding or removing an empty group changes nothing in the pages or the refusal, except the indexes
   of later groups.
9. A request (`keep_with_next`, `last_rows` or `first_rows`) gets less than it asked for only if no
   layout gives it more, short of taking something from one that comes before it. Groups that
   ask to be kept whole come first. Then comes each `keep_with_next`, in reading order, then each
   `last_rows`, from the group that ends last, and then each `first_rows`, in reading order. Of groups
   that end or start together, the outermost comes first.
10. The requests never change whether a report is too tall, or what that refusal says. They never
    split a group that asks to be kept whole, and is whole without them.
11. No page has both a part of a group that sets `new_page`, and a row or a footer that comes before
    that group. Only layouts that have these breaks count in rules 5, 6 and 9, and no page is blank.

## Other rules
- A row or a footer of height 0 is enough to have below a heading.
- A `new_page` break goes above any headings that are directly above its group, because of rule 2. So
  a report's title stays with its first group, and the break isn't inside the groups of those headings.
  An empty group makes no break, because of rule 8.
- A total that doesn't fit in an Int refuses the report if any band of the chosen layout would hold it,
  even a repeated heading, and even if other breaks would avoid that band.
- A footer that doesn't fit starts the next page, below the repeated headings, unless a request takes
  rows there with it.
- Each page takes as much as fits, up to the next `new_page` break. It ends earlier if that's the only
  way to place a later row, to keep a later group whole, or to give a request what it was granted.
- A group's first and last pages are those of its first and last heading, row or footer, counting
  those of the groups inside it. So a count also holds on to any footers between its rows and that end
  of the group.
- Totals and marks come directly below a page's last row, and aren't pushed down to its edge.
- No room is kept for a total or a mark unless the page really breaks inside that group.
- A group that's kept whole shares its page with any headings directly above it.
- A heading that's too tall is blamed on the row or the footer below it. It doesn't count as a row or a
  footer that's taller than the page, so a later one of those is named first.
