# Notes

## Open questions about the spec
None.

## Rules that must always hold
1. Every row appears exactly once, and in order.
2. Every heading has a row or a footer of its own group, or of a group inside it, below it on its page.
3. Each total that's carried forward is brought forward on the next page, and every total is the sum
   of its group's rows so far. Every group that a break splits gets the repeated heading, totals and
   mark that it asks for.
4. Nothing overlaps, nothing runs off the page, and no page is blank.
5. Adding or removing an empty group changes nothing in the pages or the refusal, except the indexes
   of later groups.
6. No page has both a part of a group that sets `new_page`, and a row or a footer that comes before
   that group. Only layouts that have these breaks count in the rules below.
7. A report is only refused if it has no layout, and so is too tall, or has a total that's too large.
   One that's too tall is refused with the name and the true height of a row or a footer, which is the
   first that's taller than the page, if any is. No request causes, prevents or changes that refusal.
8. A group that asks to be kept whole is only split if no layout has it whole, short of splitting such
   a group that comes before it, and so never for a request. They go in reading order, an outer group
   before those inside it.
9. A request (`keep_with_next`, `last_rows` or `first_rows`) gets less than it asked for only if no
   layout gives it more, short of splitting a group that's kept whole or taking something from an
   earlier request. First comes each `keep_with_next`, in reading order, then each `last_rows`, from
   the group that ends last, and then each `first_rows`, in reading order. Of groups that end or start
   together, the outermost comes first.

## Other rules
- A footer that doesn't fit starts the next page, below the repeated headings, unless a request or a
  group that's kept whole takes rows there with it.
- A group's first and last pages are those of its first and last heading, row or footer, counting
  those of the groups inside it. So a count also holds on to any footers between its rows and that end
  of the group.
- No room is kept for a total or a mark unless the page really breaks inside that group.
- A group that's kept whole shares its page with any headings directly above it.
- A `new_page` break isn't inside the groups whose headings go with it, so those can still be whole.
- A heading that's too tall is blamed on the row or the footer below it. It doesn't count as a row or a
  footer that's taller than the page, so a later one of those is named first.
