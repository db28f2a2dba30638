# Reviews

## 2027-01-06, at 56506aa (after `new_page`)
**No bug found.**

### What was tried
All but the demo ran through a separate program that added the package with `stet add`.
- 8,000 random reports of 4 to 12 headings, rows and footers, each at 17 page heights, against a new
  model that lists every layout and picks one by README.md's rules. They mixed `new_page`,
  `keep_together` and the three requests with empty groups, repeated names, heights of 0, and heights
  and counts near the end of Int. Every field agreed, in 66,925 layouts and 69,075 refusals. No small
  group was split, and no report printed on a page shorter than a refusal had said it needed.
- 100,000 and a million rows: flat, in a `new_page` group each, nested that deep from either end, and
  after that many nested empty groups, with counts of 2 and of the largest Int. Ten times the input
  took 8 to 13 times as long, and 3.1 s at most. A million flat rows took about 0.27 s.
- README.md's example, the demo, and negative heights and counts, which panic in the caller as it says.
- The gaps that README.md and NOTES.md name. Those that could hurt a user are below.

### For the owner to decide
These all follow the written rules. A row is 1 tall unless a height is given.
1. **A warehouse's pages can show figures that aren't its own.** Page 10. "Stock" (running total 1,
   footer 1) holds "North" with a row of amount 700 and "South" with one of 5, both `new_page`, and then
   "Office", without `new_page`, with one of 40. South's page shows North's 700 brought forward, all of
   Office, and the grand total of 745. That matters if the pages are sent out and the figures are
   private, as in the batch of invoices that README.md suggests.
2. **A row or a footer of height 0 can make a heading look stranded, or a page look blank.** Page 3.
   Row A, 2 tall, is followed by "East" (heading 1) with rows Z, 0 tall, and B. Page 1 ends with East's
   heading and Z, so the heading is the last thing that a reader sees. And a report with no bands of its
   own, that has a row of height 0 and then a `new_page` group, gets a first page with only that row.
3. **A warehouse with no stock and no footer gets no page, and no warning.** Of the `new_page` groups
   North, East and South, where East has only a heading, just North and South are printed.
4. **A heading that's too tall is blamed on a row.** Page 10. "Stock" (heading 11) holds row A. The
   refusal says that A needs a page 12 tall, though no change to A would help.
