# Reviews

## 2027-01-06, at 56506aa (after `new_page`)
**No bug found.**

### What was tried
All but the demo ran through a separate program that added the package with `stet add`.
- 8,000 random reports of 4 to 12 headings, rows and footers, each at 17 page heights, against a new
  model that lists every layout and picks one by README.md's rules. They mixed `new_page`,
  `keep_together` and the three requests with empty groups, repeated names, heights of 0, and heights
  and counts near the end of Int. Every field agreed, in 66,925 layouts and 69,075 refusals. No small
  group was split, and no report printed on a page shorter than a refusal had said it needed.
- 100,000 and a million rows: flat, in a `new_page` group each, nested that deep from either end, and
  after that many nested empty groups, with counts of 2 and of the largest Int. Ten times the input
  took 8 to 13 times as long, and 3.1 s at most. A million flat rows took about 0.27 s.
- README.md's example, the demo, and negative heights and counts, which panic in the caller as it says.
- The gaps that README.md and NOTES.md name. Those that could hurt a user are below.

### For the owner to decide
These all follow the written rules. A row is 1 tall unless a height is given.
1. **A warehouse's pages can show figures that aren't its own.** Page 10. "Stock" (running total 1,
   footer 1) holds "North" with a row of amount 700 and "South" with one of 5, both `new_page`, and then
   "Office", without `new_page`, with one of 40. South's page shows North's 700 brought forward, all of
   Office, and the grand total of 745. That matters if the pages are sent out and the figures are
   private, as in the batch of invoices that README.md suggests.
2. **A row or a footer of height 0 can make a heading look stranded, or a page look blank.** Page 3.
   Row A, 2 tall, is followed by "East" (heading 1) with rows Z, 0 tall, and B. Page 1 ends with East's
   heading and Z, so the heading is the last thing that a reader sees. And a report with no bands of its
   own, that has a row of height 0 and then a `new_page` group, gets a first page with only that row.
3. **A warehouse with no stock and no footer gets no page, and no warning.** Of the `new_page` groups
   North, East and South, where East has only a heading, just North and South are printed.
4. **A heading that's too tall is blamed on a row.** Page 10. "Stock" (heading 11) holds row A. The
   refusal says that A needs a page 12 tall, though no change to A would help.

## 2027-01-06, at 5015a6e (a second look at the same code)
**No bug found.**

### What was tried
- 20,000 long cases, through a caller that added the package: 5,000 random reports of 30 to 400 rows
  and groups, at 4 page heights each, with every setting mixed in and some amounts near the ends of
  Int. A new model searched the whole report again for each row of each request. Every field agreed
  in 11,424 layouts of up to 170 pages, and so did the message in 8,576 refusals, of which 1,688 were
  for a total that's too large. Development and optimized builds gave the same answers.
- 5,000 short reports, each at every page height from 0 to 44. None was too tall for a page taller than
  one that it fitted. In 42,784 retries at the `needed` height, the same row or footer was never named
  again. A page 1 taller made a report longer 46 times, which no rule forbids.
- The project's tests as JavaScript and as Wasm, and `stet release` on a copy. All passed.
- Natively, as JavaScript and as Wasm: a report 300,000 deep, both laid out and refused, and 300,000
  rows where no break fits, on a page 0 tall, or in a group with a 1 MB name. Each took under a second.
- Four tasks on one deep report, and refusals whose names are empty, or have a quote, a newline or emoji.

### For the owner to decide
These also follow the written rules, and the four above still stand. A row is 1 tall unless a height
is given.
1. **A request can split a `keep_together` group that's whole without it.** Page 7. "Stock" (running
   total 2, footer 1) holds row A, then "North" (`keep_together`) with rows B to E, and then row F,
   2 tall. North is whole on page 1. Give Stock `last_rows` 2, and E moves to page 2. North fits where
   it stands, but isn't "small", since a fresh page would also need the total brought forward.
2. **A `keep_with_next` chain can leave a total alone on its page, despite `last_rows`.** Page 5.
   "Stock" (footer 1, `last_rows` 2) holds rows A to E, and A to D each keep with the next. Page 2 has
   only the footer, and nothing in the result says that a request was turned down.
3. **A warehouse may get no page numbers of its own.** Page 3. "North" (`new_page`, no bands) holds two
   aisles, each with heading 1 and two rows. North runs over two pages, but every band says "1 of 1",
   as it counts its aisle's pages. Giving North a heading of height 0 gets its "1 of 2" and "2 of 2".
4. **A mark that's too tall is blamed on a row, and only once the report grows.** Page 5. "Stock"
   (mark 5) prints with rows A to E. Add row F, and the refusal says that A needs a page 6 tall.
