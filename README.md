# pagination

This Stet package breaks grouped rows into pages, for invoices, statements and stock lists. It repeats
the headings of groups that are still open, marks those that continue, carries their totals forward,
and makes room for all of these. You measure the rows, and it returns pages of *bands*, which are strips
across a page, such as a row, a heading or a total. You then draw each band where it says.

## An example
Add the package to your project with `stet add PATH/TO/THIS/FOLDER reports/pagination`. Save this
program as src/main.stet, and run `stet run src/main.stet`. It lays out three rows on pages that are 60
tall, and prints the lines below it.

```stet
import reports/pagination { Group, Level, Row, paginate }

fn main() {
  report = Group {
    name: "Tools",
    level: Level { heading: 10, running_total: 10, footer: 10 },
    items: [
      :row(Row { name: "Saw", height: 20, amount: 1500 }),
      :row(Row { name: "Plane", height: 20, amount: 4200 }),
      :row(Row { name: "Vise", height: 30, amount: 6000 }),
    ],
  }

  for page in paginate(report, 60) {
    for band in page.bands {
      place = "page {band.page_in_group} of {band.pages_in_group}, at {band.top}"
      Console.print("{place}: {band.kind} {band.name} {band.amount}")
    }
  }
}
```
```text
page 1 of 2, at 0: heading Tools 0
page 1 of 2, at 10: row Saw 1500
page 1 of 2, at 30: row Plane 4200
page 1 of 2, at 50: carried_forward Tools 5700
page 2 of 2, at 0: repeated_heading Tools 5700
page 2 of 2, at 10: brought_forward Tools 5700
page 2 of 2, at 20: row Vise 6000
page 2 of 2, at 50: footer Tools 11700
```
For a three-page invoice with nested groups, drawn as text, run `stet run demo/main.stet` in this folder.

## What comes out
`paginate` returns a list of pages, and each `Page` has its `number` and its `bands`. First come the
repeated heading and the total brought forward of each open group, outermost first. Then come the
headings, rows and footers, and last each unfinished group's total carried forward and its mark,
innermost first. Each band is directly below the one before it, so any spare room is at the bottom.

| Field of `Band` | What it holds |
|-|-|
| `kind` | What to draw: `:heading`, `:repeated_heading`, `:brought_forward`, `:row`, `:footer`, `:carried_forward` or `:continuation_mark`. |
| `name`, `index` | Its row, or else its group. Rows and groups are each counted from 0, in reading order, so you can look up your own data. Empty groups are counted too. |
| `depth` | How deeply its group is nested. The report is at 0. |
| `top`, `height` | Where it goes, measured down from the top of the page. |
| `amount` | A row's own amount, or else the total of the group's rows so far. |
| `page_in_group`, `pages_in_group` | "Page 2 of 3", among the pages that its group is on. |

If the report can't be printed, `paginate` fails instead, as "When a report is refused" explains.

A million rows take about a quarter of a second. The time grows with the rows and groups that go in
and the bands that come out, however they're nested and however large the counts.

## What goes in
A report is a `Group`, whose items are rows and other groups. Heights are whole numbers in a unit of
your choice, such as hundredths of a point, and so are amounts, such as cents. The page height is the
room that's left inside your margins and page furniture. A negative height or count panics where you
build it, so check one from outside with `Height.of` or `Count.of`.

Each group has a `Level`, which gives the heights of its bands. Share one among the groups at a level,
or give a group its own. A band that you don't set is left out, and one of height 0 takes no room.

| Field of `Level` | What it does |
|-|-|
| `heading` | Opens the group, and is repeated on each later page that the group runs onto. |
| `repeated_heading` | Sets another height for the repeats. |
| `footer` | Closes the group, with its total. |
| `running_total` | Adds a `carried_forward` band below each break in the group, and a `brought_forward` band on the next page. |
| `continuation_mark` | Adds a "continued overleaf" band below each break in the group. |
| `keep_together` | Keeps the group on one page, if there's any way to. |
| `new_page` | Starts the group on a new page, however much room is left on this one. |
| `last_rows`, `first_rows` | Ask for that many of the group's rows on its last page, and on its first. |

A group is *empty* if it has no row and no footer, counting those of the groups inside it at any depth.
Empty groups are left out, heading and all, and a report that's empty has no pages, even if it has a
title. To make such a group show, give it a footer, even of height 0, or a row such as "None in stock".

## Where pages break
A *layout* is a way to break a report into pages that all fit, with no break directly below a heading.
Most reports have many layouts, and these steps choose one. No step undoes what an earlier one settled.

1. Each `new_page` group starts a page. This is never turned down, so only a way of breaking the report
   that has all these breaks counts as a layout.
2. Each `keep_together` group is kept on one page, if a layout allows it. They go in reading order, an
   outer group before those inside it.
3. Each row with `keep_with_next` shares its page with the row, heading or footer that comes next, if a
   layout allows it. They go in reading order.
4. Each group with `last_rows` gets that many of its rows on its last page, with its footer, or as many
   as a layout allows. The group that ends last goes first, and the outermost of those that end
   together. So a grand total comes before a subtotal.
5. Each group with `first_rows` gets that many of its rows on its first page, or as many as a layout
   allows. They go in reading order, an outer group before those inside it.
6. Each page takes as much as it can, while the rest of the report still fits.

The settings in steps 3 to 5 are called *requests*, and none is made by default. To keep a group whole
or to grant a request, any earlier page may end early, and the report may take more pages. A group that
can't be whole or a request that gets nothing moves nothing, and the report still prints. Repeated
headings, totals, marks and page numbers follow the breaks that result.

A row or a footer of height 0 counts like any other. So if you use one, a heading may seem to end its
page, or a page may look blank.

### Starting each group on a new page
To give each invoice of a batch or each warehouse of a stock list its own pages, make them the groups
of one report, and give them a `Level { new_page: true, … }`. The page then breaks just above each, and
you keep the grand total, the totals carried forward and the page numbers of the whole report.

- Any headings directly above the group, such as the report's title, go with it.
- No page is left blank. A group that's at the top of a page anyway stays there, groups that start
  together share one break, and an empty group makes none. So a warehouse with no stock and no footer
  gets no page.
- It's a break like any other, so the groups that it splits get their repeated headings, totals and
  marks, and room is made for them.
- It asks for no break below the group. What follows, such as the grand total, may share its last page.
- A group with such a break inside it can't be whole.

### Two traps
**One customer's pages can show figures that aren't theirs.** In a batch of invoices, they can have the
batch's total brought forward, its grand total, and any later group that doesn't set `new_page`. If the
pages are sent out:
- Set `new_page` on every invoice.
- Give the batch no `running_total`.
- End the batch with a `new_page` group that has a footer of height 0 and nothing in it. That takes the
  grand total to a page of its own.

```stet
:group(Group { name: "Summary", level: Level { footer: 0, new_page: true }, items: [] })
```

If the batch has a repeated heading or a mark, don't draw its `amount`, which is the batch's total so far.

**A warehouse that holds only groups, and has no bands, gets no page numbers of its own.** A band only
counts the pages of its own group, such as an aisle. Give the warehouse `heading: 0`, which takes no
room, and puts a band with its "page 1 of 2" on each of its pages.

### More on whole groups and requests
- If a group can't be whole, the groups inside it still get their turn.
- A row with nothing after it asks for nothing by `keep_with_next`.
- A group's rows include those of the groups inside it, at any depth. Headings, footers, totals and
  marks aren't rows.
- A count that's larger than the group has asks for all its rows, and a group with no rows asks for
  nothing.
- If three rows can't share a page with the footer but two can, `last_rows: 3` gets two.
- `keep_with_next` comes before `last_rows`, so a chain of such rows that fills a page can leave a
  total alone on the next.

## When a report is refused
`paginate` fails with a `Problem`, which names its cause and prints as a message:
- `:row_too_tall` or `:footer_too_tall`: no page has room for it, along with the headings, totals and
  marks that would have to share its page.
- `:total_too_large`: a band of the chosen layout would hold a total that doesn't fit in an Int, even
  if it's only a repeated heading. Other breaks might avoid that band, and aren't tried.

Only one cause is named, and there may be others. If any row or footer is taller than the page by
itself, the first of those is named. Otherwise it's the first that can't be placed.

Both refusals for being too tall give its `name` and `index`, its own `height`, and the page height
that's `needed`. If that's more than its own, the message splits it:

```text
row "A" needs a page 12 tall: 1 for itself, and 11 for the bands that must share its page
```

A heading, a running total or a mark is never named, so look at those when the second figure is large.
That figure can also count other rows and footers, if a break would take more room than they do.

A report that only fits without its `new_page` breaks is too tall, and a page that would run across one
doesn't count toward `needed`. Whole groups and requests never change whether a report is too tall, or
what that refusal says. They do move breaks, and so can change whether a total is too large.

## What's proved
The rules here are proved for every report and every page height. Their claims are on `paginate`, and
are worded in rules.stet and flow.stet, which describe a report from its own fields and share no code
with the package.

For every report that's laid out:
- Every row appears exactly once and in order, with its name, height and amount.
- Every heading, repeated or not, has a row or a footer of its own group, or of a group inside it,
  below it on its page.
- Each page has exactly the bands that it should, in order, with the right names, indexes, depths and
  heights. So every group that a break splits gets the repeated heading, totals and mark that it asks
  for, and no other group does.
- An empty group has no bands and takes no room, but counts in the indexes of later groups.
- Every total, in a footer or any other band of a group, is the sum of that group's rows so far.
- Each page brings forward exactly the totals that the page before it carried forward. The first page
  brings none, and the last carries none.
- No page has both a part of a `new_page` group, and a row or a footer that comes before that group.
- No page is blank: each has a row or a footer.
- No two bands overlap, and none runs off the page.
- The groups that ask to be kept whole all stay whole, if any layout allows that. One is only split if
  every layout that has it whole would split an earlier one instead, so a request is never the reason.
  Any two layouts of one report that follow this rule have the same groups whole (lemmas/results.stet).
- A request gets less than it asked for only if every layout that gives it more would split one of
  those groups, or take something from a request that comes before it.

For every report that's refused:
- It's only called too tall if it has no layout, and `height` is that of the row or footer it names.
- If any row or footer is taller than the page, the report is always refused, and the first of them is
  named. `needed` is the height of the shortest page that could hold it, with all the bands that would
  share that page, whether or not the other pages would fit.
- Otherwise the row or footer that's named is the first that can't be placed. Pages that fit can hold
  all those above it, but however they're broken, its own page is too tall. `needed` is the least that
  it could be.
- It only gets `:total_too_large` if some layout has a band of that name whose total doesn't fit in an
  Int.

Pagination always ends and never panics, however deeply groups are nested, unless memory runs out.
`stet add` lists two guards and four loops, because it doesn't run the proofs that clear them.

## What's only tested
The rest is tested by examples, and by thousands of random reports, most of which are compared with a
slow, plain paginator. Some have heights, amounts and counts near the ends of Int.
- Pages are filled, so `new_page` makes no other break than its own.
- A group that can't be kept whole moves nothing, and nor does a request that gets nothing.
- Bands follow each other with no space between.
- The page numbers are right, both for the report and within each group.
- If several totals are too large, the first is named.
- A refusal's message has the right words and figures.
- A `keep_together` group that fits on a fresh page is never split.

Each proof is about one report, so these rules, which compare two reports, are only tested too:
- If you take away a report's requests, the same groups are whole, or it gets the same refusal for being
  too tall. What's proved is that each of the two follows the rules above for whole groups and for
  refusals, and those rules don't look at requests.
- Adding or removing an empty group changes nothing but the indexes of later groups.

Nesting is tested a million deep, and speed is tested on reports of many shapes.
