# pagination

Breaks grouped rows into pages, with repeated headings, continuation marks and carried-forward totals.
