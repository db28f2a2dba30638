// Says what a report should look like, wherever its pages break. `paginate`'s claims compare its
// answers with this. It's never compiled, and shares no code with the package.

part lemmas/flow, lemmas/results

import ./pagination { Band, Group, Item, Kind, Level, Page, Row, TooTall }
import ./rules { are_empty, is_empty, rows_in }

// A report as it would be on one endless page. Gap n is the place above piece n.
pub spec data Flow { pieces: [Piece], groups: [Span] }

// A heading, a row or a footer, and the innermost group that it's in. Only a row has an amount, or
// asks to keep with the next.
pub spec data Piece {
  kind: Kind,
  name: Str,
  index: Int,
  height: Int,
  amount: Int,
  keep_with_next: Bool,
  group: Int,
}

// A group, which has the pieces in `first..end`. An empty group has none.
pub spec data Span { name: Str, level: Level, parent: Int?, depth: Int, first: Int, end: Int }

pub spec fn Flow.of(report: Group) -> Flow {
  Flow { pieces: [], groups: [] }.with_group(report, none, 0)
}

pub spec fn Flow.with_group(self, group: Group, parent: Int?, depth: Int) -> Flow {
  claim result.groups.size > @groups.size and @pieces.is_prefix_of(result.pieces)
  claim @groups.is_prefix_of(result.groups)

  // The group spans just the pieces that are added, and those add up to its rows.
  claim result.groups[@groups.size].first == @pieces.size
  claim result.groups[@groups.size].end == result.pieces.size
  claim sum_of(result.pieces) == sum_of(@pieces) + rows_in(group.items).sum(row => row.amount)

  // An empty group adds nothing, and any other ends in a row or a footer.
  claim (result.pieces.size == @pieces.size) == is_empty(group)
  claim is_empty(group) or result.can_break(result.pieces.size)

  Group { name, level, items } = group
  index = @groups.size
  span = Span { name, level, parent, depth, first: @pieces.size, end: @pieces.size }
  filled = Flow {
    pieces: @pieces + own_piece(:heading, shown_heading(group), name, index),
    groups: @groups + [span],
  }.with_items(items, items.size, index, depth)

  pieces = filled.pieces + own_piece(:footer, level.footer, name, index)
  Flow { pieces, groups: filled.groups.with_item_at(index, Span { ..span, end: pieces.size }) }
}

// Adds the first `count` of a group's items.
pub spec fn Flow.with_items(self, items: [Item], count: Int, group: Int, depth: Int) -> Flow {
  claim @groups.is_prefix_of(result.groups) and @pieces.is_prefix_of(result.pieces)
  claim if 0 <= count <= items.size {
    sum_of(result.pieces) == sum_of(@pieces) + rows_in(items[..count]).sum(row => row.amount)
  }

  claim if 0 <= count <= items.size {
    (result.pieces.size == @pieces.size) == are_empty(items[..count])
  }

  claim result.pieces.size == @pieces.size or result.can_break(result.pieces.size)

  if not 0 < count <= items.size { return self }

  above = @with_items(items, count - 1, group, depth)
  match items[count - 1] {
    :group(inner) => above.with_group(inner, group, depth + 1)
    :row(row) => above.with_row(row, group)
  }
}

pub spec fn Flow.with_row(self, row: Row, group: Int) -> Flow {
  Row { name, height, amount, keep_with_next } = row
  index = @pieces.count(piece => piece.kind is :row)
  piece = Piece { kind: :row, name, index, height, amount, keep_with_next, group }
  Flow { ..self, pieces: @pieces + [piece] }
}

pub spec fn shown_heading(group: Group) -> Int? {
  if is_empty(group) { none } else { group.level.heading }
}

pub spec fn own_piece(kind: Kind, wanted: Int?, name: Str, group: Int) -> [Piece] {
  height = wanted else return []
  [Piece { kind, name, index: group, height, amount: 0, keep_with_next: false, group }]
}

pub spec fn sum_of(pieces: [Piece]) -> Int { pieces.sum(piece => piece.amount) }

// Whether the pages have exactly the bands that they should, if they run from each cut to the next.
pub spec fn Flow.is_printed(self, pages: [Page], cuts: [Size]) -> Bool {
  pages.size == cuts.size - 1
    and every at, page in pages { contents(page.bands) == @page(cuts[at], cuts[at + 1]) }
}

// Whether each heading, repeated or not, has a row or a footer of its own group somewhere below it.
pub spec fn Flow.has_no_bare_heading(self, bands: [Band]) -> Bool {
  every i, band in bands {
    if band.kind is :heading | :repeated_heading {
      any j in i + 1..bands.size { @belongs_to(bands[j], band.index) }
    }
  }
}

// Whether a band is a row or a footer of a group, or of one inside it.
pub spec fn Flow.belongs_to(self, band: Band, group: Int) -> Bool {
  Span { first, end, .. } = @groups.get(group) else return false
  band.kind is :row | :footer and any at, piece in @pieces {
    first <= at < end and piece.kind == band.kind and piece.index == band.index
  }
}

// What a band says, apart from its position and its page numbers.
pub spec data Content { kind: Kind, name: Str, index: Int, depth: Int, height: Int, amount: Int }

pub spec fn contents(bands: [Band]) -> [Content] { bands.map(band => content_of(band)) }

pub spec fn content_of(band: Band) -> Content {
  Band { kind, name, index, depth, height, amount, .. } = band
  Content { kind, name, index, depth, height, amount }
}

// The bands of a page that runs from one gap to another.
pub spec fn Flow.page(self, start: Int, end: Int) -> [Content] {
  @head(@split_at(start), start) + @body(start, end) + @foot(@split_at(end), end)
}

pub spec fn Flow.body(self, start: Int, end: Int) -> [Content] {
  range_list(start, end).flat_map(at => @piece_band(at))
}

pub spec fn Flow.piece_band(self, at: Int) -> [Content] {
  Piece { kind, name, index, height, amount, group, .. } = @pieces.get(at) else return []
  if kind is not :row { return @group_band(group, at, kind, height) }

  Span { depth, .. } = @groups.get(group) else return []
  [Content { kind, name, index, depth, height, amount }]
}

// Below a break, each group that it splits repeats its heading and brings its total forward.
pub spec fn Flow.head(self, split: [Int], gap: Int) -> [Content] {
  split.reversed().flat_map(group => @own_head(group, gap))
}

pub spec fn Flow.own_head(self, group: Int, gap: Int) -> [Content] {
  Span { level, .. } = @groups.get(group) else return []
  @group_band(group, gap, :repeated_heading, level.repeated_heading else level.heading)
    + @group_band(group, gap, :brought_forward, level.running_total)
}

// Above the break, each carries its total forward and says that it continues.
pub spec fn Flow.foot(self, split: [Int], gap: Int) -> [Content] {
  split.flat_map(group => @own_foot(group, gap))
}

pub spec fn Flow.own_foot(self, group: Int, gap: Int) -> [Content] {
  Span { level, .. } = @groups.get(group) else return []
  @group_band(group, gap, :carried_forward, level.running_total)
    + @group_band(group, gap, :continuation_mark, level.continuation_mark)
}

// One of a group's bands, or nothing if the group doesn't ask for it.
pub spec fn Flow.group_band(self, group: Int, gap: Int, kind: Kind, wanted: Int?) -> [Content] {
  height = wanted else return []
  Span { name, depth, .. } = @groups.get(group) else return []
  [Content { kind, name, index: group, depth, height, amount: @total(group, gap) }]
}

// The sum of a group's rows above a gap.
pub spec fn Flow.total(self, group: Int, gap: Int) -> Int {
  Span { first, .. } = @groups.get(group) else return 0
  if 0 <= first <= gap <= @pieces.size { sum_of(@pieces[first..gap]) } else { 0 }
}

// The groups that a break would split, innermost first. Those are the ones that the piece below it
// is in, and that started above it.
pub spec fn Flow.split_at(self, gap: Int) -> [Int] {
  below = @pieces.get(gap) else return []
  @started_above(below.group, gap)
}

// Those of a group and its ancestors that started above a gap.
pub spec fn Flow.started_above(self, group: Int, gap: Int) -> [Int] {
  claim result.size == 0 or any span in @groups { span.first < gap }
  decreases group

  span = @groups.get(group) else return []
  outer = if span.parent is some(parent) and 0 <= parent < group {
    @started_above(parent, gap)
  } else {
    []
  }

  if span.first < gap { [group] + outer } else { outer }
}

// Whether these cuts break the whole report into pages that fit, and miss no forced break.
pub spec fn Flow.fits(self, cuts: [Size], limit: Int) -> Bool {
  cuts.size > 0
    and cuts[0] == 0
    and cuts[cuts.size - 1] == @pieces.size
    and every i in 1..cuts.size { @is_page(cuts[i - 1], cuts[i], limit) }
}

pub spec fn Flow.is_page(self, start: Int, end: Int, limit: Int) -> Bool {
  0 <= start < end and @can_end(start, end) and @page_height(start, end) <= limit
}

// Whether a page may run from one gap to another, if it's tall enough.
pub spec fn Flow.can_end(self, start: Int, end: Int) -> Bool {
  @can_break(end) and every gap in start + 1..end { not @must_break(gap) }
}

// A page has to break above a `new_page` group that isn't empty, and the headings just above it.
pub spec fn Flow.must_break(self, gap: Int) -> Bool {
  opaque
  gap > 0 and @can_break(gap) and @leads_to_new_page(gap)
}

// Whether there's nothing but headings between a gap and the start of such a group.
pub spec fn Flow.leads_to_new_page(self, gap: Int) -> Bool {
  any group in @groups {
    group.level.new_page
      and gap <= group.first < group.end
      and every later in gap + 1..=group.first { not @can_break(later) }
  }
}

// Whether each page that gets as far as a `new_page` group has only headings from before it.
pub spec fn Flow.starts_afresh(self, cuts: [Size]) -> Bool {
  every i in 1..cuts.size {
    every group in @groups {
      if group.level.new_page and group.first < min(group.end, cuts[i]) {
        every at, piece in @pieces {
          if cuts[i - 1] <= at < group.first { piece.kind is :heading }
        }
      }
    }
  }
}

// A page can break anywhere but below a heading.
pub spec fn Flow.can_break(self, gap: Int) -> Bool {
  gap == 0 or (@pieces.get(gap - 1) is some(above) and above.kind is not :heading)
}

pub spec fn Flow.page_height(self, start: Int, end: Int) -> Int {
  opaque
  room_for(@page(start, end))
}

pub spec fn room_for(bands: [Content]) -> Int { bands.sum(band => band.height) }

// Whether a refusal names the right piece, with its height and the room that it needs. That's the
// first that's taller than the page, or else the first that no page has room for.
pub spec fn Flow.is_to_blame(self, kind: Kind, culprit: TooTall, limit: Int) -> Bool {
  culprit.needed > limit and any at, piece in @pieces {
    (piece.kind, piece.name, piece.index) == (kind, culprit.name, culprit.index)
      and piece.height == culprit.height
      and if @first_oversized(limit) is some(first) {
        at == first and @is_shortest_page(at, culprit.needed)
      } else {
        @is_next(at, limit) and @needs(at, culprit.needed, limit)
      }
  }
}

// The first row or footer that's taller than the page by itself.
pub spec fn Flow.first_oversized(self, limit: Int) -> Int? {
  @pieces.find_where(piece => piece.kind is :row | :footer and piece.height > limit)
}

// Whether `height` is the least of any page that has a piece on it, whether or not the others fit.
pub spec fn Flow.is_shortest_page(self, at: Int, height: Int) -> Bool {
  (every start in 0..=at {
    every end in at + 1..=@pieces.size {
      if @can_break(start) and @can_end(start, end) { @page_height(start, end) >= height }
    }
  })
    and any start in 0..=at {
      any end in at + 1..=@pieces.size {
        @can_break(start) and @can_end(start, end) and @page_height(start, end) == height
      }
    }
}

// Whether pages that fit can hold every row and footer above a piece.
pub spec fn Flow.is_next(self, at: Int, limit: Int) -> Bool {
  any start in 0..=at {
    @is_reached(start, limit) and every gap in start + 1..=at { not @can_break(gap) }
  }
}

// Whether `needed` is the least height of a page that has a piece on it, however the pages before
// that one are broken to fit.
pub spec fn Flow.needs(self, at: Int, needed: Int, limit: Int) -> Bool {
  (every start in 0..=at {
    every end in at + 1..=@pieces.size {
      if @is_reached(start, limit) and @can_end(start, end) { @page_height(start, end) >= needed }
    }
  })
    and any start in 0..=at {
      any end in at + 1..=@pieces.size {
        @is_reached(start, limit) and @can_end(start, end) and @page_height(start, end) == needed
      }
    }
}

// Whether pages that fit can run from the start of the report to a gap.
pub spec fn Flow.is_reached(self, gap: Int, limit: Int) -> Bool {
  decreases gap

  gap == 0 or any start in 0..gap { @is_reached(start, limit) and @is_page(start, gap, limit) }
}

// Whether one of the pages would have a band of this name, whose amount doesn't fit in an Int.
pub spec fn Flow.overflows(self, cuts: [Size], name: Str) -> Bool {
  any i in 1..cuts.size { has_overflow(@page(cuts[i - 1], cuts[i]), name) }
}

pub spec fn has_overflow(bands: [Content], name: Str) -> Bool {
  bands.any(band => band.name == name and not Int.min_value() <= band.amount <= Int.max_value())
}

// Whether a group that asks to be kept whole is only split if every layout that has it whole splits
// another such group instead, which starts earlier and which these cuts leave whole.
pub spec fn Flow.keeps_whole(self, cuts: [Size], limit: Int) -> Bool {
  every group in @groups {
    if group.asks_to_be_whole() and splits(cuts, group.first, group.end) {
      every other: List<Size> {
        if @fits(other, limit) and not splits(other, group.first, group.end) {
          any earlier in @groups {
            earlier.first < group.first
              and earlier.asks_to_be_whole()
              and not splits(cuts, earlier.first, earlier.end)
              and splits(other, earlier.first, earlier.end)
          }
        }
      }
    }
  }
}

// An empty group asks for nothing.
pub spec fn Span.asks_to_be_whole(self) -> Bool { @level.keep_together and @first < @end }

pub spec fn splits(cuts: [Size], first: Int, end: Int) -> Bool {
  any cut in cuts { first < cut < end }
}

// A wish comes from a `keep_together` group, or from one of the three requests.
pub spec type WishKind = whole_group | with_next | last_rows | first_rows

// The pieces in `first..end`.
pub spec data Run { first: Int, end: Int }

// Asks for some pieces to share a page. A count makes one wish for each number of rows up to it,
// so it gets more from one layout than another just if that grants one more of its wishes.
pub spec data Wish { kind: WishKind, run: Run }

// Whether each layout that would grant one more wish would also refuse an earlier one, which these
// cuts grant.
pub spec fn Flow.grants_in_order(self, cuts: [Size], limit: Int) -> Bool {
  every other: List<Size> {
    every wish: Wish {
      if @fits(other, limit) and @makes(wish) and does_better(other, cuts, wish.run) {
        any earlier: Wish {
          @makes(earlier) and comes_before(earlier, wish) and does_better(cuts, other, earlier.run)
        }
      }
    }
  }
}

// Whether one of the report's rows or groups makes a wish.
pub spec fn Flow.makes(self, wish: Wish) -> Bool {
  Run { first, end } = wish.run
  0 <= first < end <= @pieces.size and match wish.kind {
    :whole_group => any group in @groups {
      first == group.first and end == group.end and group.asks_to_be_whole()
    }
    :with_next => @pieces[first].keep_with_next and end == first + 2
    :last_rows => @pieces[first].kind is :row and any group in @groups {
      first >= group.first
        and end == group.end
        and row_count(@pieces[first..end]) <= group.level.last_rows
    }
    :first_rows => @pieces[end - 1].kind is :row and any group in @groups {
      first == group.first
        and end <= group.end
        and row_count(@pieces[first..end]) <= group.level.first_rows
    }
  }
}

pub spec fn row_count(pieces: [Piece]) -> Int { pieces.count(piece => piece.kind is :row) }

// Of two groups that start or end together, neither comes before the other here. That only makes
// the claim stronger, since neither may then be the reason why the other gets less.
pub spec fn comes_before(a: Wish, b: Wish) -> Bool {
  if a.kind != b.kind { return turn_of(a.kind) < turn_of(b.kind) }
  if a.kind is :last_rows { a.run.end > b.run.end } else { a.run.first < b.run.first }
}

pub spec fn turn_of(kind: WishKind) -> Int {
  match kind {
    :whole_group => 1
    :with_next => 2
    :last_rows => 3
    :first_rows => 4
  }
}

// Whether one layout has a run on a single page, and the other doesn't.
pub spec fn does_better(cuts: [Size], other: [Size], run: Run) -> Bool {
  not splits(cuts, run.first, run.end) and splits(other, run.first, run.end)
}
