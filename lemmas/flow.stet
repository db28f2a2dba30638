// The lemmas about the shape of a report's flow.

part of flow

// Whether the pieces and groups that were added to `before` lie within their own groups and
// parents. That leaves out `open`, the group that they were added to, whose end isn't known yet.
spec fn Flow.is_nested(self, before: Flow, open: Int?) -> Bool {
  (every at in before.pieces.size..@pieces.size {
    piece = @pieces[at]
    piece.kind is :heading | :row | :footer
      and (piece.kind is :row or piece.index == piece.group)
      and ((piece.kind is :row and open == piece.group)
        or (before.groups.size <= piece.group < @groups.size
          and @groups[piece.group].first <= at < @groups[piece.group].end))
  })
    and every at in before.groups.size..@groups.size {
      span = @groups[at]
      before.pieces.size <= span.first <= span.end <= @pieces.size
        and (span.first == span.end or @can_break(span.end))
        and (span.parent == open
          or (span.parent is some(parent)
            and before.groups.size <= parent < at
            and span.end <= @groups[parent].end))
    }
}

proof fn group_is_nested(flow: Flow, group: Group, parent: Int?, depth: Int) {
  claim flow.with_group(group, parent, depth).is_nested(flow, parent)

  Group { name, level, items } = group
  index = flow.groups.size
  span = Span { name, level, parent, depth, first: flow.pieces.size, end: flow.pieces.size }
  opened = Flow {
    pieces: flow.pieces + own_piece(:heading, shown_heading(group), name, index),
    groups: flow.groups + [span],
  }

  items_are_nested(opened, items, items.size, index, depth)
}

proof fn items_are_nested(flow: Flow, items: [Item], count: Int, group: Int, depth: Int) {
  claim flow.with_items(items, count, group, depth).is_nested(flow, group)

  if 0 < count <= items.size {
    items_are_nested(flow, items, count - 1, group, depth)
    above = flow.with_items(items, count - 1, group, depth)
    match items[count - 1] {
      :group(inner) => {
        // The group is nested by itself, and so are the items above it.
        group_is_nested(above, inner, group, depth + 1)

        // So they're nested together.
        nesting_adds_up(flow, above, above.with_group(inner, group, depth + 1), group)
      }
      :row(row) => nesting_adds_up(flow, above, above.with_row(row, group), group)
    }
  }
}

proof fn nesting_adds_up(a: Flow, b: Flow, c: Flow, open: Int) {
  require b.is_nested(a, open) and c.is_nested(b, open)
  require a.pieces.size <= b.pieces.size and a.groups.size <= b.groups.size
  require b.pieces.is_prefix_of(c.pieces) and b.groups.is_prefix_of(c.groups)
  claim c.is_nested(a, open)
}

// Whether all of a flow's pieces and groups lie within their own groups and parents.
spec fn Flow.is_sound(self) -> Bool { @is_nested(Flow { pieces: [], groups: [] }, none) }

// A group that a break splits has a piece below the break.
proof fn split_groups_run_past(flow: Flow, group: Int, gap: Int) {
  require flow.is_sound() and 0 <= group < flow.groups.size and gap < flow.groups[group].end
  claim every split in flow.started_above(group, gap) {
    0 <= split < flow.groups.size and flow.groups[split].first < gap < flow.groups[split].end
  }

  decreases group

  if flow.groups[group].parent is some(parent) { split_groups_run_past(flow, parent, gap) }
}

proof fn body_is_pieces(flow: Flow, start: Int, end: Int) {
  require flow.is_sound() and 0 <= start <= end <= flow.pieces.size
  claim flow.body(start, end).size == end - start
  claim every at, band in flow.body(start, end) {
    band.kind == flow.pieces[start + at].kind and band.index == flow.pieces[start + at].index
  }

  decreases end

  if start < end { body_is_pieces(flow, start, end - 1) }
}

proof fn head_is_of_split_groups(flow: Flow, split: [Int], gap: Int) {
  claim every band in flow.head(split, gap) { split.has(band.index) }
}

proof fn foot_has_no_heading(flow: Flow, split: [Int], gap: Int) {
  claim every band in flow.foot(split, gap) { band.kind is :carried_forward | :continuation_mark }
}

// The last piece that a heading's group has on the page is a row or a footer, since neither a group
// nor a page ends in a heading.
proof fn heading_is_followed(flow: Flow, bands: [Band], start: Int, end: Int, i: Int) {
  require flow.is_sound() and 0 <= start < end and flow.can_break(end)
  require contents(bands) == flow.page(start, end)
  require 0 <= i < bands.size and bands[i].kind is :heading | :repeated_heading
  claim any j in i + 1..bands.size { flow.belongs_to(bands[j], bands[i].index) }

  head = flow.head(flow.split_at(start), start)
  body_is_pieces(flow, start, end)
  head_is_of_split_groups(flow, flow.split_at(start), start)
  foot_has_no_heading(flow, flow.split_at(end), end)
  split_groups_run_past(flow, flow.pieces[start].group, start)

  // The heading's group has the piece `at`, which is the heading itself or else the page's first.
  group = bands[i].index
  at = start + max(i - head.size, 0)
  prove if i < head.size {
    flow.split_at(start).has(group)
  } else {
    flow.pieces[at].kind is :heading and flow.pieces[at].group == group
  }

  // This is the row or the footer that's below the heading.
  last = min(end, flow.groups[group].end) - 1
  prove flow.pieces[last].kind is :row | :footer
}

pub proof fn no_heading_is_bare(report: Group, pages: [Page], cuts: [Size], limit: Int) {
  spec flow = Flow.of(report)

  require flow.fits(cuts, limit) and flow.is_printed(pages, cuts)

  claim every page in pages { flow.has_no_bare_heading(page.bands) }

  group_is_nested(Flow { pieces: [], groups: [] }, report, none, 0)
  prove every at, page in pages {
    every i, band in page.bands {
      if band.kind is :heading | :repeated_heading {
        any j in i + 1..page.bands.size { flow.belongs_to(page.bands[j], band.index) }
      }
    }
  } by {
    heading_is_followed(flow, page.bands, cuts[at], cuts[at + 1], i)
  }
}

// Whole groups come first, so no request can be the reason why one is split.
pub proof fn groups_stay_whole(flow: Flow, cuts: [Size], limit: Int) {
  require every group in flow.groups { group.first >= 0 and group.end <= flow.pieces.size }
  require flow.grants_in_order(cuts, limit)
  claim flow.keeps_whole(cuts, limit)

  prove every group in flow.groups {
    if group.asks_to_be_whole() {
      flow.makes(Wish { kind: :whole_group, run: Run { first: group.first, end: group.end } })
    }
  }
}

// Below a row or a footer that comes before a `new_page` group, there's a forced break.
proof fn break_is_between(flow: Flow, at: Int, gap: Int) {
  require 0 <= at < gap <= flow.pieces.size and flow.pieces[at].kind is not :heading
  require flow.leads_to_new_page(gap)
  claim any forced in at + 1..=gap { flow.must_break(forced) }
  decreases gap

  if not flow.can_break(gap) { break_is_between(flow, at, gap - 1) }
}

pub proof fn groups_start_afresh(flow: Flow, cuts: [Size], limit: Int) {
  require flow.fits(cuts, limit)
  claim flow.starts_afresh(cuts)

  prove every i in 1..cuts.size {
    every group in flow.groups {
      every at, piece in flow.pieces {
        if group.level.new_page and cuts[i - 1] <= at < group.first < min(group.end, cuts[i]) {
          piece.kind is :heading
        }
      }
    }
  } by {
    if piece.kind is not :heading { break_is_between(flow, at, group.first) }
  }
}
