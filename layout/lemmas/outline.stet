// How an outline stands for the report's flow, and why it's right about what a break prints.

part of outline

pub spec fn Outline.flow(self) -> Flow {
  Flow {
    pieces: @lines.map(line => piece_of(line)),
    groups: @sections.map(section => span_of(section)),
  }
}

spec fn piece_of(line: Line) -> Piece {
  Line { kind, name, index, height, amount, keep_with_next, section } = line
  Piece { kind, name, index, height, amount, keep_with_next, group: section }
}

spec fn span_of(section: Section) -> Span {
  Section { name, level, parent, depth, first, end, .. } = section
  Span { name, level, parent, depth, first, end }
}

pub spec fn rows_of(lines: [Line]) -> [Row] {
  lines
    .filter(line => line.kind is :row)
    .map(line => Row { name: line.name, height: line.height, amount: line.amount })
}

// The walk in `Outline.of`.

spec fn Outline.depth_below(self, parent: Size?) -> Int {
  if parent is some(above) and @sections.get(above) is some(own) { own.depth + 1 } else { 0 }
}

// A flow with the start of another group: its place, and its heading.
spec fn opened(flow: Flow, group: Group, parent: Int?, depth: Int) -> Flow {
  Group { name, level, .. } = group
  first = flow.pieces.size
  Flow {
    pieces: flow.pieces + own_piece(:heading, shown_heading(group), name, flow.groups.size),
    groups: flow.groups + [Span { name, level, parent, depth, first, end: first }],
  }
}

// A flow with the end of one of its groups.
spec fn closed(flow: Flow, group: Int) -> Flow {
  span = flow.groups.get(group) else return flow
  pieces = flow.pieces + own_piece(:footer, span.level.footer, span.name, group)
  Flow { pieces, groups: flow.groups.with_item_at(group, Span { ..span, end: pieces.size }) }
}

// A flow with the rest of a group's items, and its end.
spec fn visited(flow: Flow, section: Int, rest: [Item]) -> Flow {
  span = flow.groups.get(section) else return flow
  closed(flow.with_items(rest, rest.size, section, span.depth), section)
}

// What a flow will be, once all the open groups have been finished.
spec fn finished(flow: Flow, path: [Visit]) -> Flow {
  decreases path.size

  visit = path.last() else return flow
  finished(visited(flow, visit.section, visit.rest), path[..path.size - 1])
}

spec fn rows_left(path: [Visit]) -> [Row] {
  visit = path.last() else return []
  rows_in(visit.rest) + rows_left(path[..path.size - 1])
}

spec fn emptiness_left(path: [Visit]) -> [Bool] {
  visit = path.last() else return []
  emptiness(visit.rest) + emptiness_left(path[..path.size - 1])
}

spec fn work_left(path: [Visit]) -> Int { path.sum(visit => work_in(visit.rest) + 1) }

proof fn group_is_opened_and_closed(flow: Flow, group: Group, parent: Int?, depth: Int) {
  claim flow.with_group(group, parent, depth)
    == visited(opened(flow, group, parent, depth), flow.groups.size, group.items)
}

// `with_items` takes items off the end of a list, and the outline takes them off the front.
proof fn first_item_comes_first(flow: Flow, items: [Item], count: Int, group: Int, depth: Int) {
  require 0 < count <= items.size
  claim flow.with_items(items, count, group, depth)
    == flow.with_items(items, 1, group, depth).with_items(items[1..], count - 1, group, depth)
  decreases count

  if count > 1 { first_item_comes_first(flow, items, count - 1, group, depth) }
}

proof fn row_is_next(flow: Flow, outer: [Visit], visit: Visit, row: Row) {
  require visit.section < flow.groups.size and visit.rest.size > 0 and visit.rest[0] == :row(row)

  spec path = outer + [Visit { section: visit.section, rest: visit.rest[1..] }]
  claim finished(flow.with_row(row, visit.section), path) == finished(flow, outer + [visit])
  claim [Row { ..row, keep_with_next: false }] + rows_left(path) == rows_left(outer + [visit])
  claim emptiness_left(path) == emptiness_left(outer + [visit])
  claim work_left(path) < work_left(outer + [visit])

  first_item_comes_first(
    flow,
    visit.rest,
    visit.rest.size,
    visit.section,
    flow.groups[visit.section].depth,
  )
}

proof fn group_is_next(flow: Flow, outer: [Visit], visit: Visit, group: Group) {
  require visit.section < flow.groups.size <= 1 << 56
    and visit.rest.size > 0
    and visit.rest[0] == :group(group)

  spec depth = flow.groups[visit.section].depth
  spec path = outer
    + [Visit { section: visit.section, rest: visit.rest[1..] }]
    + [Visit { section: flow.groups.size, rest: group.items }]
  claim finished(opened(flow, group, visit.section, depth + 1), path)
    == finished(flow, outer + [visit])
  claim rows_left(path) == rows_left(outer + [visit])
  claim [is_empty(group)] + emptiness_left(path) == emptiness_left(outer + [visit])
  claim work_left(path) < work_left(outer + [visit])

  first_item_comes_first(flow, visit.rest, visit.rest.size, visit.section, depth)
  group_is_opened_and_closed(flow, group, visit.section, depth + 1)
}

// The sections that a break splits.

// The nearest of a section and its ancestors that starts above a gap.
spec fn Outline.started_above(self, section: Size, gap: Int) -> Size? {
  claim if result is some(found) { found < @sections.size and @sections[found].first < gap }
  decreases section

  own = try @sections.get(section)
  if own.first < gap { section } else { @started_above(try own.parent, gap) }
}

spec fn Outline.innermost_at(self, gap: Int) -> Size? {
  @started_above((try @lines.get(gap)).section, gap)
}

// A section and its ancestors, innermost first.
spec fn Outline.lineage(self, section: Size?) -> [Size] {
  decreases if section is some(at) { at + 1 } else { 0 }

  at = section else return []
  own = @sections.get(at) else return []
  [at] + @lineage(own.parent)
}

spec fn Outline.is_banded(self, section: Int) -> Bool {
  @sections.get(section) is some(own) and has_break_bands(own.level)
}

spec fn Outline.only_banded(self, sections: [Size]) -> [Size] {
  sections.filter(at => @is_banded(at))
}

// Whether two lists of sections would print the same bands at a break.
pub spec fn Outline.prints_alike(self, these: [Int], those: [Int], gap: Int) -> Bool {
  @flow().head(these, gap) == @flow().head(those, gap)
    and @flow().foot(these, gap) == @flow().foot(those, gap)
    and @running_totals(these, gap) == @running_totals(those, gap)
}

// The totals that some sections would carry across a gap.
pub spec fn Outline.running_totals(self, open: [Int], gap: Int) -> [(Int, Int)] {
  open
    .filter(at => @sections.get(at) is some(section) and section.level.running_total is not none)
    .map(at => (at, @flow().total(at, gap)))
}

pub spec fn Outline.carried_at(self, gap: Int) -> [(Int, Int)] {
  @running_totals(@flow().split_at(gap), gap)
}

// Once a section started above a gap, so did all of its ancestors.
proof fn lineage_is_split(outline: Outline, section: Size, gap: Int) {
  require section < outline.sections.size
  claim outline.lineage(outline.started_above(section, gap))
    == outline.flow().started_above(section, gap)
  decreases section

  if outline.sections[section].parent is some(parent) { lineage_is_split(outline, parent, gap) }
}

// Going straight to the innermost section with bands misses no other that has them.
proof fn plain_groups_are_skipped(outline: Outline, section: Size?) {
  require if section is some(at) { at < outline.sections.size }
  claim if outline.banded(section) is some(at) { outline.is_banded(at) }
  claim outline.only_banded(outline.lineage(outline.banded(section)))
    == outline.only_banded(outline.lineage(section))
  decreases if section is some(at) { at + 1 } else { 0 }

  if section is some(at) {
    plain_groups_are_skipped(outline, outline.sections[at].parent)
  }
}

proof fn plain_groups_print_nothing(outline: Outline, sections: [Size], gap: Int) {
  claim outline.prints_alike(outline.only_banded(sections), sections, gap)
  decreases sections.size

  if sections.last() is some(last) {
    spec flow = outline.flow()
    spec inner = sections[..sections.size - 1]
    spec banded = outline.only_banded(inner)
    plain_groups_print_nothing(outline, inner, gap)
    one_more_section(outline, inner, last, gap)
    one_more_section(outline, banded, last, gap)
    if not outline.is_banded(last) {
      prove flow.own_head(last, gap) == [] and flow.own_foot(last, gap) == []
    }
  }
}

proof fn one_more_section(outline: Outline, inner: [Size], last: Size, gap: Int) {
  spec flow = outline.flow()
  claim flow.head(inner + [last], gap) == flow.own_head(last, gap) + flow.head(inner, gap)
  claim flow.foot(inner + [last], gap) == flow.foot(inner, gap) + flow.own_foot(last, gap)
  claim outline.running_totals(inner + [last], gap)
    == outline.running_totals(inner, gap) + outline.running_totals([last], gap)
}

// The room that a page takes.

pub spec fn length_of(lines: [Line]) -> Int { lines.sum(line => line.height) }

spec fn head_need(level: Level) -> Int {
  ((level.repeated_heading else level.heading) else 0) + (level.running_total else 0)
}

spec fn foot_need(level: Level) -> Int {
  (level.running_total else 0) + (level.continuation_mark else 0)
}

// The room that's kept at the top of a page that starts at a gap.
pub spec fn Outline.head_at(self, gap: Int) -> Int {
  if @innermost_at(gap) is some(section) { @sections[section].head_room } else { 0 }
}

// The room that's kept at the foot of a page that ends at a gap.
pub spec fn Outline.foot_at(self, gap: Int) -> Int {
  if @innermost_at(gap) is some(section) { @sections[section].foot_room } else { 0 }
}

pub spec fn Outline.page_height(self, start: Int, end: Int) -> Int {
  @head_at(start) + length_of(@lines[start..end]) + @foot_at(end)
}

// The room that's kept for a page is the sum of its bands' heights.
pub proof fn page_height_is_right(outline: Outline, start: Size, end: Size) {
  require start <= end <= outline.lines.size
  claim outline.flow().page_height(start, end) == outline.page_height(start, end)

  spec flow = outline.flow()
  if outline.lines.get(start) is some(line) { lineage_is_split(outline, line.section, start) }
  if outline.lines.get(end) is some(line) { lineage_is_split(outline, line.section, end) }
  if outline.innermost_at(start) is some(section) { rooms_are_right(outline, section, start) }
  if outline.innermost_at(end) is some(section) { rooms_are_right(outline, section, end) }
  length_is_right(outline, start, end)

  // The room above the lines is that of the page's head, and the room below is that of its foot.
  prove room_for(flow.head(flow.split_at(start), start)) == outline.head_at(start)
  prove room_for(flow.foot(flow.split_at(end), end)) == outline.foot_at(end)
}

proof fn rooms_are_right(outline: Outline, section: Size, gap: Int) {
  require section < outline.sections.size

  spec flow = outline.flow()
  claim room_for(flow.head(outline.lineage(section), gap)) == outline.sections[section].head_room
  claim room_for(flow.foot(outline.lineage(section), gap)) == outline.sections[section].foot_room

  decreases section

  spec own = outline.sections[section]
  spec outer = outline.lineage(own.parent)
  if own.parent is some(parent) { rooms_are_right(outline, parent, gap) }
  prove outline.lineage(section).reversed() == outer.reversed() + [section]
  prove flow.head(outline.lineage(section), gap)
    == flow.head(outer, gap) + flow.own_head(section, gap)
  prove flow.foot(outline.lineage(section), gap)
    == flow.own_foot(section, gap) + flow.foot(outer, gap)
  prove room_for(flow.own_head(section, gap)) == head_need(own.level)
  prove room_for(flow.own_foot(section, gap)) == foot_need(own.level)
}

proof fn length_is_right(outline: Outline, start: Size, end: Size) {
  require start <= end <= outline.lines.size
  claim room_for(outline.flow().body(start, end)) == length_of(outline.lines[start..end])
  decreases end

  if start < end {
    length_is_right(outline, start, end - 1)
    prove outline.flow().body(start, end)
      == outline.flow().body(start, end - 1) + outline.flow().piece_band(end - 1)
  }
}
