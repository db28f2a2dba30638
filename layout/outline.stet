// Flattens a report into the lines that it would have on one endless page.

part lemmas/outline

import ../flow { Flow, Piece, Span, own_piece, room_for, shown_heading }
import ../pagination { Group, Height, Item, Kind, Level, Row }
import ../rules { is_empty, rows_in }
import ./empty { emptiness, find_empty, work_in }

// A heading, a row or a footer. These are printed once, wherever the pages break.
pub data Line {
  kind: Kind,
  name: Str,
  index: Size,
  height: Height,
  amount: Int = 0,
  keep_with_next: Bool = false,
  section: Size,
}

// A group's place in the outline, which is the lines in `first..end`. An empty group has none.
pub data Section {
  name: Str,
  level: Level,
  parent: Size?,
  depth: Size,
  first: Size,
  end: Size,
  head_room: i128,  // What it and its ancestors need at the top of a page that they run onto.
  foot_room: i128,  // What they need at the foot of a page that they run past.
  banded: Size?,    // The innermost of them that prints a band at a break.
}

pub fn repeated_heading(level: Level) -> Height? { level.repeated_heading else level.heading }

fn has_break_bands(level: Level) -> Bool {
  repeated_heading(level) is not none
    or level.running_total is not none
    or level.continuation_mark is not none
}

fn own_head_room(level: Level) -> i128 { room(repeated_heading(level)) + room(level.running_total) }

fn own_foot_room(level: Level) -> i128 { room(level.running_total) + room(level.continuation_mark) }

fn room(band: Height?) -> i128 { band else 0 }

pub type Outline {
  pub readonly lines: List<Line> = [],
  pub readonly sections: List<Section> = [],
  row_count: Size = 0,
  totals: List<i128> = [0],  // For each gap, the sum of all the rows above it.
}
  claim every line in @lines {
    line.kind is :heading | :row | :footer and line.section < @sections.size
  }
  claim every at, line in @lines { @sections[line.section].first <= at }
  claim @totals.size == @lines.size + 1
  claim every gap, total in @totals { total == @lines[..gap].sum(line => line.amount) }
  claim every gap, total in @totals { -(gap << 63) <= total <= gap << 63 }
  claim every section in @sections { section.first <= section.end <= @lines.size }
  claim every at, section in @sections {
    every above in 0..at { @sections[above].first <= section.first }
  }
  claim every at, section in @sections {
    section.depth <= at
      and 0 <= section.head_room <= (at + 1) << 64
      and 0 <= section.foot_room <= (at + 1) << 64
  }
  claim @row_count == @lines.count(line => line.kind is :row)
  claim every at, section in @sections {
    match section.parent {
      none => section.head_room == head_need(section.level)
        and section.foot_room == foot_need(section.level)
      some(parent) => parent < at
        and @sections[parent].first <= section.first
        and section.head_room == @sections[parent].head_room + head_need(section.level)
        and section.foot_room == @sections[parent].foot_room + foot_need(section.level)
    }
  }
  claim every at, section in @sections {
    section.banded
      == if has_break_bands(section.level) {
        some(at)
      } else if section.parent is some(parent) {
        @sections[parent].banded
      } else {
        none
      }
  }
  claim every at, section in @sections {
    if section.banded is some(banded) { banded <= at }
  }

// A group that's been opened, and those of its items that are still to be added.
data Visit { section: Size, rest: [Item] }

// Keeps its own list of the open groups, since a report can be nested deeper than the stack allows.
pub fn Outline.of(report: Group) -> Outline {
  claim rows_of(result.lines) == rows_in(report.items)
  claim result.flow() == Flow.of(report)

  empty = find_empty(report)
  var outline = Outline {}
  root = outline.open_group(report, none, empty[0])
  var path: List<Visit> = [Visit { section: root, rest: report.items }]
  proof group_is_opened_and_closed(Outline {}.flow(), report, none, 0)
  while path.pop() is some(visit) {
    decreases work_left(path)
    invariant every each in path { each.section < outline.sections.size }
    invariant finished(outline.flow(), path) == Flow.of(report)
    invariant rows_of(outline.lines) + rows_left(path) == rows_in(report.items)
    invariant outline.sections.size <= empty.size
      and empty[outline.sections.size..] == emptiness_left(path)

    Visit { section, rest } = visit
    if rest.is_empty() {
      outline.close_group(section)
      continue
    }

    spec before = outline.flow()
    spec outer = path
    path.push(Visit { section, rest: rest[1..] })
    match rest[0] {
      :row(row) => {
        outline.add_row(row, section)
        proof row_is_next(before, outer, visit, row)
      }
      :group(inner) => {
        proof group_is_next(before, outer, visit, inner)
        child = outline.open_group(inner, section, empty[outline.sections.size])
        path.push(Visit { section: child, rest: inner.items })
      }
    }
  }

  outline
}

// An empty group still gets a section, since a section's place in the list is its group's index.
fn Outline.open_group(edit self, group: Group, parent: Size?, is_left_out: Bool) -> Size {
  from group
  proved require if parent is some(above) { above < @sections.size }
  proved require is_left_out == is_empty(group)
  claim result == old @sections.size and @sections.size == result + 1
  claim @flow() == opened((old self).flow(), group, parent, (old self).depth_below(parent))
  claim rows_of(@lines) == rows_of(old @lines)

  section = @add_section(group, parent)
  if not is_left_out and group.level.heading is some(height) {
    @add_line(Line { kind: :heading, name: group.name, index: section, height, section })
  }

  section
}

fn Outline.close_group(edit self, section: Size) {
  proved require section < @sections.size
  claim @sections.size == old @sections.size
  claim @flow() == closed((old self).flow(), section)
  claim rows_of(@lines) == rows_of(old @lines)

  Section { name, level, .. } = @sections[section]
  if level.footer is some(height) {
    @add_line(Line { kind: :footer, name, index: section, height, section })
  }

  @sections[section].end = @lines.size
}

fn Outline.add_section(edit self, group: Group, parent: Size?) -> Size {
  from group
  proved require if parent is some(above) { above < @sections.size }

  @sections.push(Section {
    name: group.name,
    level: group.level,
    parent,
    depth: if parent is some(above) { @sections[above].depth + 1 } else { 0 },
    first: @lines.size,
    end: @lines.size,
    head_room: @head_room(parent) + own_head_room(group.level),
    foot_room: @foot_room(parent) + own_foot_room(group.level),
    banded: if has_break_bands(group.level) { @sections.size } else { @banded(parent) },
  })

  @sections.size - 1
}

fn Outline.add_row(edit self, row: Row, section: Size) {
  from row
  proved require section < @sections.size
  claim @flow() == (old self).flow().with_row(row, section)
  claim rows_of(@lines) == rows_of(old @lines) + [Row { ..row, keep_with_next: false }]

  Row { name, height, amount, keep_with_next } = row
  @add_line(Line { kind: :row, name, index: @row_count, height, amount, keep_with_next, section })
}

fn Outline.add_line(edit self, take line: Line) {
  proved require line.kind is :heading | :row | :footer and line.section < @sections.size
  claim @sections == old @sections and @lines == old @lines + [line]
  claim @flow() == Flow { ..(old self).flow(), pieces: (old self).flow().pieces + [piece_of(line)] }

  if line.kind is :row { @row_count += 1 }
  @totals.push(@totals[@lines.size] + line.amount)
  @lines.push(line)
}

// A group's total doesn't fit in an Int.
pub data Overflow { group: Text }

// Returns the total of a section's rows above a gap.
pub fn Outline.total(self, section: Size, gap: Size) -> Int fails Overflow {
  proved require section < @sections.size and @sections[section].first <= gap <= @lines.size
  claim if succeeds { result == @flow().total(section, gap) }
  claim if fails Overflow(total) {
    total.group == @sections[section].name
      and not Int.min_value() <= @flow().total(section, gap) <= Int.max_value()
  }

  Int.of(@totals[gap] - @totals[@sections[section].first])
    else fail Overflow { group: @sections[section].name }
}

pub fn Outline.head_room(self, section: Size?) -> i128 {
  proved require if section is some(at) { at < @sections.size }

  if section is some(at) { @sections[at].head_room } else { 0 }
}

pub fn Outline.foot_room(self, section: Size?) -> i128 {
  proved require if section is some(at) { at < @sections.size }

  if section is some(at) { @sections[at].foot_room } else { 0 }
}

fn Outline.banded(self, section: Size?) -> Size? {
  proved require if section is some(at) { at < @sections.size }

  if section is some(at) { @sections[at].banded } else { none }
}

// Returns the innermost section that has lines on both sides of a gap.
pub fn Outline.innermost_open(self, gap: Size) -> Size? {
  claim result == @innermost_at(gap)

  var section = (try @lines.get(gap)).section
  while @sections[section].first >= gap {
    decreases section

    section = try @sections[section].parent
  }

  section
}

// Returns the sections that print bands if a page breaks at a gap, innermost first. It steps over
// the other open ones, since visiting those at every break would make a deep report slow.
pub fn Outline.banded_sections(self, gap: Size) -> List<Size> {
  claim @prints_alike(result, @flow().split_at(gap), gap)
  claim every section in result {
    section < @sections.size and @sections[section].first < gap < @lines.size
  }

  proof if @lines.get(gap) is some(line) { lineage_is_split(self, line.section, gap) }
  innermost = @innermost_open(gap)
  proof plain_groups_are_skipped(self, innermost)
  var found = List<Size>(), next = @banded(innermost)
  while next is some(section) {
    decreases if next is some(at) { at + 1 } else { 0 }
    invariant if next is some(at) {
      at < @sections.size and @sections[at].first < gap < @lines.size and @is_banded(at)
    }

    invariant found + @only_banded(@lineage(next)) == @only_banded(@lineage(innermost))

    proof plain_groups_are_skipped(self, @sections[section].parent)
    found.push(section)
    next = @banded(@sections[section].parent)
  }

  proof plain_groups_print_nothing(self, @lineage(innermost), gap)
  found
}

// The rest of this file is only for the proofs.

pub spec fn Outline.flow(self) -> Flow {
  Flow {
    pieces: @lines.map(line => piece_of(line)),
    groups: @sections.map(section => span_of(section)),
  }
}

spec fn piece_of(line: Line) -> Piece {
  Line { kind, name, index, height, amount, keep_with_next, section } = line
  Piece { kind, name, index, height, amount, keep_with_next, group: section }
}

spec fn span_of(section: Section) -> Span {
  Section { name, level, parent, depth, first, end, .. } = section
  Span { name, level, parent, depth, first, end }
}

spec fn Outline.depth_below(self, parent: Size?) -> Int {
  if parent is some(above) and @sections.get(above) is some(own) { own.depth + 1 } else { 0 }
}

// A flow with the start of another group: its place, and its heading.
spec fn opened(flow: Flow, group: Group, parent: Int?, depth: Int) -> Flow {
  Group { name, level, .. } = group
  first = flow.pieces.size
  Flow {
    pieces: flow.pieces + own_piece(:heading, shown_heading(group), name, flow.groups.size),
    groups: flow.groups + [Span { name, level, parent, depth, first, end: first }],
  }
}

// A flow with the end of one of its groups.
spec fn closed(flow: Flow, group: Int) -> Flow {
  span = flow.groups.get(group) else return flow
  pieces = flow.pieces + own_piece(:footer, span.level.footer, span.name, group)
  Flow { pieces, groups: flow.groups.with_item_at(group, Span { ..span, end: pieces.size }) }
}

// A flow with the rest of a group's items, and its end.
spec fn visited(flow: Flow, section: Int, rest: [Item]) -> Flow {
  span = flow.groups.get(section) else return flow
  closed(flow.with_items(rest, rest.size, section, span.depth), section)
}

// What a flow will be, once all the open groups have been finished.
spec fn finished(flow: Flow, path: [Visit]) -> Flow {
  decreases path.size

  visit = path.last() else return flow
  finished(visited(flow, visit.section, visit.rest), path[..path.size - 1])
}

spec fn rows_left(path: [Visit]) -> [Row] {
  visit = path.last() else return []
  rows_in(visit.rest) + rows_left(path[..path.size - 1])
}

spec fn emptiness_left(path: [Visit]) -> [Bool] {
  visit = path.last() else return []
  emptiness(visit.rest) + emptiness_left(path[..path.size - 1])
}

spec fn work_left(path: [Visit]) -> Int { path.sum(visit => work_in(visit.rest) + 1) }

pub spec fn rows_of(lines: [Line]) -> [Row] {
  lines
    .filter(line => line.kind is :row)
    .map(line => Row { name: line.name, height: line.height, amount: line.amount })
}

pub spec fn length_of(lines: [Line]) -> Int { lines.sum(line => line.height) }

spec fn head_need(level: Level) -> Int {
  ((level.repeated_heading else level.heading) else 0) + (level.running_total else 0)
}

spec fn foot_need(level: Level) -> Int {
  (level.running_total else 0) + (level.continuation_mark else 0)
}

// The nearest of a section and its ancestors that starts above a gap.
spec fn Outline.started_above(self, section: Size, gap: Int) -> Size? {
  claim if result is some(found) { found < @sections.size and @sections[found].first < gap }
  decreases section

  own = try @sections.get(section)
  if own.first < gap { section } else { @started_above(try own.parent, gap) }
}

spec fn Outline.innermost_at(self, gap: Int) -> Size? {
  @started_above((try @lines.get(gap)).section, gap)
}

// The room that's kept at the top of a page that starts at a gap.
pub spec fn Outline.head_at(self, gap: Int) -> Int {
  if @innermost_at(gap) is some(section) { @sections[section].head_room } else { 0 }
}

// The room that's kept at the foot of a page that ends at a gap.
pub spec fn Outline.foot_at(self, gap: Int) -> Int {
  if @innermost_at(gap) is some(section) { @sections[section].foot_room } else { 0 }
}

pub spec fn Outline.page_height(self, start: Int, end: Int) -> Int {
  @head_at(start) + length_of(@lines[start..end]) + @foot_at(end)
}

// A section and its ancestors, innermost first.
spec fn Outline.lineage(self, section: Size?) -> [Size] {
  decreases if section is some(at) { at + 1 } else { 0 }

  at = section else return []
  own = @sections.get(at) else return []
  [at] + @lineage(own.parent)
}

spec fn Outline.is_banded(self, section: Int) -> Bool {
  @sections.get(section) is some(own) and has_break_bands(own.level)
}

spec fn Outline.only_banded(self, sections: [Size]) -> [Size] {
  sections.filter(at => @is_banded(at))
}

// Whether two lists of sections would print the same bands at a break.
pub spec fn Outline.prints_alike(self, these: [Int], those: [Int], gap: Int) -> Bool {
  @flow().head(these, gap) == @flow().head(those, gap)
    and @flow().foot(these, gap) == @flow().foot(those, gap)
    and @running_totals(these, gap) == @running_totals(those, gap)
}

// The totals that some sections would carry across a gap.
pub spec fn Outline.running_totals(self, open: [Int], gap: Int) -> [(Int, Int)] {
  open
    .filter(at => @sections.get(at) is some(section) and section.level.running_total is not none)
    .map(at => (at, @flow().total(at, gap)))
}

pub spec fn Outline.carried_at(self, gap: Int) -> [(Int, Int)] {
  @running_totals(@flow().split_at(gap), gap)
}
