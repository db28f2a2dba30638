// Flattens a report into the lines that it would have on one endless page.

part lemmas/outline

import ../flow { Flow, Piece, Span, own_piece, room_for, shown_heading }
import ../pagination { Group, Height, Item, Kind, Level, Row }
import ../rules { is_empty, rows_in }
import ./empty { emptiness, find_empty, work_in }

// A heading, a row or a footer. These are printed once, wherever the pages break.
pub data Line {
  kind: Kind,
  name: Str,
  index: Size,
  height: Height,
  amount: Int = 0,
  keep_with_next: Bool = false,
  section: Size,
}

// A group's place in the outline, which is the lines in `first..end`. An empty group has none.
pub data Section {
  name: Str,
  level: Level,
  parent: Size?,
  depth: Size,
  first: Size,
  end: Size,
  head_room: i128,  // What it and its ancestors need at the top of a page that they run onto.
  foot_room: i128,  // What they need at the foot of a page that they run past.
  banded: Size?,    // The innermost of them that prints a band at a break.
}

pub fn repeated_heading(level: Level) -> Height? { level.repeated_heading else level.heading }

fn has_break_bands(level: Level) -> Bool {
  repeated_heading(level) is not none
    or level.running_total is not none
    or level.continuation_mark is not none
}

fn own_head_room(level: Level) -> i128 { room(repeated_heading(level)) + room(level.running_total) }

fn own_foot_room(level: Level) -> i128 { room(level.running_total) + room(level.continuation_mark) }

fn room(band: Height?) -> i128 { band else 0 }

pub type Outline {
  pub readonly lines: List<Line> = [],
  pub readonly sections: List<Section> = [],
  row_count: Size = 0,
  totals: List<i128> = [0],  // For each gap, the sum of all the rows above it.
}
  claim every line in @lines {
    line.kind is :heading | :row | :footer and line.section < @sections.size
  }
  claim every at, line in @lines { @sections[line.section].first <= at }
  claim @totals.size == @lines.size + 1
  claim every gap, total in @totals { total == @lines[..gap].sum(line => line.amount) }
  claim every gap, total in @totals { -(gap << 63) <= total <= gap << 63 }
  claim every section in @sections { section.first <= section.end <= @lines.size }
  claim every at, section in @sections {
    every above in 0..at { @sections[above].first <= section.first }
  }
  claim every at, section in @sections {
    section.depth <= at
      and 0 <= section.head_room <= (at + 1) << 64
      and 0 <= section.foot_room <= (at + 1) << 64
  }
  claim @row_count == @lines.count(line => line.kind is :row)
  claim every at, section in @sections {
    match section.parent {
      none => section.head_room == head_need(section.level)
        and section.foot_room == foot_need(section.level)
      some(parent) => parent < at
        and @sections[parent].first <= section.first
        and section.head_room == @sections[parent].head_room + head_need(section.level)
        and section.foot_room == @sections[parent].foot_room + foot_need(section.level)
    }
  }
  claim every at, section in @sections {
    section.banded
      == if has_break_bands(section.level) {
        some(at)
      } else if section.parent is some(parent) {
        @sections[parent].banded
      } else {
        none
      }
  }
  claim every at, section in @sections {
    if section.banded is some(banded) { banded <= at }
  }

// A group that's been opened, and those of its items that are still to be added.
data Visit { section: Size, rest: [Item] }

// Keeps its own list of the open groups, since a report can be nested deeper than the stack allows.
pub fn Outline.of(report: Group) -> Outline {
  claim rows_of(result.lines) == rows_in(report.items)
  claim result.flow() == Flow.of(report)

  empty = find_empty(report)
  var outline = Outline {}
  root = outline.open_group(report, none, empty[0])
  var path: List<Visit> = [Visit { section: root, rest: report.items }]
  proof group_is_opened_and_closed(Outline {}.flow(), report, none, 0)
  while path.pop() is some(visit) {
    decreases work_left(path)
    invariant every each in path { each.section < outline.sections.size }
    invariant finished(outline.flow(), path) == Flow.of(report)
    invariant rows_of(outline.lines) + rows_left(path) == rows_in(report.items)
    invariant outline.sections.size <= empty.size
      and empty[outline.sections.size..] == emptiness_left(path)

    Visit { section, rest } = visit
    if rest.is_empty() {
      outline.close_group(section)
      continue
    }

    spec before = outline.flow()
    spec outer = path
    path.push(Visit { section, rest: rest[1..] })
    match rest[0] {
      :row(row) => {
        outline.add_row(row, section)
        proof row_is_next(before, outer, visit, row)
      }
      :group(inner) => {
        proof group_is_next(before, outer, visit, inner)
        child = outline.open_group(inner, section, empty[outline.sections.size])
        path.push(Visit { section: child, rest: inner.items })
      }
    }
  }

  outline
}

// An empty group still gets a section, since a section's place in the list is its group's index.
fn Outline.open_group(edit self, group: Group, parent: Size?, is_left_out: Bool) -> Size {
  from group
  proved require if parent is some(above) { above < @sections.size }
  proved require is_left_out == is_empty(group)
  claim result == old @sections.size and @sections.size == result + 1
  claim @flow() == opened((old self).flow(), group, parent, (old self).depth_below(parent))
  claim rows_of(@lines) == rows_of(old @lines)

  section = @add_section(group, parent)
  if not is_left_out and group.level.heading is some(height) {
    @add_line(Line { kind: :heading, name: group.name, index: section, height, section })
  }

  section
}

fn Outline.close_group(edit self, section: Size) {
  proved require section < @sections.size
  claim @sections.size == old @sections.size
  claim @flow() == closed((old self).flow(), section)
  claim rows_of(@lines) == rows_of(old @lines)

  Section { name, level, .. } = @sections[section]
  if level.footer is some(height) {
    @add_line(Line { kind: :footer, name, index: section, height, section })
  }

  @sections[section].end = @lines.size
}

fn Outline.add_section(edit self, group: Group, parent: Size?) -> Size {
  from group
  proved require if parent is some(above) { above < @sections.size }

  @sections.push(Section {
    name: group.name,
    level: group.level,
    parent,
    depth: if parent is some(above) { @sections[above].depth + 1 } else { 0 },
    first: @lines.size,
    end: @lines.size,
    head_room: @head_room(parent) + own_head_room(group.level),
    foot_room: @foot_room(parent) + own_foot_room(group.level),
    banded: if has_break_bands(group.level) { @sections.size } else { @banded(parent) },
  })

  @sections.size - 1
}

fn Outline.add_row(edit self, row: Row, section: Size) {
  from row
  proved require section < @sections.size
  claim @flow() == (old self).flow().with_row(row, section)
  claim rows_of(@lines) == rows_of(old @lines) + [Row { ..row, keep_with_next: false }]

  Row { name, height, amount, keep_with_next } = row
  @add_line(Line { kind: :row, name, index: @row_count, height, amount, keep_with_next, section })
}

fn Outline.add_line(edit self, take line: Line) {
  proved require line.kind is :heading | :row | :footer and line.section < @sections.size
  claim @sections == old @sections and @lines == old @lines + [line]
  claim @flow() == Flow { ..(old self).flow(), pieces: (old self).flow().pieces + [piece_of(line)] }

  if line.kind is :row { @row_count += 1 }
  @totals.push(@totals[@lines.size] + line.amount)
  @lines.push(line)
}

// A group's total doesn't fit in an Int.
pub data Overflow { group: Text }

// Returns the total of a section's rows above a gap.
pub fn Outline.total(self, section: Size, gap: Size) -> Int fails Overflow {
  proved require section < @sections.size and @sections[section].first <= gap <= @lines.size
  claim if succeeds { result == @flow().total(section, gap) }
  claim if fails Overflow(total) {
    total.group == @sections[section].name
      and not Int.min_value() <= @flow().total(section, gap) <= Int.max_value()
  }

  Int.of(@totals[gap] - @totals[@sections[section].first])
    else fail Overflow { group: @sections[section].name }
}

pub fn Outline.head_room(self, section: Size?) -> i128 {
  proved require if section is some(at) { at < @sections.size }

  if section is some(at) { @sections[at].head_room } else { 0 }
}

pub fn Outline.foot_room(self, section: Size?) -> i128 {
  proved require if section is some(at) { at < @sections.size }

  if section is some(at) { @sections[at].foot_room } else { 0 }
}

fn Outline.banded(self, section: Size?) -> Size? {
  proved require if section is some(at) { at < @sections.size }

  if section is some(at) { @sections[at].banded } else { none }
}

// Returns the innermost section that has lines on both sides of a gap.
pub fn Outline.innermost_open(self, gap: Size) -> Size? {
  claim result == @innermost_at(gap)

  var section = (try @lines.get(gap)).section
  while @sections[section].first >= gap {
    decreases section

    section = try @sections[section].parent
  }

  section
}

// Returns the sections that print bands if a page breaks at a gap, innermost first. It steps over
// the other open ones, since visiting those at every break would make a deep report slow.
pub fn Outline.banded_sections(self, gap: Size) -> List<Size> {
  claim @prints_alike(result, @flow().split_at(gap), gap)
  claim every section in result {
    section < @sections.size and @sections[section].first < gap < @lines.size
  }

  proof if @lines.get(gap) is some(line) { lineage_is_split(self, line.section, gap) }
  innermost = @innermost_open(gap)
  proof plain_groups_are_skipped(self, innermost)
  var found = List<Size>(), next = @banded(innermost)
  while next is some(section) {
    decreases if next is some(at) { at + 1 } else { 0 }
    invariant if next is some(at) {
      at < @sections.size and @sections[at].first < gap < @lines.size and @is_banded(at)
    }

    invariant found + @only_banded(@lineage(next)) == @only_banded(@lineage(innermost))

    proof plain_groups_are_skipped(self, @sections[section].parent)
    found.push(section)
    next = @banded(@sections[section].parent)
  }

  proof plain_groups_print_nothing(self, @lineage(innermost), gap)
  found
}
