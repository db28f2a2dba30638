// Flattens a report into the lines that it would have on one endless page.

import ../pagination { Group, Height, Kind, Problem, Row, TooTall }
import ./breaks { Gap, Stuck }

// A heading, a row or a footer. These are printed once, wherever the pages break.
pub data Line { kind: Kind, name: Str, index: Size, height: Height, amount: Int = 0, section: Size }

// A group's place in the outline, which is the lines in `first..end`.
pub data Section { name: Str, depth: Size, first: Size, end: Size }

pub data Outline {
  lines: List<Line> = [],
  sections: List<Section> = [],
  row_count: Size = 0,
  totals: List<i128> = [0],  // For each gap, the sum of all the rows above it.
}

pub fn Outline.of(report: Group) -> Outline {
  var outline = Outline {}
  outline.add_group(report, 0)
  outline
}

fn Outline.add_group(edit self, group: Group, depth: Size) {
  from group

  section = @sections.size
  name = group.name
  @sections.push(Section { name, depth, first: @lines.size, end: @lines.size })

  if group.level.heading is some(height) {
    @add_line(Line { kind: :heading, name, index: section, height, section })
  }

  for item in group.items {
    match item {
      :row(row) => @add_row(row, section)
      :group(inner) => @add_group(inner, depth + 1)
    }
  }

  if group.level.footer is some(height) {
    @add_line(Line { kind: :footer, name, index: section, height, section })
  }

  @sections[section].end = @lines.size
}

fn Outline.add_row(edit self, row: Row, section: Size) {
  from row

  Row { name, height, amount } = row
  @add_line(Line { kind: :row, name, index: @row_count, height, amount, section })
  @row_count += 1
}

fn Outline.add_line(edit self, take line: Line) {
  @totals.push(@totals[@lines.size] + line.amount)
  @lines.push(line)
}

// Returns the total of a section's rows above a gap.
pub fn Outline.total(self, section: Size, gap: Size) -> Int fails Problem {
  Int.of(@totals[gap] - @totals[@sections[section].first])
    else fail Problem.total_too_large(@sections[section].name)
}

// Returns the gap above each line, and then the one below the last.
pub fn Outline.gaps(self) -> List<Gap> {
  var gaps: List<Gap> = [Gap { top: 0, bottom: 0, can_break: true }], y: i128 = 0
  for line in @lines {
    y += line.height
    gaps.push(Gap { top: y, bottom: y, can_break: line.kind is not :heading })
  }

  gaps
}

// Names the row or the footer that no page could get past.
pub fn Outline.too_tall(self, stuck: Stuck) -> Problem {
  line = @lines[stuck.at..].first_where(line => line.kind is not :heading)
    else panic("a report that ends in a heading has already been refused")
  culprit = TooTall { name: line.name, index: line.index, needed: stuck.needed }
  if line.kind is :row { :row_too_tall(culprit) } else { :footer_too_tall(culprit) }
}
