// Flattens a report into the lines that it would have on one endless page.

import ../pagination { Group, Height, Problem, TooTall }
import ./breaks { Gap, Stuck }

pub data Line { name: Str, index: Size, depth: Size, height: Height, amount: Int }

pub data Outline { lines: List<Line> = [] }

pub fn Outline.of(report: Group) -> Outline {
  var outline = Outline {}
  outline.add_group(report, 0)
  outline
}

fn Outline.add_group(edit self, group: Group, depth: Size) {
  from group

  for item in group.items {
    match item {
      :row(row) => @lines.push(Line {
        name: row.name,
        index: @lines.size,
        depth,
        height: row.height,
        amount: row.amount,
      })
      :group(inner) => @add_group(inner, depth + 1)
    }
  }
}

// Returns the gap above each line, and then the one below the last.
pub fn Outline.gaps(self) -> List<Gap> {
  var gaps = List<Gap>(), y: i128 = 0
  for line in @lines {
    gaps.push(Gap { top: y, bottom: y })
    y += line.height
  }

  gaps.push(Gap { top: y, bottom: y })
  gaps
}

// Names the row that no page could get past.
pub fn Outline.too_tall(self, stuck: Stuck) -> Problem {
  line = @lines[stuck.at]
  :row_too_tall(TooTall { name: line.name, index: line.index, needed: stuck.needed })
}
