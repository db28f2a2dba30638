// Lists the lines that ask to share a page.

part lemmas/keeps

import ../flow { Flow, Run, Span, Wish, WishKind }
import ../pagination { Count, Level }
import ./gaps { Gap, row_counts }
import ./outline { Outline, Section }

// Asks that there be no break between the gaps `first` and `end`, if those lines can share a page.
// It stands for a `keep_together` group, or for any of the three requests. One with a count only
// asks for that many rows at one end of the lines, and gets fewer if need be.
pub data Keep { first: Size, end: Size, count: Count? = none }

// Which end of a keep its count starts from. Keeps of one kind are granted from that end of the
// report too. Only `last_rows` goes from the end.
pub type Direction = from_start | from_end

// A report's keeps by kind, in the order that they're granted. Each list is in reading order.
pub data Keeps {
  whole_group: List<Keep> = [],
  with_next: List<Keep> = [],
  last_rows: List<Keep> = [],
  first_rows: List<Keep> = [],
}

pub fn Keeps.of(outline: Outline) -> Keeps {
  claim result.are_each_sorted_within(outline.lines.size + 1)
    and are_keeps_of(result, outline.flow())

  Keeps {
    whole_group: whole_group_keeps(outline),
    with_next: with_next_keeps(outline),
    last_rows: count_keeps(outline, :from_end),
    first_rows: count_keeps(outline, :from_start),
  }
}

// Returns the groups that ask to be kept whole, and aren't empty.
fn whole_group_keeps(outline: Outline) -> List<Keep> {
  claim are_sorted_within(result, outline.lines.size + 1)
    and are_whole_group_keeps(result, outline.flow())

  outline.sections.filter_map(section => {
    Section { first, end, .. } = section
    if section.level.keep_together and first < end { Keep { first, end } } else { none }
  })
}

// Returns each row that asks to keep with the next line, together with that line.
fn with_next_keeps(outline: Outline) -> List<Keep> {
  claim are_sorted_within(result, outline.lines.size + 1)
    and are_with_next_keeps(result, outline.flow(), outline.lines.size)

  var keeps = List<Keep>()
  for next in 1..outline.lines.size {
    invariant are_sorted_within(keeps, next + 1)
      and are_with_next_keeps(keeps, outline.flow(), min(next, outline.lines.size))

    if outline.lines[next - 1].keep_with_next {
      keeps.push(Keep { first: next - 1, end: next + 1 })
    }
  }

  keeps
}

// Returns the groups that ask for some of their rows, each with its count.
fn count_keeps(outline: Outline, direction: Direction) -> List<Keep> {
  claim are_sorted_within(result, outline.lines.size + 1)
    and are_count_keeps(result, outline.flow().groups, direction)

  var keeps = List<Keep>()
  for at, section in outline.sections {
    invariant are_sorted_within(keeps, outline.lines.size + 1)
      and are_count_keeps(keeps, outline.flow().groups[..at], direction)

    count = rows_wanted(section.level, direction)
    if count > 0 and section.first < section.end {
      keeps.push(Keep { first: section.first, end: section.end, count })
    }
  }

  keeps
}

fn rows_wanted(level: Level, direction: Direction) -> Count {
  match direction {
    :from_start => level.first_rows
    :from_end => level.last_rows
  }
}
