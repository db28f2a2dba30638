// Says what a report should look like, wherever its pages break. `paginate`'s claims compare its
// answers with this. It's never compiled, and shares no code with the package.

import ./pagination { Group, Item, Kind, Level }
import ./rules { rows_in }

// A report as it would be on one endless page. Gap n is the place above piece n.
pub spec data Flow { pieces: [Piece], groups: [Span] }

// A heading, a row or a footer, and the innermost group that it's in. Only a row has an amount.
pub spec data Piece { kind: Kind, name: Str, index: Int, height: Int, amount: Int, group: Int }

// A group, which has the pieces in `first..end`.
pub spec data Span { name: Str, level: Level, parent: Int?, depth: Int, first: Int, end: Int }

pub spec fn Flow.of(report: Group) -> Flow {
  Flow { pieces: [], groups: [] }.with_group(report, none, 0)
}

pub spec fn Flow.with_group(self, group: Group, parent: Int?, depth: Int) -> Flow {
  claim result.groups.size > @groups.size and @pieces.is_prefix_of(result.pieces)

  // The group spans just the pieces that are added, and those add up to its rows.
  claim result.groups[@groups.size].first == @pieces.size
  claim result.groups[@groups.size].end == result.pieces.size
  claim sum_of(result.pieces) == sum_of(@pieces) + rows_in(group.items).sum(row => row.amount)

  Group { name, level, items } = group
  index = @groups.size
  span = Span { name, level, parent, depth, first: @pieces.size, end: @pieces.size }
  filled = Flow {
    pieces: @pieces + own_piece(:heading, level.heading, name, index),
    groups: @groups + [span],
  }.with_items(items, items.size, index, depth)

  pieces = filled.pieces + own_piece(:footer, level.footer, name, index)
  Flow { pieces, groups: filled.groups.with_item_at(index, Span { ..span, end: pieces.size }) }
}

// Adds the first `count` of a group's items.
pub spec fn Flow.with_items(self, items: [Item], count: Int, group: Int, depth: Int) -> Flow {
  claim result.groups.size >= @groups.size and @pieces.is_prefix_of(result.pieces)
  claim if 0 <= count <= items.size {
    sum_of(result.pieces) == sum_of(@pieces) + rows_in(items[..count]).sum(row => row.amount)
  }

  if not 0 < count <= items.size { return self }

  above = @with_items(items, count - 1, group, depth)
  match items[count - 1] {
    :group(inner) => above.with_group(inner, group, depth + 1)
    :row(row) => {
      index = above.pieces.count(piece => piece.kind is :row)
      piece = Piece {
        kind: :row,
        name: row.name,
        index,
        height: row.height,
        amount: row.amount,
        group,
      }

      Flow { ..above, pieces: above.pieces + [piece] }
    }
  }
}

pub spec fn own_piece(kind: Kind, wanted: Int?, name: Str, group: Int) -> [Piece] {
  height = wanted else return []
  [Piece { kind, name, index: group, height, amount: 0, group }]
}

pub spec fn sum_of(pieces: [Piece]) -> Int { pieces.sum(piece => piece.amount) }

// The name of the group whose heading is the report's last piece, if there is one.
pub spec fn Flow.last_heading(self) -> Str? {
  last = try @pieces.last()
  if last.kind is :heading { last.name } else { none }
}
