// Finds the groups that have no row and no footer, counting those of the groups inside them.

import ../pagination { Group, Item }
import ../rules { are_empty, is_empty }

// An open group, its items that are still to be searched, and whether it seems empty so far.
data Search { rest: [Item], seems_empty: Bool }

fn Search.of(group: Group) -> Search {
  Search { rest: group.items, seems_empty: group.level.footer is none }
}

// Says of each group, in reading order, whether it's empty. One walk answers for them all, since
// searching each by itself would make a deep report slow. It goes backward, so that the groups are
// finished in the reverse of reading order.
pub fn find_empty(report: Group) -> List<Bool> {
  claim result == [is_empty(report)] + emptiness(report.items)

  var found = List<Bool>(), path: List<Search> = [Search.of(report)]
  while path.pop() is some(search) {
    decreases path.sum(each => work_in(each.rest) + 1)
    invariant still_to_find(path, true) + found.reversed()
      == [is_empty(report)] + emptiness(report.items)

    Search { rest, seems_empty } = search
    if rest.is_empty() {
      found.push(seems_empty)
      if not seems_empty and not path.is_empty() { path[path.size - 1].seems_empty = false }
      continue
    }

    last = rest.size - 1
    path.push(Search { rest: rest[..last], seems_empty: seems_empty and rest[last] is :group(_) })
    if rest[last] is :group(inner) { path.push(Search.of(inner)) }
  }

  found.reverse()
  found
}

// The rest of this file is only for the proofs.

// Whether each of the groups among some items is empty, at any depth, in reading order.
pub spec fn emptiness(items: [Item]) -> [Bool] {
  items.flat_map(item => match item {
    :row(_) => []
    :group(inner) => [is_empty(inner)] + emptiness(inner.items)
  })
}

// The answers for the open groups and the rest of their items, given that for a group that's open
// inside them all.
spec fn still_to_find(path: [Search], is_inner_empty: Bool) -> [Bool] {
  decreases path.size

  search = path.last() else return []
  answer = is_inner_empty and search.seems_empty and are_empty(search.rest)
  still_to_find(path[..path.size - 1], answer) + [answer] + emptiness(search.rest)
}

// A row takes one step of a walk, and a group takes one to open and one to close.
pub spec fn work_in(items: [Item]) -> Int {
  claim result >= 0

  items.sum(item => if item is :group(inner) { work_in(inner.items) + 2 } else { 1 })
}
