// Finds the groups that have no row and no footer, counting those of the groups inside them.

part lemmas/empty

import ../pagination { Group, Item }
import ../rules { are_empty, is_empty }

// An open group, its items that are still to be searched, and whether it seems empty so far.
data Search { rest: [Item], seems_empty: Bool }

fn Search.of(group: Group) -> Search {
  Search { rest: group.items, seems_empty: group.level.footer is none }
}

// Says of each group, in reading order, whether it's empty. One walk answers for them all, since
// searching each by itself would make a deep report slow. It goes backward, so that the groups are
// finished in the reverse of reading order.
pub fn find_empty(report: Group) -> List<Bool> {
  claim result == [is_empty(report)] + emptiness(report.items)

  var found = List<Bool>(), path: List<Search> = [Search.of(report)]
  while path.pop() is some(search) {
    decreases path.sum(each => work_in(each.rest) + 1)
    invariant still_to_find(path, true) + found.reversed()
      == [is_empty(report)] + emptiness(report.items)

    Search { rest, seems_empty } = search
    if rest.is_empty() {
      found.push(seems_empty)
      if not seems_empty and not path.is_empty() { path[path.size - 1].seems_empty = false }
      continue
    }

    last = rest.size - 1
    path.push(Search { rest: rest[..last], seems_empty: seems_empty and rest[last] is :group(_) })
    if rest[last] is :group(inner) { path.push(Search.of(inner)) }
  }

  found.reverse()
  found
}
