// What the search for empty groups has found so far, and how much work it has left.

part of empty

// Whether each of the groups among some items is empty, at any depth, in reading order.
pub spec fn emptiness(items: [Item]) -> [Bool] {
  items.flat_map(item => match item {
    :row(_) => []
    :group(inner) => [is_empty(inner)] + emptiness(inner.items)
  })
}

// The answers for the open groups and the rest of their items, given that for a group that's open
// inside them all.
spec fn still_to_find(path: [Search], is_inner_empty: Bool) -> [Bool] {
  decreases path.size

  search = path.last() else return []
  answer = is_inner_empty and search.seems_empty and are_empty(search.rest)
  still_to_find(path[..path.size - 1], answer) + [answer] + emptiness(search.rest)
}

// A row takes one step of a walk, and a group takes one to open and one to close.
pub spec fn work_in(items: [Item]) -> Int {
  claim result >= 0

  items.sum(item => if item is :group(inner) { work_in(inner.items) + 2 } else { 1 })
}
