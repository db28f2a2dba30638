// Draws the reports for random.tests. Every row and group gets a name of its own, which is its
// parent's, a dot and something more. Only the empty groups that are added share a name.

import pagination { Count, Group, Height, Item, Level, Row }
import random { Rng }

fn random_band(edit rng: Rng) -> Height? {
  if rng.below(2) == 0 { none } else { rng.below(4) }
}

fn random_level(edit rng: Rng) -> Level {
  Level {
    heading: random_band(edit rng),
    footer: random_band(edit rng),
    repeated_heading: random_band(edit rng),
    running_total: random_band(edit rng),
    continuation_mark: random_band(edit rng),
    keep_together: rng.below(2) == 0,
  }
}

pub fn random_group(edit rng: Rng, name: Str, depth: Size) -> Group {
  level = random_level(edit rng)
  var items = List<Item>()
  for at in 0..rng.below(6 - depth) {
    items.push(
      if depth < 3 and rng.below(2) == 0 {
        :group(random_group(edit rng, "{name}.{at}", depth + 1))
      } else {
        :row(Row { name: "{name}.{at}", height: rng.below(9), amount: rng.below(200) - 100 })
      }
    )
  }

  Group { name, level, items }
}

// A short report whose groups often end in an empty group, and have a tall mark. That makes a break
// in the wrong place costly.
pub fn awkward_report(edit rng: Rng) -> Group {
  var items = List<Item>()
  for at in 0..3 {
    var inner = random_group(edit rng, "r.{at}", 2)
    inner.level.footer = none
    inner.level.continuation_mark = rng.below(2) * rng.below(12)
    if at < 2 {
      inner.items.push(:group(Group { name: "empty", level: Level { heading: 1 }, items: [] }))
    }

    items.push(:group(inner))
  }

  Group { name: "r", items }
}

// Its rows are short, so that many of them share a page and a request has something to move.
pub fn long_report(edit rng: Rng) -> Group {
  var items = List<Item>()
  for at in 0..4 {
    var inner = random_group(edit rng, "r.{at}", 2)
    for more in 0..rng.below(5) {
      row = Row { name: "r.{at}.x{more}", height: rng.below(4), amount: 1 }
      inner.items.insert(rng.below(inner.items.size + 1), :row(row))
    }

    items.push(:group(inner))
  }

  Group { name: "r", level: random_level(edit rng), items }
}

// Its groups have short rows and tall bands at a break, so one often fits further down a page and
// not at the top.
pub fn cramped_group(edit rng: Rng, name: Str, depth: Size) -> Group {
  var items = List<Item>()
  for at in 0..2 + rng.below(2) {
    items.push(
      if depth < 3 and rng.below(2) == 0 {
        :group(cramped_group(edit rng, "{name}.{at}", depth + 1))
      } else {
        :row(Row { name: "{name}.{at}", height: 1 + rng.below(2), amount: 1 })
      }
    )
  }

  level = Level {
    heading: random_band(edit rng).map(height => height / 2),
    footer: random_band(edit rng).map(height => height / 2),
    repeated_heading: if depth == 1 { rng.below(8) } else { none },
    running_total: if depth < 2 { random_band(edit rng) } else { none },
    keep_together: rng.below(4) > 0,
  }

  Group { name, level, items }
}

// Multiplies the heights by `unit`, and draws new amounts, half of them near the ends of Int.
pub fn make_extreme(edit group: Group, edit rng: Rng, unit: Height) {
  level = group.level
  group.level = Level {
    heading: level.heading.map(height => height * unit),
    footer: level.footer.map(height => height * unit),
    repeated_heading: level.repeated_heading.map(height => height * unit),
    running_total: level.running_total.map(height => height * unit),
    continuation_mark: level.continuation_mark.map(height => height * unit),
    keep_together: level.keep_together,
  }

  for edit item in group.items {
    match edit item {
      :group(inner) => make_extreme(edit inner, edit rng, unit)
      :row(row) => {
        row.height *= unit
        row.amount = match rng.below(4) {
          0 => Int.max_value() - rng.below(2)
          1 => Int.min_value() + rng.below(2)
          else => rng.below(3) - 1
        }
      }
    }
  }
}

fn random_count(edit rng: Rng) -> Count {
  if rng.below(8) == 0 { Int.max_value() } else { rng.below(2) * rng.below(6) }
}

// Each row asks to keep with the next at a chance of one in `rarity`.
pub fn with_requests(group: Group, edit rng: Rng, rarity: Int) -> Group {
  items = group.items.map(item => match item {
    :row(row) => Item.row(Row { ..row, keep_with_next: rng.below(rarity) == 0 })
    :group(inner) => Item.group(with_requests(inner, edit rng, rarity))
  })

  first_rows = random_count(edit rng)
  last_rows = random_count(edit rng)
  Group { ..group, level: Level { ..group.level, first_rows, last_rows }, items }
}

// Each group starts on a new page at a chance of one in `rarity`.
pub fn with_new_pages(group: Group, edit rng: Rng, rarity: Int) -> Group {
  items = group.items.map(item => match item {
    :row(_) => item
    :group(inner) => Item.group(with_new_pages(inner, edit rng, rarity))
  })

  Group { ..group, level: Level { ..group.level, new_page: rng.below(rarity) == 0 }, items }
}

// Which of the optional settings a report uses.
pub type Features = neither | requests | new_pages | both

pub fn with_features(group: Group, edit rng: Rng, features: Features, rarity: Int) -> Group {
  match features {
    :neither => group
    :requests => with_requests(group, edit rng, rarity)
    :new_pages => with_new_pages(group, edit rng, rarity)
    :both => with_new_pages(with_requests(group, edit rng, rarity), edit rng, rarity)
  }
}

fn random_empty_group(edit rng: Rng, depth: Size) -> Group {
  level = Level { ..random_level(edit rng), footer: none }
  items =
    List.filled_by(rng.below(3 - depth), _ => Item.group(random_empty_group(edit rng, depth + 1)))
  Group { name: "empty", level, items }
}

// Each place before, between and after the items, at any depth, may get some. They all use the
// features, which should make no difference.
pub fn with_empty_groups(group: Group, edit rng: Rng, features: Features) -> Group {
  var items = List<Item>()
  for at in 0..=group.items.size {
    while rng.below(3) == 0 {
      empty = random_empty_group(edit rng, 0)
      items.push(:group(with_features(empty, edit rng, features, rarity: 1)))
    }

    item = group.items.get(at) else break
    items.push(
      if item is :group(inner) {
        :group(with_empty_groups(inner, edit rng, features))
      } else {
        item
      }
    )
  }

  Group { ..group, items }
}

// One report, without requests and with them, and a page to try both on.
pub data Trial { plain: Group, asking: Group, page_height: Height }

pub fn random_trials(seed: Int) -> List<Trial> {
  var rng = random.new(seed)
  List.filled_by(3000, at => {
    plain = match at % 3 {
      0 => random_group(edit rng, "r", 0)
      1 => awkward_report(edit rng)
      else => long_report(edit rng)
    }

    asking = with_requests(plain, edit rng, 2 + rng.below(8))
    Trial { plain, asking, page_height: 6 + rng.below(30) }
  })
}

pub fn Trial.on_new_pages(self, edit rng: Rng) -> Trial {
  rarity = 1 + rng.below(5)
  var twin = copy rng  // So that both reports get the same new pages.
  plain = with_new_pages(@plain, edit twin, rarity)
  Trial { ..self, plain, asking: with_new_pages(@asking, edit rng, rarity) }
}
