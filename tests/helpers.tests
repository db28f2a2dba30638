// What the example tests build their reports from, and read their pages with.

import pagination { Band, Group, Height, Item, Level, Page, Row }

pub const headed = Level { heading: 1 }
pub const totaled = Level { footer: 1 }
pub const carrying = Level { running_total: 1 }
pub const kept = Level { keep_together: true }
pub const fresh = Level { new_page: true }

// Every row has an amount of 1 unless it's given another, so a total usually counts its rows.
pub fn row(name: Str, height: Height, amount: Int = 1) -> Item {
  :row(Row { name, height, amount })
}

// Makes a row of each name.
pub fn rows(names: Str, height: Height = 1) -> List<Item> {
  names.split(' ').map(name => row(name, height))
}

// A row that asks to keep with the next.
pub fn tied_row(name: Str, height: Height, amount: Int = 1) -> Item {
  :row(Row { name, height, amount, keep_with_next: true })
}

pub fn group(name: Str, take items: List<Item>, level: Level = Level {}) -> Item {
  :group(Group { name, level, items })
}

// A whole report.
pub fn stock(take items: List<Item>, level: Level = Level {}) -> Group {
  Group { name: "Stock", level, items }
}

// Writes each page as one short text.
pub fn sketch(pages: [Page]) -> List<Text> {
  pages.map(page => page.bands.map(band => sketch_band(band)).join(" "))
}

fn sketch_band(band: Band) -> Text {
  match band.kind {
    :heading => "{band.name}:"
    :repeated_heading => "({band.name}):"
    :brought_forward => "{band.amount}>{band.name}"
    :row => band.name
    :footer => "{band.name}={band.amount}"
    :carried_forward => "{band.name}>{band.amount}"
    :continuation_mark => "{band.name}..."
  }
}
