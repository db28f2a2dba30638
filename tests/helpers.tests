import pagination { Band, Group, Height, Item, Level, Page }

pub fn row(name: Str, height: Height, amount: Int = 0) -> Item {
  :row(pagination.Row { name, height, amount })
}

// Makes a row of each name, with an amount of 1.
pub fn rows(names: Str, height: Height = 1) -> List<Item> {
  names.split(' ').map(name => row(name, height, 1))
}

// A row that asks to keep with the next.
pub fn tied_row(name: Str, height: Height, amount: Int = 0) -> Item {
  :row(pagination.Row { name, height, amount, keep_with_next: true })
}

pub fn group(name: Str, take items: List<Item>, level: Level = Level {}) -> Item {
  :group(Group { name, level, items })
}

pub fn report(take items: List<Item>, level: Level = Level {}) -> Group {
  Group { name: "report", level, items }
}

// Writes each page as one short text.
pub fn sketch(pages: [Page]) -> List<Text> {
  pages.map(page => page.bands.map(band => sketch_band(band)).join(" "))
}

fn sketch_band(band: Band) -> Text {
  match band.kind {
    :heading => "{band.name}:"
    :repeated_heading => "({band.name}):"
    :brought_forward => "{band.amount}>{band.name}"
    :row => band.name
    :footer => "{band.name}={band.amount}"
    :carried_forward => "{band.name}>{band.amount}"
    :continuation_mark => "{band.name}..."
  }
}
