import pagination { Group, Height, Item, Page }

pub fn row(name: Str, height: Height, amount: Int = 0) -> Item {
  :row(pagination.Row { name, height, amount })
}

pub fn group(name: Str, take items: List<Item>) -> Item { :group(Group { name, items }) }

pub fn report(take items: List<Item>) -> Group { Group { name: "report", items } }

// Writes each page as one short text.
pub fn sketch(pages: [Page]) -> List<Text> {
  pages.map(page => page.bands.map(band => band.name).join(" "))
}
