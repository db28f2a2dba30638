// Prints an invoice as plain text. Heights are counted in lines, and amounts in cents.

import pagination { Band, Group, Item, Level, Row, paginate }

type Usd = Decimal(2)

const page_height = 13
const width = 44

const invoice_level = Level {
  heading: 2,
  repeated_heading: 1,
  running_total: 1,
  continuation_mark: 1,
  footer: 1,
  last_rows: 2,
}

const section_level = Level {
  heading: 1,
  footer: 1,
  keep_together: true,
  first_rows: 2,
  last_rows: 2,
}

// A row is measured before it's passed in. Here that means counting its lines.
fn charge(name: Str, cents: Int, keep_with_next: Bool = false) -> Item {
  :row(Row { name, height: name.lines().size, amount: cents, keep_with_next })
}

fn section(name: Str, take items: List<Item>) -> Item {
  :group(Group { name, level: section_level, items })
}

fn invoice() -> Group {
  Group {
    name: "Invoice 1042",
    level: invoice_level,
    items: [
      section("Timber", [
        charge("Oak boards", 412_00),
        charge("Pine battens", 86_40),
        charge("Birch plywood, 18 mm,\ncut to the drawings", 240_00),
        charge("Walnut veneer", 95_50),
        charge("Beech dowels", 12_80),
        charge("Ash edging", 44_00),
        charge("Cedar lining", 150_00, keep_with_next: true),
        charge("Discount on the lining", -20_00),
        charge("Maple drawer sides", 78_20),
        charge("Offcuts returned", -35_00),
      ]),
      section("Fittings", [
        charge("Brass hinges", 54_00),
        charge("Drawer runners", 67_20),
        charge("Handles", 39_90),
        charge("Screws", 8_15),
      ]),
      section("Labor", [charge("Workshop", 960_00), charge("Fitting on site", 380_00)]),
    ],
  }
}

fn priced(label: Str, cents: Int) -> Text {
  label.pad_end(width - 12) + Usd.units(cents).text().with_commas().pad_start(12)
}

// Returns a band's lines of text.
fn draw(band: Band) -> List<Text> {
  match band.kind {
    :heading | :repeated_heading if band.depth == 0 => [
      "{band.name}, page {band.page_in_group} of {band.pages_in_group}",
    ]
    :heading => [band.name]
    :repeated_heading => ["{band.name} (continued)"]
    :brought_forward => [priced("Brought forward", band.amount)]
    :row => {
      var lines = band.name.lines().map(line => "  {line}")
      lines[0] = priced(lines[0], band.amount)
      lines
    }
    :footer => [priced("Total for {band.name}", band.amount)]
    :carried_forward => [priced("Carried forward", band.amount)]
    :continuation_mark => ["Continued overleaf".pad_start(width)]
  }
}

fn main() {
  edge = "+{"-".repeat(width + 2)}+"
  for page in paginate(invoice(), page_height) {
    var paper = List.filled(page_height, Text())
    for band in page.bands {
      for at, line in draw(band) { paper[band.top + at] = line }
    }

    Console.print(edge)
    for line in paper { Console.print("| {line.pad_end(width)} |") }
    Console.print(edge)
  }
}
