// Chooses where pages end. It knows nothing of rows or groups, but only of the gaps between lines.

// Positions are measured along one endless page, so a page from gap a to gap b is
// `b.bottom - a.top` tall. They're i128s so that no sum of heights can overflow.
pub data Gap {
  top: i128,     // Where the top edge of a page that starts here would be.
  bottom: i128,  // Where the bottom edge of a page that ends here would be.
  can_break: Bool,
}

// Pages can get as far as gap `at`, and one that went further would have to be `needed` tall.
pub data Stuck { at: Size, needed: i128 }

// Returns the gaps that pages start and end at, from the first gap to the last.
pub fn choose(gaps: [Gap], page_height: Int) -> List<Size> fails Stuck {
  var cuts: List<Size> = [0], start = 0
  while start < gaps.size - 1 {
    var end = start
    for at in start + 1..gaps.size {
      if not gaps[at].can_break { continue }
      needed = gaps[at].bottom - gaps[start].top
      if needed > page_height and end == start { fail Stuck { at: start, needed } }
      if needed > page_height { break }
      end = at
    }

    cuts.push(end)
    start = end
  }

  cuts
}
