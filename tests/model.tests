// A slow, plain paginator that shares no code with the package. It builds every page that it might
// use, and measures it.

import pagination { Band, Group, Kind, Level, Page, Problem, TooTall }

// `path` lists the groups that it's inside, outermost first.
data Piece {
  kind: Kind,
  name: Text,
  index: Size,
  height: Int,
  amount: i128,
  path: List<Size>,
  keep_with_next: Bool = false,
}

// A page that holds the pieces in `start..end`.
data Span { start: Size, end: Size }

data Info { name: Text, level: Level, depth: Size }

data Model { page_height: Int, pieces: List<Piece> = [], groups: List<Info> = [] }

pub type Outcome = pages(List<Page>) | refused(Problem)

fn has_row_or_footer(group: Group) -> Bool {
  group.level.footer is not none or group.items.any(item => match item {
    :row(_) => true
    :group(inner) => has_row_or_footer(inner)
  })
}

fn Model.add(edit self, group: Group, above: [Size]) {
  index = @groups.size
  path = above + [index]
  @groups.push(Info { name: group.name, level: group.level, depth: above.size })
  if group.level.heading is some(height) and has_row_or_footer(group) {
    @pieces.push(Piece { kind: :heading, name: group.name, index, height, amount: 0, path })
  }

  for item in group.items {
    match item {
      :group(inner) => @add(inner, path)
      :row(row) => {
        count = @pieces.count(piece => piece.kind is :row)
        @pieces.push(Piece {
          kind: :row,
          name: row.name,
          index: count,
          height: row.height,
          amount: row.amount,
          path,
          keep_with_next: row.keep_with_next,
        })
      }
    }
  }

  if group.level.footer is some(height) {
    @pieces.push(Piece { kind: :footer, name: group.name, index, height, amount: 0, path })
  }
}

fn Model.total(self, group: Size, before: Size) -> i128 {
  var total: i128 = 0
  for piece in @pieces[..before] {
    if piece.path.has(group) { total += piece.amount }
  }

  total
}

// The groups that a break would split, outermost first.
fn Model.split_by(self, cut: Size) -> List<Size> {
  if cut == 0 or cut == @pieces.size { return [] }
  @pieces[cut].path.filter(group => @pieces[cut - 1].path.has(group))
}

fn Model.extra(self, kind: Kind, height: Int?, group: Size, cut: Size) -> List<Piece> {
  name = @groups[group].name
  [
    Piece {
      kind,
      name,
      index: group,
      height: height else return [],
      amount: @total(group, cut),
      path: [group],
    },
  ]
}

fn Model.page(self, start: Size, end: Size) -> List<Piece> {
  var page = List<Piece>()
  for group in @split_by(start) {
    level = @groups[group].level
    page += @extra(:repeated_heading, level.repeated_heading else level.heading, group, start)
    page += @extra(:brought_forward, level.running_total, group, start)
  }

  for at in start..end {
    piece = @pieces[at]
    amount = if piece.kind is :row { piece.amount } else { @total(piece.index, at) }
    page.push(Piece { ..piece, amount })
  }

  for group in reverse @split_by(end) {
    level = @groups[group].level
    page += @extra(:carried_forward, level.running_total, group, end)
    page += @extra(:continuation_mark, level.continuation_mark, group, end)
  }

  page
}

fn Model.height(self, start: Size, end: Size) -> i128 {
  var height: i128 = 0
  for piece in @page(start, end) { height += piece.height }
  height
}

// Whether a page has a piece of a `new_page` group, and a row or a footer from before that group.
fn Model.misses_new_page(self, start: Size, end: Size) -> Bool {
  above = @pieces[start..end].first_where(piece => piece.kind is not :heading) else return false
  @pieces[start..end].any(
    piece => piece.path.any(group => @groups[group].level.new_page and not above.path.has(group))
  )
}

// Whether a page would do, if it were tall enough.
fn Model.is_possible_page(self, start: Size, end: Size) -> Bool {
  @pieces[end - 1].kind is not :heading and not @misses_new_page(start, end)
}

fn Model.is_good_page(self, start: Size, end: Size) -> Bool {
  @is_possible_page(start, end) and @height(start, end) <= @page_height
}

// Every page that fits, in the order of their starts and then their ends.
fn Model.good_pages(self) -> List<Span> {
  var pages = List<Span>()
  for start in 0..@pieces.size {
    for end in start + 1..=@pieces.size {
      if @is_good_page(start, end) { pages.push(Span { start, end }) }
    }
  }

  pages
}

// Says of each gap whether the report can be finished from there, with only these pages.
fn Model.can_finish(self, allowed: [Span]) -> List<Bool> {
  var can_finish = List.filled_by(@pieces.size + 1, gap => gap == @pieces.size)
  for page in reverse allowed {
    if can_finish[page.end] { can_finish[page.start] = true }
  }

  can_finish
}

// Rules out the pages that don't meet a request, unless that would leave no layout.
fn Model.grant(self, edit allowed: List<Span>, meets_request: fn(Span) -> Bool) -> Bool {
  fewer = allowed.filter(page => meets_request(page))
  is_granted = @can_finish(fewer)[0]
  if is_granted { allowed = fewer }
  is_granted
}

fn Model.rows_on(self, page: Span, group: Size) -> Size {
  @pieces[page.start..page.end].count(piece => piece.kind is :row and piece.path.has(group))
}

// Gives the page that has the piece `at` as many of a group's rows as it can, up to `count`.
fn Model.grant_rows(self, edit allowed: List<Span>, group: Size, at: Size, count: Int) {
  all_rows = @rows_on(Span { start: 0, end: @pieces.size }, group)
  for wanted in reverse 1..=min(count, all_rows) {
    is_granted = @grant(
      edit allowed,
      page => not page.start <= at < page.end or @rows_on(page, group) >= wanted,
    )
    if is_granted { return }
  }
}

// The pages that are left once the requests have been granted, one by one.
fn Model.allowed_pages(self) -> List<Span> {
  var allowed = @good_pages()
  for group, info in @groups {
    if info.level.keep_together {
      _ = @grant(edit allowed, page => not @split_by(page.end).has(group))
    }
  }

  for at, piece in @pieces {
    if piece.keep_with_next and at + 1 < @pieces.size {
      _ = @grant(edit allowed, page => page.end != at + 1)
    }
  }

  // Of the groups that a piece is the last of, its path has the outermost first.
  for at, piece in reverse @pieces {
    for group in piece.path {
      if @pieces[at + 1..].any(later => later.path.has(group)) { continue }
      @grant_rows(edit allowed, group, at, @groups[group].level.last_rows)
    }
  }

  for group, info in @groups {
    first = @pieces.find_where(piece => piece.path.has(group)) else continue
    @grant_rows(edit allowed, group, first, info.level.first_rows)
  }

  allowed
}

fn Model.too_tall(self) -> Problem {
  oversized =
    @pieces.find_where(piece => piece.kind is not :heading and piece.height > @page_height)
  if oversized is some(at) {
    var starts: List<Size> = [0]
    for above, piece in @pieces[..at] {
      if piece.kind is not :heading { starts.push(above + 1) }
    }

    return @blame(at, starts)
  }

  var reached: List<Size> = [0]
  for end in 1..=@pieces.size {
    if reached.any(start => @is_good_page(start, end)) { reached.push(end) }
  }

  var at = reached[reached.size - 1]
  while @pieces[at].kind is :heading { at += 1 }
  @blame(at, reached)
}

// Names a piece, with the height of the shortest page that has it and begins at one of `starts`.
fn Model.blame(self, at: Size, starts: [Size]) -> Problem {
  var heights = List<i128>()
  for start in starts {
    for end in at + 1..=@pieces.size {
      if @is_possible_page(start, end) { heights.push(@height(start, end)) }
    }
  }

  piece = @pieces[at]
  needed = heights.min() else panic("the last piece isn't a heading")
  culprit = TooTall { name: piece.name, index: piece.index, height: piece.height, needed }
  if piece.kind is :row { :row_too_tall(culprit) } else { :footer_too_tall(culprit) }
}

fn Model.numbered(self, pages: [List<Piece>]) -> Outcome {
  var done = List<Page>()
  for at, page in pages {
    var bands = List<Band>()
    for piece in page {
      group = piece.path[piece.path.size - 1]
      bands.push(Band {
        kind: piece.kind,
        name: piece.name,
        index: piece.index,
        depth: @groups[group].depth,
        top: bands.sum(band => Int(band.height)),
        height: piece.height,
        amount: Int.of(piece.amount) else return :refused(:total_too_large(piece.name)),
        page_in_group: pages[..=at].count(other => other.any(each => each.path.has(group))),
        pages_in_group: pages.count(other => other.any(each => each.path.has(group))),
      })
    }

    done.push(Page { number: at + 1, bands })
  }

  :pages(done)
}

pub fn plain_paginate(report: Group, page_height: Int) -> Outcome {
  var model = Model { page_height }
  model.add(report, [])

  allowed = model.allowed_pages()
  can_finish = model.can_finish(allowed)
  var pages = List<List<Piece>>(), start = 0
  while start < model.pieces.size {
    fullest = allowed.last_where(page => page.start == start and can_finish[page.end])
      else return :refused(model.too_tall())
    pages.push(model.page(start, fullest.end))
    start = fullest.end
  }

  model.numbered(pages)
}

// Whether a group fits at the top of a page, along with the headings just above it. This isn't the
// rule for `keep_together`, and `plain_paginate` doesn't use it. But a reader would be sure that
// such a group shouldn't be split, so the random tests check that too. It needs no search of the
// layouts, and so can catch a mistake that the package and this model share.
fn Model.fits_fresh_page(self, group: Size) -> Bool {
  var start = @pieces.find_where(piece => piece.path.has(group)) else return true
  last = @pieces.find_last_where(piece => piece.path.has(group)) else return true
  while start > 0 and @pieces[start - 1].kind is :heading { start -= 1 }
  for end in last + 1..=@pieces.size {
    if @is_good_page(start, end) { return true }
  }

  false
}

pub data Verdict { is_split: Bool, fits_fresh_page: Bool }

// Says what some pages do to each group that asks to be kept whole.
pub fn kept_groups(report: Group, page_height: Int, pages: [Page]) -> List<Verdict> {
  var model = Model { page_height }
  model.add(report, [])

  var ends = List<Size>()
  for page in pages {
    ends.push(
      (ends.last() else 0) + page.bands.count(band => band.kind is :heading | :row | :footer)
    )
  }

  var verdicts = List<Verdict>()
  for group, info in model.groups {
    if not info.level.keep_together { continue }
    is_split = ends.any(end => model.split_by(end).has(group))
    verdicts.push(Verdict { is_split, fits_fresh_page: model.fits_fresh_page(group) })
  }

  verdicts
}
