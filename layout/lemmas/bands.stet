// Why a page has the right rows and totals, once its three parts do.

part of bands

// Whether a page brings forward the totals of the gap it starts at, and carries those of its end.
spec fn carries(outline: Outline, bands: [Band], start: Int, end: Int) -> Bool {
  totals(bands, :brought_forward).reversed() == outline.carried_at(start)
    and totals(bands, :carried_forward) == outline.carried_at(end)
}

proof fn tops_are_ignored(a: [Band], b: [Band]) {
  require a.size == b.size, every i, band in a { band == Band { ..b[i], top: band.top } }
  claim rows_among(a) == rows_among(b)
  claim totals(a, :brought_forward) == totals(b, :brought_forward)
  claim totals(a, :carried_forward) == totals(b, :carried_forward)

  if a.size > 0 { tops_are_ignored(a[..a.size - 1], b[..b.size - 1]) }
}

// Each kind of band comes from only one part of a page.
proof fn three_parts(head: [Band], body: [Band], foot: [Band]) {
  require every band in head { band.kind is :repeated_heading | :brought_forward }
  require every band in body { band.kind is :heading | :row | :footer }
  require every band in foot { band.kind is :carried_forward | :continuation_mark }
  claim rows_among(head + body + foot) == rows_among(body)
  claim totals(head + body + foot, :brought_forward) == totals(head, :brought_forward)
  claim totals(head + body + foot, :carried_forward) == totals(foot, :carried_forward)
}

proof fn overflow_is_in_body(flow: Flow, start: Size, at: Size, end: Size) {
  require start <= at < end
  claim every name: Text {
    if has_overflow(flow.piece_band(at), name) { has_overflow(flow.body(start, end), name) }
  }

  decreases end

  if at < end - 1 { overflow_is_in_body(flow, start, at, end - 1) }
}

proof fn overflow_is_at_break(flow: Flow, open: [Size], at: Size, gap: Size) {
  require at < open.size
  claim every name: Text {
    if has_overflow(flow.own_head(open[at], gap), name) { has_overflow(flow.head(open, gap), name) }
  }

  claim every name: Text {
    if has_overflow(flow.own_foot(open[at], gap), name) { has_overflow(flow.foot(open, gap), name) }
  }
}

// A head is built from the outermost section in, so each section's bands go at its end.
proof fn head_grows(outline: Outline, open: [Size], at: Size, gap: Size) {
  require at < open.size

  spec flow = outline.flow()
  spec added = outline.running_totals([open[at]], gap)
  spec outer = outline.running_totals(open[at + 1..], gap)
  claim flow.head(open[at..], gap) == flow.head(open[at + 1..], gap) + flow.own_head(open[at], gap)
  claim outline.running_totals(open[at..], gap).reversed() == outer.reversed() + added
}
