// What follows from `paginate`'s claims, and is proved for its own sake. README.md reports it, and
// nothing has to call it.

part of flow

// The rule for `keep_together` leaves no choice: any two layouts of one report that meet it have
// the same groups whole. `paginate` claims to meet it, and `group_is_nested` shows that the flow of
// any report is sound.
//
// This doesn't compare two reports. Neither `fits` nor `keeps_whole` looks at a request, so a
// report should keep the same groups whole once its requests are removed. But that last step is
// only tested, in tests/random.tests.
pub proof fn same_groups_are_whole(
  flow: Flow,
  cuts: List<Size>,
  other: List<Size>,
  limit: Int,
  group: Span,
) {
  require flow.fits(cuts, limit) and flow.keeps_whole(cuts, limit)
  require flow.fits(other, limit) and flow.keeps_whole(other, limit)
  require flow.is_sound() and flow.groups.has(group) and group.asks_to_be_whole()
  claim splits(cuts, group.first, group.end) == splits(other, group.first, group.end)
  decreases group.first

  prove every earlier in flow.groups {
    if earlier.first < group.first and earlier.asks_to_be_whole() {
      splits(cuts, earlier.first, earlier.end) == splits(other, earlier.first, earlier.end)
    }
  } by {
    same_groups_are_whole(flow, cuts, other, limit, earlier)
  }
}
