// These are gaps that make it hard to keep a group whole: the nearest break above it is inside
// another group, and costs more than a break inside it. No report is known to have such gaps.

import ./filling { look_ahead }

fn gap(y: Int, head_room: Int = 0, foot_room: Int = 0) -> Gap {
  Gap { top: y - head_room, bottom: y + foot_room, can_break: true }
}

fn no_break(y: Int) -> Gap { Gap { ..gap(y), can_break: false } }

fn keep(first: Size, end: Size) -> Keep { Keep { first, end } }

fn cuts_keeping(
  take gaps: List<Gap>,
  take whole_group: List<Keep>,
  page_height: Int,
) -> List<Size> {
  outlooks = look_ahead(gaps, page_height)
  expect outlooks[0].is_usable
  choose(gaps, outlooks, Keeps { whole_group }, page_height)
}

test "a group is split if the report couldn't be laid out otherwise" {
  gaps: List<Gap> = [gap(0), gap(2, 0, 9), no_break(3), gap(4), gap(5)]
  expect cuts_keeping(gaps, [keep(2, 4)], 4) == [0, 3, 4]
}

test "an earlier page ends early if that's the only way to keep a group whole_group" {
  gaps: List<Gap> = [
    gap(0),
    gap(3),
    no_break(4),
    gap(5, 3, 3),
    gap(8, 3, 3),
    no_break(8),
    gap(9),
    gap(13),
  ]
  expect cuts_keeping(gaps, [keep(5, 7)], 8) == [0, 1, 4, 7]
}

test "a group inside one that has to be split is still kept whole_group" {
  gaps: List<Gap> = [gap(0), gap(1, 0, 9), no_break(1), gap(2), gap(3), gap(4)]
  expect cuts_keeping(gaps, [keep(2, 5), keep(3, 5)], 3) == [0, 3, 5]
}

test "if only one of two groups can be whole_group, it's the first" {
  gaps: List<Gap> = [gap(0), gap(1, 0, 2), gap(2, 0, 2), no_break(2), gap(3), gap(4)]
  expect cuts_keeping(gaps, [keep(0, 2), keep(3, 5)], 3) == [0, 4, 5]
}
