// Tries thousands of random reports, both against the plain paginator and as a reader would see
// them. Most tests end by counting the cases that matter, to show that enough of them were drawn.

import pagination { Group, Height, Item, Level, paginate }
import random
import ./model { kept_groups }
import ./random_checks {
  Ending, Suspect, come_out_differently, expect_harmless_requests, expect_plain, expect_sensible,
  group_names, has_no_bare_heading, height_of, is_in_group, outcome_of, renumbered, suspects_in,
}
import ./random_reports {
  Features, awkward_report, cramped_group, long_report, make_extreme, random_group, random_trials,
  with_empty_groups, with_features, with_new_pages, with_requests,
}

// Reports of every kind.

test "random reports come out as the plain paginator has them" {
  set_time_limit(120s)
  var rng = random.new(1), endings = List<Ending>()
  for _ in 0..3000 {
    report = random_group(edit rng, "r", 0)
    endings.push(expect_plain(report, rng.below(40)))
  }

  expect endings.count(ending => ending is :many_pages) > 200
  expect Ending.all.filter(ending => not endings.has(ending)) == [:too_large]
}

test "heights and amounts near the ends of Int come out as the plain paginator has them" {
  set_time_limit(120s)
  features = each(Features.all)
  var rng = random.new(3), endings = List<Ending>()

  // With the larger unit, the bands at one break often add up to more than an Int.
  for parts in [24, 8] {
    unit = Int.max_value() / parts
    for _ in 0..2000 {
      var plain = random_group(edit rng, "r", 0)
      make_extreme(edit plain, edit rng, unit)
      report = with_features(plain, edit rng, features, rarity: 3 + rng.below(2))
      endings.push(expect_plain(report, rng.below(parts + 1) * unit))
    }
  }

  expect Ending.all.all(wanted => endings.count(ending => ending == wanted) >= 40)
}

test "any report is laid out sensibly or refused" (report: Group, page_height: Height) {
  _ = expect_plain(report, page_height)
  pages = paginate(report, page_height) catch _ { return }
  expect_sensible(report, page_height, pages)
}

test "on roomy pages, nothing is too tall, no heading is bare and no short group is split" {
  set_time_limit(120s)
  var rng = random.new(2), long_count = 0
  for _ in 0..1000 {
    items = List.filled_by(8, at => Item.group(random_group(edit rng, "r.{at}", 1)))
    report = Group { name: "r", level: Level { footer: 1, running_total: 1 }, items }
    pages = paginate(report, 70)
    expect_sensible(report, 70, pages)
    expect pages.all(page => has_no_bare_heading(page.bands))
    for name in group_names(report, group => group.level.keep_together and height_of(group) <= 20) {
      expect pages.count(page => page.bands.any(band => is_in_group(band, name))) <= 1
    }

    if pages.size >= 3 { long_count += 1 }
  }

  expect long_count > 200
}

test "adding or removing empty groups changes nothing but the indexes of later groups" {
  set_time_limit(120s)
  features = each(Features.all)
  var rng = random.new(5)
  for at in 0..6000 {
    var plain = if at < 3000 { random_group(edit rng, "r", 0) } else { long_report(edit rng) }
    if at % 3 == 0 { make_extreme(edit plain, edit rng, 1) }
    report = with_features(plain, edit rng, features, rarity: 4)
    padded = with_empty_groups(report, edit rng, features)
    page_height = rng.below(40)
    expect outcome_of(padded, page_height) == renumbered(outcome_of(report, page_height), padded)
  }
}

// Groups that are kept whole.

test "a kept group that fits on a fresh page is never split" {
  set_time_limit(120s)
  var rng = random.new(4), whole_count = 0
  for at in 0..6000 {
    report = if at < 3000 { awkward_report(edit rng) } else { random_group(edit rng, "r", 0) }
    page_height = 12 + rng.below(12)
    pages = paginate(report, page_height) catch _ { continue }
    verdicts = kept_groups(report, page_height, pages).filter(group => group.fits_fresh_page)
    expect not verdicts.any(group => group.is_split)
    if pages.size > 1 { whole_count += verdicts.size }
    _ = expect_plain(report, page_height)
  }

  expect whole_count >= 1000
}

test "a kept group is whole wherever a layout has it whole, whatever the requests" {
  set_time_limit(120s)
  var rng = random.new(15), tight_count = 0, split_count = 0
  for _ in 0..3000 {
    plain = with_new_pages(cramped_group(edit rng, "r", 0), edit rng, 12)
    asking = with_requests(plain, edit rng, 3)
    page_height = 8 + rng.below(10)
    for report in [plain, asking] { _ = expect_plain(report, page_height) }

    pages = paginate(plain, page_height) catch _ { continue }
    verdicts = kept_groups(plain, page_height, pages)
    expect kept_groups(asking, page_height, paginate(asking, page_height)) == verdicts
    expect not verdicts.any(group => group.is_split and group.fits_fresh_page)
    tight_count += verdicts.count(group => not group.is_split and not group.fits_fresh_page)
    split_count += verdicts.count(group => group.is_split)
  }

  expect tight_count > 100
  expect split_count > 1000
}

// Requests and new pages.

test "requests are granted as the plain paginator grants them" {
  set_time_limit(120s)
  trials = random_trials(7)
  for trial in trials { _ = expect_plain(trial.asking, trial.page_height) }

  expect trials.count(trial => come_out_differently(trial.plain, trial.asking, trial.page_height))
    > 150
}

test "requests change no refusal, and split no kept group" {
  set_time_limit(120s)
  trials = random_trials(8)
  for trial in trials { expect_harmless_requests(trial) }

  expect trials.count(trial => come_out_differently(trial.plain, trial.asking, trial.page_height))
    > 150
}

test "new pages come out as the plain paginator has them, with requests and without" {
  set_time_limit(120s)
  var rng = random.new(11), moved_count = 0
  for trial in random_trials(11) {
    forced = trial.on_new_pages(edit rng)
    for report in [forced.plain, forced.asking] { _ = expect_plain(report, trial.page_height) }
    if come_out_differently(trial.plain, forced.plain, trial.page_height) { moved_count += 1 }
  }

  expect moved_count > 1000
}

test "no page has a row from before a new page's group, and requests still do no harm" {
  set_time_limit(120s)
  var rng = random.new(12), moved_count = 0
  for trial in random_trials(12) {
    forced = trial.on_new_pages(edit rng)
    expect_harmless_requests(forced)
    if come_out_differently(trial.plain, forced.plain, trial.page_height) { moved_count += 1 }
  }

  expect moved_count > 1000
}

// Refusals.

test "if any row or footer is taller than the page, the first of them is named" {
  set_time_limit(120s)
  var rng = random.new(6), endings = List<Ending>()
  for _ in 0..3000 {
    report = random_group(edit rng, "r", 0)
    page_height = rng.below(8)
    first = suspects_in(report).first_where(suspect => suspect.height > page_height) else continue
    named = match outcome_of(report, page_height) {
      :refused(:row_too_tall(culprit) | :footer_too_tall(culprit)) => some(culprit.name)
      else => none
    }

    expect named == first.name
    endings.push(expect_plain(report, page_height))
  }

  expect endings.count(ending => ending is :row_too_tall) > 1000
  expect endings.count(ending => ending is :footer_too_tall) > 50
}

test "a refusal says how much of the height is that of the row or footer that it names" {
  set_time_limit(120s)
  var rng = random.new(16), alone_count = 0, shared_count = 0
  for at in 0..3000 {
    // With the larger unit, the rest of the page is often taller than an Int.
    unit = if at % 2 == 0 { 1 } else { Int.max_value() / 8 }
    var plain = random_group(edit rng, "r", 0)
    make_extreme(edit plain, edit rng, unit)
    report = with_new_pages(plain, edit rng, 4)
    :refused(problem) = outcome_of(report, rng.below(9) * unit) else continue
    needed = match problem {
      :row_too_tall(culprit) | :footer_too_tall(culprit) => culprit.needed
      :total_too_large(_) => continue
    }

    message = "{problem}"
    (named, figures) = message.cut_text(" needs a page ")
    Suspect { height, .. } = suspects_in(report).first_where(suspect => suspect.in_message == named)
      else panic("no such row or footer")
    if needed == height {
      expect figures == "{needed} tall"
      alone_count += 1
    } else {
      expect figures
        == "{needed} tall: {height} for itself, "
          + "and {needed - height} for the bands that must share its page"
      shared_count += 1
    }
  }

  expect alone_count > 30 and shared_count > 1000
}
