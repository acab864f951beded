// Which folds there are, and where they lie in time.

import walkforward { Plan, Shortage, Split, Splitter, Window, split }
import ./helpers {
  daily, day, folds_of, item, long_expanding, long_plan, on, period, short_plan, usable_test_sets,
}

test "a step may differ from the test length" {
  overlapping = split(daily(20), Plan { ..long_plan, test: 3 * day, step: 2 * day })
  expect overlapping.usable.map(fold => fold.test) == [[12, 13, 14], [14, 15, 16], [16, 17, 18]]

  spaced = split(daily(20), Plan { ..long_plan, test: 2 * day, step: 5 * day })
  expect spaced.usable.map(fold => fold.test) == [[12, 13], [17, 18]]
}

test "a plan's start leaves out the items before it" {
  fold = Splitter(daily(30), Plan { ..long_expanding, start: on(7) }).fold(0)
  expect fold.window == Window { training: period(7, 17), test: period(19, 24) }
  expect fold.training.first() == 7
}

test "one older record moves every fold, unless start is given" {
  items = daily(14) + [item(-1, 0)]
  moved = folds_of(items, short_plan, on(14))
  expect moved[0].training == [14, 0, 1, 2, 3]
  expect usable_test_sets(moved) == [[5, 6], [7, 8], [9, 10], [11, 12]]

  anchored = folds_of(items, Plan { ..short_plan, start: on(0) }, on(14))
  expect anchored.size == 5 and anchored == folds_of(daily(14), short_plan, on(14))
}

test "data that doesn't reach a test period gives no folds" {
  expect split(daily(each(0, 1, 12)), long_plan)
    == Split { usable: [], too_small: [], incomplete: [], too_many_overdue: [] }
}

test "with no items there are no folds, unless both ends are given" {
  anchored = Plan { ..long_plan, start: on(0) }
  expect Splitter([], long_plan, as_of: on(17)).fold_count() == 0
  expect Splitter([], anchored).fold_count() == 0
  status = Splitter([], anchored, as_of: on(17)).fold(0).status
  expect status == :too_small(Shortage { training: 1, test: 1 })
  expect Splitter([], Plan { ..long_plan, step: 0s }) fails :step_not_positive
}

test "one item dated far ahead closes every test period before it, unless as_of is given" {
  items = daily(14) + [item(36_500, 36_500)]
  fold = Splitter(items, long_plan).fold(0)
  expect fold.status == :usable and fold.test == [12, 13]
  expect split(items, long_plan, as_of: on(14)) == split(daily(14), long_plan)
}

test "one item dated far back makes a fold for every step since, unless start is given" {
  items = [item(20_800, 20_800), item(20_801, 20_801), item(0, 0)]
  plan = Plan { training: :rolling(1h), test: 1m, step: 1m, gap: 0s }
  expect Splitter(items, plan).fold_count() == 29_953_381
  expect Splitter(items, Plan { ..plan, start: on(20_800) }).fold_count() == 1_381
}
