// How a fold with no deadline waits for its test period to end, and then for its outcomes.

import walkforward { Purged, Splitter }
import ./helpers {
  daily, day, folds_of, last_day_of_9999, long_plan, on, one_test_item_short, short_plan, statuses,
}

test "a test period is open until an item or the caller says that it's over" {
  expect Splitter(daily(17), long_plan).fold(0).status == :test_period_open
  expect Splitter(daily(18), long_plan).fold(0).status == :usable
  expect Splitter(daily(17), long_plan, as_of: on(17)).fold(0).status == :usable
  expect Splitter(daily(99), long_plan, as_of: on(17) - 1us).fold(0).status == :test_period_open
}

test "an open test period lists the items that began after as_of" {
  folds = folds_of(daily(14, wait: 3 * day), short_plan, on(12))
  expect folds[3].status == :test_period_open and folds[3].test == [12, 13]
}

test "a fold waits for the outcomes of its test items" {
  var items = daily(18)
  items[16].known = none
  fold = Splitter(items, long_plan).fold(0)
  expect fold.status == :outcomes_pending and fold.test.has(16) and not fold.is_complete()
}

test "an outcome dated after as_of isn't known yet" {
  var items = daily(17)
  items[16].known = on(40)
  expect Splitter(items, long_plan, as_of: on(17)).fold(0).status == :outcomes_pending
}

test "an outcome dated at as_of is known, and one dated after it isn't" {
  folds = folds_of(daily(14, wait: 3 * day), short_plan, on(14))
  expect statuses(folds) == [:usable, :usable, :usable, :outcomes_pending, :test_period_open]
  expect folds[3].training == [6, 7, 8] and folds[3].test == [12, 13]
}

test "an outcome dated a microsecond after as_of isn't known" {
  folds = folds_of(daily(14, wait: 3 * day), short_plan, on(14) - 1us)
  expect statuses(folds) == [:usable, :usable, :outcomes_pending, :test_period_open]
}

test "a fold is usable once as_of reaches its last outcome" {
  folds = folds_of(daily(14, wait: 3 * day), short_plan, on(16))
  expect statuses(folds)
    == [:usable, :usable, :usable, :usable, one_test_item_short, :test_period_open]
}

test "without as_of, an outcome counts even if it comes after the latest item began" {
  folds = folds_of(daily(14, wait: 3 * day), short_plan, none)
  expect statuses(folds) == [:usable, :usable, :usable, :test_period_open]
}

test "an outcome dated 31 December 9999 is the same as none" {
  var items = daily(14, wait: 3 * day)
  items[6].known = last_day_of_9999
  folds = folds_of(items, short_plan, on(14))
  expect statuses(folds)
    == [:outcomes_pending, :usable, :usable, :outcomes_pending, :test_period_open]
  expect folds[2].training == [4, 5]
  expect folds[2].purged.has(Purged { position: 6, reason: :unknown_at_test_start })

  items[6].known = none
  expect folds_of(items, short_plan, on(14)) == folds
}
