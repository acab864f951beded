// Which past items a fold trains on, and which it purges.

import walkforward { Fold, Plan, Purged, Shortage, Splitter, Window, split }
import ./helpers {
  all_of_time, daily, day, folds_of, fortnight_except, item, long_expanding, long_plan, on, period,
  short_plan, short_with_deadline,
}

test "a fold has its sets, and what was purged" {
  var items = daily(18)
  items[4].known = on(11)
  items[6].known = on(40)
  expect Splitter(items, long_plan).fold(0) == Fold {
    number: 0,
    window: Window { training: period(0, 10), test: period(12, 17) },
    training: [0, 1, 2, 3, 5, 7, 8, 9],
    test: [12, 13, 14, 15, 16],
    overdue: [],
    purged: [
      Purged { position: 4, reason: :known_in_gap },
      Purged { position: 6, reason: :unknown_at_test_start },
      Purged { position: 10, reason: :began_in_gap },
      Purged { position: 11, reason: :began_in_gap },
    ],
    status: :usable,
  }
}

test "an item that was purged is trained on once its outcome is old enough" {
  var items = daily(23)
  items[6].known = on(14)
  splitter = Splitter(items, long_expanding)
  expect not splitter.fold(0).training.has(6) and splitter.fold(1).training.has(6)
}

test "with no gap, items that began at the boundary are all tested" {
  items = [item(10, 10), item(0, 10), item(10, 12), item(10, 10), item(15, 15)]
  fold = split(items, Plan { ..long_plan, gap: 0s }).usable[0]
  expect fold.training == [1] and fold.test == [0, 2, 3] and fold.purged.is_empty()
}

test "mature_training purges the items that are too recent, and those that were late" {
  var items = fortnight_except([1], on(5))
  items[4].known = on(6)
  purged_anyway = [
    Purged { position: 4, reason: :known_in_gap },
    Purged { position: 5, reason: :began_in_gap },
  ]

  fold = folds_of(items, short_with_deadline, on(14))[0]
  expect fold.training == [0, 1, 2, 3] and fold.purged == purged_anyway

  mature = Plan { ..short_with_deadline, mature_training: true }
  matured = folds_of(items, mature, on(14))[0]
  expect matured.training == [0, 2]
  expect matured.purged == [
    Purged { position: 1, reason: :missed_deadline },
    Purged { position: 3, reason: :not_mature },
    purged_anyway[0],
    purged_anyway[1],
  ]

  expect folds_of(items, Plan { ..mature, min_training: 3 }, on(14))[0].status
    == :too_small(Shortage { training: 1, test: 0 })
}

test "no item is mature if its deadline is beyond the end of time" {
  folds = folds_of(
    daily(14, wait: 3 * day),
    Plan { ..short_plan, deadline: all_of_time, mature_training: true },
    on(14),
  )
  expect folds[0].training.is_empty()
  expect folds[0].purged[..3] == List.filled_by(3, n => Purged { position: n, reason: :not_mature })
}
