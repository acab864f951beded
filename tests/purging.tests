// Which past items a fold trains on, and which it purges.

import walkforward { Fold, Item, Plan, Purged, Reason, Shortage, Splitter, Window, split }
import ./helpers {
  all_of_time, daily, day, folds_of, fortnight_except, item, long_expanding, long_plan, on,
  one_training_item_short, open_item, period, short_plan, short_with_deadline, statuses,
}

test "a fold has its sets, and what was purged" {
  var items = daily(18)
  items[4].known = on(11)
  items[6].known = on(40)
  expect Splitter(items, long_plan).fold(0) == Fold {
    number: 0,
    window: Window { training: period(0, 10), test: period(12, 17) },
    training: [0, 1, 2, 3, 5, 7, 8, 9],
    test: [12, 13, 14, 15, 16],
    overdue: [],
    purged: [
      Purged { position: 4, reason: :known_in_gap },
      Purged { position: 6, reason: :unknown_at_test_start },
      Purged { position: 10, reason: :began_in_gap },
      Purged { position: 11, reason: :began_in_gap },
    ],
    status: :usable,
  }
}

// The fold that trains on days 0 to 9, and tests on 12 to 16, wherever the items lie.
fn first_fold(items: [Item]) -> Fold {
  folds_of(items, Plan { ..long_plan, start: on(0) }, on(17))[0]
}

// Returns none if the item is trained on.
fn reason_for(began: Moment, known: Moment?) -> Reason? {
  fold = first_fold([Item { began, known }])
  if fold.training == [0] { none } else { fold.purged[0].reason }
}

test "an outcome has to be known one gap before the test period" {
  expect reason_for(on(3), on(10)) is none
  expect reason_for(on(3), on(10) + 1us) == :known_in_gap
  expect reason_for(on(3), on(12)) == :known_in_gap
  expect reason_for(on(3), on(12) + 1us) == :unknown_at_test_start
  expect reason_for(on(3), none) == :unknown_at_test_start
}

test "an item that began in the gap is purged, whenever its outcome came" {
  expect reason_for(on(10) - 1us, on(10)) is none
  expect reason_for(on(10), on(each(10, 11, 99))) == :began_in_gap
  expect reason_for(on(11), none) == :began_in_gap
}

test "only items from the training period and the gap are trained on or purged" {
  items = [item(11, 11), item(9, 9), item(-1, 99), item(2, 14), item(0, 1), item(12, 12)]
  fold = first_fold(items)
  expect fold.training == [4, 1]
  expect fold.purged == [
    Purged { position: 3, reason: :unknown_at_test_start },
    Purged { position: 0, reason: :began_in_gap },
  ]
}

test "an item that was purged is trained on once its outcome is old enough" {
  var items = daily(23)
  items[6].known = on(14)
  splitter = Splitter(items, long_expanding)
  expect not splitter.fold(0).training.has(6) and splitter.fold(1).training.has(6)
}

test "with no gap, items that began at the boundary are all tested" {
  items = [item(10, 10), item(0, 10), item(10, 12), item(10, 10), item(15, 15)]
  fold = split(items, Plan { ..long_plan, gap: 0s }).usable[0]
  expect fold.training == [1] and fold.test == [0, 2, 3] and fold.purged.is_empty()
}

test "items that began together can be divided between training and purged" {
  fold = folds_of(daily(14) + [open_item(3)], short_plan, on(14))[0]
  expect fold.status == :usable and fold.training == [0, 1, 2, 3, 4]
  expect fold.purged == [
    Purged { position: 14, reason: :unknown_at_test_start },
    Purged { position: 5, reason: :began_in_gap },
  ]
}

test "an overdue item is trained on in a later fold, unless mature_training is on" {
  items = fortnight_except([6], on(9))
  plan = Plan { ..short_plan, deadline: 2 * day }
  folds = folds_of(items, plan, on(14))
  expect folds[0].test == [7] and folds[0].overdue == [6]
  expect folds[2].training == [4, 5, 6, 7, 8]

  matured = folds_of(items, Plan { ..plan, mature_training: true }, on(14))[2]
  expect matured.training == [4, 5, 7]
  expect matured.purged == [
    Purged { position: 6, reason: :missed_deadline },
    Purged { position: 8, reason: :not_mature },
    Purged { position: 9, reason: :began_in_gap },
  ]
}

test "mature_training purges the items that are too recent, and those that were late" {
  var items = fortnight_except([1], on(5))
  items[4].known = on(6)
  purged_anyway = [
    Purged { position: 4, reason: :known_in_gap },
    Purged { position: 5, reason: :began_in_gap },
  ]

  fold = folds_of(items, short_with_deadline, on(14))[0]
  expect fold.training == [0, 1, 2, 3] and fold.purged == purged_anyway

  mature = Plan { ..short_with_deadline, mature_training: true }
  matured = folds_of(items, mature, on(14))[0]
  expect matured.training == [0, 2]
  expect matured.purged == [
    Purged { position: 1, reason: :missed_deadline },
    Purged { position: 3, reason: :not_mature },
    purged_anyway[0],
    purged_anyway[1],
  ]

  expect folds_of(items, Plan { ..mature, min_training: 3 }, on(14))[0].status
    == :too_small(Shortage { training: 1, test: 0 })
}

test "a deadline may be longer than the training period, which then has no mature item" {
  plan = Plan { ..short_plan, deadline: 6 * day, mature_training: true }
  rolling = folds_of(daily(14), plan, on(14))[..4]
  expect rolling.all(fold => fold.training.is_empty() and fold.status == one_training_item_short)

  expanding = folds_of(daily(14), Plan { ..plan, training: :expanding(5 * day) }, on(14))[..4]
  expect statuses(expanding) == [one_training_item_short, :usable, :usable, :usable]
  expect expanding.map(fold => fold.training) == [[], [0, 1], [0, 1, 2, 3], [0, 1, 2, 3, 4, 5]]
}

test "no item is mature if its deadline is beyond the end of time" {
  folds = folds_of(
    daily(14, wait: 3 * day),
    Plan { ..short_plan, deadline: all_of_time, mature_training: true },
    on(14),
  )
  expect folds[0].training.is_empty()
  expect folds[0].purged[..3] == List.filled_by(3, n => Purged { position: n, reason: :not_mature })
}
