// The mistakes in a caller's data that README.md warns of: what each does, and that its advice
// mends it.

import walkforward { Item, Plan, Purged, Shortage, Status }
import ./helpers { daily, day, folds_of, on, short_plan, short_with_deadline, usable_test_sets }

const no_gap = Plan { ..short_plan, gap: 0s, start: on(0) }

// Each item begins at 09:00, and is known at 17:00 the next day.
const with_true_times = daily(14, wait: day + 8h, offset: 9h)

test "an outcome that's rounded down can be trained on though it came in the test period" {
  truly = folds_of(with_true_times, no_gap, on(14))[0]
  expect truly.training == [0, 1, 2, 3] and truly.test == [5, 6]
  expect truly.purged == [Purged { position: 4, reason: :unknown_at_test_start }]

  rounded = folds_of(daily(14), no_gap, on(14))[0]
  expect rounded.training == [0, 1, 2, 3, 4] and rounded.purged.is_empty()
}

test "an outcome that's given as the midnight that ends its day is purged like the true one" {
  folds = folds_of(daily(14, wait: 2 * day), no_gap, on(14))
  expect folds.size == 5 and folds == folds_of(with_true_times, no_gap, on(14))
  expect folds[1].training == [2, 3, 4, 5] and folds[1].test == [7, 8]
  expect folds[1].purged == [Purged { position: 6, reason: :unknown_at_test_start }]
}

type Hour = Int where 0 <= it < 14 * 24
type Hours = Int where 0 <= it <= 72

data TrueTimes { began: Hour, wait: Hours }

test "rounding beginnings down and outcomes up to midnight keeps the whole gap" (
  rows: List<TrueTimes>,
  gap: Hours,
) {
  items = rows.map(row => {
    Item { began: on(row.began / 24), known: on((row.began + row.wait) / 24 + 1) }
  })

  for fold in folds_of(items, Plan { ..no_gap, gap: 1h * gap }, on(14)) {
    for position in fold.training {
      truly_known = on(0) + 1h * (rows[position].began + rows[position].wait)
      expect fold.window.test.start - truly_known >= 1h * gap
    }
  }
}

test "an as_of later than the export makes a half-filled fold look complete" {
  items = daily(14)
  folds = folds_of(items[..7], short_plan, on(7))
  expect folds.size == 1 and folds[0].status == :test_period_open and folds[0].test == [6]

  premature = folds_of(items[..7], short_plan, on(14))
  too_small = Status.too_small(Shortage { training: 0, test: 1 })
  expect premature[0].status == :usable and premature[0].test == [6]
  expect premature[1..4].all(fold => fold.status == too_small)
}

test "an as_of later than the export makes an open item overdue too soon" {
  var items = daily(14)
  items[6].known = none
  expect folds_of(items[..7], short_with_deadline, on(7))[0].overdue.is_empty()
  expect folds_of(items[..7], short_with_deadline, on(14))[0].overdue == [6]
}

test "a change of the clocks moves items between folds, unless their offset is fixed" {
  fixed = daily(14)
  changed = fixed[..7] + daily(14, offset: -1h)[7..]
  expect usable_test_sets(folds_of(changed, short_plan, on(14)))
    == [[6, 7, 8], [9, 10], [11, 12], [13]]
  expect usable_test_sets(folds_of(fixed, short_plan, on(14)))
    == [[6, 7], [8, 9], [10, 11], [12, 13]]
}
