// The mistakes in a caller's data that README.md warns of: what each does, and that its advice
// mends it.

import walkforward { Fold, Item, Plan, Purged, Shortage, Splitter, Status }

const day = 24h

fn on(days: Int) -> Moment { Moment.epoch() + day * days }

const plan = Plan { training: :rolling(5 * day), test: 2 * day, step: 2 * day, gap: day }
const no_gap = Plan { ..plan, gap: 0s, start: on(0) }

fn folds_of(items: [Item], asked: Plan, as_of: Moment) -> List<Fold> {
  splitter = Splitter(items, asked, as_of)
  List.filled_by(Size(splitter.fold_count()), number => splitter.fold(number))
}

// One item a day on days 0 to 13. Both times count from the midnight that starts the item's day.
fn fortnight(began: Duration, known: Duration) -> List<Item> {
  List.filled_by(14, n => Item { began: on(n) + began, known: on(n) + known })
}

test "an outcome that's rounded down can be trained on though it came in the test period" {
  truly = folds_of(fortnight(9h, day + 17h), no_gap, on(14))[0]
  expect truly.training == [0, 1, 2, 3] and truly.test == [5, 6]
  expect truly.purged == [Purged { position: 4, reason: :unknown_at_test_start }]

  rounded = folds_of(fortnight(0s, day), no_gap, on(14))[0]
  expect rounded.training == [0, 1, 2, 3, 4] and rounded.purged.is_empty()
}

test "it's purged if it's given as the midnight that ends its day" {
  folds = folds_of(fortnight(0s, 2 * day), no_gap, on(14))
  expect folds.size == 5 and folds == folds_of(fortnight(9h, day + 17h), no_gap, on(14))
  expect folds[1].training == [2, 3, 4, 5] and folds[1].test == [7, 8]
  expect folds[1].purged == [Purged { position: 6, reason: :unknown_at_test_start }]
}

type Hour = Int where 0 <= it < 14 * 24
type Hours = Int where 0 <= it <= 72

data TrueTimes { began: Hour, wait: Hours }

test "dates that are given that way keep the whole gap" (rows: List<TrueTimes>, gap: Hours) {
  items = rows.map(row => {
    Item { began: on(row.began / 24), known: on((row.began + row.wait) / 24 + 1) }
  })

  for fold in folds_of(items, Plan { ..no_gap, gap: 1h * gap }, on(14)) {
    for position in fold.training {
      truly_known = on(0) + 1h * (rows[position].began + rows[position].wait)
      expect fold.window.test.start - truly_known >= 1h * gap
    }
  }
}

test "an as_of later than the export makes a half-filled fold look complete" {
  items = fortnight(0s, day)
  folds = folds_of(items[..7], plan, on(7))
  expect folds.size == 1 and folds[0].status == :test_period_open and folds[0].test == [6]

  later = folds_of(items[..7], plan, on(14))
  too_small = Status.too_small(Shortage { training: 0, test: 1 })
  expect later[0].status == :usable and later[0].test == [6]
  expect later[1..4].all(fold => fold.status == too_small)
}

test "an as_of later than the export makes an open item overdue too soon" {
  var items = fortnight(0s, day)
  items[6].known = none
  with_deadline = Plan { ..plan, deadline: 3 * day }
  expect folds_of(items[..7], with_deadline, on(7))[0].overdue.is_empty()
  expect folds_of(items[..7], with_deadline, on(14))[0].overdue == [6]
}

fn usable_test_sets(items: [Item]) -> List<List<Size>> {
  walkforward.split(items, plan, on(14)).usable.map(fold => fold.test)
}

test "a change of the clocks moves items between folds, unless their offset is fixed" {
  fixed = fortnight(0s, day)
  forward = fortnight(-1h, day - 1h)
  expect usable_test_sets(fixed[..7] + forward[7..]) == [[6, 7, 8], [9, 10], [11, 12], [13]]
  expect usable_test_sets(fixed) == [[6, 7], [8, 9], [10, 11], [12, 13]]
}
