// Worked examples of which folds can be used, as a user sees them from `split` and a Splitter.

import walkforward { Fold, Item, Plan, Purged, Shortage, Split, Splitter, Status }

const day = 24h

fn on(days: Int) -> Moment { Moment.epoch() + day * days }

// Fold 0 tests days 6 and 7, fold 1 days 8 and 9, and so on.
const plan = Plan { training: :rolling(5 * day), test: 2 * day, step: 2 * day, gap: day }

// One item a day on days 0 to 13, each known three days after it began.
fn fortnight() -> List<Item> {
  List.filled_by(14, n => Item { began: on(n), known: on(n + 3) })
}

// A Splitter's folds, once `split` has given the same ones.
fn folds_of(items: [Item], asked: Plan, as_of: Moment?) -> List<Fold> {
  splitter = Splitter(items, asked, as_of)
  folds = List.filled_by(Size(splitter.fold_count()), number => splitter.fold(number))
  expect walkforward.split(items, asked, as_of) == Split {
    usable: folds.filter(fold => fold.status is :usable),
    too_small: folds.filter(fold => fold.status is :too_small(_)),
    incomplete: folds.filter(fold => fold.status is :test_period_open | :outcomes_pending),
  }

  folds
}

fn statuses(folds: [Fold]) -> List<Status> { folds.map(fold => fold.status) }

const one_test_item_short = Status.too_small(Shortage { training: 0, test: 1 })

test "an outcome dated at as_of is known, and one dated after it isn't" {
  folds = folds_of(fortnight(), plan, on(14))
  expect statuses(folds) == [:usable, :usable, :usable, :outcomes_pending, :test_period_open]
  expect folds[3].training == [6, 7, 8] and folds[3].test == [12, 13]
}

test "an outcome dated a microsecond after as_of isn't known" {
  folds = folds_of(fortnight(), plan, on(14) - 1us)
  expect statuses(folds) == [:usable, :usable, :outcomes_pending, :test_period_open]
}

test "a fold is usable once as_of reaches its last outcome" {
  folds = folds_of(fortnight(), plan, on(16))
  expect statuses(folds)
    == [:usable, :usable, :usable, :usable, one_test_item_short, :test_period_open]
}

test "without as_of, an outcome counts even if it comes after the latest item began" {
  folds = folds_of(fortnight(), plan, none)
  expect statuses(folds) == [:usable, :usable, :usable, :test_period_open]
}

test "an outcome dated 31 December 9999 is the same as none" {
  var items = fortnight()
  items[6].known = on(2_932_896)
  folds = folds_of(items, plan, on(14))
  expect statuses(folds)
    == [:outcomes_pending, :usable, :usable, :outcomes_pending, :test_period_open]
  expect folds[2].training == [4, 5]
  expect folds[2].purged.has(Purged { position: 6, reason: :unknown_at_test_start })

  items[6].known = none
  expect folds_of(items, plan, on(14)) == folds
}

test "a fold with an outcome after as_of isn't judged for size" {
  folds = folds_of(fortnight(), Plan { ..plan, min_test: 3 }, on(14))
  expect statuses(folds)
    == List.filled(3, one_test_item_short) + [:outcomes_pending, :test_period_open]
}

test "an open test period lists the items that began after as_of" {
  folds = folds_of(fortnight(), plan, on(12))
  expect folds[3].status == :test_period_open and folds[3].test == [12, 13]
}

test "a gap of 45 days is accepted" {
  items = List.filled_by(60, n => Item { began: on(n), known: on(n) })
  long_gap = Plan { training: :rolling(10 * day), test: 5 * day, step: 5 * day, gap: 45 * day }
  folds = folds_of(items, long_gap, on(60))
  expect statuses(folds) == [:usable, :test_period_open]
  expect folds[0].training == List<Size>.filled_by(10, n => n)
  expect folds[0].test == [55, 56, 57, 58, 59]
  expect folds[0].purged
    == List.filled_by(45, n => Purged { position: 10 + n, reason: :began_in_gap })
}

test "a plan may ask for 200,000 training items" {
  folds = folds_of(fortnight(), Plan { ..plan, min_training: 200_000 }, on(14))
  too_small = Status.too_small(Shortage { training: 199_997, test: 0 })
  expect statuses(folds) == List.filled(3, too_small) + [:outcomes_pending, :test_period_open]
}
