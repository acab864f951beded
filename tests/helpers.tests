// The times, items and plans that the worked examples share, and ways to look at their folds.

import walkforward { Fold, Item, Period, Plan, Shortage, Split, Splitter, Status }

pub const day = 24h

pub fn on(days: Int) -> Moment { Moment.epoch() + day * days }

pub fn period(start: Int, end: Int) -> Period { Period { start: on(start), end: on(end) } }

// A Moment holds 2^59 microseconds on each side of 1970.
pub const first_moment = Moment.epoch() - (1 << 59) * 1us
pub const last_moment = Moment.epoch() + (1 << 59) * 1us
pub const all_of_time = last_moment - first_moment

// 31 December 9999, which some records give for an item that's still open.
pub const last_day_of_9999 = on(2_932_896)

pub fn item(began: Int, known: Int) -> Item { Item { began: on(began), known: on(known) } }

pub fn open_item(began: Int) -> Item { Item { began: on(began), known: none } }

// One item a day from day 0. Each begins `offset` after midnight, and is known `wait` after that.
pub fn daily(count: Size, wait: Duration = day, offset: Duration = 0s) -> List<Item> {
  List.filled_by(count, n => Item { began: on(n) + offset, known: on(n) + offset + wait })
}

// Fourteen daily items, except that those at `positions` have this outcome.
pub fn fortnight_except(positions: [Size], known: Moment?) -> List<Item> {
  var items = daily(14)
  for position in positions { items[position].known = known }
  items
}

// Its first fold trains on days 0 to 4, skips 5, and tests on 6 and 7.
pub const short_plan = Plan { training: :rolling(5 * day), test: 2 * day, step: 2 * day, gap: day }
pub const short_with_deadline = Plan { ..short_plan, deadline: 3 * day }

// Its first fold trains on days 0 to 9, skips 10 and 11, and tests on 12 to 16.
pub const long_plan = Plan {
  training: :rolling(10 * day),
  test: 5 * day,
  step: 5 * day,
  gap: 2 * day,
}

pub const long_expanding = Plan { ..long_plan, training: :expanding(10 * day) }

// Returns a Splitter's folds, and expects `split` to give the same ones.
pub fn folds_of(items: [Item], plan: Plan, as_of: Moment?) -> List<Fold> {
  splitter = Splitter(items, plan, as_of)
  folds = List.filled_by(Size(splitter.fold_count()), number => splitter.fold(number))
  expect walkforward.split(items, plan, as_of) == Split {
    usable: folds.filter(fold => fold.status is :usable),
    too_small: folds.filter(fold => fold.status is :too_small(_)),
    incomplete: folds.filter(fold => fold.status is :test_period_open | :outcomes_pending),
    too_many_overdue: folds.filter(fold => fold.status is :too_many_overdue),
  }

  folds
}

pub fn statuses(folds: [Fold]) -> List<Status> { folds.map(fold => fold.status) }

pub fn numbers(folds: [Fold]) -> List<Int> { folds.map(fold => fold.number) }

pub fn usable_test_sets(folds: [Fold]) -> List<List<Size>> {
  folds.filter(fold => fold.status is :usable).map(fold => fold.test)
}

pub fn test_side(fold: Fold) -> (Status, List<Size>, List<Size>) {
  (fold.status, fold.test, fold.overdue)
}

pub const one_training_item_short = Status.too_small(Shortage { training: 1, test: 0 })
pub const one_test_item_short = Status.too_small(Shortage { training: 0, test: 1 })
