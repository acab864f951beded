// Splits a million shuffled items, to show that the time follows the size of the folds and not the
// number of folds times the number of items.

import random
import tasks
import walkforward { Item, Plan, Splitter }

const count = 1_000_000
const halfway = Moment.epoch() + 500_000m
const last_day_of_9999 = Moment.epoch() + 24h * 2_932_896
const rolling = Plan { training: :rolling(95m), test: 10m, step: 10m, gap: 5m }

fn main() {
  // It takes a second or two. Looking at every item for every fold would take minutes.
  tasks.isolated(limits: tasks.Limits { cpu: :total(30s) }, () => {
    all_known = shuffled_items()
    check_rolling_folds(all_known)
    check_expanding_folds(all_known)

    some_open = with_some_open(all_known)
    check_waiting_folds(some_open)
    check_small_folds(some_open)
    check_folds_with_deadline(some_open)
  })
}

// One item a minute, whose outcome takes ten minutes.
fn shuffled_items() -> List<Item> {
  var items = List.filled_by(count, n => {
    began = Moment.epoch() + 1m * n
    Item { began, known: began + 10m }
  })

  var rng = random.new(1)
  rng.shuffle(edit items)
  items
}

// The same items, except that one in a thousand is still open, and has a stand-in date.
fn with_some_open(items: [Item]) -> List<Item> {
  items.map(item => {
    if item.began.seconds() % 60_000 == 0 { Item { ..item, known: last_day_of_9999 } } else { item }
  })
}

fn check_rolling_folds(items: [Item]) {
  folds = walkforward.split(items, rolling)
  if folds.usable.size != 99_989 or folds.incomplete.size != 1 {
    panic("a rolling fold is missing")
  }

  // Each fold purges the 5 items in the gap, and the 9 before it.
  if folds.usable.any(
    fold => (fold.training.size, fold.purged.size, fold.test.size) != (86, 14, 10)
  ) {
    panic("a rolling fold has the wrong items")
  }
}

fn check_expanding_folds(items: [Item]) {
  expanding = Plan { training: :expanding(9_995m), test: 10_000m, step: 10_000m, gap: 5m }
  splitter = Splitter(items, expanding)
  if splitter.fold_count() != 99 { panic("an expanding fold is missing") }
  for number in 0..splitter.fold_count() {
    if splitter.fold(number).training.size != (number + 1) * 10_000 - 14 {
      panic("an expanding fold has the wrong items")
    }
  }
}

// Halfway through, 499 folds wait for an open item, one waits for a recent outcome, and one's test
// period isn't over.
fn check_waiting_folds(some_open: [Item]) {
  folds = walkforward.split(some_open, rolling, as_of: halfway)
  if folds.usable.size != 49_490 or folds.incomplete.size != 501 {
    panic("the wrong folds are waiting")
  }
}

// If every fold is too small, none waits for an outcome.
fn check_small_folds(some_open: [Item]) {
  folds = walkforward.split(some_open, Plan { ..rolling, min_test: 11 }, as_of: halfway)
  if folds.too_small.size != 49_990 or folds.incomplete.size != 1 {
    panic("a small fold has the wrong status")
  }
}

// With a deadline, the 499 folds that have an open item are complete, and that item is overdue.
fn check_folds_with_deadline(some_open: [Item]) {
  strict = Plan { ..rolling, deadline: 15m, max_overdue: 9, mature_training: true }
  folds = walkforward.split(some_open, strict, as_of: halfway)
  if (folds.usable.size, folds.too_many_overdue.size, folds.incomplete.size) != (49_490, 499, 2) {
    panic("a fold with a deadline has the wrong status")
  }

  // The last five of the 86 items that they'd otherwise train on aren't mature.
  if folds.too_many_overdue.any(
    fold => (fold.training.size, fold.test.size, fold.overdue.size) != (81, 9, 1)
  ) {
    panic("a fold with a deadline has the wrong items")
  }
}
