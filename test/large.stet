// Splits a million shuffled items, to show that the time follows the size of the folds and not the
// number of folds times the number of items.

import random
import tasks
import walkforward { Item, Plan, Splitter }

const count = 1_000_000

fn main() {
  // It takes a second or two. Looking at every item for every fold would take minutes.
  tasks.isolated(limits: tasks.Limits { cpu: :total(30s) }, () => split_a_million())
}

fn split_a_million() {
  // One item a minute, whose outcome takes ten minutes.
  var items = List.filled_by(count, n => {
    began = Moment.epoch() + 1m * n
    Item { began, known: began + 10m }
  })

  var rng = random.new(1)
  rng.shuffle(edit items)

  // Each fold purges the 5 items in the gap, and the 9 before it.
  rolling = Plan { training: :rolling(95m), test: 10m, step: 10m, gap: 5m }
  folds = walkforward.split(items, rolling)
  if folds.usable.size != 99_989 or folds.incomplete.size != 1 {
    panic("a rolling fold is missing")
  }

  if folds.usable.any(
    fold => (fold.training.size, fold.purged.size, fold.test.size) != (86, 14, 10)
  ) {
    panic("a rolling fold has the wrong items")
  }

  splitter =
    Splitter(items, Plan { training: :expanding(9_995m), test: 10_000m, step: 10_000m, gap: 5m })
  if splitter.fold_count() != 99 { panic("an expanding fold is missing") }
  for number in 0..splitter.fold_count() {
    if splitter.fold(number).training.size != (number + 1) * 10_000 - 14 {
      panic("an expanding fold has the wrong items")
    }
  }

  // One item in a thousand is still open, and is dated 31 December 9999.
  for edit item in items {
    if item.began.seconds() % 60_000 == 0 { item.known = Moment.epoch() + 24h * 2_932_896 }
  }

  // Halfway through, 499 folds wait for those, one for a recent outcome, and one is still open.
  replayed = walkforward.split(items, rolling, as_of: Moment.epoch() + 500_000m)
  if replayed.usable.size != 49_490 or replayed.incomplete.size != 501 {
    panic("a replayed fold has the wrong status")
  }

  // If they're too small, only the open one is incomplete.
  small = walkforward.split(items, Plan { ..rolling, min_test: 11 }, Moment.epoch() + 500_000m)
  if small.too_small.size != 49_990 or small.incomplete.size != 1 {
    panic("a small fold has the wrong status")
  }

  // With a deadline, those 499 are complete, and each has one of its ten items overdue.
  strict = Plan { ..rolling, deadline: 15m, max_overdue: 9, mature_training: true }
  settled = walkforward.split(items, strict, as_of: Moment.epoch() + 500_000m)
  if (settled.usable.size, settled.too_many_overdue.size, settled.incomplete.size)
      != (49_490, 499, 2) {
    panic("a fold with a deadline has the wrong status")
  }

  // The last five of the 86 items that they trained on before aren't mature.
  if settled.too_many_overdue.any(
    fold => (fold.training.size, fold.test.size, fold.overdue.size) != (81, 9, 1)
  ) {
    panic("a fold with a deadline has the wrong items")
  }
}
