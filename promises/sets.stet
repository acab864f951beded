// The promises about which items one call puts in each of a fold's sets.

part of walkforward

// No training item's outcome becomes known later than the safety gap before its test period. So
// it's also known at least that long before any test item began.
spec fn has_no_leak(fold: Fold, items: [Item], gap: Duration) -> Bool {
  every trained in fold.training {
    items.get(trained) is some(item)
      and item.known is some(known)
      and fold.window.test.start - known >= gap
      and every tested in fold.test {
        items.get(tested) is some(other) and other.began - known >= gap
      }
  }
}

pub proof fn split_never_leaks(items: [Item], plan: Plan, as_of: Moment?) {
  claim if split(items, plan, as_of) returns folds {
    every fold in folds.listed() { has_no_leak(fold, items, plan.gap) }
  }
}

pub proof fn splitter_never_leaks(items: [Item], plan: Plan, as_of: Moment?, number: Int) {
  claim if Splitter(items, plan, as_of) returns splitter {
    if 0 <= number < splitter.fold_count() { has_no_leak(splitter.fold(number), items, plan.gap) }
  }
}

// Every training item began before every test item, so those that began together are never split.
spec fn splits_no_tie(fold: Fold, items: [Item]) -> Bool {
  every trained in fold.training {
    every tested in fold.test {
      trained < items.size and tested < items.size and items[trained].began < items[tested].began
    }
  }
}

pub proof fn split_never_splits_ties(items: [Item], plan: Plan, as_of: Moment?) {
  claim if split(items, plan, as_of) returns folds {
    every fold in folds.listed() { splits_no_tie(fold, items) }
  }
}

pub proof fn splitter_never_splits_ties(items: [Item], plan: Plan, as_of: Moment?, number: Int) {
  claim if Splitter(items, plan, as_of) returns splitter {
    if 0 <= number < splitter.fold_count() { splits_no_tie(splitter.fold(number), items) }
  }
}

// Purging everything would leak nothing and lose nothing. So this says that no good item is wasted:
// one that's purged began within the gap, or had no outcome by the time that the gap began. With
// `mature_training`, it may instead have had a deadline after that time, or an outcome that was
// late.
spec fn wastes_no_item(fold: Fold, items: [Item], plan: Plan) -> Bool {
  every purged in fold.purged {
    items.get(purged.position) is some(item)
      and (fold.window.test.start - item.began <= plan.gap
        or item.known is not some(known)
        or fold.window.test.start - known < plan.gap
        or (plan.mature_training
          and plan.deadline is some(wait)
          and (fold.window.training.end - item.began < wait or known - item.began > wait)))
  }
}

pub proof fn split_wastes_no_item(items: [Item], plan: Plan, as_of: Moment?) {
  claim if split(items, plan, as_of) returns folds {
    every fold in folds.listed() { wastes_no_item(fold, items, plan) }
  }
}

pub proof fn splitter_wastes_no_item(items: [Item], plan: Plan, as_of: Moment?, number: Int) {
  claim if Splitter(items, plan, as_of) returns splitter {
    if 0 <= number < splitter.fold_count() { wastes_no_item(splitter.fold(number), items, plan) }
  }
}

// A forecast is fitted on the kind of item that it's scored on: each had the whole wait in which to
// settle, and did.
spec fn trains_on_mature_items(fold: Fold, items: [Item], plan: Plan) -> Bool {
  plan.deadline is some(wait) and every position in fold.training {
    items.get(position) is some(item)
      and fold.window.training.end - item.began >= wait
      and settled_within(wait, position, items)
  }
}

pub proof fn split_trains_on_mature_items(items: [Item], plan: Plan, as_of: Moment?) {
  require plan.mature_training
  claim if split(items, plan, as_of) returns folds {
    every fold in folds.listed() { trains_on_mature_items(fold, items, plan) }
  }
}

pub proof fn splitter_trains_on_mature_items(
  items: [Item],
  plan: Plan,
  as_of: Moment?,
  number: Int,
) {
  require plan.mature_training
  claim if Splitter(items, plan, as_of) returns splitter {
    if 0 <= number < splitter.fold_count() {
      trains_on_mature_items(splitter.fold(number), items, plan)
    }
  }
}

// An item that began within the fold is listed once, and no other item is listed at all.
spec fn loses_no_item(fold: Fold, items: [Item]) -> Bool {
  listed = fold.training + fold.purged.map(purged => purged.position) + fold.test + fold.overdue
  (every position, item in items {
    listed.has(position) == (fold.window.training.start <= item.began < fold.window.test.end)
  })
    and every j in 0..listed.size {
      every i in 0..j { listed[i] != listed[j] }
    }
}

pub proof fn split_loses_no_item(items: [Item], plan: Plan, as_of: Moment?) {
  claim if split(items, plan, as_of) returns folds {
    every fold in folds.listed() { loses_no_item(fold, items) }
  }

  if split(items, plan, as_of) returns folds and reach_of(items, as_of) is some(reach) {
    prove every fold in folds.listed() { loses_no_item(fold, items) } by {
      right_sets_lose_no_item(fold, items, plan, reach)
    }
  }
}

pub proof fn splitter_loses_no_item(items: [Item], plan: Plan, as_of: Moment?, number: Int) {
  claim if Splitter(items, plan, as_of) returns splitter {
    if 0 <= number < splitter.fold_count() { loses_no_item(splitter.fold(number), items) }
  }

  if Splitter(items, plan, as_of) returns splitter and reach_of(items, as_of) is some(reach) {
    if 0 <= number < splitter.fold_count() {
      right_sets_lose_no_item(splitter.fold(number), items, plan, reach)
    }
  }
}

proof fn right_sets_lose_no_item(fold: Fold, items: [Item], plan: Plan, reach: Moment) {
  require has_right_sets(fold, items, plan, reach)
  require fold.window.training.start <= fold.window.training.end
  require fold.window.training.end <= fold.window.test.start <= fold.window.test.end
  claim loses_no_item(fold, items)
}
