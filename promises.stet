// The spec's promises, proved of what a caller gets from `split` and from a Splitter. They're
// worded apart from the terms that the code's own claims use, so that a slip in those would show
// here.

part of walkforward

// No training item's outcome becomes known later than the safety gap before its test period. So
// it's also known at least that long before any test item began.
spec fn has_no_leak(fold: Fold, items: [Item], gap: Duration) -> Bool {
  every trained in fold.training {
    items.get(trained) is some(item)
      and item.known is some(known)
      and fold.window.test.start - known >= gap
      and every tested in fold.test {
        items.get(tested) is some(other) and other.began - known >= gap
      }
  }
}

// Every training item began before every test item, so those that began together are never split.
spec fn splits_no_tie(fold: Fold, items: [Item]) -> Bool {
  every trained in fold.training {
    every tested in fold.test {
      trained < items.size and tested < items.size and items[trained].began < items[tested].began
    }
  }
}

pub proof fn split_never_leaks(items: [Item], plan: Plan, as_of: Moment?) {
  claim if split(items, plan, as_of) returns folds {
    every fold in folds.usable + folds.too_small + folds.incomplete {
      has_no_leak(fold, items, plan.gap) and splits_no_tie(fold, items)
    }
  }
}

pub proof fn splitter_never_leaks(items: [Item], plan: Plan, as_of: Moment?, number: Int) {
  claim if Splitter(items, plan, as_of) returns splitter {
    if 0 <= number < splitter.fold_count() {
      has_no_leak(splitter.fold(number), items, plan.gap)
        and splits_no_tie(splitter.fold(number), items)
    }
  }
}
