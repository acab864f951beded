// The promises about which status one call gives a fold, and how long a deadline lets it wait.

part of walkforward

// A call whose data reached past the item's deadline would be refused.
spec fn never_passes(wait: Duration, position: Size, items: [Item], plan: Plan) -> Bool {
  items.get(position) is some(item) and not ends_in_time(plan, item.began + wait + 1us)
}

// Nobody waits for a fold longer than the deadline. It then scores no late item, and it never gives
// up on one whose outcome was on time, or still could be.
spec fn keeps_deadline(fold: Fold, items: [Item], plan: Plan, reach: Moment) -> Bool {
  wait = plan.deadline else return fold.overdue.is_empty()
  (if fold.status is :test_period_open | :outcomes_pending {
    reach - fold.window.test.end < wait
  } else {
    every position in fold.test {
      settled_within(wait, position, items)
        or (fold.status is :too_small(_) and never_passes(wait, position, items, plan))
    }
  })
    and every position in fold.overdue {
      items.get(position) is some(item)
        and reach - item.began > wait
        and not settled_within(wait, position, items)
    }
}

pub proof fn split_keeps_deadline(items: [Item], plan: Plan, as_of: Moment?) {
  claim if split(items, plan, as_of) returns folds {
    every fold in folds.listed() {
      reach_of(items, as_of) is some(reach) and keeps_deadline(fold, items, plan, reach)
    }
  }

  if split(items, plan, as_of) returns folds and reach_of(items, as_of) is some(reach) {
    prove every fold in folds.listed() { keeps_deadline(fold, items, plan, reach) } by {
      right_fold_keeps_deadline(fold, items, plan, reach, as_of)
    }
  }
}

pub proof fn splitter_keeps_deadline(items: [Item], plan: Plan, as_of: Moment?, number: Int) {
  claim if Splitter(items, plan, as_of) returns splitter {
    if 0 <= number < splitter.fold_count() {
      reach_of(items, as_of) is some(reach)
        and keeps_deadline(splitter.fold(number), items, plan, reach)
    }
  }

  if Splitter(items, plan, as_of) returns splitter and reach_of(items, as_of) is some(reach) {
    if 0 <= number < splitter.fold_count() {
      right_fold_keeps_deadline(splitter.fold(number), items, plan, reach, as_of)
    }
  }
}

proof fn right_fold_keeps_deadline(
  fold: Fold,
  items: [Item],
  plan: Plan,
  reach: Moment,
  as_of: Moment?,
) {
  require plan.is_valid(), reach_of(items, as_of) == reach, is_fold_of(fold, items, plan, as_of)
  claim keeps_deadline(fold, items, plan, reach)
}

// Nobody chases outcomes for nothing. Once its test period is over, a fold is called too small if
// it is, unless it's waiting for an item that could still become overdue. No other fold is.
spec fn is_judged_for_size(fold: Fold, items: [Item], plan: Plan, as_of: Moment?) -> Bool {
  is_over = reach_of(items, as_of) is some(reach) and reach >= fold.window.test.end
  is_short = fold.training.size < plan.min_training or fold.test.size < plan.min_test
  may_change = plan.deadline is some(wait) and any position in fold.test {
    items.get(position) is some(item)
      and not never_passes(wait, position, items, plan)
      and (not settled_within(wait, position, items)
        or (item.known is some(known) and as_of is some(cutoff) and cutoff < known))
  }

  (fold.status is :too_small(_)) == (is_over and is_short and not may_change)
}

// A caller can fit and score a forecast on it: it has enough items, few enough were left out, and
// each has an outcome, which had come by `as_of` if that's given.
spec fn can_be_scored(fold: Fold, items: [Item], plan: Plan, as_of: Moment?) -> Bool {
  fold.training.size >= plan.min_training
    and fold.test.size >= plan.min_test
    and fold.overdue.size * (100 - plan.max_overdue) <= fold.test.size * plan.max_overdue
    and every position in fold.training + fold.test {
      items.get(position) is some(item)
        and item.known is some(known)
        and (as_of is not some(cutoff) or known <= cutoff)
    }
}

// Every good fold is offered, and no other. It's usable exactly when its test period is over, it
// can be scored and none of its test items was late.
spec fn is_offered_if_good(fold: Fold, items: [Item], plan: Plan, as_of: Moment?) -> Bool {
  is_over = reach_of(items, as_of) is some(reach) and reach >= fold.window.test.end
  is_on_time = plan.deadline is not some(wait)
    or every position in fold.test { settled_within(wait, position, items) }
  (fold.status is :usable) == (is_over and is_on_time and can_be_scored(fold, items, plan, as_of))
}

pub proof fn split_judges_folds_exactly(items: [Item], plan: Plan, as_of: Moment?) {
  claim if split(items, plan, as_of) returns folds {
    every fold in folds.listed() {
      is_judged_for_size(fold, items, plan, as_of) and is_offered_if_good(fold, items, plan, as_of)
    }
  }

  // That goes by a fold's status, and this carries it over to a caller who just reads `usable`.
  claim if split(items, plan, as_of) returns folds {
    every fold in folds.usable { fold.status is :usable }
  }

  if split(items, plan, as_of) returns folds {
    prove every fold in folds.listed() {
      is_judged_for_size(fold, items, plan, as_of) and is_offered_if_good(fold, items, plan, as_of)
    } by {
      right_fold_is_judged_exactly(fold, items, plan, as_of)
    }
  }
}

pub proof fn splitter_judges_folds_exactly(items: [Item], plan: Plan, as_of: Moment?, number: Int) {
  claim if Splitter(items, plan, as_of) returns splitter {
    if 0 <= number < splitter.fold_count() {
      is_judged_for_size(splitter.fold(number), items, plan, as_of)
        and is_offered_if_good(splitter.fold(number), items, plan, as_of)
    }
  }

  if Splitter(items, plan, as_of) returns splitter {
    if 0 <= number < splitter.fold_count() {
      right_fold_is_judged_exactly(splitter.fold(number), items, plan, as_of)
    }
  }
}

proof fn right_fold_is_judged_exactly(fold: Fold, items: [Item], plan: Plan, as_of: Moment?) {
  require plan.is_valid(), is_fold_of(fold, items, plan, as_of)
  claim is_judged_for_size(fold, items, plan, as_of)
  claim is_offered_if_good(fold, items, plan, as_of)
}
