// The spec's promises, proved of what a caller gets from `split` and from a Splitter. They're
// worded apart from the terms that the code's own claims use, so that a slip in those would show
// here.

part of walkforward

spec fn Split.listed(self) -> [Fold] { @usable + @too_small + @too_many_overdue + @incomplete }

// No training item's outcome becomes known later than the safety gap before its test period. So
// it's also known at least that long before any test item began.
spec fn has_no_leak(fold: Fold, items: [Item], gap: Duration) -> Bool {
  every trained in fold.training {
    items.get(trained) is some(item)
      and item.known is some(known)
      and fold.window.test.start - known >= gap
      and every tested in fold.test {
        items.get(tested) is some(other) and other.began - known >= gap
      }
  }
}

// Every training item began before every test item, so those that began together are never split.
spec fn splits_no_tie(fold: Fold, items: [Item]) -> Bool {
  every trained in fold.training {
    every tested in fold.test {
      trained < items.size and tested < items.size and items[trained].began < items[tested].began
    }
  }
}

pub proof fn split_never_leaks(items: [Item], plan: Plan, as_of: Moment?) {
  claim if split(items, plan, as_of) returns folds {
    every fold in folds.listed() {
      has_no_leak(fold, items, plan.gap) and splits_no_tie(fold, items)
    }
  }
}

pub proof fn splitter_never_leaks(items: [Item], plan: Plan, as_of: Moment?, number: Int) {
  claim if Splitter(items, plan, as_of) returns splitter {
    if 0 <= number < splitter.fold_count() {
      has_no_leak(splitter.fold(number), items, plan.gap)
        and splits_no_tie(splitter.fold(number), items)
    }
  }
}

// Purging everything would leak nothing and lose nothing. So this says that no good item is wasted:
// one that's purged began within the gap, or had no outcome by the time that the gap began. With
// `mature_training`, it may instead have had a deadline after that time, or an outcome that was
// late.
spec fn wastes_no_item(fold: Fold, items: [Item], plan: Plan) -> Bool {
  every purged in fold.purged {
    items.get(purged.position) is some(item)
      and (fold.window.test.start - item.began <= plan.gap
        or item.known is not some(known)
        or fold.window.test.start - known < plan.gap
        or (plan.mature_training
          and plan.deadline is some(wait)
          and (fold.window.training.end - item.began < wait or known - item.began > wait)))
  }
}

pub proof fn split_wastes_no_item(items: [Item], plan: Plan, as_of: Moment?) {
  claim if split(items, plan, as_of) returns folds {
    every fold in folds.listed() { wastes_no_item(fold, items, plan) }
  }
}

pub proof fn splitter_wastes_no_item(items: [Item], plan: Plan, as_of: Moment?, number: Int) {
  claim if Splitter(items, plan, as_of) returns splitter {
    if 0 <= number < splitter.fold_count() { wastes_no_item(splitter.fold(number), items, plan) }
  }
}

// A caller can fit and score a forecast on it: it has enough items, few enough were left out, and
// each has an outcome, which had come by `as_of` if that's given.
spec fn can_be_scored(fold: Fold, items: [Item], plan: Plan, as_of: Moment?) -> Bool {
  fold.training.size >= plan.min_training
    and fold.test.size >= plan.min_test
    and fold.overdue.size * (100 - plan.max_overdue) <= fold.test.size * plan.max_overdue
    and every position in fold.training + fold.test {
      items.get(position) is some(item)
        and item.known is some(known)
        and (as_of is not some(now) or known <= now)
    }
}

pub proof fn split_offers_only_scorable_folds(items: [Item], plan: Plan, as_of: Moment?) {
  claim if split(items, plan, as_of) returns folds {
    every fold in folds.usable { can_be_scored(fold, items, plan, as_of) }
  }
}

pub proof fn splitter_offers_only_scorable_folds(
  items: [Item],
  plan: Plan,
  as_of: Moment?,
  number: Int,
) {
  claim if Splitter(items, plan, as_of) returns splitter {
    if 0 <= number < splitter.fold_count() and splitter.fold(number).status is :usable {
      can_be_scored(splitter.fold(number), items, plan, as_of)
    }
  }
}

spec fn settled_within(wait: Duration, position: Size, items: [Item]) -> Bool {
  items.get(position) is some(item) and item.known is some(known) and known - item.began <= wait
}

// A call whose data reached past the item's deadline would be refused.
spec fn never_passes(wait: Duration, position: Size, items: [Item], plan: Plan) -> Bool {
  items.get(position) is some(item) and not ends_in_time(plan, item.began + wait + 1us)
}

// Nobody waits for a fold longer than the deadline. It then scores no late item, and it never gives
// up on one whose outcome was on time, or still could be. `end` is the time that the data reaches.
spec fn keeps_deadline(fold: Fold, items: [Item], plan: Plan, end: Moment) -> Bool {
  wait = plan.deadline else return fold.overdue.is_empty()
  (if fold.status is :test_period_open | :outcomes_pending {
    end - fold.window.test.end < wait
  } else {
    every position in fold.test {
      settled_within(wait, position, items)
        or (fold.status is :too_small(_) and never_passes(wait, position, items, plan))
    }
  })
    and every position in fold.overdue {
      items.get(position) is some(item)
        and end - item.began > wait
        and not settled_within(wait, position, items)
    }
}

pub proof fn split_keeps_deadline(items: [Item], plan: Plan, as_of: Moment?) {
  claim if split(items, plan, as_of) returns folds {
    every fold in folds.listed() {
      end_of(items, as_of) is some(end) and keeps_deadline(fold, items, plan, end)
    }
  }

  if split(items, plan, as_of) returns folds and end_of(items, as_of) is some(end) {
    prove every fold in folds.listed() { keeps_deadline(fold, items, plan, end) } by {
      right_fold_keeps_deadline(fold, items, plan, end, as_of)
    }
  }
}

pub proof fn splitter_keeps_deadline(items: [Item], plan: Plan, as_of: Moment?, number: Int) {
  claim if Splitter(items, plan, as_of) returns splitter {
    if 0 <= number < splitter.fold_count() {
      end_of(items, as_of) is some(end) and keeps_deadline(splitter.fold(number), items, plan, end)
    }
  }

  if Splitter(items, plan, as_of) returns splitter and end_of(items, as_of) is some(end) {
    if 0 <= number < splitter.fold_count() {
      right_fold_keeps_deadline(splitter.fold(number), items, plan, end, as_of)
    }
  }
}

proof fn right_fold_keeps_deadline(
  fold: Fold,
  items: [Item],
  plan: Plan,
  end: Moment,
  as_of: Moment?,
) {
  require plan.is_valid(), end_of(items, as_of) == end, is_fold_of(fold, items, plan, as_of)
  claim keeps_deadline(fold, items, plan, end)
}

// Nobody chases outcomes for nothing. Once its test period is over, a fold is called too small if
// it is, unless it's waiting for an item that could still become overdue. No other fold is.
spec fn is_judged_for_size(fold: Fold, items: [Item], plan: Plan, as_of: Moment?) -> Bool {
  is_over = end_of(items, as_of) is some(end) and end >= fold.window.test.end
  is_short = fold.training.size < plan.min_training or fold.test.size < plan.min_test
  may_change = plan.deadline is some(wait) and any position in fold.test {
    items.get(position) is some(item)
      and not never_passes(wait, position, items, plan)
      and (not settled_within(wait, position, items)
        or (item.known is some(known) and as_of is some(now) and now < known))
  }

  (fold.status is :too_small(_)) == (is_over and is_short and not may_change)
}

// No good fold is withheld. It's usable if its test period is over, it can be scored and none of
// its test items was late.
spec fn is_offered_if_good(fold: Fold, items: [Item], plan: Plan, as_of: Moment?) -> Bool {
  is_over = end_of(items, as_of) is some(end) and end >= fold.window.test.end
  is_on_time = plan.deadline is not some(wait)
    or every position in fold.test { settled_within(wait, position, items) }
  (fold.status is :usable) == (is_over and is_on_time and can_be_scored(fold, items, plan, as_of))
}

pub proof fn split_judges_folds_promptly(items: [Item], plan: Plan, as_of: Moment?) {
  claim if split(items, plan, as_of) returns folds {
    every fold in folds.listed() {
      is_judged_for_size(fold, items, plan, as_of) and is_offered_if_good(fold, items, plan, as_of)
    }
  }

  if split(items, plan, as_of) returns folds {
    prove every fold in folds.listed() {
      is_judged_for_size(fold, items, plan, as_of) and is_offered_if_good(fold, items, plan, as_of)
    } by {
      right_fold_is_judged_promptly(fold, items, plan, as_of)
    }
  }
}

pub proof fn splitter_judges_folds_promptly(
  items: [Item],
  plan: Plan,
  as_of: Moment?,
  number: Int,
) {
  claim if Splitter(items, plan, as_of) returns splitter {
    if 0 <= number < splitter.fold_count() {
      is_judged_for_size(splitter.fold(number), items, plan, as_of)
        and is_offered_if_good(splitter.fold(number), items, plan, as_of)
    }
  }

  if Splitter(items, plan, as_of) returns splitter {
    if 0 <= number < splitter.fold_count() {
      right_fold_is_judged_promptly(splitter.fold(number), items, plan, as_of)
    }
  }
}

proof fn right_fold_is_judged_promptly(fold: Fold, items: [Item], plan: Plan, as_of: Moment?) {
  require plan.is_valid(), is_fold_of(fold, items, plan, as_of)
  claim is_judged_for_size(fold, items, plan, as_of)
  claim is_offered_if_good(fold, items, plan, as_of)
}

// A forecast is fitted on the kind of item that it's scored on: each had the whole wait in which to
// settle, and did.
spec fn trains_on_mature_items(fold: Fold, items: [Item], plan: Plan) -> Bool {
  plan.deadline is some(wait) and every position in fold.training {
    items.get(position) is some(item)
      and fold.window.training.end - item.began >= wait
      and settled_within(wait, position, items)
  }
}

pub proof fn split_trains_on_mature_items(items: [Item], plan: Plan, as_of: Moment?) {
  require plan.mature_training
  claim if split(items, plan, as_of) returns folds {
    every fold in folds.listed() { trains_on_mature_items(fold, items, plan) }
  }
}

pub proof fn splitter_trains_on_mature_items(
  items: [Item],
  plan: Plan,
  as_of: Moment?,
  number: Int,
) {
  require plan.mature_training
  claim if Splitter(items, plan, as_of) returns splitter {
    if 0 <= number < splitter.fold_count() {
      trains_on_mature_items(splitter.fold(number), items, plan)
    }
  }
}

// An item that began within the fold is listed once, and no other item is listed at all.
spec fn loses_no_item(fold: Fold, items: [Item]) -> Bool {
  listed = fold.training + fold.purged.map(purged => purged.position) + fold.test + fold.overdue
  (every position, item in items {
    listed.has(position) == (fold.window.training.start <= item.began < fold.window.test.end)
  })
    and every j in 0..listed.size {
      every i in 0..j { listed[i] != listed[j] }
    }
}

pub proof fn split_loses_no_item(items: [Item], plan: Plan, as_of: Moment?) {
  claim if split(items, plan, as_of) returns folds {
    every fold in folds.listed() { loses_no_item(fold, items) }
  }

  if split(items, plan, as_of) returns folds and end_of(items, as_of) is some(end) {
    prove every fold in folds.listed() { loses_no_item(fold, items) } by {
      right_sets_lose_no_item(fold, items, plan, end)
    }
  }
}

pub proof fn splitter_loses_no_item(items: [Item], plan: Plan, as_of: Moment?, number: Int) {
  claim if Splitter(items, plan, as_of) returns splitter {
    if 0 <= number < splitter.fold_count() { loses_no_item(splitter.fold(number), items) }
  }

  if Splitter(items, plan, as_of) returns splitter and end_of(items, as_of) is some(end) {
    if 0 <= number < splitter.fold_count() {
      right_sets_lose_no_item(splitter.fold(number), items, plan, end)
    }
  }
}

proof fn right_sets_lose_no_item(fold: Fold, items: [Item], plan: Plan, end: Moment) {
  require has_right_sets(fold, items, plan, end)
  require fold.window.training.start <= fold.window.training.end
  require fold.window.training.end <= fold.window.test.start <= fold.window.test.end
  claim loses_no_item(fold, items)
}

// Good input is never refused. The other proofs are given a Plan and Items, so they'd still hold if
// a limit on a field turned good values away. These two start from plain values, and fail if it
// does.
pub proof fn any_values_make_a_plan(
  length: Duration,
  test: Duration,
  step: Duration,
  gap: Duration,
  start: Moment?,
  min_training: Size,
  min_test: Size,
  deadline: Duration?,
  max_overdue: Int,
  mature_training: Bool,
) {
  claim every training in [Training.rolling(length), Training.expanding(length)] {
    Plan {
      training,
      test,
      step,
      gap,
      start,
      min_training,
      min_test,
      deadline,
      max_overdue,
      mature_training,
    }.is_valid()
      == (length > 0s
        and test > 0s
        and step > 0s
        and gap >= 0s
        and 0 <= max_overdue <= 100
        and if deadline is some(wait) { wait >= 0s } else { not mature_training })
  }
}

pub proof fn any_times_make_an_item(began: Moment, known: Moment?) {
  claim Item { began, known }.began == began and Item { began, known }.known == known
}
