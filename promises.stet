// The spec's promises, proved of what a caller gets from `split` and from a Splitter. They're
// worded apart from the terms that the code's own claims use, so that a slip in those would show
// here.

part of walkforward

spec fn Split.listed(self) -> [Fold] { @usable + @too_small + @too_many_overdue + @incomplete }

// No training item's outcome becomes known later than the safety gap before its test period. So
// it's also known at least that long before any test item began.
spec fn has_no_leak(fold: Fold, items: [Item], gap: Duration) -> Bool {
  every trained in fold.training {
    items.get(trained) is some(item)
      and item.known is some(known)
      and fold.window.test.start - known >= gap
      and every tested in fold.test {
        items.get(tested) is some(other) and other.began - known >= gap
      }
  }
}

// Every training item began before every test item, so those that began together are never split.
spec fn splits_no_tie(fold: Fold, items: [Item]) -> Bool {
  every trained in fold.training {
    every tested in fold.test {
      trained < items.size and tested < items.size and items[trained].began < items[tested].began
    }
  }
}

pub proof fn split_never_leaks(items: [Item], plan: Plan, as_of: Moment?) {
  claim if split(items, plan, as_of) returns folds {
    every fold in folds.listed() {
      has_no_leak(fold, items, plan.gap) and splits_no_tie(fold, items)
    }
  }
}

pub proof fn splitter_never_leaks(items: [Item], plan: Plan, as_of: Moment?, number: Int) {
  claim if Splitter(items, plan, as_of) returns splitter {
    if 0 <= number < splitter.fold_count() {
      has_no_leak(splitter.fold(number), items, plan.gap)
        and splits_no_tie(splitter.fold(number), items)
    }
  }
}

// Purging everything would leak nothing and lose nothing. So this says that no good item is wasted:
// one that's purged began within the gap, or had no outcome by the time that the gap began. With
// `mature_training`, it may instead have had a deadline after that time, or an outcome that was
// late.
spec fn wastes_no_item(fold: Fold, items: [Item], plan: Plan) -> Bool {
  every purged in fold.purged {
    items.get(purged.position) is some(item)
      and (fold.window.test.start - item.began <= plan.gap
        or item.known is not some(known)
        or fold.window.test.start - known < plan.gap
        or (plan.mature_training
          and plan.deadline is some(wait)
          and (fold.window.training.end - item.began < wait or known - item.began > wait)))
  }
}

pub proof fn split_wastes_no_item(items: [Item], plan: Plan, as_of: Moment?) {
  claim if split(items, plan, as_of) returns folds {
    every fold in folds.listed() { wastes_no_item(fold, items, plan) }
  }
}

pub proof fn splitter_wastes_no_item(items: [Item], plan: Plan, as_of: Moment?, number: Int) {
  claim if Splitter(items, plan, as_of) returns splitter {
    if 0 <= number < splitter.fold_count() { wastes_no_item(splitter.fold(number), items, plan) }
  }
}

// A caller can fit and score a forecast on it: it has enough items, few enough were left out, and
// each has an outcome, which had come by `as_of` if that's given.
spec fn can_be_scored(fold: Fold, items: [Item], plan: Plan, as_of: Moment?) -> Bool {
  fold.training.size >= plan.min_training
    and fold.test.size >= plan.min_test
    and fold.overdue.size * (100 - plan.max_overdue) <= fold.test.size * plan.max_overdue
    and every position in fold.training + fold.test {
      items.get(position) is some(item)
        and item.known is some(known)
        and (as_of is not some(now) or known <= now)
    }
}

pub proof fn split_offers_only_scorable_folds(items: [Item], plan: Plan, as_of: Moment?) {
  claim if split(items, plan, as_of) returns folds {
    every fold in folds.usable { can_be_scored(fold, items, plan, as_of) }
  }
}

pub proof fn splitter_offers_only_scorable_folds(
  items: [Item],
  plan: Plan,
  as_of: Moment?,
  number: Int,
) {
  claim if Splitter(items, plan, as_of) returns splitter {
    if 0 <= number < splitter.fold_count() and splitter.fold(number).status is :usable {
      can_be_scored(splitter.fold(number), items, plan, as_of)
    }
  }
}

spec fn settled_within(wait: Duration, position: Size, items: [Item]) -> Bool {
  items.get(position) is some(item) and item.known is some(known) and known - item.began <= wait
}

// A call whose data reached past the item's deadline would be refused.
spec fn never_passes(wait: Duration, position: Size, items: [Item], plan: Plan) -> Bool {
  items.get(position) is some(item) and not ends_in_time(plan, item.began + wait + 1us)
}

// Nobody waits for a fold longer than the deadline. It then scores no late item, and it never gives
// up on one whose outcome was on time, or still could be. `end` is the time that the data reaches.
spec fn keeps_deadline(fold: Fold, items: [Item], plan: Plan, end: Moment) -> Bool {
  wait = plan.deadline else return fold.overdue.is_empty()
  (if fold.status is :test_period_open | :outcomes_pending {
    end - fold.window.test.end < wait
  } else {
    every position in fold.test {
      settled_within(wait, position, items)
        or (fold.status is :too_small(_) and never_passes(wait, position, items, plan))
    }
  })
    and every position in fold.overdue {
      items.get(position) is some(item)
        and end - item.began > wait
        and not settled_within(wait, position, items)
    }
}

pub proof fn split_keeps_deadline(items: [Item], plan: Plan, as_of: Moment?) {
  claim if split(items, plan, as_of) returns folds {
    every fold in folds.listed() {
      end_of(items, as_of) is some(end) and keeps_deadline(fold, items, plan, end)
    }
  }

  if split(items, plan, as_of) returns folds and end_of(items, as_of) is some(end) {
    prove every fold in folds.listed() { keeps_deadline(fold, items, plan, end) } by {
      right_fold_keeps_deadline(fold, items, plan, end, as_of)
    }
  }
}

pub proof fn splitter_keeps_deadline(items: [Item], plan: Plan, as_of: Moment?, number: Int) {
  claim if Splitter(items, plan, as_of) returns splitter {
    if 0 <= number < splitter.fold_count() {
      end_of(items, as_of) is some(end) and keeps_deadline(splitter.fold(number), items, plan, end)
    }
  }

  if Splitter(items, plan, as_of) returns splitter and end_of(items, as_of) is some(end) {
    if 0 <= number < splitter.fold_count() {
      right_fold_keeps_deadline(splitter.fold(number), items, plan, end, as_of)
    }
  }
}

proof fn right_fold_keeps_deadline(
  fold: Fold,
  items: [Item],
  plan: Plan,
  end: Moment,
  as_of: Moment?,
) {
  require plan.is_valid(), end_of(items, as_of) == end, is_fold_of(fold, items, plan, as_of)
  claim keeps_deadline(fold, items, plan, end)
}

// Nobody chases outcomes for nothing. Once its test period is over, a fold is called too small if
// it is, unless it's waiting for an item that could still become overdue. No other fold is.
spec fn is_judged_for_size(fold: Fold, items: [Item], plan: Plan, as_of: Moment?) -> Bool {
  is_over = end_of(items, as_of) is some(end) and end >= fold.window.test.end
  is_short = fold.training.size < plan.min_training or fold.test.size < plan.min_test
  may_change = plan.deadline is some(wait) and any position in fold.test {
    items.get(position) is some(item)
      and not never_passes(wait, position, items, plan)
      and (not settled_within(wait, position, items)
        or (item.known is some(known) and as_of is some(now) and now < known))
  }

  (fold.status is :too_small(_)) == (is_over and is_short and not may_change)
}

// No good fold is withheld. It's usable if its test period is over, it can be scored and none of
// its test items was late.
spec fn is_offered_if_good(fold: Fold, items: [Item], plan: Plan, as_of: Moment?) -> Bool {
  is_over = end_of(items, as_of) is some(end) and end >= fold.window.test.end
  is_on_time = plan.deadline is not some(wait)
    or every position in fold.test { settled_within(wait, position, items) }
  (fold.status is :usable) == (is_over and is_on_time and can_be_scored(fold, items, plan, as_of))
}

pub proof fn split_judges_folds_promptly(items: [Item], plan: Plan, as_of: Moment?) {
  claim if split(items, plan, as_of) returns folds {
    every fold in folds.listed() {
      is_judged_for_size(fold, items, plan, as_of) and is_offered_if_good(fold, items, plan, as_of)
    }
  }

  if split(items, plan, as_of) returns folds {
    prove every fold in folds.listed() {
      is_judged_for_size(fold, items, plan, as_of) and is_offered_if_good(fold, items, plan, as_of)
    } by {
      right_fold_is_judged_promptly(fold, items, plan, as_of)
    }
  }
}

pub proof fn splitter_judges_folds_promptly(
  items: [Item],
  plan: Plan,
  as_of: Moment?,
  number: Int,
) {
  claim if Splitter(items, plan, as_of) returns splitter {
    if 0 <= number < splitter.fold_count() {
      is_judged_for_size(splitter.fold(number), items, plan, as_of)
        and is_offered_if_good(splitter.fold(number), items, plan, as_of)
    }
  }

  if Splitter(items, plan, as_of) returns splitter {
    if 0 <= number < splitter.fold_count() {
      right_fold_is_judged_promptly(splitter.fold(number), items, plan, as_of)
    }
  }
}

proof fn right_fold_is_judged_promptly(fold: Fold, items: [Item], plan: Plan, as_of: Moment?) {
  require plan.is_valid(), is_fold_of(fold, items, plan, as_of)
  claim is_judged_for_size(fold, items, plan, as_of)
  claim is_offered_if_good(fold, items, plan, as_of)
}

// A forecast is fitted on the kind of item that it's scored on: each had the whole wait in which to
// settle, and did.
spec fn trains_on_mature_items(fold: Fold, items: [Item], plan: Plan) -> Bool {
  plan.deadline is some(wait) and every position in fold.training {
    items.get(position) is some(item)
      and fold.window.training.end - item.began >= wait
      and settled_within(wait, position, items)
  }
}

pub proof fn split_trains_on_mature_items(items: [Item], plan: Plan, as_of: Moment?) {
  require plan.mature_training
  claim if split(items, plan, as_of) returns folds {
    every fold in folds.listed() { trains_on_mature_items(fold, items, plan) }
  }
}

pub proof fn splitter_trains_on_mature_items(
  items: [Item],
  plan: Plan,
  as_of: Moment?,
  number: Int,
) {
  require plan.mature_training
  claim if Splitter(items, plan, as_of) returns splitter {
    if 0 <= number < splitter.fold_count() {
      trains_on_mature_items(splitter.fold(number), items, plan)
    }
  }
}

// An item that began within the fold is listed once, and no other item is listed at all.
spec fn loses_no_item(fold: Fold, items: [Item]) -> Bool {
  listed = fold.training + fold.purged.map(purged => purged.position) + fold.test + fold.overdue
  (every position, item in items {
    listed.has(position) == (fold.window.training.start <= item.began < fold.window.test.end)
  })
    and every j in 0..listed.size {
      every i in 0..j { listed[i] != listed[j] }
    }
}

pub proof fn split_loses_no_item(items: [Item], plan: Plan, as_of: Moment?) {
  claim if split(items, plan, as_of) returns folds {
    every fold in folds.listed() { loses_no_item(fold, items) }
  }

  if split(items, plan, as_of) returns folds and end_of(items, as_of) is some(end) {
    prove every fold in folds.listed() { loses_no_item(fold, items) } by {
      right_sets_lose_no_item(fold, items, plan, end)
    }
  }
}

pub proof fn splitter_loses_no_item(items: [Item], plan: Plan, as_of: Moment?, number: Int) {
  claim if Splitter(items, plan, as_of) returns splitter {
    if 0 <= number < splitter.fold_count() { loses_no_item(splitter.fold(number), items) }
  }

  if Splitter(items, plan, as_of) returns splitter and end_of(items, as_of) is some(end) {
    if 0 <= number < splitter.fold_count() {
      right_sets_lose_no_item(splitter.fold(number), items, plan, end)
    }
  }
}

proof fn right_sets_lose_no_item(fold: Fold, items: [Item], plan: Plan, end: Moment) {
  require has_right_sets(fold, items, plan, end)
  require fold.window.training.start <= fold.window.training.end
  require fold.window.training.end <= fold.window.test.start <= fold.window.test.end
  claim loses_no_item(fold, items)
}

// Good input is never refused. The other proofs are given a Plan and Items, so they'd still hold if
// a limit on a field turned good values away. These two start from plain values, and fail if it
// does.
pub proof fn any_values_make_a_plan(
  length: Duration,
  test: Duration,
  step: Duration,
  gap: Duration,
  start: Moment?,
  min_training: Size,
  min_test: Size,
  deadline: Duration?,
  max_overdue: Int,
  mature_training: Bool,
) {
  claim every training in [Training.rolling(length), Training.expanding(length)] {
    Plan {
      training,
      test,
      step,
      gap,
      start,
      min_training,
      min_test,
      deadline,
      max_overdue,
      mature_training,
    }.is_valid()
      == (length > 0s
        and test > 0s
        and step > 0s
        and gap >= 0s
        and 0 <= max_overdue <= 100
        and if deadline is some(wait) { wait >= 0s } else { not mature_training })
  }
}

pub proof fn any_times_make_an_item(began: Moment, known: Moment?) {
  claim Item { began, known }.began == began and Item { began, known }.known == known
}

// `after` is `before` with more items at its end and some missing outcomes filled in, and none of
// that is earlier than `time`.
spec fn adds_only_later_data(before: [Item], after: [Item], time: Moment) -> Bool {
  before.size <= after.size
    and (every position in before.size..after.size { after[position].began >= time })
    and every position, item in before {
      after[position].began == item.began
        and (after[position].known == item.known
          or (item.known is none and after[position].known is some(known) and known >= time))
    }
}

// A second call adds nothing that's earlier than `time`, and doesn't move `as_of` back before it.
// Leaving `as_of` out of both calls is always fine.
spec fn is_later_call(
  before: [Item],
  as_of: Moment?,
  after: [Item],
  later: Moment?,
  time: Moment,
) -> Bool {
  adds_only_later_data(before, after, time)
    and ((as_of is none and later is none) or (end_of(after, later) is some(now) and now >= time))
}

// A call whose `as_of` is before one of the fold's test outcomes is a replay of an earlier time,
// and isn't later data for that fold. That goes only for the outcomes that the first call counted.
spec fn is_replay(fold: Fold, items: [Item], as_of: Moment?, later: Moment?) -> Bool {
  later is some(now) and any position in fold.test {
    items.get(position) is some(item)
      and item.known is some(known)
      and now < known
      and (as_of is not some(then) or known <= then)
  }
}

// Adding later data never changes a fold that was already complete. This would be false if a fold
// were called complete too soon. The second call can only be a replay if the first gave no `as_of`.
pub proof fn split_keeps_complete_folds(
  before: [Item],
  as_of: Moment?,
  after: [Item],
  later: Moment?,
  plan: Plan,
) {
  require end_of(before, as_of) is some(reached)
    and is_later_call(before, as_of, after, later, reached)
  claim if split(before, plan, as_of) returns first and split(after, plan, later) returns second {
    (every fold in first.usable {
      second.usable.has(fold) or (as_of is none and is_replay(fold, before, as_of, later))
    })
      and (every fold in first.too_small {
        second.too_small.has(fold) or (as_of is none and is_replay(fold, before, as_of, later))
      })
      and every fold in first.too_many_overdue {
        second.too_many_overdue.has(fold)
          or (as_of is none and is_replay(fold, before, as_of, later))
      }
  }

  if split(before, plan, as_of) returns first
      and split(after, plan, later) returns second
      and end_of(before, as_of) is some(reached) {
    prove every fold in first.usable {
      second.usable.has(fold) or is_replay(fold, before, as_of, later)
    } by {
      complete_fold_is_kept(fold, second, before, as_of, after, later, plan, reached)
    }

    prove every fold in first.too_small {
      second.too_small.has(fold) or is_replay(fold, before, as_of, later)
    } by {
      complete_fold_is_kept(fold, second, before, as_of, after, later, plan, reached)
    }

    prove every fold in first.too_many_overdue {
      second.too_many_overdue.has(fold) or is_replay(fold, before, as_of, later)
    } by {
      complete_fold_is_kept(fold, second, before, as_of, after, later, plan, reached)
    }
  }
}

pub proof fn splitter_keeps_complete_folds(
  before: [Item],
  as_of: Moment?,
  after: [Item],
  later: Moment?,
  plan: Plan,
  number: Int,
) {
  require end_of(before, as_of) is some(reached)
    and is_later_call(before, as_of, after, later, reached)
  claim if Splitter(before, plan, as_of) returns first
      and Splitter(after, plan, later) returns second {
    if 0 <= number < first.fold_count() and first.fold(number).is_complete() {
      number < second.fold_count()
        and (second.fold(number) == first.fold(number)
          or (as_of is none and is_replay(first.fold(number), before, as_of, later)))
    }
  }

  if end_of(before, as_of) is some(reached) {
    splitter_keeps_earlier_folds(before, as_of, after, later, plan, number, reached)
  }
}

// By `time`, the fold's test period is over, and the deadlines of its overdue items have passed.
spec fn comes_after(time: Moment, fold: Fold, items: [Item], plan: Plan) -> Bool {
  time >= fold.window.test.end and every position in fold.overdue {
    if items.get(position) is some(item) and plan.deadline is some(wait) {
      time - item.began > wait
    }
  }
}

// Records may arrive out of order. A complete fold is still kept if all that's new comes after that
// fold, however far the data had reached.
pub proof fn split_keeps_earlier_folds(
  before: [Item],
  as_of: Moment?,
  after: [Item],
  later: Moment?,
  plan: Plan,
  fold: Fold,
  time: Moment,
) {
  require comes_after(time, fold, before, plan), is_later_call(before, as_of, after, later, time)
  require not is_replay(fold, before, as_of, later)
  claim if split(before, plan, as_of) returns first and split(after, plan, later) returns second {
    (if first.usable.has(fold) { second.usable.has(fold) })
      and (if first.too_small.has(fold) { second.too_small.has(fold) })
      and if first.too_many_overdue.has(fold) { second.too_many_overdue.has(fold) }
  }

  if split(before, plan, as_of) returns first and split(after, plan, later) returns second {
    if first.usable.has(fold) or first.too_small.has(fold) or first.too_many_overdue.has(fold) {
      complete_fold_is_kept(fold, second, before, as_of, after, later, plan, time)
    }
  }
}

pub proof fn splitter_keeps_earlier_folds(
  before: [Item],
  as_of: Moment?,
  after: [Item],
  later: Moment?,
  plan: Plan,
  number: Int,
  time: Moment,
) {
  claim if Splitter(before, plan, as_of) returns first
      and Splitter(after, plan, later) returns second {
    if 0 <= number < first.fold_count()
        and first.fold(number).is_complete()
        and comes_after(time, first.fold(number), before, plan)
        and is_later_call(before, as_of, after, later, time) {
      number < second.fold_count()
        and (second.fold(number) == first.fold(number)
          or is_replay(first.fold(number), before, as_of, later))
    }
  }

  if Splitter(before, plan, as_of) returns first and Splitter(after, plan, later) returns second {
    if 0 <= number < first.fold_count() {
      fold = first.fold(number)
      if fold.is_complete()
          and comes_after(time, fold, before, plan)
          and is_later_call(before, as_of, after, later, time) {
        layout_is_kept(fold, before, as_of, after, later, plan, time)
        complete_fold_is_fixed(fold, second.fold(number), before, as_of, after, later, plan, time)
      }
    }
  }
}

proof fn complete_fold_is_kept(
  fold: Fold,
  second: Split,
  before: [Item],
  as_of: Moment?,
  after: [Item],
  later: Moment?,
  plan: Plan,
  time: Moment,
) {
  require plan.is_valid(), comes_after(time, fold, before, plan)
  require is_later_call(before, as_of, after, later, time)
  require is_laid_out(fold.number, before, plan, as_of),
    is_fold_of(fold, before, plan, as_of),
    fold.is_complete()
  require is_acceptable(after, plan, later), has_only_right_folds(second, after, plan, later)
  require second.has_number(fold.number) == is_laid_out(fold.number, after, plan, later)
  claim is_replay(fold, before, as_of, later) or match fold.status {
    :usable => second.usable.has(fold)
    :too_small(_) => second.too_small.has(fold)
    else => second.too_many_overdue.has(fold)
  }

  // The second call has a fold with this number, in one of its four lists.
  layout_is_kept(fold, before, as_of, after, later, plan, time)
  if second.usable.first_where(again => again.number == fold.number) is some(again) {
    complete_fold_is_fixed(fold, again, before, as_of, after, later, plan, time)
  }

  if second.too_small.first_where(again => again.number == fold.number) is some(again) {
    complete_fold_is_fixed(fold, again, before, as_of, after, later, plan, time)
  }

  if second.too_many_overdue.first_where(again => again.number == fold.number) is some(again) {
    complete_fold_is_fixed(fold, again, before, as_of, after, later, plan, time)
  }

  // It can't be among the incomplete folds, since it would have the same status there.
  if second.incomplete.first_where(again => again.number == fold.number) is some(again) {
    complete_fold_is_fixed(fold, again, before, as_of, after, later, plan, time)
  }
}

// Once there's a fold, later items come after the earliest one, so they can't move the windows.
proof fn layout_is_kept(
  fold: Fold,
  before: [Item],
  as_of: Moment?,
  after: [Item],
  later: Moment?,
  plan: Plan,
  time: Moment,
) {
  require plan.is_valid(), comes_after(time, fold, before, plan)
  require is_later_call(before, as_of, after, later, time)
  require is_laid_out(fold.number, before, plan, as_of),
    is_fold_of(fold, before, plan, as_of),
    fold.is_complete()
  claim start_of(after, plan) == start_of(before, plan)
  claim end_of(after, later) is some(now) and comes_after(now, fold, before, plan)
  claim is_laid_out(fold.number, after, plan, later)
}

proof fn complete_fold_is_fixed(
  fold: Fold,
  again: Fold,
  before: [Item],
  as_of: Moment?,
  after: [Item],
  later: Moment?,
  plan: Plan,
  time: Moment,
) {
  require plan.is_valid(), comes_after(time, fold, before, plan)
  require is_later_call(before, as_of, after, later, time)
  require is_laid_out(fold.number, before, plan, as_of),
    is_fold_of(fold, before, plan, as_of),
    fold.is_complete()
  require is_acceptable(after, plan, later)
  require again.number == fold.number, is_fold_of(again, after, plan, later)
  claim again == fold or is_replay(fold, before, as_of, later)

  // The window stays where it was, and all that's new comes after it.
  prove again.window == fold.window and adds_only_later_data(before, after, time)

  if end_of(before, as_of) is some(end) and end_of(after, later) is some(now) {
    sets_are_fixed(fold, again, before, end, after, now, plan, time)
  }
}

proof fn sets_are_fixed(
  fold: Fold,
  again: Fold,
  before: [Item],
  end: Moment,
  after: [Item],
  now: Moment,
  plan: Plan,
  time: Moment,
) {
  require again.window == fold.window
  require fold.window.training.end <= fold.window.test.start < fold.window.test.end
  require adds_only_later_data(before, after, time)
  require comes_after(time, fold, before, plan), comes_after(now, fold, before, plan)
  require has_final_test_set(fold.window, before, plan, end, none), ends_in_time(plan, now)
  require has_right_sets(fold, before, plan, end), has_right_sets(again, after, plan, now)
  claim again.training == fold.training
  claim again.test == fold.test
  claim again.overdue == fold.overdue
  claim again.purged == fold.purged

  one_order(fold.training, again.training, before, after)
  one_order(fold.test, again.test, before, after)
  one_order(fold.overdue, again.overdue, before, after)
  one_order(positions_of(fold.purged), positions_of(again.purged), before, after)
}

// The same positions can be put in order in only one way.
proof fn one_order(first: [Size], second: [Size], before: [Item], after: [Item]) {
  require is_in_order(first, before), is_in_order(second, after), before.size <= after.size
  require every position, item in before { after[position].began == item.began }
  require every position in first { second.has(position) }
  require every position in second { first.has(position) }
  claim first == second
}
