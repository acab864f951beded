// A fold's sets, and whether it can be used.

part of walkforward

// Items are given by their positions in the caller's list. Each list is in the order that its items
// began, and those that began together keep the caller's order.
pub data Fold {
  // Counts from 0, and includes the folds that can't be used.
  number: Int,
  window: Window,
  training: List<Size>,
  test: List<Size>,
  // These began in the test period, but their deadlines passed with no outcome.
  overdue: List<Size>,
  purged: List<Purged>,
  status: Status,
}

// A fold with one of the first three is complete, and later data won't change it.
pub type Status =
  | usable
  | too_small(Shortage)  // Some of its test items may have no outcome yet.
  | too_many_overdue     // It's large enough, but more than `max_overdue` percent were left out.
  | test_period_open     // The data doesn't reach the end of the test period yet.
  | outcomes_pending     // The test period is over, but one of its outcomes isn't known yet.

// How many more items each set would need. One of the two may be 0.
pub data Shortage { training: Size, test: Size }

pub fn Fold.is_complete(self) -> Bool {
  claim terminates
  claim result == (@status is not :test_period_open and @status is not :outcomes_pending)

  @status is :usable | :too_small(_) | :too_many_overdue
}

fn cut_fold(timeline: Timeline, schedule: Schedule, number: Int, as_of: Moment?) -> Fold {
  require 0 <= number < schedule.count()
  claim result.number == number and is_window(result.window, schedule.plan, schedule.start, number)
  claim has_right_sets(result, timeline.items, schedule.plan, schedule.end)
  claim has_right_status(result, timeline.items, schedule.plan, schedule.end, as_of)

  plan = schedule.plan
  window = schedule.window(number)
  (training, purged) = timeline.divide_past(window, plan)
  (test, overdue) = timeline.divide_test(window, plan, schedule.end)
  by_size = plan.status_by_size(training.size, test.size, overdue.size)
  status: Status = if schedule.end < window.test.end {
    :test_period_open
  } else if test.any(position => timeline.items[position].holds_up(by_size, plan, as_of)) {
    :outcomes_pending
  } else {
    by_size
  }

  Fold { number, window, training, test, overdue, purged, status }
}

// Whether a fold has to wait for this test item before it's given `status`. One that's large enough
// waits for every outcome, since scoring only the items that have finished would favor the quick
// ones. A small one only waits if the item could become overdue, which would change the fold.
fn Item.holds_up(self, status: Status, plan: Plan, as_of: Moment?) -> Bool {
  @is_pending(plan.deadline, as_of)
    and (status is not :too_small(_) or @has_deadline_that_can_pass(plan))
}

// Divides the items that began in the test period into those that are tested on and those that are
// overdue when the data reaches `end`.
fn Timeline.divide_test(self, window: Window, plan: Plan, end: Moment) -> (List<Size>, List<Size>) {
  proved require window.test.start <= window.test.end
  claim is_test_set(result.0, window, @items, plan, end)
  claim is_overdue_set(result.1, window, @items, plan, end)

  begun = @within(window.test)
  if plan.deadline is none { return (begun, []) }

  var test = List<Size>(), overdue = List<Size>()
  test.reserve(begun.size)
  for at, position in begun {
    invariant test == begun[..at].filter(done => not is_overdue_at(end, @items[done], plan))
    invariant overdue == begun[..at].filter(done => is_overdue_at(end, @items[done], plan))

    if @items[position].is_overdue(plan.deadline, end) {
      overdue.push(position)
    } else {
      test.push(position)
    }
  }

  (test, overdue)
}

fn Plan.status_by_size(self, training: Size, test: Size, overdue: Size) -> Status {
  if training < @min_training or test < @min_test {
    return :too_small(Shortage {
      training: max(@min_training - training, 0),
      test: max(@min_test - test, 0),
    })
  }

  if i128(overdue) * 100 > i128(test + overdue) * @max_overdue {
    :too_many_overdue
  } else {
    :usable
  }
}

// The claims' terms.

spec fn is_tested(item: Item, window: Window, plan: Plan, end: Moment) -> Bool {
  window.test.has(item.began) and not is_overdue_at(end, item, plan)
}

spec fn is_test_set(test: [Size], window: Window, items: [Item], plan: Plan, end: Moment) -> Bool {
  is_in_order(test, items)
    and every position, item in items { test.has(position) == is_tested(item, window, plan, end) }
}

spec fn is_overdue_set(
  overdue: [Size],
  window: Window,
  items: [Item],
  plan: Plan,
  end: Moment,
) -> Bool {
  is_in_order(overdue, items) and every position, item in items {
    overdue.has(position) == (window.test.has(item.began) and is_overdue_at(end, item, plan))
  }
}

spec fn has_right_sets(fold: Fold, items: [Item], plan: Plan, end: Moment) -> Bool {
  is_training_set(fold.training, fold.window, items, plan)
    and is_test_set(fold.test, fold.window, items, plan, end)
    and is_overdue_set(fold.overdue, fold.window, items, plan, end)
    and is_purged_set(fold.purged, fold.window, items, plan)
}

spec fn has_outcome(item: Item, plan: Plan, as_of: Moment?) -> Bool {
  not misses_deadline(item, plan) and match as_of {
    some(now) => is_known_by(item, now)
    none => item.known is not none
  }
}

spec fn has_all_outcomes(
  window: Window,
  items: [Item],
  plan: Plan,
  end: Moment,
  as_of: Moment?,
) -> Bool {
  every item in items {
    if is_tested(item, window, plan, end) { has_outcome(item, plan, as_of) }
  }
}

// Whatever outcomes are still to come, none of the test items will become overdue.
spec fn has_final_test_set(
  window: Window,
  items: [Item],
  plan: Plan,
  end: Moment,
  as_of: Moment?,
) -> Bool {
  every item in items {
    if is_tested(item, window, plan, end) and can_expire(item, plan) {
      has_outcome(item, plan, as_of)
    }
  }
}

spec fn has_right_status(
  fold: Fold,
  items: [Item],
  plan: Plan,
  end: Moment,
  as_of: Moment?,
) -> Bool {
  is_over = fold.window.test.end <= end
  has_outcomes = has_all_outcomes(fold.window, items, plan, end, as_of)
  is_final = has_final_test_set(fold.window, items, plan, end, as_of)
  is_enough = fold.training.size >= plan.min_training and fold.test.size >= plan.min_test
  has_few_overdue =
    100 * fold.overdue.size <= plan.max_overdue * (fold.test.size + fold.overdue.size)
  match fold.status {
    :test_period_open => not is_over
    :outcomes_pending => is_over and not has_outcomes and (is_enough or not is_final)
    :usable => is_over and has_outcomes and is_enough and has_few_overdue
    :too_many_overdue => is_over and has_outcomes and is_enough and not has_few_overdue
    :too_small(shortage) => is_over
      and is_final
      and not is_enough
      and fold.training.size + shortage.training == max(fold.training.size, plan.min_training)
      and fold.test.size + shortage.test == max(fold.test.size, plan.min_test)
  }
}
