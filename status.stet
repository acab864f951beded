// Whether a fold can be used, and if not, why.

part of walkforward

// A fold with one of the first three is complete, and later data won't change it.
pub type Status =
  | usable
  | too_small(Shortage)  // Some of its test items may have no outcome yet.
  | too_many_overdue     // It's large enough, but more than `max_overdue` percent were left out.
  | test_period_open     // The data doesn't reach the end of the test period yet.
  | outcomes_pending     // A test item's outcome is missing, late or dated after `as_of`.

// How many more items each set would need. One of the two may be 0.
pub data Shortage { training: Size, test: Size }

pub fn Fold.is_complete(self) -> Bool {
  claim terminates
  claim result == (@status is not :test_period_open and @status is not :outcomes_pending)

  @status is :usable | :too_small(_) | :too_many_overdue
}

// Decides the status of the fold that has this window and these sets.
fn Schedule.judge(
  self,
  window: Window,
  items: [Item],
  training: [Size],
  test: [Size],
  overdue: [Size],
  as_of: Moment?,
) -> Status {
  proved require every position in test { position < items.size }

  if @reach < window.test.end { return :test_period_open }

  // A small fold only waits for an item that could become overdue, which would change the fold.
  if @plan.shortage(training.size, test.size) is some(shortage) {
    may_change = test.any(position => items[position].may_become_overdue(@plan, as_of))
    return if may_change { :outcomes_pending } else { :too_small(shortage) }
  }

  // Any other waits for each test item, since scoring just the finished ones would favor the quick.
  is_waiting = test.any(position => items[position].is_pending(@plan.deadline, as_of))
  if is_waiting { return :outcomes_pending }
  if @plan.has_too_many_overdue(test.size, overdue.size) { :too_many_overdue } else { :usable }
}

// Returns none if both sets are large enough.
fn Plan.shortage(self, training: Size, test: Size) -> Shortage? {
  if training >= @min_training and test >= @min_test { return none }
  Shortage { training: max(@min_training - training, 0), test: max(@min_test - test, 0) }
}

fn Plan.has_too_many_overdue(self, test: Size, overdue: Size) -> Bool {
  i128(overdue) * 100 > i128(test + overdue) * @max_overdue
}

// An outcome that misses the deadline is like a missing one. Without an `as_of`, any other counts,
// however far ahead it's dated.
fn Item.is_pending(self, deadline: Duration?, as_of: Moment?) -> Bool {
  known = @known else return true
  not @is_on_time(deadline) or (as_of is some(cutoff) and known > cutoff)
}

fn Item.may_become_overdue(self, plan: Plan, as_of: Moment?) -> Bool {
  @is_pending(plan.deadline, as_of) and @has_deadline_that_can_pass(plan)
}

// The claims' terms.

spec fn has_outcome(item: Item, plan: Plan, as_of: Moment?) -> Bool {
  not misses_deadline(item, plan) and match as_of {
    some(cutoff) => is_known_by(item, cutoff)
    none => item.known is not none
  }
}

spec fn has_all_outcomes(
  window: Window,
  items: [Item],
  plan: Plan,
  reach: Moment,
  as_of: Moment?,
) -> Bool {
  every item in items {
    if is_tested(item, window, plan, reach) { has_outcome(item, plan, as_of) }
  }
}

// Whatever outcomes are still to come, none of the test items will become overdue.
spec fn has_final_test_set(
  window: Window,
  items: [Item],
  plan: Plan,
  reach: Moment,
  as_of: Moment?,
) -> Bool {
  every item in items {
    if is_tested(item, window, plan, reach) and can_expire(item, plan) {
      has_outcome(item, plan, as_of)
    }
  }
}

spec fn has_right_status(
  fold: Fold,
  items: [Item],
  plan: Plan,
  reach: Moment,
  as_of: Moment?,
) -> Bool {
  is_over = fold.window.test.end <= reach
  has_outcomes = has_all_outcomes(fold.window, items, plan, reach, as_of)
  is_final = has_final_test_set(fold.window, items, plan, reach, as_of)
  is_enough = fold.training.size >= plan.min_training and fold.test.size >= plan.min_test
  has_few_overdue =
    100 * fold.overdue.size <= plan.max_overdue * (fold.test.size + fold.overdue.size)
  match fold.status {
    :test_period_open => not is_over
    :outcomes_pending => is_over and not has_outcomes and (is_enough or not is_final)
    :usable => is_over and has_outcomes and is_enough and has_few_overdue
    :too_many_overdue => is_over and has_outcomes and is_enough and not has_few_overdue
    :too_small(shortage) => is_over
      and is_final
      and not is_enough
      and fold.training.size + shortage.training == max(fold.training.size, plan.min_training)
      and fold.test.size + shortage.test == max(fold.test.size, plan.min_test)
  }
}
