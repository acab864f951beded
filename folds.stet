// Cuts one fold's sets from the items.

part of walkforward

// Items are given by their positions in the caller's list. Each list is in the order that its items
// began, and those that began together keep the caller's order.
pub data Fold {
  // Counts from 0, and includes the folds that can't be used.
  number: Int,
  window: Window,
  training: List<Size>,
  test: List<Size>,
  // These began in the test period, but their deadlines passed with no outcome.
  overdue: List<Size>,
  purged: List<Purged>,
  status: Status,
}

fn cut_fold(timeline: Timeline, schedule: Schedule, number: Int, as_of: Moment?) -> Fold {
  require 0 <= number < schedule.count()
  claim result.number == number and is_window(result.window, schedule.plan, schedule.start, number)
  claim has_right_sets(result, timeline.items, schedule.plan, schedule.reach)
  claim has_right_status(result, timeline.items, schedule.plan, schedule.reach, as_of)

  plan = schedule.plan
  window = schedule.window(number)
  (training, purged) = timeline.divide_past(window, plan)
  (test, overdue) = timeline.divide_test(window, plan, schedule.reach)
  status = schedule.judge(window, timeline.items, training, test, overdue, as_of)
  Fold { number, window, training, test, overdue, purged, status }
}

// Divides the items that began in the test period into those that are tested on and those that are
// overdue.
fn Timeline.divide_test(
  self,
  window: Window,
  plan: Plan,
  reach: Moment,
) -> (List<Size>, List<Size>) {
  proved require window.test.start <= window.test.end
  claim is_test_set(result.0, window, @items, plan, reach)
  claim is_overdue_set(result.1, window, @items, plan, reach)

  begun = @within(window.test)
  if plan.deadline is none { return (begun, []) }

  var test = List<Size>(), overdue = List<Size>()
  test.reserve(begun.size)
  for at, position in begun {
    invariant test == begun[..at].filter(done => not is_overdue_at(reach, @items[done], plan))
    invariant overdue == begun[..at].filter(done => is_overdue_at(reach, @items[done], plan))

    if @items[position].is_overdue(plan.deadline, reach) {
      overdue.push(position)
    } else {
      test.push(position)
    }
  }

  (test, overdue)
}

// The claims' terms.

spec fn is_tested(item: Item, window: Window, plan: Plan, reach: Moment) -> Bool {
  window.test.has(item.began) and not is_overdue_at(reach, item, plan)
}

spec fn is_test_set(
  test: [Size],
  window: Window,
  items: [Item],
  plan: Plan,
  reach: Moment,
) -> Bool {
  is_in_order(test, items)
    and every position, item in items { test.has(position) == is_tested(item, window, plan, reach) }
}

spec fn is_overdue_set(
  overdue: [Size],
  window: Window,
  items: [Item],
  plan: Plan,
  reach: Moment,
) -> Bool {
  is_in_order(overdue, items) and every position, item in items {
    overdue.has(position) == (window.test.has(item.began) and is_overdue_at(reach, item, plan))
  }
}

spec fn has_right_sets(fold: Fold, items: [Item], plan: Plan, reach: Moment) -> Bool {
  is_training_set(fold.training, fold.window, items, plan)
    and is_test_set(fold.test, fold.window, items, plan, reach)
    and is_overdue_set(fold.overdue, fold.window, items, plan, reach)
    and is_purged_set(fold.purged, fold.window, items, plan)
}
