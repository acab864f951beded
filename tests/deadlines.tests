// Which test items a deadline makes overdue, and how many of those a fold may have.

import walkforward { Plan, Purged }
import ./helpers {
  all_of_time, daily, day, folds_of, fortnight_except, last_day_of_9999, on, one_test_item_short,
  short_plan, short_with_deadline, statuses, test_side,
}

test "an item with no outcome by its deadline is overdue, and doesn't hold its fold up" {
  folds = folds_of(fortnight_except([6], none), short_with_deadline, on(14))
  expect test_side(folds[0]) == (:usable, [7], [6])
  expect folds[0].training == [0, 1, 2, 3, 4]
  expect folds[0].purged == [Purged { position: 5, reason: :began_in_gap }]

  late = fortnight_except([6], each(on(9) + 1us, last_day_of_9999))
  expect folds_of(late, short_with_deadline, on(14))[0] == folds[0]
}

test "an outcome dated exactly at the deadline is on time" {
  folds = folds_of(fortnight_except([6], on(9)), short_with_deadline, on(14))
  expect test_side(folds[0]) == (:usable, [6, 7], [])
}

test "an item isn't overdue until the data reaches past its deadline" {
  items = fortnight_except([6], each(none, some(on(9) + 1us)))
  expect test_side(folds_of(items, short_with_deadline, on(9))[0])
    == (:outcomes_pending, [6, 7], [])
  expect test_side(folds_of(items, short_with_deadline, on(9) + 1us)[0]) == (:usable, [7], [6])
}

test "without as_of, a late outcome keeps its fold waiting, and an on-time one counts" {
  late = folds_of(fortnight_except([11], on(15)), short_with_deadline, none)
  expect test_side(late[2]) == (:outcomes_pending, [10, 11], [])

  on_time = folds_of(fortnight_except([11], on(14)), short_with_deadline, none)
  expect test_side(on_time[2]) == (:usable, [10, 11], [])
}

test "an on-time outcome dated after as_of keeps its fold waiting" {
  folds = folds_of(fortnight_except([7], on(10)), short_with_deadline, on(10) - 1us)
  expect test_side(folds[0]) == (:outcomes_pending, [6, 7], [])
}

test "a deadline of zero only takes outcomes that are known at once" {
  folds = folds_of(fortnight_except([7], on(7)), Plan { ..short_plan, deadline: 0s }, on(14))
  expect test_side(folds[0]) == (:usable, [7], [6])
  expect test_side(folds[1]) == (one_test_item_short, [], [8, 9])
  expect test_side(folds[2]) == (one_test_item_short, [], [10, 11])
  expect test_side(folds[3]) == (one_test_item_short, [], [12, 13])
}

test "a deadline beyond the end of time never passes" {
  items = fortnight_except([6], none)
  folds = folds_of(items, Plan { ..short_plan, deadline: all_of_time }, on(14))
  expect folds == folds_of(items, short_plan, on(14))
  expect folds[0].status == :outcomes_pending
}

test "a fold with more than max_overdue percent overdue is complete, but isn't usable" {
  items = fortnight_except([6], none)
  expect folds_of(items, Plan { ..short_with_deadline, max_overdue: 50 }, on(14))[0].status
    == :usable

  folds = folds_of(items, Plan { ..short_with_deadline, max_overdue: 49 }, on(14))
  expect statuses(folds) == [:too_many_overdue, :usable, :usable, :usable, :test_period_open]
  expect folds[0].is_complete()
}

test "the overdue share isn't rounded" {
  items = fortnight_except([6], none)
  three_days = Plan { ..short_with_deadline, test: 3 * day }
  expect folds_of(items, Plan { ..three_days, max_overdue: 33 }, on(14))[0].status
    == :too_many_overdue
  expect folds_of(items, Plan { ..three_days, max_overdue: 34 }, on(14))[0].status == :usable
}

test "by default, all of a fold's items may be overdue" {
  folds =
    folds_of(daily(14, wait: 3 * day), Plan { ..short_plan, deadline: 0s, min_test: 0 }, on(14))
  expect test_side(folds[0]) == (:usable, [], [6, 7])
}

test "max_overdue does nothing without a deadline" {
  items = fortnight_except([6], on(13))
  strict = Plan { ..short_plan, max_overdue: 0 }
  expect test_side(folds_of(items, strict, on(14))[0]) == (:usable, [6, 7], [])

  with_deadline = Plan { ..strict, deadline: 3 * day }
  expect test_side(folds_of(items, with_deadline, on(14))[0]) == (:too_many_overdue, [7], [6])
}

test "a fold that's also too small is reported as too small" {
  strict = Plan { ..short_with_deadline, max_overdue: 49, min_test: 2 }
  expect folds_of(fortnight_except([6], none), strict, on(14))[0].status == one_test_item_short
}

test "an incomplete fold lists its overdue items, and isn't judged for them" {
  strict = Plan { ..short_with_deadline, test: 6 * day, max_overdue: 0 }
  folds = folds_of(fortnight_except([6], none), strict, on(10))
  expect test_side(folds[0]) == (:test_period_open, [7, 8, 9, 10, 11], [6])
}

test "a fold that already has too many overdue items waits for another that could join them" {
  items = fortnight_except([6, 7], none)
  strict = Plan { ..short_with_deadline, max_overdue: 0 }
  expect test_side(folds_of(items, strict, on(10))[0]) == (:outcomes_pending, [7], [6])
  expect test_side(folds_of(items, strict, on(10) + 1us)[0]) == (one_test_item_short, [], [6, 7])
}
