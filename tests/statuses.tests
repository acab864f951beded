// Worked examples of which folds can be used, as a user sees them from `split` and a Splitter.

import walkforward { Plan, Purged, Shortage, Splitter }
import ./helpers {
  all_of_time, daily, day, folds_of, fortnight_except, last_day_of_9999, last_moment, on,
  one_test_item_short, one_training_item_short, short_plan, short_with_deadline, statuses,
  test_side,
}

test "an outcome dated at as_of is known, and one dated after it isn't" {
  folds = folds_of(daily(14, wait: 3 * day), short_plan, on(14))
  expect statuses(folds) == [:usable, :usable, :usable, :outcomes_pending, :test_period_open]
  expect folds[3].training == [6, 7, 8] and folds[3].test == [12, 13]
}

test "an outcome dated a microsecond after as_of isn't known" {
  folds = folds_of(daily(14, wait: 3 * day), short_plan, on(14) - 1us)
  expect statuses(folds) == [:usable, :usable, :outcomes_pending, :test_period_open]
}

test "a fold is usable once as_of reaches its last outcome" {
  folds = folds_of(daily(14, wait: 3 * day), short_plan, on(16))
  expect statuses(folds)
    == [:usable, :usable, :usable, :usable, one_test_item_short, :test_period_open]
}

test "without as_of, an outcome counts even if it comes after the latest item began" {
  folds = folds_of(daily(14, wait: 3 * day), short_plan, none)
  expect statuses(folds) == [:usable, :usable, :usable, :test_period_open]
}

test "an outcome dated 31 December 9999 is the same as none" {
  var items = daily(14, wait: 3 * day)
  items[6].known = last_day_of_9999
  folds = folds_of(items, short_plan, on(14))
  expect statuses(folds)
    == [:outcomes_pending, :usable, :usable, :outcomes_pending, :test_period_open]
  expect folds[2].training == [4, 5]
  expect folds[2].purged.has(Purged { position: 6, reason: :unknown_at_test_start })

  items[6].known = none
  expect folds_of(items, short_plan, on(14)) == folds
}

test "a fold with an outcome after as_of is judged for size" {
  folds = folds_of(daily(14, wait: 3 * day), Plan { ..short_plan, min_test: 3 }, on(14))
  expect statuses(folds) == List.filled(4, one_test_item_short) + [:test_period_open]
}

test "an open test period lists the items that began after as_of" {
  folds = folds_of(daily(14, wait: 3 * day), short_plan, on(12))
  expect folds[3].status == :test_period_open and folds[3].test == [12, 13]
}

test "an item with no outcome by its deadline is overdue, and doesn't hold its fold up" {
  folds = folds_of(fortnight_except([6], none), short_with_deadline, on(14))
  expect test_side(folds[0]) == (:usable, [7], [6])
  expect folds[0].training == [0, 1, 2, 3, 4]
  expect folds[0].purged == [Purged { position: 5, reason: :began_in_gap }]

  late = fortnight_except([6], each(on(9) + 1us, last_day_of_9999))
  expect folds_of(late, short_with_deadline, on(14))[0] == folds[0]
}

test "an outcome dated exactly at the deadline is on time" {
  folds = folds_of(fortnight_except([6], on(9)), short_with_deadline, on(14))
  expect test_side(folds[0]) == (:usable, [6, 7], [])
}

test "an item isn't overdue until the data reaches past its deadline" {
  items = fortnight_except([6], each(none, some(on(9) + 1us)))
  expect test_side(folds_of(items, short_with_deadline, on(9))[0])
    == (:outcomes_pending, [6, 7], [])
  expect test_side(folds_of(items, short_with_deadline, on(9) + 1us)[0]) == (:usable, [7], [6])
}

test "without as_of, a late outcome keeps its fold waiting, and an on-time one counts" {
  late = folds_of(fortnight_except([11], on(15)), short_with_deadline, none)
  expect test_side(late[2]) == (:outcomes_pending, [10, 11], [])

  on_time = folds_of(fortnight_except([11], on(14)), short_with_deadline, none)
  expect test_side(on_time[2]) == (:usable, [10, 11], [])
}

test "an on-time outcome dated after as_of keeps its fold waiting" {
  folds = folds_of(fortnight_except([7], on(10)), short_with_deadline, on(10) - 1us)
  expect test_side(folds[0]) == (:outcomes_pending, [6, 7], [])
}

test "a deadline of zero only takes outcomes that are known at once" {
  folds = folds_of(fortnight_except([7], on(7)), Plan { ..short_plan, deadline: 0s }, on(14))
  expect test_side(folds[0]) == (:usable, [7], [6])
  expect test_side(folds[1]) == (one_test_item_short, [], [8, 9])
  expect test_side(folds[2]) == (one_test_item_short, [], [10, 11])
  expect test_side(folds[3]) == (one_test_item_short, [], [12, 13])
}

test "a deadline beyond the end of time never passes" {
  items = fortnight_except([6], none)
  folds = folds_of(items, Plan { ..short_plan, deadline: all_of_time }, on(14))
  expect folds == folds_of(items, short_plan, on(14))
  expect folds[0].status == :outcomes_pending
}

test "a fold with more than max_overdue percent overdue is complete, but isn't usable" {
  items = fortnight_except([6], none)
  expect folds_of(items, Plan { ..short_with_deadline, max_overdue: 50 }, on(14))[0].status
    == :usable

  folds = folds_of(items, Plan { ..short_with_deadline, max_overdue: 49 }, on(14))
  expect statuses(folds) == [:too_many_overdue, :usable, :usable, :usable, :test_period_open]
  expect folds[0].is_complete()
}

test "the overdue share isn't rounded" {
  items = fortnight_except([6], none)
  three_days = Plan { ..short_with_deadline, test: 3 * day }
  expect folds_of(items, Plan { ..three_days, max_overdue: 33 }, on(14))[0].status
    == :too_many_overdue
  expect folds_of(items, Plan { ..three_days, max_overdue: 34 }, on(14))[0].status == :usable
}

test "by default, all of a fold's items may be overdue" {
  folds =
    folds_of(daily(14, wait: 3 * day), Plan { ..short_plan, deadline: 0s, min_test: 0 }, on(14))
  expect test_side(folds[0]) == (:usable, [], [6, 7])
}

test "a fold that's also too small is reported as too small" {
  strict = Plan { ..short_with_deadline, max_overdue: 49, min_test: 2 }
  expect folds_of(fortnight_except([6], none), strict, on(14))[0].status == one_test_item_short
}

test "an incomplete fold lists its overdue items, and isn't judged for them" {
  strict = Plan { ..short_with_deadline, test: 6 * day, max_overdue: 0 }
  folds = folds_of(fortnight_except([6], none), strict, on(10))
  expect test_side(folds[0]) == (:test_period_open, [7, 8, 9, 10, 11], [6])
}

const needs_six = Plan { ..short_plan, min_training: 6 }

test "a fold with too few training items doesn't wait for its outcomes" {
  items = fortnight_except([6], each(none, some(on(20)), some(last_day_of_9999)))
  folds = folds_of(items, needs_six, on(14))
  expect test_side(folds[0]) == (one_training_item_short, [6, 7], [])
  expect folds[0].training == [0, 1, 2, 3, 4]
  expect folds[0].purged == [Purged { position: 5, reason: :began_in_gap }]
  expect folds[0].is_complete()
  expect folds_of(items, needs_six, none)[0] == folds[0]

  lists = walkforward.split(items, needs_six, on(14))
  expect lists.too_small.map(fold => fold.number) == [0, 1, 2, 3]
  expect lists.incomplete.map(fold => fold.number) == [4]
  expect folds_of(items, Plan { ..short_plan, min_training: 5 }, on(14))[0].status
    == :outcomes_pending
}

test "a test item that's waiting for its outcome counts toward min_test" {
  items = fortnight_except([6, 7], none)
  fold = folds_of(items, Plan { ..short_plan, min_test: 3 }, on(14))[0]
  expect test_side(fold) == (one_test_item_short, [6, 7], [])
  expect folds_of(items, Plan { ..short_plan, min_test: 2 }, on(14))[0].status == :outcomes_pending
}

test "a fold with an outcome missing may be short in both sets" {
  fold = folds_of(
    fortnight_except([2, 6], none),
    Plan { ..short_plan, min_training: 5, min_test: 4 },
    on(14),
  )[0]
  expect fold.status == :too_small(Shortage { training: 1, test: 2 })
  expect fold.training == [0, 1, 3, 4] and fold.test == [6, 7]
}

test "a fold's size is judged when its test period ends, and no sooner" {
  items = fortnight_except([6], none)
  expect folds_of(items, needs_six, on(8) - 1us)[0].status == :test_period_open
  expect folds_of(items, needs_six, on(8))[0].status == one_training_item_short
}

test "an expanding fold waits for its outcomes once it has grown large enough" {
  expanding = Plan { ..needs_six, training: :expanding(5 * day) }
  folds = folds_of(fortnight_except([6, 8], none), expanding, on(14))
  expect statuses(folds)
    == [one_training_item_short, :outcomes_pending, :usable, :usable, :test_period_open]
  expect folds[1].training == [0, 1, 2, 3, 4, 5] and folds[1].test == [8, 9]
}

test "a small fold waits for an item that could become overdue, since that would change it" {
  items = fortnight_except([6], each(none, some(on(20))))
  needs_three = Plan { ..short_with_deadline, min_test: 3 }
  expect test_side(folds_of(items, needs_three, on(9))[0]) == (:outcomes_pending, [6, 7], [])
  expect test_side(folds_of(items, needs_three, on(9) + 1us)[0])
    == (:too_small(Shortage { training: 0, test: 2 }), [7], [6])
}

test "a fold that already has too many overdue items waits for another that could join them" {
  items = fortnight_except([6, 7], none)
  strict = Plan { ..short_with_deadline, max_overdue: 0 }
  expect test_side(folds_of(items, strict, on(10))[0]) == (:outcomes_pending, [7], [6])
  expect test_side(folds_of(items, strict, on(10) + 1us)[0]) == (one_test_item_short, [], [6, 7])
}

test "a small fold with a deadline waits for an on-time outcome, as it would have on that date" {
  items = fortnight_except([6], on(9))
  needs_three = Plan { ..short_with_deadline, min_test: 3 }
  expect test_side(folds_of(items, needs_three, on(8))[0]) == (:outcomes_pending, [6, 7], [])
  expect test_side(folds_of(items, needs_three, on(9))[0]) == (one_test_item_short, [6, 7], [])
}

test "a small fold doesn't wait for a deadline that the data can never pass" {
  items = fortnight_except([6], none)
  furthest = last_moment - short_plan.test
  endless = Plan { ..needs_six, deadline: each(all_of_time, furthest - on(6)) }
  fold = folds_of(items, endless, on(14))[0]
  expect test_side(fold) == (one_training_item_short, [6, 7], [])
  expect Splitter(items, endless, furthest).fold(0) == fold
  expect Splitter(items, endless, furthest + 1us) fails :past_end_of_time

  shorter = Plan { ..needs_six, deadline: furthest - on(6) - 1us }
  expect folds_of(items, shorter, on(14))[0].status == :outcomes_pending
  expect Splitter(items, shorter, furthest).fold(0).overdue == [6]
}
