// When a fold is too small, and how soon that's decided.

import walkforward { Plan, Purged, Shortage, Splitter, Status, split }
import ./helpers {
  all_of_time, daily, day, folds_of, fortnight_except, last_day_of_9999, last_moment, long_plan,
  numbers, on, one_test_item_short, one_training_item_short, short_plan, short_with_deadline,
  statuses, test_side,
}

test "split sorts the folds into usable, too small and incomplete" {
  var items = daily(35)
  items[23].known = none
  items.remove_range(17, 22)
  folds = split(items, long_plan)
  expect numbers(folds.usable) == [0, 3]
  expect numbers(folds.too_small) == [1]
  expect numbers(folds.incomplete) == [2, 4]
}

fn status_needing(min_training: Size, min_test: Size) -> Status {
  var items = daily(18)
  items[3].known = none
  Splitter(items, Plan { ..long_plan, min_training, min_test }).fold(0).status
}

test "a fold's size is judged after purging" {
  expect status_needing(9, 5) == :usable
  expect status_needing(10, 2) == :too_small(Shortage { training: 1, test: 0 })
  expect status_needing(2, 6) == :too_small(Shortage { training: 0, test: 1 })
  expect status_needing(12, 7) == :too_small(Shortage { training: 3, test: 2 })
}

const needs_six = Plan { ..short_plan, min_training: 6 }

test "a fold's size is judged when its test period ends, and no sooner" {
  items = fortnight_except([6], none)
  expect folds_of(items, needs_six, on(8) - 1us)[0].status == :test_period_open
  expect folds_of(items, needs_six, on(8))[0].status == one_training_item_short
}

test "a fold with too few training items doesn't wait for its outcomes" {
  items = fortnight_except([6], each(none, some(on(20)), some(last_day_of_9999)))
  folds = folds_of(items, needs_six, on(14))
  expect test_side(folds[0]) == (one_training_item_short, [6, 7], [])
  expect folds[0].training == [0, 1, 2, 3, 4]
  expect folds[0].purged == [Purged { position: 5, reason: :began_in_gap }]
  expect folds[0].is_complete()
  expect folds_of(items, needs_six, none)[0] == folds[0]

  lists = walkforward.split(items, needs_six, on(14))
  expect lists.too_small.map(fold => fold.number) == [0, 1, 2, 3]
  expect lists.incomplete.map(fold => fold.number) == [4]
  expect folds_of(items, Plan { ..short_plan, min_training: 5 }, on(14))[0].status
    == :outcomes_pending
}

test "a fold with an outcome after as_of is judged for size" {
  folds = folds_of(daily(14, wait: 3 * day), Plan { ..short_plan, min_test: 3 }, on(14))
  expect statuses(folds) == List.filled(4, one_test_item_short) + [:test_period_open]
}

test "a test item that's waiting for its outcome counts toward min_test" {
  items = fortnight_except([6, 7], none)
  fold = folds_of(items, Plan { ..short_plan, min_test: 3 }, on(14))[0]
  expect test_side(fold) == (one_test_item_short, [6, 7], [])
  expect folds_of(items, Plan { ..short_plan, min_test: 2 }, on(14))[0].status == :outcomes_pending
}

test "a fold with an outcome missing may be short in both sets" {
  fold = folds_of(
    fortnight_except([2, 6], none),
    Plan { ..short_plan, min_training: 5, min_test: 4 },
    on(14),
  )[0]
  expect fold.status == :too_small(Shortage { training: 1, test: 2 })
  expect fold.training == [0, 1, 3, 4] and fold.test == [6, 7]
}

test "an expanding fold waits for its outcomes once it has grown large enough" {
  expanding = Plan { ..needs_six, training: :expanding(5 * day) }
  folds = folds_of(fortnight_except([6, 8], none), expanding, on(14))
  expect statuses(folds)
    == [one_training_item_short, :outcomes_pending, :usable, :usable, :test_period_open]
  expect folds[1].training == [0, 1, 2, 3, 4, 5] and folds[1].test == [8, 9]
}

test "a small fold waits for an item that could become overdue, since that would change it" {
  items = fortnight_except([6], each(none, some(on(20))))
  needs_three = Plan { ..short_with_deadline, min_test: 3 }
  expect test_side(folds_of(items, needs_three, on(9))[0]) == (:outcomes_pending, [6, 7], [])
  expect test_side(folds_of(items, needs_three, on(9) + 1us)[0])
    == (:too_small(Shortage { training: 0, test: 2 }), [7], [6])
}

test "a small fold with a deadline waits for an on-time outcome, as it would have on that date" {
  items = fortnight_except([6], on(9))
  needs_three = Plan { ..short_with_deadline, min_test: 3 }
  expect test_side(folds_of(items, needs_three, on(8))[0]) == (:outcomes_pending, [6, 7], [])
  expect test_side(folds_of(items, needs_three, on(9))[0]) == (one_test_item_short, [6, 7], [])
}

test "a small fold doesn't wait for a deadline that the data can never pass" {
  items = fortnight_except([6], none)
  furthest = last_moment - short_plan.test
  endless = Plan { ..needs_six, deadline: each(all_of_time, furthest - on(6)) }
  fold = folds_of(items, endless, on(14))[0]
  expect test_side(fold) == (one_training_item_short, [6, 7], [])
  expect Splitter(items, endless, furthest).fold(0) == fold
  expect Splitter(items, endless, furthest + 1us) fails :past_end_of_time

  shorter = Plan { ..needs_six, deadline: furthest - on(6) - 1us }
  expect folds_of(items, shorter, on(14))[0].status == :outcomes_pending
  expect Splitter(items, shorter, furthest).fold(0).overdue == [6]
}
