// Which input is refused and why, and good input that mustn't be.

import walkforward { Item, Plan, Problem, Purged, Shortage, Splitter, Status, Training, split }
import ./helpers {
  daily, day, folds_of, fortnight_except, item, last_moment, long_plan, on, open_item, short_plan,
  statuses,
}

test "a plan with an impossible length is refused" {
  bad = each(0s, -1us)
  training = each(Training.rolling(bad), Training.expanding(bad))
  expect Splitter([], Plan { ..long_plan, training }) fails :training_not_positive
  expect Splitter([], Plan { ..long_plan, test: bad }) fails :test_not_positive
  expect Splitter([], Plan { ..long_plan, step: bad }) fails :step_not_positive
  expect Splitter([], Plan { ..long_plan, gap: -1us }) fails :gap_negative
  expect Splitter([], Plan { ..long_plan, gap: 0s }) succeeds
}

test "an outcome that's known before its item began is refused" {
  expect Splitter([item(1, 1), item(5, 4), item(3, 2)], long_plan) fails :known_before_began(1)
}

test "a refusal names the first thing that's wrong, until all of them are mended" {
  var items = [item(1, 1), item(5, 4), open_item(0), item(3, 2)]
  var plan = Plan {
    training: :rolling(0s),
    test: 0s,
    step: 0s,
    gap: -1us,
    deadline: -1us,
    max_overdue: 101,
    mature_training: true,
  }

  expect split(items, plan, last_moment) fails :training_not_positive
  plan.training = :rolling(day)
  expect split(items, plan, last_moment) fails :test_not_positive
  plan.test = day
  expect split(items, plan, last_moment) fails :step_not_positive
  plan.step = day
  expect split(items, plan, last_moment) fails :gap_negative
  plan.gap = 0s
  expect split(items, plan, last_moment) fails :deadline_negative
  plan.deadline = none
  expect split(items, plan, last_moment) fails :max_overdue_out_of_range
  plan.max_overdue = 100
  expect split(items, plan, last_moment) fails :deadline_missing
  plan.deadline = 0s
  expect split(items, plan, last_moment) fails :known_before_began(1)
  items[1].known = on(5)
  expect split(items, plan, last_moment) fails :known_before_began(3)
  items[3].known = none
  expect split(items, plan, last_moment) fails :past_end_of_time
  expect split(items, plan) succeeds
}

test "a negative deadline is refused, even with no items" {
  negative = Plan { ..short_plan, deadline: -1us, max_overdue: each(100, 101) }
  expect split([], negative, on(14)) fails :deadline_negative
  expect Splitter([], negative, on(14)) fails :deadline_negative
  expect split([], Plan { ..negative, gap: -1us }, on(14)) fails :gap_negative
}

test "max_overdue has to be from 0 to 100, and needs no deadline" {
  outside = Plan { ..short_plan, max_overdue: each(-1, 101), mature_training: each(false, true) }
  expect split([], outside, on(14)) fails :max_overdue_out_of_range
  expect Splitter([], outside, on(14)) fails :max_overdue_out_of_range
  expect folds_of([], Plan { ..short_plan, max_overdue: 0 }, on(14)).is_empty()
}

test "mature_training needs a deadline, even with no items" {
  mature = Plan { ..short_plan, max_overdue: 100, mature_training: true }
  expect split([], mature, on(14)) fails :deadline_missing
  expect Splitter([], mature, on(14)) fails :deadline_missing
}

test "a bad item is refused even if it's in no fold" {
  bad_last = fortnight_except([13], on(12))
  expect split(bad_last, short_plan, on(8)) fails :known_before_began(13)
  expect Splitter(bad_last, short_plan, on(8)) fails :known_before_began(13)

  bad_first = fortnight_except([0], on(-1))
  anchored = Plan { ..short_plan, start: on(2) }
  expect split(bad_first, anchored, on(14)) fails :known_before_began(0)
  expect Splitter(bad_first, anchored, on(14)) fails :known_before_began(0)
}

fn message(problem: Problem) -> Text { "{problem}" }

test message {
  :training_not_positive    => "the training length has to be more than zero"
  :test_not_positive        => "the test length has to be more than zero"
  :step_not_positive        => "the step has to be more than zero"
  :gap_negative             => "the safety gap can't be negative"
  :deadline_negative        => "the deadline can't be negative"
  :max_overdue_out_of_range => "max_overdue has to be a percentage from 0 to 100"
  :deadline_missing         => "mature_training needs a deadline"
  :past_end_of_time         => "a test period could end after the last time that a Moment can hold"
  :known_before_began(0)    => "the outcome of item 0 is known before it began"
  :known_before_began(7)    => "the outcome of item 7 is known before it began"
}

// The gap has no upper limit. A `where` on the field could add one unnoticed, since the other
// examples have short gaps, and generated plans only have what the type allows.
test "a gap of 45 days is accepted" {
  items = List.filled_by(60, n => Item { began: on(n), known: on(n) })
  long_gap = Plan { training: :rolling(10 * day), test: 5 * day, step: 5 * day, gap: 45 * day }
  folds = folds_of(items, long_gap, on(60))
  expect statuses(folds) == [:usable, :test_period_open]
  expect folds[0].training == List<Size>.filled_by(10, n => n)
  expect folds[0].test == [55, 56, 57, 58, 59]
  expect folds[0].purged
    == List.filled_by(45, n => Purged { position: 10 + n, reason: :began_in_gap })
}

// A minimum may be any Size. This one is far above the other examples', to catch a `where` that
// would limit the field.
test "a plan may ask for 200,000 training items" {
  folds = folds_of(daily(14, wait: 3 * day), Plan { ..short_plan, min_training: 200_000 }, on(14))
  too_small = Status.too_small(Shortage { training: 199_997, test: 0 })
  expect statuses(folds) == List.filled(4, too_small) + [:test_period_open]
}
