// Tests of the private parts. Those of what a caller sees are in tests/, with a file for each
// subject.

import ./tests/helpers {
  daily, first_moment, item, last_moment, long_expanding, long_plan, numbers, on, open_item, period,
}

test "a rolling training period moves by the step" {
  schedule = Schedule(long_plan, on(0), on(30))
  expect schedule.window(0) == Window { training: period(0, 10), test: period(12, 17) }
  expect schedule.window(3) == Window { training: period(15, 25), test: period(27, 32) }
}

test "an expanding training period grows by the step" {
  schedule = Schedule(long_expanding, on(0), on(30))
  expect schedule.window(0) == Window { training: period(0, 10), test: period(12, 17) }
  expect schedule.window(3) == Window { training: period(0, 25), test: period(27, 32) }
}

test "there's a window for each test period that has begun" {
  expect Schedule(long_plan, on(0), on(-5)).count() == 0
  expect Schedule(long_plan, on(0), on(12) - 1us).count() == 0
  expect Schedule(long_plan, on(0), on(12)).count() == 1
  expect Schedule(long_plan, on(0), on(17) - 1us).count() == 1
  expect Schedule(long_plan, on(0), on(17)).count() == 2
}

test "a plan with an impossible length is refused" {
  bad = each(0s, -1us)
  training = each(Training.rolling(bad), Training.expanding(bad))
  expect Plan { ..long_plan, training }.check() fails :training_not_positive
  expect Plan { ..long_plan, test: bad }.check() fails :test_not_positive
  expect Plan { ..long_plan, step: bad }.check() fails :step_not_positive
  expect Plan { ..long_plan, gap: -1us }.check() fails :gap_negative
  Plan { ..long_plan, gap: 0s }.check()
}

test "windows are exact from one end of time to the other" {
  finest = Plan { training: :expanding(1us), test: 1us, step: 1us, gap: 0s }
  schedule = Schedule(finest, first_moment, last_moment - 1us)
  expect schedule.count() == (1 << 60) - 1
  expect schedule.window(schedule.count() - 1) == Window {
    training: Period { start: first_moment, end: last_moment - 1us },
    test: Period { start: last_moment - 1us, end: last_moment },
  }

  expect Schedule(finest, first_moment, last_moment) fails :past_end_of_time
}

test "items are found in order of time, and ties keep the caller's order" {
  timeline = Timeline([item(5, 9), item(3, 3), open_item(5), item(7, 7), item(2, 8), item(5, 5)])
  expect timeline.earliest() == on(2) and timeline.latest() == on(7)
  expect timeline.within(period(3, 7)) == [1, 0, 2, 5]
  expect timeline.within(period(5, 5)).is_empty()
  expect timeline.within(period(8, 99)).is_empty()
  expect Timeline([]).earliest() is none and Timeline([]).latest() is none
}

test "an outcome that's known before its item began is refused" {
  expect Timeline([item(1, 1), item(5, 4), item(3, 2)]) fails :known_before_began(1)
}

const first_window = Window { training: period(0, 10), test: period(12, 17) }

fn reason_for(began: Moment, known: Moment?) -> Reason? {
  first_window.reason_to_purge(Item { began, known }, long_plan)
}

test "an outcome has to be known one gap before the test period" {
  expect reason_for(on(3), on(10)) is none
  expect reason_for(on(3), on(10) + 1us) == :known_in_gap
  expect reason_for(on(3), on(12)) == :known_in_gap
  expect reason_for(on(3), on(12) + 1us) == :unknown_at_test_start
  expect reason_for(on(3), none) == :unknown_at_test_start
}

test "an item that began in the gap is purged, whenever its outcome came" {
  expect reason_for(on(10) - 1us, on(10)) is none
  expect reason_for(on(10), on(each(10, 11, 99))) == :began_in_gap
  expect reason_for(on(11), none) == :began_in_gap
}

test "only items from the training period and the gap are trained on or purged" {
  items = [item(11, 11), item(9, 9), item(-1, 99), item(2, 14), item(0, 1), item(12, 12)]
  (training, purged) = Timeline(items).divide_past(first_window, long_plan)
  expect training == [4, 1]
  expect purged == [
    Purged { position: 3, reason: :unknown_at_test_start },
    Purged { position: 0, reason: :began_in_gap },
  ]
}

test "split sorts the folds into usable, too small and incomplete" {
  var items = daily(35)
  items[23].known = none
  items.remove_range(17, 22)
  folds = split(items, long_plan)
  expect numbers(folds.usable) == [0, 3]
  expect numbers(folds.too_small) == [1]
  expect numbers(folds.incomplete) == [2, 4]
}
