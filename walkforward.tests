// Tests of the private types Schedule and Timeline. What a caller sees is tested in tests/, which
// has a file for each subject.

import ./tests/helpers {
  first_moment, item, last_moment, long_expanding, long_plan, on, open_item, period,
}

test "a rolling training period moves by the step" {
  schedule = Schedule { plan: long_plan, start: on(0), reach: on(30) }
  expect schedule.window(0) == Window { training: period(0, 10), test: period(12, 17) }
  expect schedule.window(3) == Window { training: period(15, 25), test: period(27, 32) }
}

test "an expanding training period grows by the step" {
  schedule = Schedule { plan: long_expanding, start: on(0), reach: on(30) }
  expect schedule.window(0) == Window { training: period(0, 10), test: period(12, 17) }
  expect schedule.window(3) == Window { training: period(0, 25), test: period(27, 32) }
}

test "there's a window for each test period that has begun" {
  expect Schedule { plan: long_plan, start: on(0), reach: on(-5) }.count() == 0
  expect Schedule { plan: long_plan, start: on(0), reach: on(12) - 1us }.count() == 0
  expect Schedule { plan: long_plan, start: on(0), reach: on(12) }.count() == 1
  expect Schedule { plan: long_plan, start: on(0), reach: on(17) - 1us }.count() == 1
  expect Schedule { plan: long_plan, start: on(0), reach: on(17) }.count() == 2
}

test "windows are exact from one end of time to the other" {
  finest = Plan { training: :expanding(1us), test: 1us, step: 1us, gap: 0s }
  schedule = Schedule { plan: finest, start: first_moment, reach: last_moment - 1us }
  expect schedule.count() == (1 << 60) - 1
  expect schedule.window(schedule.count() - 1) == Window {
    training: Period { start: first_moment, end: last_moment - 1us },
    test: Period { start: last_moment - 1us, end: last_moment },
  }

  expect finest.check_reach(last_moment - 1us) succeeds
  expect finest.check_reach(last_moment) fails :past_end_of_time
}

test "items are found in order of time, and ties keep the caller's order" {
  timeline = Timeline([item(5, 9), item(3, 3), open_item(5), item(7, 7), item(2, 8), item(5, 5)])
  expect timeline.earliest() == on(2) and timeline.latest() == on(7)
  expect timeline.within(period(3, 7)) == [1, 0, 2, 5]
  expect timeline.within(period(5, 5)).is_empty()
  expect timeline.within(period(8, 99)).is_empty()
  expect Timeline([]).earliest() is none and Timeline([]).latest() is none
}
