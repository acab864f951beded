import ./tests/helpers {
  daily, day, first_moment, item, last_moment, long_expanding, long_plan, numbers, on, open_item,
  period,
}

test "a rolling training period moves by the step" {
  schedule = Schedule(long_plan, on(0), on(30))
  expect schedule.window(0) == Window { training: period(0, 10), test: period(12, 17) }
  expect schedule.window(3) == Window { training: period(15, 25), test: period(27, 32) }
}

test "an expanding training period grows by the step" {
  schedule = Schedule(long_expanding, on(0), on(30))
  expect schedule.window(0) == Window { training: period(0, 10), test: period(12, 17) }
  expect schedule.window(3) == Window { training: period(0, 25), test: period(27, 32) }
}

test "there's a window for each test period that has begun" {
  expect Schedule(long_plan, on(0), on(-5)).count() == 0
  expect Schedule(long_plan, on(0), on(12) - 1us).count() == 0
  expect Schedule(long_plan, on(0), on(12)).count() == 1
  expect Schedule(long_plan, on(0), on(17) - 1us).count() == 1
  expect Schedule(long_plan, on(0), on(17)).count() == 2
}

test "a plan with an impossible length is refused" {
  bad = each(0s, -1us)
  training = each(Training.rolling(bad), Training.expanding(bad))
  expect Plan { ..long_plan, training }.check() fails :training_not_positive
  expect Plan { ..long_plan, test: bad }.check() fails :test_not_positive
  expect Plan { ..long_plan, step: bad }.check() fails :step_not_positive
  expect Plan { ..long_plan, gap: -1us }.check() fails :gap_negative
  Plan { ..long_plan, gap: 0s }.check()
}

test "windows are exact from one end of time to the other" {
  finest = Plan { training: :expanding(1us), test: 1us, step: 1us, gap: 0s }
  schedule = Schedule(finest, first_moment, last_moment - 1us)
  expect schedule.count() == (1 << 60) - 1
  expect schedule.window(schedule.count() - 1) == Window {
    training: Period { start: first_moment, end: last_moment - 1us },
    test: Period { start: last_moment - 1us, end: last_moment },
  }

  expect Schedule(finest, first_moment, last_moment) fails :past_end_of_time
}

test "items are found in order of time, and ties keep the caller's order" {
  timeline = Timeline([item(5, 9), item(3, 3), open_item(5), item(7, 7), item(2, 8), item(5, 5)])
  expect timeline.earliest() == on(2) and timeline.latest() == on(7)
  expect timeline.within(period(3, 7)) == [1, 0, 2, 5]
  expect timeline.within(period(5, 5)).is_empty()
  expect timeline.within(period(8, 99)).is_empty()
  expect Timeline([]).earliest() is none and Timeline([]).latest() is none
}

test "an outcome that's known before its item began is refused" {
  expect Timeline([item(1, 1), item(5, 4), item(3, 2)]) fails :known_before_began(1)
}

const first_window = Window { training: period(0, 10), test: period(12, 17) }

fn reason_for(began: Moment, known: Moment?) -> Reason? {
  first_window.reason_to_purge(Item { began, known }, long_plan)
}

test "an outcome has to be known one gap before the test period" {
  expect reason_for(on(3), on(10)) is none
  expect reason_for(on(3), on(10) + 1us) == :known_in_gap
  expect reason_for(on(3), on(12)) == :known_in_gap
  expect reason_for(on(3), on(12) + 1us) == :unknown_at_test_start
  expect reason_for(on(3), none) == :unknown_at_test_start
}

test "an item that began in the gap is purged, whenever its outcome came" {
  expect reason_for(on(10) - 1us, on(10)) is none
  expect reason_for(on(10), on(each(10, 11, 99))) == :began_in_gap
  expect reason_for(on(11), none) == :began_in_gap
}

test "only items from the training period and the gap are trained on or purged" {
  items = [item(11, 11), item(9, 9), item(-1, 99), item(2, 14), item(0, 1), item(12, 12)]
  (training, purged) = Timeline(items).divide_past(first_window, long_plan)
  expect training == [4, 1]
  expect purged == [
    Purged { position: 3, reason: :unknown_at_test_start },
    Purged { position: 0, reason: :began_in_gap },
  ]
}

test "a test period is open until an item or the caller says that it's over" {
  expect Splitter(daily(17), long_plan).fold(0).status == :test_period_open
  expect Splitter(daily(18), long_plan).fold(0).status == :usable
  expect Splitter(daily(17), long_plan, as_of: on(17)).fold(0).status == :usable
  expect Splitter(daily(99), long_plan, as_of: on(17) - 1us).fold(0).status == :test_period_open
}

test "a fold waits for the outcomes of its test items" {
  var items = daily(18)
  items[16].known = none
  fold = Splitter(items, long_plan).fold(0)
  expect fold.status == :outcomes_pending and fold.test.has(16) and not fold.is_complete()
}

fn status_needing(min_training: Size, min_test: Size) -> Status {
  var items = daily(18)
  items[3].known = none
  Splitter(items, Plan { ..long_plan, min_training, min_test }).fold(0).status
}

test "a fold's size is judged after purging" {
  expect status_needing(9, 5) == :usable
  expect status_needing(10, 2) == :too_small(Shortage { training: 1, test: 0 })
  expect status_needing(2, 6) == :too_small(Shortage { training: 0, test: 1 })
  expect status_needing(12, 7) == :too_small(Shortage { training: 3, test: 2 })
}

test "a plan's start leaves out the items before it" {
  fold = Splitter(daily(30), Plan { ..long_expanding, start: on(7) }).fold(0)
  expect fold.window == Window { training: period(7, 17), test: period(19, 24) }
  expect fold.training.first() == 7
}

test "with no items there are no folds, unless both ends are given" {
  anchored = Plan { ..long_plan, start: on(0) }
  expect Splitter([], long_plan, as_of: on(17)).fold_count() == 0
  expect Splitter([], anchored).fold_count() == 0
  status = Splitter([], anchored, as_of: on(17)).fold(0).status
  expect status == :too_small(Shortage { training: 1, test: 1 })
  expect Splitter([], Plan { ..long_plan, step: 0s }) fails :step_not_positive
}

test "one item dated far ahead closes every test period before it, unless as_of is given" {
  items = daily(14) + [item(36_500, 36_500)]
  fold = Splitter(items, long_plan).fold(0)
  expect fold.status == :usable and fold.test == [12, 13]
  expect split(items, long_plan, as_of: on(14)) == split(daily(14), long_plan)
}

test "one item dated far back makes a fold for every step since, unless start is given" {
  items = [item(20_800, 20_800), item(20_801, 20_801), item(0, 0)]
  plan = Plan { training: :rolling(1h), test: 1m, step: 1m, gap: 0s }
  expect Splitter(items, plan).fold_count() == 29_953_381
  expect Splitter(items, Plan { ..plan, start: on(20_800) }).fold_count() == 1_381
}

test "an outcome dated after as_of isn't known yet" {
  var items = daily(17)
  items[16].known = on(40)
  expect Splitter(items, long_plan, as_of: on(17)).fold(0).status == :outcomes_pending
}

test "split sorts the folds into usable, too small and incomplete" {
  var items = daily(35)
  items[23].known = none
  items.remove_range(17, 22)
  folds = split(items, long_plan)
  expect numbers(folds.usable) == [0, 3]
  expect numbers(folds.too_small) == [1]
  expect numbers(folds.incomplete) == [2, 4]
}

test "data that doesn't reach a test period gives no folds" {
  expect split(daily(each(0, 1, 12)), long_plan)
    == Split { usable: [], too_small: [], incomplete: [], too_many_overdue: [] }
}

test "a step may differ from the test length" {
  overlapping = split(daily(20), Plan { ..long_plan, test: 3 * day, step: 2 * day })
  expect overlapping.usable.map(fold => fold.test) == [[12, 13, 14], [14, 15, 16], [16, 17, 18]]

  spaced = split(daily(20), Plan { ..long_plan, test: 2 * day, step: 5 * day })
  expect spaced.usable.map(fold => fold.test) == [[12, 13], [17, 18]]
}

test "later data leaves a complete fold as it was" {
  var items = daily(18)
  items[5].known = none
  plan = each(long_plan, long_expanding)
  before = split(items, plan)

  // The new item ties with the latest one, right at the end of the first test period.
  items[5].known = on(17)
  items.extend([item(17, 17), item(40, 41)])
  after = split(items, plan)
  expect before.usable.size == 1 and after.usable[0] == before.usable[0]
}

test "a record that arrives late changes the fold it falls in, and not an earlier one" {
  plan = each(long_plan, long_expanding)
  before = split(daily(23), plan)
  after = split(daily(23) + [item(17, 18)], plan)
  expect after.usable[0] == before.usable[0]
  expect before.usable[1].test == [17, 18, 19, 20, 21]
  expect after.usable[1].test == [17, 23, 18, 19, 20, 21]
}

test "an as_of before one of a fold's test outcomes is a replay for that fold alone" {
  var items = daily(23)
  items[16].known = on(40)
  plan = each(long_plan, long_expanding)
  before = split(items, plan, as_of: each(none, some(on(40))))
  replayed = split(items, plan, as_of: on(40) - 1us)
  expect numbers(before.usable)[..2] == [0, 1]
  expect replayed.incomplete[0] == Fold { ..before.usable[0], status: :outcomes_pending }
  expect replayed.usable[0] == before.usable[1]
  expect split(items, plan, as_of: on(40)).usable[..2] == before.usable[..2]
}

test "a fold that was waiting for an outcome becomes usable" {
  var items = daily(18)
  items[16].known = none
  expect split(items, long_plan).usable.is_empty()
  items[16].known = on(20)
  expect numbers(split(items, long_plan).usable) == [0]
}
