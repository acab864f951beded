// Compares the package, as a user sees it, with a slow model that counts in whole hours and looks
// at every item for every fold.

import walkforward { Fold, Item, Period, Plan, Purged, Shortage, Splitter, Status, Window }
import ./helpers { folds_of, last_moment }

// The ranges are small, so that times often tie and land on boundaries.
type Hour = Int where -3 <= it <= 14
type Wait = Int where 0 <= it <= 5
type Length = Int where 1 <= it <= 4
type Few = Int where 0 <= it <= 2
type Percent = Int where 0 <= it <= 100

data Row { began: Hour, wait: Wait? }

data Settings {
  is_rolling: Bool,
  training: Length,
  test: Length,
  step: Length,
  gap: Few,
  start: Hour?,
  min_training: Few,
  min_test: Few,
  deadline: Wait?,
  max_overdue: Percent,
  // It's only turned on if there's a deadline, since it would be refused.
  wants_mature: Bool,
}

fn at(hour: Int) -> Moment { Moment.epoch() + 1h * hour }

fn Row.item(self) -> Item {
  Item { began: at(@began), known: @wait.map(wait => at(@began + wait)) }
}

fn Settings.plan(self) -> Plan {
  Plan {
    training: if @is_rolling { :rolling(1h * @training) } else { :expanding(1h * @training) },
    test: 1h * @test,
    step: 1h * @step,
    gap: 1h * @gap,
    start: @start.map(hour => at(hour)),
    min_training: @min_training,
    min_test: @min_test,
    deadline: @deadline.map(hours => 1h * hours),
    max_overdue: @max_overdue,
    mature_training: @wants_mature and @deadline is not none,
  }
}

fn model(rows: [Row], settings: Settings, as_of: Hour?) -> List<Fold> {
  var folds = List<Fold>()
  hours = rows.map(row => row.began)
  start = (settings.start else hours.min()) else return folds
  reach = (as_of else hours.max()) else return folds

  var from: Int = start, until: Int = start + settings.training
  while until + settings.gap <= reach {
    folds.push(model_fold(rows, settings, folds.size, from, until, reach, as_of))
    until += settings.step
    if settings.is_rolling { from += settings.step }
  }

  folds
}

fn model_fold(
  rows: [Row],
  settings: Settings,
  number: Int,
  from: Int,
  until: Int,
  reach: Int,
  as_of: Hour?,
) -> Fold {
  test_start = until + settings.gap
  test_end = test_start + settings.test
  var training = List<Size>(), test = List<Size>(), overdue = List<Size>()
  var purged = List<Purged>(), is_waiting = false
  for hour in from..test_end {
    for position, row in rows {
      if row.began != hour { continue }
      is_late = settings.deadline is some(limit) and (row.wait is not some(wait) or wait > limit)
      if hour >= test_start
          and is_late
          and settings.deadline is some(limit)
          and reach > hour + limit {
        overdue.push(position)
      } else if hour >= test_start {
        test.push(position)
        if row.wait is none or is_late { is_waiting = true }
        if row.wait is some(wait) and as_of is some(cutoff) and hour + wait > cutoff {
          is_waiting = true
        }
      } else if hour >= until {
        purged.push(Purged { position, reason: :began_in_gap })
      } else if row.wait is some(wait) and hour + wait + settings.gap <= test_start {
        if settings.wants_mature and settings.deadline is some(limit) and hour + limit > until {
          purged.push(Purged { position, reason: :not_mature })
        } else if settings.wants_mature and is_late {
          purged.push(Purged { position, reason: :missed_deadline })
        } else {
          training.push(position)
        }
      } else if row.wait is some(wait) and hour + wait <= test_start {
        purged.push(Purged { position, reason: :known_in_gap })
      } else {
        purged.push(Purged { position, reason: :unknown_at_test_start })
      }
    }
  }

  shortage = Shortage {
    training: max(0, settings.min_training - training.size),
    test: max(0, settings.min_test - test.size),
  }

  allowed = (test.size + overdue.size) * settings.max_overdue / 100
  var status = Status.usable
  if overdue.size > allowed { status = :too_many_overdue }
  if is_waiting { status = :outcomes_pending }

  // Every deadline here can pass, and would then take a waiting item out of the test set.
  may_change = is_waiting and settings.deadline is not none
  if shortage.training + shortage.test > 0 and not may_change { status = :too_small(shortage) }
  if reach < test_end { status = :test_period_open }

  window = Window {
    training: Period { start: at(from), end: at(until) },
    test: Period { start: at(test_start), end: at(test_end) },
  }

  Fold { number, window, training, test, overdue, purged, status }
}

test "the folds are the model's" (rows: List<Row>, settings: Settings, as_of: Hour?) {
  items = rows.map(row => row.item())
  folds = folds_of(items, settings.plan(), as_of.map(hour => at(hour)))
  expect folds == model(rows, settings, as_of)
}

// What someone who kept records would have had just before an hour.
fn seen_before(items: [Item], hour: Int) -> List<Item> {
  items.filter(item => item.began < at(hour)).map(item => {
    if item.known is some(known) and known < at(hour) { item } else { Item { ..item, known: none } }
  })
}

test "adding data an hour at a time never changes a complete fold" (
  rows: List<Row>,
  settings: Settings,
) {
  items = rows.sorted_by(row => row.began).map(row => row.item())
  as_of_is_given = each(false, true)
  var complete = List<Fold>()
  for hour in -3..=21 {
    as_of: Moment? = if as_of_is_given { at(hour) } else { none }
    folds = walkforward.split(seen_before(items, hour), settings.plan(), as_of)
    latest = folds.usable + folds.too_small + folds.too_many_overdue
    expect complete.all(fold => latest.has(fold))
    expect (latest + folds.incomplete).filter(fold => fold.is_complete()) == latest
    complete = latest
  }
}

// The fold, with each position changed to the one that `places` has for it.
fn renumbered(fold: Fold, places: [Size]) -> Fold {
  Fold {
    ..fold,
    training: fold.training.map(position => places[position]),
    test: fold.test.map(position => places[position]),
    overdue: fold.overdue.map(position => places[position]),
    purged: fold.purged.map(purged => Purged { ..purged, position: places[purged.position] }),
  }
}

test "setting as_of back gives the complete folds of that date" (
  rows: List<Row>,
  settings: Settings,
) {
  items = rows.map(row => row.item())
  positions = List<Size>.filled_by(items.size, position => position)
  for hour in -3..=21 {
    // The records of that date have what happened at the hour itself.
    original = walkforward.split(seen_before(items, hour + 1), settings.plan(), at(hour))
    places = positions.filter(position => rows[position].began <= hour)
    replayed = walkforward.split(items, settings.plan(), at(hour))
    expect replayed.usable == original.usable.map(fold => renumbered(fold, places))
    expect replayed.too_small == original.too_small.map(fold => renumbered(fold, places))
    expect replayed.too_many_overdue
      == original.too_many_overdue.map(fold => renumbered(fold, places))
  }
}

test "a complete fold keeps its items when the list has the newest first" (
  rows: List<Row>,
  settings: Settings,
) {
  items = rows.sorted_by(row => -row.began).map(row => row.item())
  as_of_is_given = each(false, true)
  var complete = List<Fold>()
  for hour in -3..=21 {
    as_of: Moment? = if as_of_is_given { at(hour) } else { none }
    seen = seen_before(items, hour)
    folds = walkforward.split(seen, settings.plan(), as_of)
    from_end = List<Size>.filled_by(seen.size, position => seen.size - 1 - position)
    latest = (folds.usable + folds.too_small + folds.too_many_overdue).map(
      fold => renumbered(fold, from_end)
    )
    expect complete.all(fold => latest.has(fold))
    complete = latest
  }
}

test "any times and lengths give exact folds or a refusal" (items: List<Item>, drawn: Plan) {
  // Most plans are refused for their settings about deadlines, so each is also tried with good
  // ones.
  deadline = drawn.deadline.map(wait => wait.abs())
  mature_training = drawn.mature_training and deadline is not none
  plan = each(drawn, Plan { ..drawn, deadline, max_overdue: 100, mature_training })
  splitter = Splitter(items, plan) catch problem {
    expect match problem {
      :training_not_positive =>
        plan.training is :rolling(length) | :expanding(length) and length <= 0s
      :test_not_positive => plan.test <= 0s
      :step_not_positive => plan.step <= 0s
      :gap_negative => plan.gap < 0s
      :deadline_negative => plan.deadline is some(wait) and wait < 0s
      :max_overdue_out_of_range => plan.max_overdue < 0 or plan.max_overdue > 100
      :deadline_missing => plan.mature_training and plan.deadline is none
      :past_end_of_time =>
        items.any(item => item.began.micros() + plan.test.micros() > last_moment.micros())
      :known_before_began(position) =>
        items[position].known is some(known) and known < items[position].began
    }

    return
  }

  if splitter.fold_count() == 0 { return }
  window = splitter.fold(splitter.fold_count() - 1).window
  expect window.test.end - window.test.start == plan.test
  expect window.test.start - window.training.end == plan.gap
}
