// Where each fold lies in time. Nothing here looks at the items.

part of walkforward

// A rolling period keeps its length and moves. An expanding one has this length in the first fold,
// and then keeps its start and grows.
pub type Training = rolling(Duration) | expanding(Duration)

pub data Plan {
  training: Training,
  // The length of each test period.
  test: Duration,
  // How far each test period starts after the one before.
  step: Duration,
  // The time between the end of a training period and the start of its test period.
  gap: Duration,
  // When the first training period starts. By default, that's when the earliest item began.
  start: Moment? = none,
  // A fold with fewer training items than this after purging is too small.
  min_training: Size = 1,
  // So is one with fewer test items than this.
  min_test: Size = 1,
  // How long after an item began its outcome may come. A test item with none by then is overdue,
  // and is left out. With no deadline, nothing is overdue, so a fold that's large enough waits for
  // every test outcome, however long that takes.
  deadline: Duration? = none,
  // The largest share of a test period's items that may be overdue, as a percentage from 0 to 100.
  max_overdue: Int = 100,
  // Trains only on the kind of item that's scored: one whose whole deadline had run, and whose
  // outcome was on time.
  mature_training: Bool = false,
}

// The times from `start` up to, but not including, `end`.
pub data Period { start: Moment, end: Moment }

// A fold's two periods. The safety gap lies between them.
pub data Window { training: Period, test: Period }

fn Training.length(self) -> Duration {
  match self {
    :rolling(length) | :expanding(length) => length
  }
}

// The last time that a Moment can hold: 2^59 microseconds, or about 18,000 years, after 1970.
const end_of_time = Moment.epoch() + (1 << 59) * 1us

// How far the data may reach. A test period that started any later would run past the end of time,
// where a Moment's arithmetic clamps, and so would silently be shortened.
fn Plan.furthest_reach(self) -> Moment { end_of_time - @test }

// The windows of a plan whose first training period begins at `start`. There's one for each test
// period that has begun by `reach`, which is the time that the data reaches.
type Schedule { plan: Plan, start: Moment, reach: Moment }
  claim @plan.is_valid() and ends_in_time(@plan, @reach)

fn Schedule.count(self) -> Int {
  claim result >= 0
  claim every number: Int {
    if number >= 0 {
      (number < result) == has_begun(@plan, @start, @reach, number)
    }
  }

  // This is in microseconds, since the sum of two Durations could clamp.
  spare = (@reach - @start).micros() - @plan.training.length().micros() - @plan.gap.micros()
  if spare < 0 { 0 } else { spare / @plan.step.micros() + 1 }
}

fn Schedule.window(self, number: Int) -> Window {
  require 0 <= number < @count()
  claim is_window(result, @plan, @start, number)

  moved = @start + @plan.step * number
  training = Period {
    start: match @plan.training {
      :rolling(_) => moved
      :expanding(_) => @start
    },
    end: moved + @plan.training.length(),
  }

  test_start = training.end + @plan.gap
  Window { training, test: Period { start: test_start, end: test_start + @plan.test } }
}

// The claims' terms. They count in microseconds, where a claim's arithmetic is exact.

pub spec fn Plan.is_valid(self) -> Bool {
  first_training_micros(self) > 0
    and @test > 0s
    and @step > 0s
    and @gap >= 0s
    and (@deadline is not some(wait) or wait >= 0s)
    and 0 <= @max_overdue <= 100
    and (not @mature_training or @deadline is not none)
}

spec fn first_training_micros(plan: Plan) -> Int {
  match plan.training {
    :rolling(length) | :expanding(length) => length.micros()
  }
}

// The top of a Moment's range. It's written apart from `end_of_time`, so that a slip there would
// show.
spec fn last_moment_micros() -> Int { 1 << 59 }

// A test period that starts by `reach` ends at a time that a Moment can hold.
spec fn ends_in_time(plan: Plan, reach: Moment) -> Bool {
  reach.micros() + plan.test.micros() <= last_moment_micros()
}

spec fn test_start_micros(plan: Plan, start: Moment, number: Int) -> Int {
  start.micros() + first_training_micros(plan) + plan.gap.micros() + number * plan.step.micros()
}

spec fn has_begun(plan: Plan, start: Moment, reach: Moment, number: Int) -> Bool {
  test_start_micros(plan, start, number) <= reach.micros()
}

spec fn is_window(window: Window, plan: Plan, start: Moment, number: Int) -> Bool {
  window.test.start.micros() == test_start_micros(plan, start, number)
    and window.test.end - window.test.start == plan.test
    and window.test.start - window.training.end == plan.gap
    and match plan.training {
      :rolling(length) => window.training.end - window.training.start == length
      :expanding(_) => window.training.start == start
    }
}
