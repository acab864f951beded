// Cuts timestamped items into rolling or expanding pairs of training and test sets, and purges the
// training items whose outcomes weren't known in time.

pub module

// A caller with this line proves our guards again, and can't rely on a `proved require` whose
// condition calls a function. So write that as a plain `require`, which this line proves too.
must not panic

part schedule, timeline, deadline, purge, folds, status, refusals

// The promises are proved of what a caller gets from `split` and from a Splitter. They're worded
// apart from the terms that the code's own claims use, so that a slip in those would show.
part promises/common, promises/inputs
part promises/sets, promises/statuses      // These are about one call.
part promises/later_data, promises/replay  // These compare two calls.

// Every fold is in one of these lists, and each list is in order of time.
pub data Split {
  usable: List<Fold>,
  too_small: List<Fold>,
  // Later data may still change these.
  incomplete: List<Fold>,
  // These are complete, but more of their items are overdue than the plan allows.
  too_many_overdue: List<Fold>,
}

// Makes all the folds at once. `as_of` says that `items` has everything that began before that
// time, and that an outcome dated after it isn't known yet. Without it, the data reaches to when
// the latest item began, and every outcome that's given counts, unless it misses a deadline.
pub fn split(items: [Item], plan: Plan, as_of: Moment? = none) -> Split fails Problem {
  claim terminates
  claim succeeds == is_acceptable(items, plan, as_of)
  claim if fails problem { is_first_problem(problem, items, plan, as_of) }
  claim if succeeds { has_only_right_folds(result, items, plan, as_of) }
  claim if succeeds {
    every number: Int {
      result.has_number(number) == is_laid_out(number, items, plan, as_of)
    }
  }

  splitter = Splitter(items, plan, as_of)
  var folds = Split { usable: [], too_small: [], incomplete: [], too_many_overdue: [] }
  for number in 0..splitter.fold_count() {
    // The folds so far are right.
    invariant has_only_right_folds(folds, items, plan, as_of)

    // They're exactly those numbered below this one.
    invariant every other: Int { folds.has_number(other) == (0 <= other < number) }

    fold = splitter.fold(number)
    prove is_fold_of(fold, items, plan, as_of)
    match fold.status {
      :usable => folds.usable.push(fold)
      :too_small(_) => folds.too_small.push(fold)
      :too_many_overdue => folds.too_many_overdue.push(fold)
      :test_period_open | :outcomes_pending => folds.incomplete.push(fold)
    }
  }

  folds
}

// Makes folds one at a time, so that only the one in use takes up memory.
pub type Splitter {
  timeline: Timeline,
  // It's none if there are no items to take a missing `start` or `as_of` from.
  schedule: Schedule?,
  // An outcome dated after this cutoff isn't known yet. The schedule's `reach` only decides which
  // test periods and deadlines have passed. They're the same time if the caller gave `as_of`.
  // Otherwise there's no cutoff, and the reach is when the latest item began.
  as_of: Moment?,
}

// Takes the same arguments as `split`.
pub fn Splitter.new(items: [Item], plan: Plan, as_of: Moment? = none) -> Splitter fails Problem {
  claim terminates
  claim succeeds == is_acceptable(items, plan, as_of)
  claim if fails problem { is_first_problem(problem, items, plan, as_of) }
  claim if succeeds { result.is_for(items, plan, as_of) }

  plan.check()
  check_items(items)
  timeline = Timeline(items)
  if (plan.start else timeline.earliest()) is some(start)
      and (as_of else timeline.latest()) is some(reach) {
    plan.check_reach(reach)
    Splitter { timeline, schedule: Schedule { plan, start, reach }, as_of }
  } else {
    Splitter { timeline, schedule: none, as_of }
  }
}

// There's a fold for each test period that has begun, whether or not it can be used.
pub fn Splitter.fold_count(self) -> Int {
  claim terminates
  claim result >= 0
  claim every number: Int { (0 <= number < result) == @has_fold(number) }

  if @schedule is some(schedule) { schedule.count() } else { 0 }
}

// Takes time in proportion to the size of the fold, after a binary search.
pub fn Splitter.fold(self, number: Int) -> Fold {
  require 0 <= number < @fold_count()
  claim terminates
  claim result.number == number and @is_own_fold(result)

  schedule = @schedule else never
  cut_fold(@timeline, schedule, number, @as_of)
}

// The claims' terms.

spec fn start_of(items: [Item], plan: Plan) -> Moment? {
  plan.start else items.map(item => item.began).min()
}

spec fn reach_of(items: [Item], as_of: Moment?) -> Moment? {
  as_of else items.map(item => item.began).max()
}

spec fn is_acceptable(items: [Item], plan: Plan, as_of: Moment?) -> Bool {
  plan.is_valid()
    and (every item in items { item.known is not some(known) or item.began <= known })
    and if start_of(items, plan) is not none and reach_of(items, as_of) is some(reach) {
      ends_in_time(plan, reach)
    } else {
      true
    }
}

spec fn Splitter.is_for(self, items: [Item], plan: Plan, as_of: Moment?) -> Bool {
  @timeline.items == items and @as_of == as_of and match @schedule {
    some(schedule) => schedule.plan == plan
      and start_of(items, plan) == schedule.start
      and reach_of(items, as_of) == schedule.reach
    none => start_of(items, plan) is none or reach_of(items, as_of) is none
  }
}

spec fn Splitter.has_fold(self, number: Int) -> Bool {
  @schedule is some(schedule)
    and number >= 0
    and has_begun(schedule.plan, schedule.start, schedule.reach, number)
}

spec fn Splitter.is_own_fold(self, fold: Fold) -> Bool {
  @schedule is some(schedule)
    and is_window(fold.window, schedule.plan, schedule.start, fold.number)
    and has_right_sets(fold, @timeline.items, schedule.plan, schedule.reach)
    and has_right_status(fold, @timeline.items, schedule.plan, schedule.reach, @as_of)
}

spec fn is_laid_out(number: Int, items: [Item], plan: Plan, as_of: Moment?) -> Bool {
  start_of(items, plan) is some(start)
    and reach_of(items, as_of) is some(reach)
    and number >= 0
    and has_begun(plan, start, reach, number)
}

spec fn is_fold_of(fold: Fold, items: [Item], plan: Plan, as_of: Moment?) -> Bool {
  opaque
  start_of(items, plan) is some(start)
    and reach_of(items, as_of) is some(reach)
    and is_window(fold.window, plan, start, fold.number)
    and has_right_sets(fold, items, plan, reach)
    and has_right_status(fold, items, plan, reach, as_of)
}

spec fn Split.has_number(self, number: Int) -> Bool {
  (any fold in @usable { fold.number == number })
    or (any fold in @too_small { fold.number == number })
    or (any fold in @incomplete { fold.number == number })
    or (any fold in @too_many_overdue { fold.number == number })
}

spec fn are_folds_of(folds: [Fold], items: [Item], plan: Plan, as_of: Moment?) -> Bool {
  (every fold in folds { is_fold_of(fold, items, plan, as_of) }) and every j in 0..folds.size {
    every i in 0..j { folds[i].number < folds[j].number }
  }
}

spec fn has_only_right_folds(folds: Split, items: [Item], plan: Plan, as_of: Moment?) -> Bool {
  are_folds_of(folds.usable, items, plan, as_of)
    and are_folds_of(folds.too_small, items, plan, as_of)
    and are_folds_of(folds.incomplete, items, plan, as_of)
    and are_folds_of(folds.too_many_overdue, items, plan, as_of)
    and (every fold in folds.usable { fold.status is :usable })
    and (every fold in folds.too_small { fold.status is :too_small(_) })
    and (every fold in folds.too_many_overdue { fold.status is :too_many_overdue })
    and every fold in folds.incomplete { fold.status is :test_period_open | :outcomes_pending }
}
