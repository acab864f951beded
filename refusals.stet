// Why input is refused, and the checks for it. `Splitter.new` runs each once, in this order.

part of walkforward

// If several things are wrong, a refusal names the first of them: the plan's fields in this order,
// then the items in the list's order, and then the end of time.
pub type Problem =
  | training_not_positive
  | test_not_positive
  | step_not_positive
  | gap_negative
  | deadline_negative
  | max_overdue_out_of_range
  | deadline_missing
  | past_end_of_time
  | known_before_began(Size)  // The item's position in the list.

Problem is Shown {
  fn text(self) -> Text {
    match self {
      :training_not_positive => "the training length has to be more than zero"
      :test_not_positive => "the test length has to be more than zero"
      :step_not_positive => "the step has to be more than zero"
      :gap_negative => "the safety gap can't be negative"
      :deadline_negative => "the deadline can't be negative"
      :max_overdue_out_of_range => "max_overdue has to be a percentage from 0 to 100"
      :deadline_missing => "mature_training needs a deadline"
      :past_end_of_time => "a test period could end after the last time that a Moment can hold"
      :known_before_began(position) => "the outcome of item {position} is known before it began"
    }
  }
}

fn Plan.check(self) fails Problem {
  claim succeeds == @is_valid()

  if @training.length() <= 0s { fail :training_not_positive }
  if @test <= 0s { fail :test_not_positive }
  if @step <= 0s { fail :step_not_positive }
  if @gap < 0s { fail :gap_negative }
  if @deadline is some(wait) and wait < 0s { fail :deadline_negative }
  if @max_overdue < 0 or @max_overdue > 100 { fail :max_overdue_out_of_range }
  if @mature_training and @deadline is none { fail :deadline_missing }
}

fn check_items(items: [Item]) fails Problem {
  claim fails == any item in items { item.known is some(known) and known < item.began }

  // That's most likely two columns that were swapped, which would hide real leaks.
  if items.find_where(item => item.is_known_before_it_began()) is some(position) {
    fail :known_before_began(position)
  }
}

fn Item.is_known_before_it_began(self) -> Bool { @known is some(known) and known < @began }

fn Plan.check_reach(self, reach: Moment) fails Problem {
  claim succeeds == ends_in_time(self, reach)

  if reach > @furthest_reach() { fail :past_end_of_time }
}

// The claims' terms.

// What the Problem says is true of the input.
spec fn has_problem(problem: Problem, items: [Item], plan: Plan, as_of: Moment?) -> Bool {
  match problem {
    :training_not_positive => first_training_micros(plan) <= 0
    :test_not_positive => plan.test <= 0s
    :step_not_positive => plan.step <= 0s
    :gap_negative => plan.gap < 0s
    :deadline_negative => plan.deadline is some(wait) and wait < 0s
    :max_overdue_out_of_range => not (0 <= plan.max_overdue <= 100)
    :deadline_missing => plan.mature_training and plan.deadline is none
    :past_end_of_time => start_of(items, plan) is not none
      and reach_of(items, as_of) is some(reach)
      and not ends_in_time(plan, reach)
    :known_before_began(position) =>
      items.get(position) is some(item) and item.known is some(known) and known < item.began
  }
}

spec fn rank(problem: Problem, items: [Item]) -> Int {
  match problem {
    :training_not_positive => 0
    :test_not_positive => 1
    :step_not_positive => 2
    :gap_negative => 3
    :deadline_negative => 4
    :max_overdue_out_of_range => 5
    :deadline_missing => 6
    :known_before_began(position) => 7 + position
    :past_end_of_time => 7 + items.size
  }
}

spec fn is_first_problem(problem: Problem, items: [Item], plan: Plan, as_of: Moment?) -> Bool {
  has_problem(problem, items, plan, as_of) and every other: Problem {
    not has_problem(other, items, plan, as_of) or rank(problem, items) <= rank(other, items)
  }
}
