// Cuts timestamped items into rolling or expanding pairs of training and test sets, and purges the
// training items whose outcomes weren't known in time.

pub module

part schedule, timeline, purge

// Why a plan or a list of items was refused.
pub type Problem =
  | training_not_positive
  | test_not_positive
  | step_not_positive
  | gap_negative
  | past_end_of_time
  | known_before_began(Size)  // The item's position in the list.

Problem is Shown {
  fn text(self) -> Text {
    match self {
      :training_not_positive => "the training length has to be more than zero"
      :test_not_positive => "the test length has to be more than zero"
      :step_not_positive => "the step has to be more than zero"
      :gap_negative => "the safety gap can't be negative"
      :past_end_of_time => "a test period could end after the last time that a Moment can hold"
      :known_before_began(position) => "the outcome of item {position} is known before it began"
    }
  }
}
