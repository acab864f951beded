// The promise that a Plan and an Item can be built from any values.

part of walkforward

// Good input is never refused. The other proofs are given a Plan and Items, so they'd still hold if
// a limit on a field turned good values away. These two start from plain values, and fail if it
// does.
pub proof fn any_values_make_a_plan(
  length: Duration,
  test: Duration,
  step: Duration,
  gap: Duration,
  start: Moment?,
  min_training: Size,
  min_test: Size,
  deadline: Duration?,
  max_overdue: Int,
  mature_training: Bool,
) {
  claim every training in [Training.rolling(length), Training.expanding(length)] {
    Plan {
      training,
      test,
      step,
      gap,
      start,
      min_training,
      min_test,
      deadline,
      max_overdue,
      mature_training,
    }.is_valid()
      == (length > 0s
        and test > 0s
        and step > 0s
        and gap >= 0s
        and 0 <= max_overdue <= 100
        and if deadline is some(wait) { wait >= 0s } else { not mature_training })
  }
}

pub proof fn any_times_make_an_item(began: Moment, known: Moment?) {
  claim Item { began, known }.began == began and Item { began, known }.known == known
}
