// The promise that a second call, with later data, keeps the first call's complete folds. The
// first is given `before` and `first_as_of`, and the second is given `after` and `second_as_of`.

part of walkforward

// `after` is `before` with more items at its end and some missing outcomes filled in, and none of
// that is earlier than `time`.
spec fn adds_only_later_data(before: [Item], after: [Item], time: Moment) -> Bool {
  before.size <= after.size
    and (every position in before.size..after.size { after[position].began >= time })
    and every position, item in before {
      after[position].began == item.began
        and (after[position].known == item.known
          or (item.known is none and after[position].known is some(known) and known >= time))
    }
}

// A second call adds nothing that's earlier than `time`, and doesn't move `as_of` back before it.
// Leaving `as_of` out of both calls is always fine.
spec fn is_later_call(
  before: [Item],
  first_as_of: Moment?,
  after: [Item],
  second_as_of: Moment?,
  time: Moment,
) -> Bool {
  adds_only_later_data(before, after, time)
    and ((first_as_of is none and second_as_of is none)
      or (reach_of(after, second_as_of) is some(reach) and reach >= time))
}

// The second call's `as_of` is before one of the fold's test outcomes that the first call counted.
// It then knows less about that fold, which may be waiting again.
spec fn hides_outcome(
  fold: Fold,
  items: [Item],
  first_as_of: Moment?,
  second_as_of: Moment?,
) -> Bool {
  second_as_of is some(second_cutoff) and any position in fold.test {
    items.get(position) is some(item)
      and item.known is some(known)
      and second_cutoff < known
      and (first_as_of is not some(first_cutoff) or known <= first_cutoff)
  }
}

// Adding later data never changes a fold that was already complete. This would be false if a fold
// were called complete too soon. The second call can only hide an outcome if the first gave no
// `as_of`.
pub proof fn split_keeps_complete_folds(
  before: [Item],
  first_as_of: Moment?,
  after: [Item],
  second_as_of: Moment?,
  plan: Plan,
) {
  require reach_of(before, first_as_of) is some(reach)
    and is_later_call(before, first_as_of, after, second_as_of, reach)
  claim if split(before, plan, first_as_of) returns first
      and split(after, plan, second_as_of) returns second {
    (every fold in first.usable {
      second.usable.has(fold)
        or (first_as_of is none and hides_outcome(fold, before, first_as_of, second_as_of))
    })
      and (every fold in first.too_small {
        second.too_small.has(fold)
          or (first_as_of is none and hides_outcome(fold, before, first_as_of, second_as_of))
      })
      and every fold in first.too_many_overdue {
        second.too_many_overdue.has(fold)
          or (first_as_of is none and hides_outcome(fold, before, first_as_of, second_as_of))
      }
  }

  if split(before, plan, first_as_of) returns first
      and split(after, plan, second_as_of) returns second
      and reach_of(before, first_as_of) is some(reach) {
    prove every fold in first.usable {
      second.usable.has(fold) or hides_outcome(fold, before, first_as_of, second_as_of)
    } by {
      complete_fold_is_kept(fold, second, before, first_as_of, after, second_as_of, plan, reach)
    }

    prove every fold in first.too_small {
      second.too_small.has(fold) or hides_outcome(fold, before, first_as_of, second_as_of)
    } by {
      complete_fold_is_kept(fold, second, before, first_as_of, after, second_as_of, plan, reach)
    }

    prove every fold in first.too_many_overdue {
      second.too_many_overdue.has(fold) or hides_outcome(fold, before, first_as_of, second_as_of)
    } by {
      complete_fold_is_kept(fold, second, before, first_as_of, after, second_as_of, plan, reach)
    }
  }
}

pub proof fn splitter_keeps_complete_folds(
  before: [Item],
  first_as_of: Moment?,
  after: [Item],
  second_as_of: Moment?,
  plan: Plan,
  number: Int,
) {
  require reach_of(before, first_as_of) is some(reach)
    and is_later_call(before, first_as_of, after, second_as_of, reach)
  claim if Splitter(before, plan, first_as_of) returns first
      and Splitter(after, plan, second_as_of) returns second {
    if 0 <= number < first.fold_count() and first.fold(number).is_complete() {
      number < second.fold_count()
        and (second.fold(number) == first.fold(number)
          or (first_as_of is none
            and hides_outcome(first.fold(number), before, first_as_of, second_as_of)))
    }
  }

  if reach_of(before, first_as_of) is some(reach) {
    splitter_keeps_earlier_folds(before, first_as_of, after, second_as_of, plan, number, reach)
  }
}

// By `time`, the fold's test period is over, and the deadlines of its overdue items have passed.
spec fn is_closed_by(time: Moment, fold: Fold, items: [Item], plan: Plan) -> Bool {
  time >= fold.window.test.end and every position in fold.overdue {
    if items.get(position) is some(item) and plan.deadline is some(wait) {
      time - item.began > wait
    }
  }
}

// Records may arrive out of order. A complete fold is still kept if all that's new comes after that
// fold, however far the data had reached.
pub proof fn split_keeps_earlier_folds(
  before: [Item],
  first_as_of: Moment?,
  after: [Item],
  second_as_of: Moment?,
  plan: Plan,
  fold: Fold,
  time: Moment,
) {
  require is_closed_by(time, fold, before, plan),
    is_later_call(before, first_as_of, after, second_as_of, time)
  require not hides_outcome(fold, before, first_as_of, second_as_of)
  claim if split(before, plan, first_as_of) returns first
      and split(after, plan, second_as_of) returns second {
    (if first.usable.has(fold) { second.usable.has(fold) })
      and (if first.too_small.has(fold) { second.too_small.has(fold) })
      and if first.too_many_overdue.has(fold) { second.too_many_overdue.has(fold) }
  }

  if split(before, plan, first_as_of) returns first
      and split(after, plan, second_as_of) returns second {
    if first.usable.has(fold) or first.too_small.has(fold) or first.too_many_overdue.has(fold) {
      complete_fold_is_kept(fold, second, before, first_as_of, after, second_as_of, plan, time)
    }
  }
}

pub proof fn splitter_keeps_earlier_folds(
  before: [Item],
  first_as_of: Moment?,
  after: [Item],
  second_as_of: Moment?,
  plan: Plan,
  number: Int,
  time: Moment,
) {
  claim if Splitter(before, plan, first_as_of) returns first
      and Splitter(after, plan, second_as_of) returns second {
    if 0 <= number < first.fold_count()
        and first.fold(number).is_complete()
        and is_closed_by(time, first.fold(number), before, plan)
        and is_later_call(before, first_as_of, after, second_as_of, time) {
      number < second.fold_count()
        and (second.fold(number) == first.fold(number)
          or hides_outcome(first.fold(number), before, first_as_of, second_as_of))
    }
  }

  if Splitter(before, plan, first_as_of) returns first
      and Splitter(after, plan, second_as_of) returns second {
    if 0 <= number < first.fold_count() {
      fold = first.fold(number)
      if fold.is_complete()
          and is_closed_by(time, fold, before, plan)
          and is_later_call(before, first_as_of, after, second_as_of, time) {
        layout_is_kept(fold, before, first_as_of, after, second_as_of, plan, time)
        complete_fold_is_fixed(
          fold,
          second.fold(number),
          before,
          first_as_of,
          after,
          second_as_of,
          plan,
          time,
        )
      }
    }
  }
}

proof fn complete_fold_is_kept(
  fold: Fold,
  second: Split,
  before: [Item],
  first_as_of: Moment?,
  after: [Item],
  second_as_of: Moment?,
  plan: Plan,
  time: Moment,
) {
  require plan.is_valid(), is_closed_by(time, fold, before, plan)
  require is_later_call(before, first_as_of, after, second_as_of, time)
  require is_laid_out(fold.number, before, plan, first_as_of),
    is_fold_of(fold, before, plan, first_as_of),
    fold.is_complete()
  require is_acceptable(after, plan, second_as_of),
    has_only_right_folds(second, after, plan, second_as_of)
  require second.has_number(fold.number) == is_laid_out(fold.number, after, plan, second_as_of)
  claim hides_outcome(fold, before, first_as_of, second_as_of) or match fold.status {
    :usable => second.usable.has(fold)
    :too_small(_) => second.too_small.has(fold)
    else => second.too_many_overdue.has(fold)
  }

  // The second call has a fold with this number, in one of its four lists.
  layout_is_kept(fold, before, first_as_of, after, second_as_of, plan, time)
  if second.usable.first_where(again => again.number == fold.number) is some(again) {
    complete_fold_is_fixed(fold, again, before, first_as_of, after, second_as_of, plan, time)
  }

  if second.too_small.first_where(again => again.number == fold.number) is some(again) {
    complete_fold_is_fixed(fold, again, before, first_as_of, after, second_as_of, plan, time)
  }

  if second.too_many_overdue.first_where(again => again.number == fold.number) is some(again) {
    complete_fold_is_fixed(fold, again, before, first_as_of, after, second_as_of, plan, time)
  }

  // It can't be among the incomplete folds, since it would have the same status there.
  if second.incomplete.first_where(again => again.number == fold.number) is some(again) {
    complete_fold_is_fixed(fold, again, before, first_as_of, after, second_as_of, plan, time)
  }
}

// Once there's a fold, later items come after the earliest one, so they can't move the windows.
proof fn layout_is_kept(
  fold: Fold,
  before: [Item],
  first_as_of: Moment?,
  after: [Item],
  second_as_of: Moment?,
  plan: Plan,
  time: Moment,
) {
  require plan.is_valid(), is_closed_by(time, fold, before, plan)
  require is_later_call(before, first_as_of, after, second_as_of, time)
  require is_laid_out(fold.number, before, plan, first_as_of),
    is_fold_of(fold, before, plan, first_as_of),
    fold.is_complete()
  claim start_of(after, plan) == start_of(before, plan)
  claim reach_of(after, second_as_of) is some(reach) and is_closed_by(reach, fold, before, plan)
  claim is_laid_out(fold.number, after, plan, second_as_of)
}

proof fn complete_fold_is_fixed(
  fold: Fold,
  again: Fold,
  before: [Item],
  first_as_of: Moment?,
  after: [Item],
  second_as_of: Moment?,
  plan: Plan,
  time: Moment,
) {
  require plan.is_valid(), is_closed_by(time, fold, before, plan)
  require is_later_call(before, first_as_of, after, second_as_of, time)
  require is_laid_out(fold.number, before, plan, first_as_of),
    is_fold_of(fold, before, plan, first_as_of),
    fold.is_complete()
  require is_acceptable(after, plan, second_as_of)
  require again.number == fold.number, is_fold_of(again, after, plan, second_as_of)
  claim again == fold or hides_outcome(fold, before, first_as_of, second_as_of)

  // The window stays where it was, and all that's new comes after it.
  prove again.window == fold.window and adds_only_later_data(before, after, time)

  if reach_of(before, first_as_of) is some(first_reach)
      and reach_of(after, second_as_of) is some(second_reach) {
    sets_are_fixed(fold, again, before, first_reach, after, second_reach, plan, time)
  }
}

proof fn sets_are_fixed(
  fold: Fold,
  again: Fold,
  before: [Item],
  first_reach: Moment,
  after: [Item],
  second_reach: Moment,
  plan: Plan,
  time: Moment,
) {
  require again.window == fold.window
  require fold.window.training.end <= fold.window.test.start < fold.window.test.end
  require adds_only_later_data(before, after, time)
  require is_closed_by(time, fold, before, plan), is_closed_by(second_reach, fold, before, plan)
  require has_final_test_set(fold.window, before, plan, first_reach, none),
    ends_in_time(plan, second_reach)
  require has_right_sets(fold, before, plan, first_reach),
    has_right_sets(again, after, plan, second_reach)
  claim again.training == fold.training
  claim again.test == fold.test
  claim again.overdue == fold.overdue
  claim again.purged == fold.purged

  one_order(fold.training, again.training, before, after)
  one_order(fold.test, again.test, before, after)
  one_order(fold.overdue, again.overdue, before, after)
  one_order(positions_of(fold.purged), positions_of(again.purged), before, after)
}
