// A replay is a call whose `as_of` is set back to an earlier date. The promise is that it gives the
// complete folds that a caller would have got on that date.

part of walkforward

// `records` is what `items` was on `date`, and `places` has each of its items' positions in
// `items`. It has every item that began before that date, in the same order, and no outcome dated
// after it. An item that began on the date or later may be there or not.
spec fn are_records_on(date: Moment, records: [Item], places: [Size], items: [Item]) -> Bool {
  places.size == records.size
    and (every j in 0..places.size {
      every i in 0..j { places[i] < places[j] }
    })
    and (every position, item in items { item.began >= date or places.has(position) })
    and every at, earlier in records {
      items.get(places[at]) is some(item)
        and earlier.began == item.began
        and earlier.known
          == if item.known is some(known) and known <= date { item.known } else { none }
    }
}

spec fn lists_same_items(positions: [Size], earlier: [Size], places: [Size]) -> Bool {
  positions.size == earlier.size
    and every at, position in earlier { places.get(position) == positions[at] }
}

// The folds differ only in their items' positions.
spec fn is_same_fold(fold: Fold, earlier: Fold, places: [Size]) -> Bool {
  fold.number == earlier.number
    and fold.window == earlier.window
    and fold.status == earlier.status
    and lists_same_items(fold.training, earlier.training, places)
    and lists_same_items(fold.test, earlier.test, places)
    and lists_same_items(fold.overdue, earlier.overdue, places)
    and lists_same_items(positions_of(fold.purged), positions_of(earlier.purged), places)
    and every at, purged in earlier.purged { fold.purged[at].reason == purged.reason }
}

// Each list has just the folds that the other has.
spec fn are_same_folds(folds: [Fold], earlier: [Fold], places: [Size]) -> Bool {
  (every fold in folds {
    any other in earlier { is_same_fold(fold, other, places) }
  })
    and every other in earlier {
      any fold in folds { is_same_fold(fold, other, places) }
    }
}

pub proof fn split_replays_history(
  items: [Item],
  plan: Plan,
  date: Moment,
  records: [Item],
  places: [Size],
) {
  require are_records_on(date, records, places, items)
  claim if split(items, plan, date) returns replayed
      and split(records, plan, date) returns original {
    are_same_folds(replayed.usable, original.usable, places)
      and are_same_folds(replayed.too_small, original.too_small, places)
      and are_same_folds(replayed.too_many_overdue, original.too_many_overdue, places)
  }

  if split(items, plan, date) returns replayed and split(records, plan, date) returns original {
    layout_is_replayed(items, plan, date, records, places)
    if start_of(records, plan) == start_of(items, plan) {
      splits_are_replayed(replayed, original, items, plan, date, records, places)
    }
  }
}

pub proof fn splitter_replays_history(
  items: [Item],
  plan: Plan,
  date: Moment,
  records: [Item],
  places: [Size],
  number: Int,
) {
  require are_records_on(date, records, places, items)
  claim if Splitter(items, plan, date) returns replayed
      and Splitter(records, plan, date) returns original {
    (0 <= number < replayed.fold_count()) == (0 <= number < original.fold_count())
      and if 0 <= number < replayed.fold_count()
          and (replayed.fold(number).is_complete() or original.fold(number).is_complete()) {
            is_same_fold(replayed.fold(number), original.fold(number), places)
          }
  }

  if Splitter(items, plan, date) returns replayed
      and Splitter(records, plan, date) returns original {
    layout_is_replayed(items, plan, date, records, places)
    if 0 <= number < replayed.fold_count() {
      fold_is_replayed(
        replayed.fold(number),
        original.fold(number),
        items,
        plan,
        date,
        records,
        places,
      )
    }
  }
}

// If there's a fold, the earliest item began before the date, so it's in both lists.
proof fn layout_is_replayed(
  items: [Item],
  plan: Plan,
  date: Moment,
  records: [Item],
  places: [Size],
) {
  require plan.is_valid(), are_records_on(date, records, places, items)
  claim start_of(records, plan) == start_of(items, plan) or every number: Int {
    not is_laid_out(number, items, plan, date) and not is_laid_out(number, records, plan, date)
  }
}

proof fn splits_are_replayed(
  replayed: Split,
  original: Split,
  items: [Item],
  plan: Plan,
  date: Moment,
  records: [Item],
  places: [Size],
) {
  require plan.is_valid(), are_records_on(date, records, places, items)
  require start_of(records, plan) == start_of(items, plan)
  require has_only_right_folds(replayed, items, plan, date)
  require has_only_right_folds(original, records, plan, date)
  require every number: Int { replayed.has_number(number) == original.has_number(number) }
  claim are_same_folds(replayed.usable, original.usable, places)
  claim are_same_folds(replayed.too_small, original.too_small, places)
  claim are_same_folds(replayed.too_many_overdue, original.too_many_overdue, places)

  // Each complete fold has a twin with its number, whose status puts it in the same list.
  prove every fold in replayed.usable + replayed.too_small + replayed.too_many_overdue {
    is_same_fold(fold, original.numbered(fold.number), places)
  } by {
    fold_is_replayed(fold, original.numbered(fold.number), items, plan, date, records, places)
  }

  prove every earlier in original.usable + original.too_small + original.too_many_overdue {
    is_same_fold(replayed.numbered(earlier.number), earlier, places)
  } by {
    fold_is_replayed(replayed.numbered(earlier.number), earlier, items, plan, date, records, places)
  }
}

spec fn Split.numbered(self, number: Int) -> Fold {
  require @has_number(number)
  claim result.number == number
  claim @usable.has(result)
    or @too_small.has(result)
    or @too_many_overdue.has(result)
    or @incomplete.has(result)

  @usable.first_where(fold => fold.number == number)
    else @too_small.first_where(fold => fold.number == number)
    else @too_many_overdue.first_where(fold => fold.number == number)
    else @incomplete.first_where(fold => fold.number == number)
    else never
}

proof fn fold_is_replayed(
  fold: Fold,
  earlier: Fold,
  items: [Item],
  plan: Plan,
  date: Moment,
  records: [Item],
  places: [Size],
) {
  require plan.is_valid(), are_records_on(date, records, places, items)
  require start_of(records, plan) == start_of(items, plan)
  require is_fold_of(fold, items, plan, date), is_fold_of(earlier, records, plan, date)
  claim if fold.number == earlier.number and (fold.is_complete() or earlier.is_complete()) {
    is_same_fold(fold, earlier, places)
  }

  if fold.number == earlier.number and (fold.is_complete() or earlier.is_complete()) {
    // A complete fold is over by the date, so it has none of the items that were left out.
    prove fold.window == earlier.window and fold.window.test.end <= date

    sets_are_replayed(fold, earlier, items, plan, date, records, places)
  }
}

proof fn sets_are_replayed(
  fold: Fold,
  earlier: Fold,
  items: [Item],
  plan: Plan,
  date: Moment,
  records: [Item],
  places: [Size],
) {
  require are_records_on(date, records, places, items), fold.window == earlier.window
  require fold.window.training.end <= fold.window.test.start < fold.window.test.end <= date
  require has_right_sets(fold, items, plan, date), has_right_sets(earlier, records, plan, date)
  claim lists_same_items(fold.training, earlier.training, places)
  claim lists_same_items(fold.test, earlier.test, places)
  claim lists_same_items(fold.overdue, earlier.overdue, places)
  claim lists_same_items(positions_of(fold.purged), positions_of(earlier.purged), places)
  claim every at, purged in earlier.purged { fold.purged.get(at)?.reason == purged.reason }

  order_is_replayed(fold.training, earlier.training, items, date, records, places)
  order_is_replayed(fold.test, earlier.test, items, date, records, places)
  order_is_replayed(fold.overdue, earlier.overdue, items, date, records, places)
  order_is_replayed(
    positions_of(fold.purged),
    positions_of(earlier.purged),
    items,
    date,
    records,
    places,
  )
}

proof fn order_is_replayed(
  positions: [Size],
  earlier: [Size],
  items: [Item],
  date: Moment,
  records: [Item],
  places: [Size],
) {
  require are_records_on(date, records, places, items)
  require is_in_order(positions, items), is_in_order(earlier, records)
  require every position in positions { items[position].began < date }
  require every at, place in places { earlier.has(at) == positions.has(place) }
  claim lists_same_items(positions, earlier, places)

  one_order(positions, earlier.map(at => places[at]), items, items)
}
