// Which of a fold's past items may be trained on.

part of walkforward

// Why an item from before the test period can't be trained on. The first that applies is given.
pub type Reason =
  | began_in_gap  // It began after the training period was over.
  | unknown_at_test_start  // Its outcome still wasn't known when the test period started.
  | known_in_gap  // Its outcome became known less than the safety gap before the test period.
  | not_mature  // With `mature_training`, its deadline falls after the end of the training period.
  | missed_deadline  // With `mature_training`, its outcome wasn't on time.

pub data Purged { position: Size, reason: Reason }

// A missing outcome has the same reason as a late one, so that filling it in changes no fold.
fn Window.reason_to_purge(self, item: Item, plan: Plan) -> Reason? {
  if item.began >= @training.end { return :began_in_gap }
  known = item.known else return :unknown_at_test_start
  if known > @test.start { return :unknown_at_test_start }
  if known > @training.end { return :known_in_gap }
  if plan.mature_training and plan.deadline is some(wait) {
    if @training.end - item.began < wait { return :not_mature }
    if not item.is_on_time(wait) { return :missed_deadline }
  }

  none
}

// Divides the items that began in the training period or the gap into those that can be trained on
// and those that are purged.
fn Timeline.divide_past(self, window: Window, plan: Plan) -> (List<Size>, List<Purged>) {
  proved require window.training.start <= window.training.end <= window.test.start
  claim is_training_set(result.0, window, @items, plan)
  claim is_purged_set(result.1, window, @items, plan)

  past = @within(Period { start: window.training.start, end: window.test.start })
  var training = List<Size>(), purged = List<Purged>()
  training.reserve(past.size)
  for at, position in past {
    invariant training == past[..at].filter(done => is_trainable(@items[done], window, plan))
    invariant positions_of(purged)
      == past[..at].filter(done => is_purgeable(@items[done], window, plan))

    match window.reason_to_purge(@items[position], plan) {
      none => training.push(position)
      some(reason) => purged.push(Purged { position, reason })
    }
  }

  (training, purged)
}

// The claims' terms.

spec fn is_known_by(item: Item, time: Moment) -> Bool {
  item.known is some(known) and known <= time
}

spec fn is_safe(item: Item, window: Window) -> Bool {
  window.training.has(item.began) and is_known_by(item, window.training.end)
}

spec fn is_trainable(item: Item, window: Window, plan: Plan) -> Bool {
  is_safe(item, window)
    and if plan.mature_training {
      is_mature_by(window.training.end, item, plan) and not misses_deadline(item, plan)
    } else {
      true
    }
}

spec fn is_purgeable(item: Item, window: Window, plan: Plan) -> Bool {
  window.training.start <= item.began < window.test.start and not is_trainable(item, window, plan)
}

spec fn is_true_of(reason: Reason, item: Item, window: Window, plan: Plan) -> Bool {
  match reason {
    :began_in_gap => window.training.end <= item.began < window.test.start
    :unknown_at_test_start =>
      window.training.has(item.began) and not is_known_by(item, window.test.start)
    :known_in_gap => window.training.has(item.began)
      and is_known_by(item, window.test.start)
      and not is_known_by(item, window.training.end)
    :not_mature => plan.mature_training
      and is_safe(item, window)
      and not is_mature_by(window.training.end, item, plan)
    :missed_deadline => plan.mature_training
      and is_safe(item, window)
      and is_mature_by(window.training.end, item, plan)
      and misses_deadline(item, plan)
  }
}

spec fn is_training_set(training: [Size], window: Window, items: [Item], plan: Plan) -> Bool {
  is_in_order(training, items)
    and every position, item in items { training.has(position) == is_trainable(item, window, plan) }
}

spec fn positions_of(purged: [Purged]) -> [Size] { purged.map(entry => entry.position) }

spec fn is_purged_set(purged: [Purged], window: Window, items: [Item], plan: Plan) -> Bool {
  is_in_order(positions_of(purged), items)
    and (every position, item in items {
      positions_of(purged).has(position) == is_purgeable(item, window, plan)
    })
    and every entry in purged {
      entry.position < items.size and is_true_of(entry.reason, items[entry.position], window, plan)
    }
}
