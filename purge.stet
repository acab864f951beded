// Which of a fold's past items may be trained on.

part of walkforward

// Why an item from before the test period can't be trained on. The first that applies is given.
pub type Reason =
  | began_in_gap  // It began after the training period was over.
  | unknown_at_test_start  // Its outcome still wasn't known when the test period started.
  | known_in_gap  // Its outcome became known less than the safety gap before the test period.

pub data Purged { position: Size, reason: Reason }

// A missing outcome has the same reason as a late one, so that filling it in changes no fold.
fn Window.reason_to_purge(self, item: Item) -> Reason? {
  if item.began >= @training.end { return :began_in_gap }
  known = item.known else return :unknown_at_test_start
  if known > @test.start { return :unknown_at_test_start }
  if known > @training.end { return :known_in_gap }
  none
}

// Divides the items that began in the training period or the gap into those that can be trained on
// and those that are purged.
fn Timeline.divide_past(self, window: Window) -> (List<Size>, List<Purged>) {
  proved require window.training.start <= window.training.end <= window.test.start
  claim is_training_set(result.0, window, @items)
  claim is_purged_set(result.1, window, @items)

  past = @within(Period { start: window.training.start, end: window.test.start })
  var training = List<Size>(), purged = List<Purged>()
  training.reserve(past.size)
  for at, position in past {
    invariant training == past[..at].filter(done => is_trainable(@items[done], window))
    invariant positions_of(purged) == past[..at].filter(done => is_purgeable(@items[done], window))

    match window.reason_to_purge(@items[position]) {
      none => training.push(position)
      some(reason) => purged.push(Purged { position, reason })
    }
  }

  (training, purged)
}

// The claims' terms.

spec fn is_known_by(item: Item, time: Moment) -> Bool {
  item.known is some(known) and known <= time
}

spec fn is_trainable(item: Item, window: Window) -> Bool {
  window.training.has(item.began) and is_known_by(item, window.training.end)
}

spec fn is_purgeable(item: Item, window: Window) -> Bool {
  window.training.start <= item.began < window.test.start and not is_trainable(item, window)
}

spec fn is_true_of(reason: Reason, item: Item, window: Window) -> Bool {
  match reason {
    :began_in_gap => window.training.end <= item.began < window.test.start
    :unknown_at_test_start =>
      window.training.has(item.began) and not is_known_by(item, window.test.start)
    :known_in_gap => window.training.has(item.began)
      and is_known_by(item, window.test.start)
      and not is_known_by(item, window.training.end)
  }
}

spec fn is_training_set(training: [Size], window: Window, items: [Item]) -> Bool {
  is_in_order(training, items)
    and every position, item in items { training.has(position) == is_trainable(item, window) }
}

spec fn positions_of(purged: [Purged]) -> [Size] { purged.map(entry => entry.position) }

spec fn is_purged_set(purged: [Purged], window: Window, items: [Item]) -> Bool {
  is_in_order(positions_of(purged), items)
    and (every position, item in items {
      positions_of(purged).has(position) == is_purgeable(item, window)
    })
    and every entry in purged {
      entry.position < items.size and is_true_of(entry.reason, items[entry.position], window)
    }
}
