// Scores a simple forecast of how long a repair takes: the mean of the repairs that it was fitted
// on.

import time
import walkforward { Fold, Item, Plan, Reason }

const day = 24h
const first_day = time.Date { year: 2026, month: 1, day: 5 }.start_of_day()
const exported_at = first_day + 70 * day

data Repair { opened: Moment, closed: Moment? }

// Ten weeks of made-up repairs, two a day. The shop was shut in week 7, and the last few are open.
fn repairs() -> List<Repair> {
  var rows = List<Repair>()
  for n in 0..140 {
    if n / 14 == 6 { continue }
    opened = first_day + 12h * n
    closed = opened + day * (1 + n * n % 11)
    rows.push(Repair { opened, closed: if closed < exported_at { closed } else { none } })
  }

  rows
}

fn Repair.days(self) -> F64 {
  closed = @closed else panic("every training and test item of a usable fold has an outcome")
  (closed - @opened).float_seconds() / day.float_seconds()
}

fn mean_error(fold: Fold, rows: [Repair]) -> F64 {
  forecast = fold.training.sum(at => rows[at].days()) / F64(fold.training.size)
  fold.test.sum(at => (rows[at].days() - forecast).abs()) / F64(fold.test.size)
}

fn title(fold: Fold) -> Text { "Week of {time.date(fold.window.test.start)}" }

fn main() {
  rows = repairs()
  items = rows.map(row => Item { began: row.opened, known: row.closed })
  plan = Plan {
    training: :rolling(26 * day),
    test: 7 * day,
    step: 7 * day,
    gap: 2 * day,
    min_training: 20,
  }

  folds = walkforward.split(items, plan, as_of: exported_at)

  for fold in folds.usable {
    error = mean_error(fold, rows).to_fixed(2)
    Console.print(
      "{title(fold)}: fitted on {fold.training.size}, tested on {fold.test.size}, off by {error} days"
    )
    for reason in Reason.all {
      count = fold.purged.count(purged => purged.reason == reason)
      if count > 0 { Console.print("  purged {count}: {reason}") }
    }
  }

  for fold in folds.too_small + folds.too_many_overdue + folds.incomplete {
    Console.print("{title(fold)}: skipped, {fold.status}")
  }
}
