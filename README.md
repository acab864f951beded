# walkforward
This Stet package cuts timestamped items into training and test sets, so that you can test a forecast without letting it see the future.

To test a forecast honestly, you fit it on the past and score it on what came next, many times over. Each such pair of training and test sets is called a *fold*. The package lays out the folds, with a safety gap before each test period. It also *purges*, or leaves out, each past item whose outcome wasn't known when that gap began. The training period can either roll forward or expand:

    fold 0   [ training    )gap[ test )
    fold 1           [ training    )gap[ test )     rolling
    fold 1   [ training            )gap[ test )     expanding

## Using it
Add it to your project with `stet add PATH_TO_THIS_FOLDER forecast/walkforward`. Then put this program in src/main.stet, and run it with `stet run`.

```stet
import forecast/walkforward { Item, Plan }

const day = 24h

fn on(n: Int) -> Moment { Moment.epoch() + day * n }

fn main() {
  // When the records were exported, which may be long before this program runs.
  exported_at = on(14)

  // One item a day until then. An outcome takes three days, so the last few have none yet.
  items = List.filled_by(14, n => {
    Item { began: on(n), known: if on(n + 3) < exported_at { on(n + 3) } else { none } }
  })

  plan = Plan { training: :rolling(5 * day), test: 2 * day, step: 2 * day, gap: day }
  folds = walkforward.split(items, plan, as_of: exported_at)

  for fold in folds.usable {
    Console.print("train on {fold.training}, test on {fold.test}")
    for purged in fold.purged { Console.print("  purged {purged.position}: {purged.reason}") }
  }

  Console.print("{folds.too_small.size} too small, {folds.incomplete.size} incomplete")
}
```
It prints this:
```text
train on [0, 1, 2], test on [6, 7]
  purged 3: known_in_gap
  purged 4: unknown_at_test_start
  purged 5: began_in_gap
train on [2, 3, 4], test on [8, 9]
  purged 5: known_in_gap
  purged 6: unknown_at_test_start
  purged 7: began_in_gap
0 too small, 3 incomplete
```
`split` takes three things.
- Each **item** says when it began, and when its outcome became known. For a repair, those would be when it was opened and closed. Your list needn't be sorted.
- The **plan** gives the lengths of the periods, the step between folds and the gap. It may also set a **`deadline`**, which is how long you'll wait for an item's outcome. A test item whose deadline passes without one is *overdue*, and is left out of the test set.
- **`as_of`** is the time that your data reaches. It says that you've given every item that began before then, and every outcome that was known before then. It's optional, but it's safer to give it.

A fold lists its items by their positions in your list, in the order that they began. It's **complete** once the data reaches the end of its test period and it's no longer waiting for any outcome. Later data won't change it then. A complete fold is **usable** if it has enough items, and not too many are overdue. demo/main.stet goes on to fit and score a forecast on the usable folds.

### Before you use your own data
Check these five things, since the package can't warn you of any of them.

**Include the items that have no outcome yet,** with `known: none`. If you only add an item once it has finished, it may land in a fold that looked complete.

**If an outcome has only a date, give the midnight that ends that day,** as in `known: date.start_of_day() + 24h`. Rounding an outcome's time down eats into the gap, and if the gap is shorter than what you rounded off, you can train on outcomes from inside the test period. For `began`, give the midnight that starts its day. A `deadline` is measured between the times that you give, so allow for the extra day.

**Pass the time of your export as `as_of`, and not today's date.** An `as_of` later than the export makes half-filled folds look complete. With a deadline, it also makes open items overdue too soon.

**Give all local dates at one fixed offset, such as UTC.** Periods have fixed lengths, and follow neither the clocks nor calendar months. So once the clocks change, an item at local midnight can land in the wrong day's fold. Give 1 July as midnight UTC on 1 July, as `date.start_of_day()` does, and put `start` and `as_of` on that same clock.

**Check that all the folds will fit in memory.** `split` takes about 8 bytes × the number of folds × the items in an average fold, which can be gigabytes on clean data. If that's more than you can spare, [make the folds one at a time](#many-large-folds).

### The plan
| Field | Meaning |
|-|-|
| `training` | `:rolling(length)` keeps its length. `:expanding(length)` starts at that length and grows. |
| `test` | The length of each test period. |
| `step` | How far each test period starts after the one before. |
| `gap` | The safety gap between the training and test periods. It isn't part of either length, and may be `0s`. |
| `start` | When the first training period starts. By default, when the earliest item began. |
| `min_training`, `min_test` | How many items a fold needs, after purging. Both are 1 by default. |
| `deadline` | How long after an item began you'll wait for its outcome. It may be `0s`. By default there's none. |
| `max_overdue` | The largest whole percentage of a test period's items that may be overdue. It's 100 by default. |
| `mature_training` | Whether to train only on items whose deadlines had come, and were met. It's off by default, and needs a `deadline`. |

An item belongs to the period in which it began. A period includes its start and not its end.

### What comes back
`split` returns four lists, and each fold is in one of them.

| List | A fold's `status` | Meaning |
|-|-|-|
| `usable` | `:usable` | It's complete, large enough and within `max_overdue`. |
| `too_small` | `:too_small(shortage)` | It's complete, and `shortage` says how many items each set lacks. Some of its test items may have no outcome yet. |
| `too_many_overdue` | `:too_many_overdue` | It's complete and large enough, but more than `max_overdue` percent of the items that began in its test period are overdue. |
| `incomplete` | `:test_period_open` | The data doesn't reach the end of its test period. |
| `incomplete` | `:outcomes_pending` | Its test period is over, but one of its test items has no outcome, or has one dated after `as_of` or after its deadline. The fold is large enough, or else that item could still become overdue. |

A fold's size is judged as soon as the data reaches the end of its test period, and no sooner. So **a fold in `too_small` may have test items with no outcome yet.** They stay in `test`, and count toward `min_test`. A small fold only waits for an item that could still become overdue, since that would change the fold.

| Why an item was purged | Meaning |
|-|-|
| `:began_in_gap` | It began between the training and test periods. |
| `:unknown_at_test_start` | Its outcome still wasn't known when the test period started. |
| `:known_in_gap` | Its outcome became known less than the gap before the test period. |
| `:not_mature` | With `mature_training` on, its deadline falls after the end of the training period. |
| `:missed_deadline` | With `mature_training` on, its outcome wasn't on time. |

An item gets the first of these reasons that applies.

### How far the data reaches
`as_of` decides which test periods have begun and ended, which outcomes are known and which deadlines have passed. If your outcomes are recorded late, pass the time up to which they're all in.
- An outcome dated after `as_of` isn't known yet, so a fold that tests its item treats it as `none`. One dated exactly at `as_of` is known.
- Without `as_of`, every outcome that you give counts, even one after the latest item began, unless it misses its deadline. So pass it if you work dates out from a forecast's horizon, or write a date such as 31 December 9999 for "still open".
- It hides no items. An open test period lists those that began after `as_of` too.
- To replay history, set `as_of` back. You needn't remove the later items and outcomes to get the complete folds of that date.

**Pass `as_of` and the plan's `start` if a date could be wrong.** Without them, the data is taken to run from when the earliest item began to when the latest did.
- One item dated far ahead closes every test period before it, so a half-filled fold can be offered as usable, and then change. With a deadline, it also makes the open test items overdue too soon.
- One item that's older than all the others moves every fold.
- One dated far ahead or far back makes an empty fold for every step in between. With a step of a minute, a stray date in 1970 costs `split` about 5 GB. A Splitter's `fold_count()` counts the folds without making them.

### A deadline for outcomes
One test item that never gets an outcome keeps its fold incomplete for ever, unless the fold is too small. A `deadline` says how long you'll wait.

```stet
import forecast/walkforward { Item, Plan }

const day = 24h

fn on(n: Int) -> Moment { Moment.epoch() + day * n }

fn main() {
  // Each outcome takes a day, except that item 6 never gets one.
  items = List.filled_by(10, n => {
    Item { began: on(n), known: if n == 6 { none } else { on(n + 1) } }
  })

  plan = Plan {
    training: :rolling(5 * day),
    test: 2 * day,
    step: 2 * day,
    gap: day,
    deadline: 3 * day,
    max_overdue: 50,
  }

  folds = walkforward.split(items, plan, as_of: on(10))
  for fold in folds.usable { Console.print("test on {fold.test}, leaving out {fold.overdue}") }
  Console.print("{folds.too_many_overdue.size} with too many overdue")
}
```
```text
test on [7], leaving out [6]
test on [8, 9], leaving out []
0 with too many overdue
```
**A score says nothing of the overdue items.** They're the slow ones, and may be just those that your forecast gets most wrong. So report how many were left out beside each score, and set `max_overdue` to the most that you'd accept.
- An item's deadline falls that long after it began. An outcome is on time if it's dated no later than that.
- An item in a test period is overdue if it has no on-time outcome, and the data reaches past its deadline. Exactly reaching it isn't enough. Until then it stays in `test`, and its fold waits, whether the outcome is late or missing.
- An overdue item moves from `test` to the fold's `overdue`, even if the fold is incomplete. It doesn't count toward `min_test`, and stays overdue if its outcome finally comes.
- The deadline alone changes no training set, so you'd still fit on old slow items of a kind that you never score. `mature_training` purges those, and also the items whose deadlines fall after the training period, since only the quick ones among them would be known. `min_training` counts what's left.

### What's refused
`split` fails with the first `Problem` that applies.

| `Problem` | Meaning |
|-|-|
| `:training_not_positive` | The training length is zero or less. |
| `:test_not_positive` | The test length is zero or less. |
| `:step_not_positive` | The step is zero or less. |
| `:gap_negative` | The gap is less than zero. |
| `:deadline_negative` | The deadline is less than zero. |
| `:max_overdue_out_of_range` | `max_overdue` is below 0 or above 100. |
| `:deadline_missing` | `mature_training` is on, and there's no deadline. |
| `:known_before_began(position)` | That's the first item in your list whose outcome is known before it began. |
| `:past_end_of_time` | A test period that started at the time that the data reaches would end past the range of a Moment. An empty list is only refused for this if both `start` and `as_of` are given. |

### Many large folds
`split` holds all the folds in memory. **A million items over five years took 6.7 GiB,** with training that expands from a year, and a test length, step and gap of a day. That's 1,461 folds of 600,000 items on average, at 8 bytes each.
- There's about one fold for each step after the first training period, so half the step takes twice the memory.
- A rolling fold has about the items of one training period and one test period. With expanding training, the average fold has half of all your items or more, if they're spread evenly.
- A purged item takes about three times as much as any other, and each fold takes about 170 bytes, even if it's empty.

A `Splitter` takes the same arguments, and makes the folds one at a time. It made those 1,461 in 50 MiB. It sorts the items once, and then a fold takes time in proportion to its size.

```stet
splitter = walkforward.Splitter(items, plan, as_of: exported_at)
for number in 0..splitter.fold_count() {
  fold = splitter.fold(number)
  if fold.status is :usable { Console.print("train on {fold.training}, test on {fold.test}") }
}
```

## What's proved
These hold for all inputs, of both `split` and `Splitter`. The claims are on the public functions, and in promises/.

**What's in a fold**
- No training item's outcome becomes known later than the gap before its test period.
- Every training item began before every test item of its fold, so items that began together are never split between the two.
- There's one fold for each test period that has begun, with the plan's lengths, step and gap.
- Each item that began within a fold appears just once across `training`, `purged`, `test` and `overdue`, and no other item does.
- An item is purged only for one of the five reasons above, and the reason given is true.
- With `mature_training` on, every training item had its outcome on time, and its deadline had come by the end of the training period.
- An item in a test period is overdue exactly when the data reaches past its deadline, and it has no on-time outcome. With no deadline, nothing is overdue.

**A fold's status**
- Each fold has the status that the table above gives it.
- A fold is usable exactly when its test period is over, it has enough items, it's within `max_overdue`, and each training and test item has an outcome. If you give `as_of`, each had it by then. If you don't, even an outcome dated in the future counts. With a deadline, the test outcomes also have to be on time.
- A fold is too small exactly when its test period is over, it has too few training or test items, and it isn't waiting for an item that could still become overdue.
- With a deadline, a fold is complete at the latest when the data reaches that long after its test period ends.
- With a deadline, every test item of a complete fold had its outcome on time. The one exception is that a small fold doesn't wait for an item whose deadline can never pass. That's a deadline beyond the last time that a Moment can hold, or within a test length of it, since data that reached past it would be refused.

**Calling again with the same plan**
- Later data never changes a complete fold, even when an overdue item's outcome arrives. Data is later if none of it is earlier than the time that the first call's data reached. The second call has to reach at least as far.
- A record that arrives out of order doesn't change a complete fold whose test period had ended by the record's date. The data still has to reach the end of that period. If the fold has overdue items, both that date and the time that the data reaches have to be past their deadlines.
- If you set `as_of` back, you get the complete folds that this `as_of` would have given on that date, without the later items and outcomes. Only the items' positions may differ, as long as the earlier items are in the same order.

The first two of those cover adding items at the end of the list, and filling in outcomes that were `none`. They don't cover these cases, in which a complete fold can change:
- You add an item or an outcome that's dated earlier than they allow. That's a correction, and not later data.
- You change a date that you've already given, even a stand-in such as 31 December 9999.
- The second call's `as_of` is before one of the fold's test outcomes that the first call counted, even if the first gave no `as_of`. That hides the outcome, so the fold can be waiting again. An overdue item's outcome isn't a test outcome.

In all three promises, the call with more data can still be refused, if that data has one of the Problems above.

**Refusals**
- Input is refused exactly when one of the Problems above applies. The refusal names the first that does, and for `:known_before_began`, the first such item.
- A Plan or an Item can be built from any times and lengths, and any `min_training` and `min_test` from 0 to 2^56. A minimum outside that range, such as a negative one, isn't a Problem: your own code panics as it builds the Plan.
- Every call ends. Nothing in the package panics, given enough memory and a fold number in `0..fold_count()`. That number is checked on every call of `fold`, which panics if it's out of range.

The proofs take some of Stet's standard library on trust. Speed and memory aren't proved. Nothing can check that your times are true, or that you've given every item and outcome.

## What's only tested
- Your program can begin with `must not panic` and be released, as long as it only asks for folds that exist. test/release.sh releases three such programs in a new project. One calls every public function with any items and plan, and any fold number in range.
- A complete fold keeps the same items if later ones are added at the front of the list, though their positions move.
- Giving dates as advised above keeps the whole gap, and keeps each item in its own day's fold.
- The defaults are as this page gives them, and each refusal's message has the intended wording.
- The demo works, and the three examples on this page run as shown. test/readme.sh runs them in a new project.
- A million items are split within 30 s of CPU time. It takes a second or two.

The tests also compare the package with a slow model. `stet prove` checks the proofs, and `stet test --scripts` runs all the tests.
