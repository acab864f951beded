# Notes

## Rules that must always hold
1. I never train on an outcome that became known later than the safety gap before the test period.
2. Items that began at the same time are never split between training and test.
3. Adding later data never changes a fold that was already complete, even when an overdue item's outcome finally arrives.
4. No item goes missing. Each one that began within a fold is trained on, purged for a reason that's true, tested on or overdue, and appears once.
5. No fold goes missing, and none is offered as usable if it's too small, is incomplete or has too many overdue items.
6. The folds have the lengths, the step and the gap that I asked for.
7. Good input is never refused, and a refusal tells me something that's really wrong with mine.
8. If I give `as_of`, every training and test item of a usable fold had its outcome by then.
9. If I set `as_of` back, I get the complete folds that I'd have got on that date, when the later items and outcomes weren't there. Only the items' positions may differ.
10. With a deadline, a fold is complete at the latest when the data reaches that long after its test period ends. Every item that it then scores had its outcome on time, and no overdue item did.
11. If my program only asks for folds that exist, it can say `must not panic` and be released.

## Other rules that a user would notice
- A fold is complete once the data reaches the end of its test period and every item in `test` has an outcome, dated no later than `as_of` if that's given, and on time if there's a deadline. One that's too small may be complete sooner. Other folds are returned apart, and never as usable.
- `as_of` is optional. Without it, the data reaches to when the latest item began, even if that item is wrongly dated far ahead, and every outcome that's given counts, unless it misses a deadline.
- The number of folds has no limit, even if a stray date makes more than memory can hold.
- Later data is items, added at the end of the list, that began no earlier than the time that the data had reached, and outcomes that became known no earlier than that time. A record of something earlier is a correction, and can change a complete fold whose test period ends after it, or that has an overdue item whose deadline it isn't past.
- A call whose `as_of` is before one of a fold's test outcomes that the call before it counted is a replay, and not later data for that fold, even if that call gave no `as_of`. An overdue item's outcome isn't a test outcome.
- The gap isn't part of the training length. It lies between a training period of the full length and the test period.
- An outcome may become known exactly one gap before the test period. With no gap, one that arrives at the very start of the test period is trained on.
- A fold is too small if it has fewer training or test items than the caller asks for. The default is one of each.
- An item that began before a fold's training period, or after its test period, isn't in that fold at all, and isn't listed as purged.
- Items that began together may be divided between training and purged, since their outcomes can come at different times.
- A step shorter than the test length tests an item in several folds. A longer one leaves some items untested.
- A stretch of time with no items still has its folds, which are too small.
- If the data doesn't reach the first test period, there are no folds, and that isn't a failure. An empty list has none either, unless both `start` and `as_of` are given.
- A fold's size is judged as soon as the data reaches the end of its test period, and no sooner, even if its training set is already short. If it's short, it's `:too_small` and complete, even if test outcomes are missing or dated after `as_of`. The items that are waiting stay in `test`, and count toward `min_test`.
- The exception is a small fold that's waiting for an item whose deadline can pass. It's `:outcomes_pending` until each such item has its outcome or is overdue, since one that became overdue would change a complete fold (rule 3).
- A fold that's incomplete isn't judged for its share of overdue items. One that already has too many goes on waiting for its other test items, for the same reason.
- With no `deadline`, a test item that never gets an outcome keeps a fold that's large enough incomplete, until the caller removes it.
- An item's deadline falls the plan's `deadline` after it began, and an outcome dated no later than that is on time. The length may be zero. A deadline beyond the end of time never passes. Nor does one within a test length of it, since data that reached past it would be refused.
- An item in a test period is overdue once the data reaches past its deadline with no on-time outcome. It then moves from `test` to `overdue`, even in an incomplete fold, and doesn't count toward `min_test`. Until then its fold waits, whether the outcome is late or missing.
- A complete fold is `:too_many_overdue` if more than `max_overdue` percent of the items that began in its test period are overdue, unless it's too small. The default is 100.
- A deadline changes training sets only if `mature_training` is on. An item that would otherwise be trained on is then purged as `:not_mature` if its deadline falls after the end of the training period, or else as `:missed_deadline` if its outcome was late.
- After a negative gap, a plan is refused for a negative deadline, then for a `max_overdue` outside 0 to 100, and then for `mature_training` with no deadline. A `max_overdue` with no deadline is accepted, and has no effect.
