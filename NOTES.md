# Notes

## Rules that must always hold
1. I never train on an outcome that became known later than the safety gap before the test period.
2. Items that began at the same time are never split between training and test.
3. Adding later data never changes a fold that was already complete, even when an overdue item's outcome finally arrives.
4. No item goes missing. Each one that began within a fold is trained on, purged for a reason that's true, tested on or overdue, and appears once.
5. No fold goes missing, and the folds have the lengths, the step and the gap that I asked for.
6. No fold is offered as usable if it's too small, is incomplete or has too many overdue items. If I give `as_of`, every training and test item of a usable fold had its outcome by then.
7. Good input is never refused, and a refusal tells me something that's really wrong with mine.
8. If I set `as_of` back, I get the complete folds that I'd have got on that date, when the later items and outcomes weren't there. Only the items' positions may differ.
9. With a deadline, a fold is complete at the latest when the data reaches that long after its test period ends. Every item that it then scores had its outcome on time, and no overdue item did.
10. If my program only asks for folds that exist, it can say `must not panic` and be released.

## Other rules that a user would notice
- An outcome may become known exactly one gap before the test period. With no gap, one that arrives at the very start of the test period is trained on.
- Items that began together may be divided between training and purged, since their outcomes can come at different times.
- A step shorter than the test length tests an item in several folds. A longer one leaves some items untested.
- The number of folds has no limit, even if there are more than memory can hold.
- If the data doesn't reach the first test period, there are no folds, and that isn't a failure. An empty list has none either, unless both `start` and `as_of` are given.
- A fold that already has too many overdue items goes on waiting for its other test items, since one that became overdue would change a complete fold (rule 3).
- A `max_overdue` with no deadline is accepted, and has no effect.
- A deadline may be longer than the training period, though `mature_training` then leaves nothing to train on.
- An item whose outcome is known before it began is refused even if it's in no fold.
