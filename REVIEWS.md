# Reviews

## 2027-01-07, at 52b916e
**No bug found.**

### What I tried
All of it went through a separate project that added the package, as README.md says to.
- About 119,000 random calls of `split` and `Splitter`, against a model in another language with exact arithmetic. Half were unsorted, with many ties, repeated items and times on each boundary. The rest had times and lengths out to the limits of a Moment and a Duration, or bad plans. Every fold and refusal matched, as did 25 lists of up to 70,000 items.
- 1,500 histories, a day at a time: with open items as `none`, with them dated far ahead until they closed, with no `as_of`, and as replays of the whole list. No complete fold changed or went missing, and the four ways agreed on each one.
- The main input of each of the six cases in the ticket on small folds. Each gave the ticket's answer.
- A million items that were sorted, reversed, random, rising and then falling, at five times or all at one. Each shape ran with a plain plan, a deadline, expanding training, folds that were all too small, and no outcomes. The slowest took 1.3 s. Ten million with the plain plan took at most 2.7 s.

### For the owner to decide
README.md or NOTES.md allows each of these, but each could hurt a user. Unless it says otherwise, there's one item a day on days 0 to 13, each known a day later. Training is rolling and 5 days long, the test length and the step are 2 days, the gap is 1 day, and `as_of` is day 14. So fold 0 tests days 6 and 7.

1. **With a deadline, a fold that can never be used still waits.** Item 6 has no outcome, `min_training` is 6 and `deadline` is 365 days. Fold 0 has 5 training items, but is `:outcomes_pending` until after day 371. With no deadline it's `:too_small` on day 8. The ticket makes no such exception. This is the open question in NOTES.md, and the conflict is real: by day 372, item 6 has moved from `test` to `overdue`, which would have changed a complete fold. Which of the two rules should give way?
2. **Without `as_of`, an outcome dated in the future counts.** Item 6 is "known" on 31 December 9999. Fold 0 is usable, and tests it. Should `as_of` be required?
3. **Without `as_of`, one item dated ahead makes a half-filled fold usable.** With items on days 0 to 6 and a stray one on day 12, fold 0 is usable with one test item. It has two once day 7's item is added. Requiring `as_of` would settle this too.
4. **Without `start`, one old record moves every fold.** Add an item on day -1, and fold 0 tests days 5 and 6. All four usable folds change, so no earlier score can be compared with them. Should `start` be required?
5. **A stray date can use up memory.** With 2,000 items in 2027, one in 1970, a step of a minute and no `start`, `split` made 30 million folds in 9 s, and took 4.5 GiB. Should a caller be able to limit the number of folds?
6. **By default, a fold is usable however many of its items are overdue.** Give a `deadline` of 3 days, no outcome for item 6, and eight more open items on day 6. Fold 0 is usable, and scores one of its ten items. Should a deadline need a `max_overdue` beside it?
