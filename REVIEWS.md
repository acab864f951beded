# Reviews

## 2027-01-07, at 52b916e
**No bug found.**

### What I tried
All of it went through a separate project that added the package, as README.md says to.
- About 119,000 random calls of `split` and `Splitter`, against a model in another language with exact arithmetic. Half were unsorted, with many ties, repeated items and times on each boundary. The rest had times and lengths out to the limits of a Moment and a Duration, or bad plans. Every fold and refusal matched, as did 25 lists of up to 70,000 items.
- 1,500 histories, a day at a time: with open items as `none`, with them dated far ahead until they closed, with no `as_of`, and as replays of the whole list. No complete fold changed or went missing, and the four ways agreed on each one.
- The main input of each of the six cases in the ticket on small folds. Each gave the ticket's answer.
- A million items that were sorted, reversed, random, rising and then falling, at five times or all at one. Each shape ran with a plain plan, a deadline, expanding training, folds that were all too small, and no outcomes. The slowest took 1.3 s. Ten million with the plain plan took at most 2.7 s.

### For the owner to decide
README.md or NOTES.md allows each of these, but each could hurt a user. Unless it says otherwise, there's one item a day on days 0 to 13, each known a day later. Training is rolling and 5 days long, the test length and the step are 2 days, the gap is 1 day, and `as_of` is day 14. So fold 0 tests days 6 and 7.

1. **With a deadline, a fold that can never be used still waits.** Item 6 has no outcome, `min_training` is 6 and `deadline` is 365 days. Fold 0 has 5 training items, but is `:outcomes_pending` until after day 371. With no deadline it's `:too_small` on day 8. The ticket makes no such exception. This is the open question in NOTES.md, and the conflict is real: by day 372, item 6 has moved from `test` to `overdue`, which would have changed a complete fold. Which of the two rules should give way?
2. **Without `as_of`, an outcome dated in the future counts.** Item 6 is "known" on 31 December 9999. Fold 0 is usable, and tests it. Should `as_of` be required?
3. **Without `as_of`, one item dated ahead makes a half-filled fold usable.** With items on days 0 to 6 and a stray one on day 12, fold 0 is usable with one test item. It has two once day 7's item is added. Requiring `as_of` would settle this too.
4. **Without `start`, one old record moves every fold.** Add an item on day -1, and fold 0 tests days 5 and 6. All four usable folds change, so no earlier score can be compared with them. Should `start` be required?
5. **A stray date can use up memory.** With 2,000 items in 2027, one in 1970, a step of a minute and no `start`, `split` made 30 million folds in 9 s, and took 4.5 GiB. Should a caller be able to limit the number of folds?
6. **By default, a fold is usable however many of its items are overdue.** Give a `deadline` of 3 days, no outcome for item 6, and eight more open items on day 6. Fold 0 is usable, and scores one of its ten items. Should a deadline need a `max_overdue` beside it?

## 2027-01-07, second review, at b3891a1
**No bug found:** no wrong answer, and no panic that README.md doesn't warn of. But one kind of caller can't be released, which is item 7 below.

### What I tried
I looked where the first review didn't, through separate projects that added the package.
- The ticket's two "must hold" rules, against the package as it was before the ticket, at bcb21be. In 200,000 random calls with 1.6 million folds, every list was the same. About 112,000 statuses differed, all from `:outcomes_pending` to `:too_small`. A small fold only kept waiting if there was a deadline (item 1). The variations within the ticket's cases gave the ticket's answers too.
- The sort that the proofs take on trust, on 260 lists of 2 to a million items. Sizes were around powers of two, and times were clustered with far outliers, on both sides of 1970, or different only in their high bits. Order and ties were right, and the slowest took 0.2 s.
- One Splitter shared by 924 tasks that asked for folds repeatedly and out of order, after the caller had changed its list. All matched `split`. Also a Splitter with nearly 2^60 folds, and fold numbers out of range, which panic as README.md says.
- Other builds. A development build gave the same answers as a plain one. So did JavaScript and Wasm on 28 small cases, one of which turns on a microsecond near the year 10,000. I also released callers with three of the `must` lines.
- The gaps that README.md and NOTES.md name and the first review didn't list. Those that could hurt are below.

### For the owner to decide
The numbers go on from the first review, and the items and plan are the same unless it says otherwise.

7. **A program that says `must not panic` can't be released if it makes a fold.** In a new tool, add the package as README.md says, begin src/main.stet with that line, and call `walkforward.split([], plan)`. `stet release` fails with "`split` may panic … It reaches an unproved guard at deps/forecast.walkforward/folds.stet:50, and 3 other places". `Splitter.fold` is refused too, and `--thorough` doesn't help. README.md says that nothing in the package panics, so a user would expect this to work. That sentence is true: the package's own release leaves no guard, and such a caller is released if it's inside the package's folder. So the limit may be the toolchain's. Callers with `must only panic explicitly` or `must terminate` are released. Should such callers be supported, or warned in README.md?
8. **With no gap, dates without a time of day can leak.** Say that each item really begins at 09:00 and is known at 17:00 the next day, but only the dates were kept. With a gap of `0s`, fold 0 trains on item 4 and tests item 5, which began eight hours before item 4's outcome came. Given the true times and a `start` of day 0, item 4 is purged. Should README.md tell such callers to leave a gap of a day?
9. **An `as_of` later than the data makes a half-filled fold usable.** With an old export that has only days 0 to 6, and `as_of` still on day 14, fold 0 is usable with test [6]. It has [6, 7] after a fresh export. The caller is at fault, but README.md's first example and the demo both pass `today`. Should they pass the date of the export?
10. **An outcome that's recorded late changes a complete fold.** With a `deadline` of 3 days and no outcome for item 6, fold 0 is usable with test [7] and overdue [6]. On day 15, fill in that it was known on day 7, and fold 0 has test [6, 7]. A backdated item does the like. NOTES.md calls these corrections, and nothing tells the caller that an earlier score no longer stands. Is the warning in README.md enough?
11. **A fold that already has too many overdue items still waits.** Items 6 and 7 have no outcomes, `deadline` is 3 days, `max_overdue` is 0 and `as_of` is day 10. Fold 0 has overdue [6], so it can never be usable, but it's `:outcomes_pending` for item 7. That's the ticket's complaint about chasing outcomes for nothing. It has the same conflict as item 1, so the two could be decided together.
12. **A change of the clocks moves items into the wrong day's fold.** Date the items at local midnight, with the clocks going forward on day 6, so that items 7 to 13 are an hour earlier. The test sets are [6, 7, 8], [9, 10], [11, 12] and [13]. Nothing leaks, but only NOTES.md says that periods ignore the calendar. Should README.md say it too?
13. **`split` can use up memory on clean data.** A million items over five years, with training that expands from a year and a test length and step of a day, took 6.9 GiB and 12 s. A Splitter made the same 1,461 folds in 50 MiB and 4 s. Should README.md give a figure like this? A limit on the number of folds (item 5) wouldn't catch it.
14. **Three likely slips in a plan aren't refused.** A `max_overdue` of 0 with no `deadline` does nothing, so fold 0 is usable though item 6 takes a week. With `mature_training` and a `deadline` of 6 days, which is longer than the rolling period, no fold can ever have a training item. A training length of 50 days gives four empty lists. Should any of them be a Problem?
15. **A bad record stops a replay of a time before it.** Item 13 is known on day 12, and `as_of` is day 8. The call is refused with `:known_before_began(13)`, though that item is in no fold. So is one whose bad item began before `start`. Should items outside every fold be checked?
