// What a second call keeps and changes, when it has more data or an earlier `as_of`.

import walkforward { Fold, split }
import ./helpers { daily, item, long_expanding, long_plan, numbers, on }

test "later data leaves a complete fold as it was" {
  var items = daily(18)
  items[5].known = none
  plan = each(long_plan, long_expanding)
  before = split(items, plan)

  // The new item ties with the latest one, right at the end of the first test period.
  items[5].known = on(17)
  items.extend([item(17, 17), item(40, 41)])
  after = split(items, plan)
  expect before.usable.size == 1 and after.usable[0] == before.usable[0]
}

test "a fold that was waiting for an outcome becomes usable" {
  var items = daily(18)
  items[16].known = none
  expect split(items, long_plan).usable.is_empty()
  items[16].known = on(20)
  expect numbers(split(items, long_plan).usable) == [0]
}

test "a record that arrives late changes the fold it falls in, and not an earlier one" {
  plan = each(long_plan, long_expanding)
  before = split(daily(23), plan)
  after = split(daily(23) + [item(17, 18)], plan)
  expect after.usable[0] == before.usable[0]
  expect before.usable[1].test == [17, 18, 19, 20, 21]
  expect after.usable[1].test == [17, 23, 18, 19, 20, 21]
}

test "an as_of before one of a fold's test outcomes hides it, and only that fold waits" {
  var items = daily(23)
  items[16].known = on(40)
  plan = each(long_plan, long_expanding)
  before = split(items, plan, as_of: each(none, some(on(40))))
  after = split(items, plan, as_of: on(40) - 1us)
  expect numbers(before.usable)[..2] == [0, 1]
  expect after.incomplete[0] == Fold { ..before.usable[0], status: :outcomes_pending }
  expect after.usable[0] == before.usable[1]
  expect split(items, plan, as_of: on(40)).usable[..2] == before.usable[..2]
}
