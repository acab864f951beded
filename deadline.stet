// How long a plan waits for an outcome. The code compares lengths of time, since adding a long
// deadline to a Moment would clamp.

part of walkforward

// With no deadline, any outcome is on time.
fn Item.is_on_time(self, deadline: Duration?) -> Bool {
  known = @known else return false
  deadline is not some(wait) or known - @began <= wait
}

// At the deadline itself, the outcome could still come.
fn Item.is_overdue(self, deadline: Duration?, reach: Moment) -> Bool {
  deadline is some(wait) and reach - @began > wait and not @is_on_time(wait)
}

// A deadline never passes if data that reached past it would be refused.
fn Item.has_deadline_that_can_pass(self, plan: Plan) -> Bool {
  plan.deadline is some(wait) and plan.furthest_reach() - @began > wait
}

// The claims' terms.

spec fn deadline_micros(item: Item, wait: Duration) -> Int { item.began.micros() + wait.micros() }

spec fn misses_deadline(item: Item, plan: Plan) -> Bool {
  plan.deadline is some(wait)
    and (item.known is not some(known) or known.micros() > deadline_micros(item, wait))
}

spec fn is_mature_by(time: Moment, item: Item, plan: Plan) -> Bool {
  plan.deadline is not some(wait) or deadline_micros(item, wait) <= time.micros()
}

spec fn is_overdue_at(reach: Moment, item: Item, plan: Plan) -> Bool {
  plan.deadline is some(wait)
    and misses_deadline(item, plan)
    and deadline_micros(item, wait) < reach.micros()
}

// A call that's accepted could reach past the item's deadline.
spec fn can_expire(item: Item, plan: Plan) -> Bool {
  plan.deadline is some(wait)
    and deadline_micros(item, wait) + plan.test.micros() < last_moment_micros()
}
