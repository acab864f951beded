// What several of the promises share.

part of walkforward

spec fn Split.listed(self) -> [Fold] { @usable + @too_small + @too_many_overdue + @incomplete }

spec fn settled_within(wait: Duration, position: Size, items: [Item]) -> Bool {
  items.get(position) is some(item) and item.known is some(known) and known - item.began <= wait
}

// The same positions can be put in order in only one way.
proof fn one_order(first: [Size], second: [Size], before: [Item], after: [Item]) {
  require is_in_order(first, before), is_in_order(second, after), before.size <= after.size
  require every position, item in before { after[position].began == item.began }
  require every position in first { second.has(position) }
  require every position in second { first.has(position) }
  claim first == second
}
