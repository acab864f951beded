// The caller's items, indexed by when they began.

part of walkforward

pub data Item {
  began: Moment,
  // When the outcome became known, or none if it still isn't.
  known: Moment?,
}

// `order` has the position of every item, in order of time.
type Timeline { items: List<Item>, order: List<Size> }
  claim is_in_order(@order, @items)
  claim every position in 0..@items.size { @order.has(position) }

fn Timeline.new(take items: List<Item>) -> Timeline {
  claim result.items == old items

  var order = List<Size>.filled_by(items.size, position => position)
  order.sort_by_int(position => items[position].began.micros())
  Timeline { items, order }
}

fn Timeline.earliest(self) -> Moment? {
  claim result == @items.map(item => item.began).min()

  @items[try @order.first()].began
}

fn Timeline.latest(self) -> Moment? {
  claim result == @items.map(item => item.began).max()

  @items[try @order.last()].began
}

// The positions of the items that began in a period, in order of time.
fn Timeline.within(self, period: Period) -> [Size] {
  proved require period.start <= period.end
  claim is_in_order(result, @items)
  claim every position, item in @items { result.has(position) == period.has(item.began) }

  @order[@count_before(period.start)..@count_before(period.end)]
}

fn Timeline.count_before(self, time: Moment) -> Size {
  claim result <= @order.size
  claim every at, position in @order { (at < result) == (@items[position].began < time) }

  @order.partition_point(position => @items[position].began < time)
}

// The claims' terms.

spec fn Period.has(self, time: Moment) -> Bool { @start <= time < @end }

// These are positions of items, in order of time and then of position, so none is there twice.
spec fn is_in_order(positions: [Size], items: [Item]) -> Bool {
  (every position in positions { position < items.size }) and every j in 0..positions.size {
    every i in 0..j { comes_before(positions[i], positions[j], items) }
  }
}

spec fn comes_before(a: Int, b: Int, items: [Item]) -> Bool {
  0 <= a < items.size
    and 0 <= b < items.size
    and (items[a].began < items[b].began or (items[a].began == items[b].began and a < b))
}
