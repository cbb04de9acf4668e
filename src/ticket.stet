// One table's order, from the moment that it's placed until the table is served or leaves.
import ./recipes { Batch, Dish }
import ./schedule { Minute }

// When a batch begins, and when its plates reach the pass.
pub data Timing { start: Minute, ready: Minute }

// A batch on a ticket. It has no timing until the player has said when to start it.
pub data Item { batch: Batch, timing: Timing? = none }

// A dish that's due to start in this very minute can still be called off.
pub fn Item.has_begun(self, now: Minute) -> Bool { @timing is some(timing) and timing.start < now }

pub fn Item.is_ready(self, now: Minute) -> Bool { @timing is some(timing) and timing.ready <= now }

pub fn Item.is_tired(self, now: Minute) -> Bool {
  @timing is some(timing) and now - timing.ready > @batch.dish.fresh_for()
}

// The last minute at which the plates can be served.
pub fn Item.good_until(self) -> Minute? { (try @timing).ready + @batch.dish.holds }

pub fn Item.is_spoiled(self, now: Minute) -> Bool { @good_until() is some(last) and now > last }

pub type Outcome = waiting | served(Minute) | left(Minute)

// A batch that was begun, and then thrown away at that minute.
pub data Loss { batch: Batch, timing: Timing, at: Minute, cause: Cause }

pub type Cause = spoiled | binned | abandoned

pub type Ticket {
  pub readonly items: List<Item>,
  pub readonly losses: List<Loss> = [],
  pub readonly outcome: Outcome = :waiting,
}
  // A table is served only when all its dishes are ready, and none has spoiled.
  claim if @outcome is :served(at) {
    every item in @items { is_good_at(item, at) }
  }

  // A dish isn't ready until it has had all the time that its recipe takes.
  claim every item in @items {
    if item.timing is some(timing) { timing.ready == timing.start + item.batch.minutes() }
  }

  // No two batches of a dish start in the same minute, and only one is ever waiting to be started.
  claim @items.all_distinct(item => (item.batch.dish, item.timing?.start))

pub spec fn is_good_at(item: Item, at: Minute) -> Bool {
  item.timing is some(timing) and 0 <= at - timing.ready <= item.batch.dish.holds
}

pub fn Ticket.new(batches: [Batch]) -> Ticket {
  proved require batches.all_distinct(batch => batch.dish)

  Ticket { items: batches.map(batch => Item { batch }) }
}

pub spec fn Ticket.portions(self) -> Int { @items.sum(item => item.batch.portions) }

// No dish has two batches that are yet to begin.
pub spec fn Ticket.is_merged(self, now: Minute) -> Bool {
  every i, item in @items {
    every j, other in @items {
      i == j or item.batch.dish != other.batch.dish or item.has_begun(now) or other.has_begun(now)
    }
  }
}

// Each batch that has a starting time is just as it was on the earlier ticket.
pub spec fn Ticket.starts_no_more_than(self, earlier: Ticket) -> Bool {
  every item in @items { item.timing is none or earlier.items.has(item) }
}

pub fn Ticket.is_waiting(self) -> Bool { @outcome is :waiting }

pub fn Ticket.has(self, dish: Dish) -> Bool { @items.any(item => item.batch.dish == dish) }

// Only one batch of a dish is ever yet to begin, since any more portions join it.
pub fn Ticket.find_unbegun(self, dish: Dish, now: Minute) -> Size? {
  @items.find_where(item => item.batch.dish == dish and not item.has_begun(now))
}

// Of the dish's batches that have begun, the first to spoil, or on a tie the first that was begun.
pub fn Ticket.find_oldest(self, dish: Dish, now: Minute) -> Size? {
  timings = @items
    .filter(item => item.batch.dish == dish and item.has_begun(now))
    .filter_map(item => item.timing)
  oldest = try timings.min_by(timing => (timing.ready, timing.start))
  @items.find_where(item => item.batch.dish == dish and item.timing == oldest)
}

pub fn Ticket.batches(self) -> List<Batch> { @items.map(item => item.batch) }

// The batches that the player has yet to start.
pub fn Ticket.unstarted(self) -> List<Batch> {
  @items.filter(item => item.timing is none).map(item => item.batch)
}

pub fn Ticket.first_spoiled(self, now: Minute) -> Size? {
  @items.find_where(item => item.is_spoiled(now))
}

// Takes a batch that has begun off the ticket, and records it as a loss.
pub fn Ticket.lose(edit self, index: Size, now: Minute, cause: Cause) {
  require @is_waiting(), index < @items.size
  claim @items == (old @items)[..index] + (old @items)[index + 1..] and @is_waiting()

  Item { batch, timing } = @items.remove(index)
  @losses.push(Loss {
    batch,
    timing: timing else panic("only what has begun is lost"),
    at: now,
    cause,
  })
}

// The portions join the dish's batch that hasn't begun, which loses any starting time. If there's
// none, they're a new batch at that position.
pub fn Ticket.add(edit self, batch: Batch, position: Size, now: Minute) {
  require @is_waiting(), position <= @items.size
  proved require @is_merged(now)
  claim @is_waiting() and @is_merged(now) and @starts_no_more_than(old self)
  claim @portions() == (old self).portions() + batch.portions

  index = @find_unbegun(batch.dish, now) else return @items.insert(position, Item { batch })
  portions = @items[index].batch.portions + batch.portions
  @items[index] = Item { batch: Batch { ..batch, portions } }
}

// Takes the batches that haven't begun off the ticket, and returns them.
pub fn Ticket.strike_off_unbegun(edit self, now: Minute) -> List<Batch> {
  require @is_waiting()
  claim @is_waiting() and @is_merged(now) and @starts_no_more_than(old self)

  unbegun = @items.filter(item => not item.has_begun(now)).map(item => item.batch)
  @items.retain(item => item.has_begun(now))
  unbegun
}

pub fn Ticket.start(edit self, index: Size, start: Minute) {
  require @is_waiting(), index < @items.size, @items[index].timing is none
  proved require every item in @items {
    item.batch.dish != @items[index].batch.dish or item.timing?.start != start
  }

  @items[index].timing = Timing { start, ready: start + @items[index].batch.minutes() }
}

// Some item has a starting time, and hasn't begun.
pub fn Ticket.can_call_off(self, now: Minute) -> Bool {
  @items.any(item => item.timing is not none and not item.has_begun(now))
}

// Takes back the starting time of each item that hasn't begun.
pub fn Ticket.call_off(edit self, now: Minute) {
  require @is_waiting()
  proved require @is_merged(now)
  claim @is_waiting() and @items.size == old @items.size
  claim every i, item in old @items {
    @items[i] == if item.has_begun(now) { item } else { Item { batch: item.batch } }
  }

  claim @portions() == (old self).portions()

  for edit item in @items {
    if not item.has_begun(now) { item.timing = none }
  }
}

// Serves the table if it can be served, and returns whether it was.
pub fn Ticket.serve(edit self, now: Minute) -> Bool {
  require @is_waiting()
  claim result == every item in old @items { is_good_at(item, now) }
  claim @outcome == if result { :served(now) } else { :waiting }
  claim @items == old @items

  if not @items.all(item => item.is_ready(now) and not item.is_spoiled(now)) { return false }
  @outcome = :served(now)
  true
}

// What had begun is lost, and the rest stays on the ticket, never to be started.
pub fn Ticket.abandon(edit self, now: Minute) {
  require @is_waiting()
  proved require @is_merged(now)
  claim @outcome == :left(now) and every item in @items { item.timing is none }

  @call_off(now)
  while @items.find_where(item => item.timing is not none) is some(index) {
    @lose(index, now, :abandoned)
  }

  @outcome = :left(now)
}
