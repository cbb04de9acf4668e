// Suggests when to start a table's dishes, so that they land together as soon as the work that's
// already booked allows.
import ./equipment { Equipment, Gear, all_gear }
import ./headroom { Headroom }
import ./kitchen { Kitchen, Post, Slot }
import ./recipes { Batch, Dish, Resource, max_party }
import ./schedule { Minute }
import ./ticket { Item, Ticket, is_good_at }

// A slot for each dish that's yet to be started, and the minute at which the table is then served.
pub data Plan { landing: Minute, slots: List<Slot> }

pub type Obstacle =
  | nobody_at(Resource)
  | spoils_first(Dish)  // This dish, which is already started, can't wait for the others.
  | too_few_cooks(Resource)  // Not even an idle kitchen could do it, with the cooks where they are.
  | too_little(List<Gear>)  // Nor with the cooks anywhere else, though it could with more of these.

// What every dish of a plan has to meet.
data Target { earliest: Minute, landing: Minute, keep_fresh: Bool }

// The slot starts no sooner than it may, and its plates are ready and good at the landing.
spec fn is_on_time(slot: Slot, earliest: Minute, landing: Minute) -> Bool {
  slot.start >= earliest
    and 0 <= landing - (slot.start + slot.batch.minutes()) <= slot.batch.dish.holds
}

// The first batches already have the chosen slots, and this finds slots for the rest. It tries the
// latest start first, and backs up when a later batch has no room. `room` is what the chosen slots
// leave, and is left as it was. It only rules starts out, and the kitchen has the last word.
fn fit(
  kitchen: Kitchen,
  edit room: Headroom,
  batches: [Batch],
  target: Target,
  chosen: [Slot] = [],
) -> List<Slot>? {
  proved require chosen.size <= batches.size and follows(chosen, batches, target)
  claim if result is some(slots) {
    slots.size == batches.size and follows(slots, batches, target) and kitchen.fits(slots)
  }

  batch = batches.get(chosen.size) else {
    return if kitchen.shortage(chosen) is none { chosen } else { none }
  }

  needs = batch.needs()
  latest = target.landing - batch.minutes()
  longest_wait = if target.keep_fresh { batch.dish.fresh_for() } else { batch.dish.holds }
  for wait in 0..=min(longest_wait, latest - target.earliest) {
    slot = Slot { batch, start: latest - wait }
    if not room.allows(needs, slot.start) { continue }
    room.set_aside(needs, slot.start)
    found = fit(kitchen, edit room, batches, target, chosen + [slot])
    room.give_back(needs, slot.start)
    if found is not none { return found }
  }

  none
}

spec fn follows(slots: [Slot], batches: [Batch], target: Target) -> Bool {
  every i in 0..slots.size {
    batches.get(i) == slots[i].batch and is_on_time(slots[i], target.earliest, target.landing)
  }
}

// Of the ways to land at that minute, prefers one with no tired plate.
fn fit_best(
  kitchen: Kitchen,
  edit room: Headroom,
  batches: [Batch],
  target: Target,
) -> List<Slot>? {
  // Most minutes are ruled out by one dish alone, which is far quicker to find.
  for batch in batches { _ = try fit(kitchen, edit room, [batch], target) }

  slots = try fit(kitchen, edit room, batches, target)
  fit(kitchen, edit room, batches, Target { ..target, keep_fresh: true }) else slots
}

fn empty_station(kitchen: Kitchen, batches: [Batch]) -> Resource? {
  needs = batches.flat_map(batch => batch.needs())
  needs.first_where(need => kitchen.supply(need.resource, kitchen.idle_from()) == 0)?.resource
}

// The longest before a landing that any of the batches could start.
fn reach(batches: [Batch]) -> Int {
  batches.map(batch => batch.minutes() + batch.dish.holds).max() else 0
}

// How many of the kitchen's cooks have to be at the stove for the batches to land together, with
// that equipment and nothing else to do. It's none if no number would do.
fn stove_cooks_needed(kitchen: Kitchen, equipment: Equipment, batches: [Batch]) -> Int? {
  target = Target { earliest: 0, landing: reach(batches), keep_fresh: false }
  var posts = kitchen.posts.map(post => Post { cook: post.cook, station: :counter })
  for at_stove in 0..=posts.size {
    if at_stove > 0 { posts[at_stove - 1].station = :stove }
    idle = Kitchen.new(posts, equipment)
    var room = Headroom.new(idle, 0, target.landing)
    if fit(idle, edit room, batches, target) is not none { return at_stove }
  }

  none
}

// Why the batches can't land together, even when the kitchen is idle. A cook can be moved tonight,
// so equipment is only blamed if no move would do.
fn what_is_lacking(kitchen: Kitchen, batches: [Batch]) -> Obstacle {
  if stove_cooks_needed(kitchen, kitchen.equipment, batches) is some(needed) {
    at_stove = kitchen.posts.count(post => post.station == :stove)
    return :too_few_cooks(if needed > at_stove { :stove } else { :counter })
  }

  // Begins with plenty of everything, and takes back each kind that can be done without.
  var enough = kitchen.equipment, lacking = List<Gear>()
  for kind in all_gear { enough = enough.with_count(kind, max_party) }
  for kind in all_gear {
    less = enough.with_count(kind, kitchen.equipment.count(kind))
    if stove_cooks_needed(kitchen, less, batches) is none {
      lacking.push(kind)
    } else {
      enough = less
    }
  }

  :too_little(lacking)
}

// No dish of the plan starts before `earliest`.
pub fn plan(kitchen: Kitchen, ticket: Ticket, earliest: Minute) -> Plan {
  claim if succeeds {
    kitchen.fits(result.slots)
      and every slot in result.slots { is_on_time(slot, earliest, result.landing) }
  }

  claim if succeeds {
    every item in ticket.items {
      is_good_at(item, result.landing)
        or (item.timing is none and any slot in result.slots { slot.batch == item.batch })
    }
  }

  // It has one slot for each dish that's yet to be started, and no others.
  claim if succeeds {
    result.slots.size == ticket.unstarted().size
      and result.slots.all_distinct(slot => slot.batch.dish)
      and every slot in result.slots { ticket.items.has(Item { batch: slot.batch }) }
  }

  // The dishes that spoil soonest have the fewest choices, so they choose first.
  batches = ticket.unstarted().sorted_by(batch => batch.dish.holds)
  prove ticket.unstarted().all_distinct(batch => batch.dish)
  prove every batch in batches { ticket.items.has(Item { batch }) }
  prove every item in ticket.items { item.timing is not none or batches.has(item.batch) }
  if empty_station(kitchen, batches) is some(station) { fail Obstacle.nobody_at(station) }

  var soonest = earliest
  for at, item in ticket.items {
    invariant every done in ticket.items[..at] { done.timing is none or done.is_ready(soonest) }

    soonest = max(soonest, item.timing?.ready else (earliest + item.batch.minutes()))
  }

  // By this minute every start that's tried falls in an idle kitchen, so a later one is no better.
  horizon = max(soonest, kitchen.idle_from()) + reach(batches)

  var room = Headroom.new(kitchen, earliest, horizon)
  for landing in soonest..=horizon {
    if ticket.items.first_where(item => item.is_spoiled(landing)) is some(spoiled) {
      fail Obstacle.spoils_first(spoiled.batch.dish)
    }

    target = Target { earliest, landing, keep_fresh: false }
    if fit_best(kitchen, edit room, batches, target) is some(slots) {
      return Plan { landing, slots }
    }
  }

  fail what_is_lacking(kitchen, batches)
}

// How much later a table lands because of other work, and what would hold it up longest by itself.
pub data Delay { minutes: Int, resource: Resource }

pub fn delay(kitchen: Kitchen, ticket: Ticket, earliest: Minute) -> Delay? {
  ideal = plan(Kitchen.new(kitchen.posts, kitchen.equipment), ticket, earliest) catch _ {
    return none
  }

  real = plan(kitchen, ticket, earliest) catch _ { return none }
  if real.landing <= ideal.landing { return none }

  in_the_way =
    Resource.all.filter(each => kitchen.with_only(each).shortage(ideal.slots) is not none)
  worst = in_the_way.max_by(each => {
    plan(kitchen.with_only(each), ticket, earliest).landing
  }) catch _ {
    panic("a table that can land still can with less booked")
  }

  Delay {
    minutes: real.landing - ideal.landing,
    resource: worst else panic("something is in the way of a table that's delayed"),
  }
}
