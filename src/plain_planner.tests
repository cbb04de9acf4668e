// A slow, plain way to find a table's soonest landing, to check the suggestions against. It looks
// at each cook and pan in each minute, and uses neither the planner nor the kitchen's counts.
import ./equipment { Equipment }
import ./recipes { Batch, Resource }
import ./schedule { Minute, Unit }
import ./service { Service, Table }

// Finds each piece by its label.
fn pieces_of(equipment: Equipment) -> List<Unit> {
  Equipment { front, back, oven, skillet, pot, tray } = equipment
  counts = [front, back, oven, skillet, pot, tray]
  var pieces = List<Unit>()
  for at, kind in ["front", "back", "oven", "skillet", "pot", "tray"] {
    for number in 1..=counts[at] {
      label = "{kind} {number}"
      pieces.push(Unit.all.first_where(unit => unit.label == label) else panic("no such piece"))
    }
  }

  pieces
}

pub fn units_of(service: Service) -> List<Unit> {
  cooks: List<Unit> = service.kitchen.posts.map(post => post.cook)
  cooks + pieces_of(service.kitchen.equipment)
}

// How many cooks or pieces of equipment have nothing to do.
type Spare = Map<(Resource, Minute), Int>

// Only the bookings of the `counted` resources take anything up.
fn spare_until(service: Service, end: Minute, counted: [Resource]) -> Spare {
  var busy = Set<(Unit, Minute)>(), spare = Spare()
  for booking in service.kitchen.schedule.bookings {
    if not counted.has(booking.resource) { continue }
    for minute in max(booking.from, service.now)..booking.to { busy.add((booking.unit, minute)) }
  }

  units = units_of(service)
  for minute in service.now..end {
    for unit in units {
      post = service.kitchen.posts.first_where(post => post.cook == unit and post.from <= minute)
      resource = unit.gear else post?.station else continue
      if not busy.has((unit, minute)) { spare.increment((resource, minute)) }
    }
  }

  spare
}

fn cooking_time(batch: Batch) -> Int { batch.steps().sum(step => step.minutes) }

// Adds `change` to all that the batch's steps use, and returns whether there's still enough.
fn adjust(edit spare: Spare, batch: Batch, start: Minute, change: Int) -> Bool {
  var minute = start, is_enough = true
  for step in batch.steps() {
    for _ in 0..step.minutes {
      for resource in step.resources {
        edit left = spare.get_or_insert((resource, minute), 0)
        left += change
        if left < 0 { is_enough = false }
      }

      minute += 1
    }
  }

  is_enough
}

data Goal { earliest: Minute, landing: Minute, is_fresh: Bool }

fn longest_wait(batch: Batch, is_fresh: Bool) -> Int {
  if is_fresh { batch.dish.holds / 2 } else { batch.dish.holds }
}

fn can_land(edit spare: Spare, batches: [Batch], goal: Goal) -> Bool {
  batch = batches.first() else return true
  latest = goal.landing - cooking_time(batch)
  for start in max(goal.earliest, latest - longest_wait(batch, goal.is_fresh))..=latest {
    lands = adjust(edit spare, batch, start, -1) and can_land(edit spare, batches[1..], goal)
    _ = adjust(edit spare, batch, start, 1)
    if lands { return true }
  }

  false
}

fn leaves_at(table: Table) -> Minute {
  table.party.arrives + table.party.mood.patience + if table.held_at is none { 0 } else { 9 }
}

// The soonest that the table could be fed, if it could before it leaves.
fn soonest(service: Service, table: Table, counted: [Resource]) -> Goal? {
  earliest = max(service.now, table.held_at.map(at => at + 9) else 0)
  var spare = spare_until(service, leaves_at(table), counted)
  for landing in earliest..=leaves_at(table) {
    goal = Goal { earliest, landing, is_fresh: false }
    suits_started = table.ticket.items.all(item => {
      timing = item.timing else return true
      0 <= landing - timing.start - cooking_time(item.batch) <= item.batch.dish.holds
    })

    if suits_started and can_land(edit spare, unstarted(table), goal) { return goal }
  }

  none
}

fn unstarted(table: Table) -> List<Batch> {
  table.ticket.items.filter(item => item.timing is none).map(item => item.batch)
}

// There's a suggestion just if the table could be fed before it leaves. It lands as soon as any
// starting times could, tires no plate needlessly, and has no dish that could start later.
pub fn expect_best_suggestion(service: Service, table: Table) {
  goal = soonest(service, table, Resource.all) else {
    expect service.suggest(table.number) fails _
    return
  }

  plan = service.suggest(table.number)
  landing = goal.landing
  expect plan.landing == landing
  var spare = spare_until(service, leaves_at(table), Resource.all)
  is_fresh = can_land(edit spare, unstarted(table), Goal { ..goal, is_fresh: true })
  for slot in plan.slots {
    expect landing - slot.start - cooking_time(slot.batch) <= longest_wait(slot.batch, is_fresh)
    expect adjust(edit spare, slot.batch, slot.start, -1)
  }

  for slot in plan.slots {
    _ = adjust(edit spare, slot.batch, slot.start, 1)
    later = Goal { ..goal, earliest: slot.start + 1 }
    expect not can_land(edit spare, [slot.batch], later)
    _ = adjust(edit spare, slot.batch, slot.start, -1)
  }
}

// Nothing would hold the table up for longer, by itself, than what it's said to be waiting for.
pub fn expect_fair_blame(service: Service, table: Table) {
  delay = service.delay(table) else return
  blamed = soonest(service, table, [delay.resource]) else return
  for resource in Resource.all {
    expect soonest(service, table, [resource]) is some(other) and other.landing <= blamed.landing
  }
}
