// Why counting is enough: if no minute has a shortage, each task finds a cook or a pan of its own.
part of kitchen

// The bookings that `load` counts.
spec fn Kitchen.counted(self, resource: Resource, minute: Minute) -> [Booking] {
  @schedule.bookings.filter(booking => {
    booking.resource == resource
      and booking.from <= minute < booking.to
      and not is_left_over(booking, @posts)
  })
}

// The units that `supply` counts.
spec fn Kitchen.providers(self, resource: Resource, minute: Minute) -> [Unit] {
  Unit.all.filter(unit => @provides(unit, resource, minute))
}

// No booking begins after that minute, except what a cook has left over from another post.
spec fn Kitchen.is_clear_after(self, minute: Minute) -> Bool {
  every booking in @schedule.bookings { booking.from <= minute or is_left_over(booking, @posts) }
}

spec fn Kitchen.can_take(self, unit: Unit, task: Task) -> Bool {
  @provides(unit, task.need.resource, task.need.from) and every booking in @schedule.bookings {
    booking.unit != unit or booking.to <= task.need.from or task.need.to <= booking.from
  }
}

// Each booking that's counted has a different one of the units that are counted.
proof fn load_is_within_supply_at(kitchen: Kitchen, resource: Resource, minute: Minute) {
  claim kitchen.load(resource, minute) <= kitchen.supply(resource, minute)

  counted = kitchen.counted(resource, minute)
  prove counted.all_distinct(booking => booking.unit)
  prove every booking in counted { kitchen.provides(booking.unit, resource, minute) }
  pigeonhole(counted, booking => booking.unit, kitchen.providers(resource, minute))
}

proof fn load_is_within_supply(kitchen: Kitchen) {
  claim every resource: Resource {
    every minute: Minute {
      kitchen.load(resource, minute) <= kitchen.supply(resource, minute)
    }
  } by {
    load_is_within_supply_at(kitchen, resource, minute)
  }
}

// If every unit were taken, each would have a booking that's counted, and there are too few of
// those.
proof fn some_unit_is_free(kitchen: Kitchen, task: Task) {
  require kitchen.is_clear_after(task.need.from)
  require kitchen.load(task.need.resource, task.need.from)
    < kitchen.supply(task.need.resource, task.need.from)
  claim any unit in Unit.all { kitchen.can_take(unit, task) }

  providers = kitchen.providers(task.need.resource, task.need.from)
  counted = kitchen.counted(task.need.resource, task.need.from)
  busy = counted.map(booking => booking.unit)
  if every unit in providers { not kitchen.can_take(unit, task) } {
    prove every unit in providers {
      any booking in counted { booking.unit == unit }
    }

    prove every unit in providers { busy.has(unit) }
    prove providers.all_distinct(unit => unit)
    pigeonhole(providers, unit => unit, busy)
  }
}

proof fn demand_adds_up(slots: [Slot], resource: Resource, minute: Minute) {
  require every slot in slots { slot.needs() returns _ }
  claim demand(slots.flat_map(slot => slot.needs()), resource, minute)
    == total_demand(slots, resource, minute)

  last = slots.last() else return
  rest = slots[..slots.size - 1]
  demand_adds_up(rest, resource, minute)
  prove slots.flat_map(slot => slot.needs()) == rest.flat_map(slot => slot.needs()) + last.needs()
  prove demand(last.needs(), resource, minute)
    == demand(last.batch.needs(), resource, minute - last.start)
}

// If slots fit together, the first can be booked by itself, and that leaves room for the rest.
pub proof fn first_fits(kitchen: Kitchen, slots: [Slot]) {
  require slots.size > 0, kitchen.fits(slots)
  claim kitchen.fits([slots[0]])
  claim every resource: Resource {
    every minute: Minute {
      total_demand(slots, resource, minute)
        == total_demand([slots[0]], resource, minute) + total_demand(slots[1..], resource, minute)
    }
  }
}
