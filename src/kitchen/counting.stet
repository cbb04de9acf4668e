// Whether a dish fits in among the booked work. That depends only on counting, minute by minute.
part of kitchen

// How many cooks are at that station in that minute, or how much equipment there is of that kind.
pub fn Kitchen.supply(self, resource: Resource, minute: Minute) -> Int {
  Unit.all.count(unit => @provides(unit, resource, minute))
}

// How much of that supply is booked.
pub fn Kitchen.load(self, resource: Resource, minute: Minute) -> Int {
  @schedule.bookings.count(booking => {
    booking.resource == resource
      and booking.from <= minute < booking.to
      and not is_left_over(booking, @posts)
  })
}

// The supply, and any cook who is still finishing a step at that station.
pub fn Kitchen.on_hand(self, resource: Resource, minute: Minute) -> Int {
  finishing = @schedule.bookings.count(booking => {
    booking.resource == resource
      and booking.from <= minute < booking.to
      and is_left_over(booking, @posts)
  })

  @supply(resource, minute) + finishing
}

// How much of the supply isn't booked.
pub spec fn Kitchen.spare(self, resource: Resource, minute: Minute) -> Int {
  @supply(resource, minute) - @load(resource, minute)
}

// How many of the needs want that resource in that minute.
spec fn demand(needs: [Need], resource: Resource, minute: Minute) -> Int {
  needs.count(need => need.resource == resource and need.from <= minute < need.to)
}

spec fn Kitchen.has_room_for(self, needs: [Need]) -> Bool {
  every resource: Resource {
    every minute: Minute { demand(needs, resource, minute) <= @spare(resource, minute) }
  }
}

// What the slots need between them. It counts from each recipe's start, so that nothing overflows.
pub spec fn total_demand(slots: [Slot], resource: Resource, minute: Minute) -> Int {
  slots.sum(slot => demand(slot.batch.needs(), resource, minute - slot.start))
}

// All the slots can be added to what's booked.
pub spec fn Kitchen.fits(self, slots: [Slot]) -> Bool {
  every resource: Resource {
    every minute: Minute {
      total_demand(slots, resource, minute) <= @spare(resource, minute)
    }
  }
}

// In that minute, there isn't enough of that resource.
pub data Shortage { resource: Resource, minute: Minute }

fn Kitchen.is_short(self, needs: [Need], resource: Resource, minute: Minute) -> Bool {
  extra = needs.count(need => need.resource == resource and need.from <= minute < need.to)
  @load(resource, minute) + extra > @supply(resource, minute)
}

// Finds something that would run short if all these needs were added to what's booked.
fn Kitchen.shortage_of(self, needs: [Need]) -> Shortage? {
  claim (result is none) == @has_room_for(needs)

  proof load_is_within_supply(self)
  for need in needs {
    for minute in need.from..need.to {
      if @is_short(needs, need.resource, minute) {
        return Shortage { resource: need.resource, minute }
      }
    }
  }

  // Nothing is wanted in any other minute, so those have room too.
  prove every need in needs {
    every minute in need.from..need.to { not @is_short(needs, need.resource, minute) }
  }

  none
}

pub fn Kitchen.shortage(self, slots: [Slot]) -> Shortage? {
  claim (result is none) == @fits(slots)

  needs = slots.flat_map(slot => slot.needs())
  prove every resource: Resource {
    every minute: Minute {
      demand(needs, resource, minute) == total_demand(slots, resource, minute)
    }
  } by {
    demand_adds_up(slots, resource, minute)
  }

  @shortage_of(needs)
}
