// The cooks and their equipment, and whether a dish can be fitted in among them.
import ./recipes { Batch, Need, Resource }
import ./schedule { Booking, Job, Minute, Schedule, Unit, clash }

pub type Station = Resource where it.is_cook()

pub data Post { cook: Unit, station: Station }

pub const usual_posts: List<Post> = [
  Post { cook: :ana, station: :stove },
  Post { cook: :bo, station: :stove },
  Post { cook: :cal, station: :counter },
]

pub type Kitchen { pub readonly posts: List<Post>, pub readonly schedule: Schedule }

pub fn Kitchen.new(posts: [Post]) -> Kitchen {
  Kitchen { posts: copy posts, schedule: Schedule.new() }
}

// The cooks at that station, or the equipment of that kind.
pub fn Kitchen.units(self, resource: Resource) -> List<Unit> {
  Unit.all.filter(unit => @provides(unit, resource))
}

pub fn Kitchen.provides(self, unit: Unit, resource: Resource) -> Bool {
  unit.gear == resource or @posts.any(post => post.cook == unit and post.station == resource)
}

// A time at which a batch can start, with a booking for each of its needs.
pub type Slot {
  pub readonly table_number: Int,
  pub readonly batch: Batch,
  pub readonly start: Minute,
  pub readonly bookings: List<Booking>,
}
  claim @bookings.size == @batch.needs().size
  claim every i in 0..@bookings.size { meets(@bookings[i], @batch.needs()[i], @start) }

spec fn meets(booking: Booking, need: Need, start: Minute) -> Bool {
  booking.resource == need.resource
    and booking.from == start + need.from
    and booking.to == start + need.to
}

// No such resource is free for all of that time.
pub data Shortage { resource: Resource, from: Minute, to: Minute }

// Always picks the first unit that's free, so that a plan's slots can be booked in any order and
// the rest of the plan is still found.
pub fn Kitchen.find_slot(self, table_number: Int, batch: Batch, start: Minute) -> Slot {
  claim if succeeds {
    result.table_number == table_number and result.batch == batch and result.start == start
  }

  claim if succeeds {
    every booking in result.bookings {
      @schedule.has_room(booking) and @provides(booking.unit, booking.resource)
    }
  }

  job = Job { table_number, dish: batch.dish }
  var bookings = List<Booking>()
  for need in batch.needs() {
    bookings.push(@find_booking(job, need.resource, start + need.from, start + need.to))
  }

  Slot { table_number, batch, start, bookings }
}

fn Kitchen.find_booking(self, job: Job, resource: Resource, from: Minute, to: Minute) -> Booking {
  for unit in Unit.all {
    booking = Booking { job, unit, resource, from, to }
    if @provides(unit, resource) and @schedule.has_room(booking) { return booking }
  }

  fail Shortage { resource, from, to }
}

// The slot has to be one that was found since the last change, or the next one of a plan.
pub fn Kitchen.book(edit self, slot: Slot) {
  claim @schedule.bookings == old @schedule.bookings + slot.bookings

  // allow(slow-guard): a night has a few hundred bookings, and a stale slot has to be caught.
  for booking in slot.bookings { @schedule.add(booking) }
}

pub fn Kitchen.release(edit self, job: Job, now: Minute) { @schedule.release(job, now) }
