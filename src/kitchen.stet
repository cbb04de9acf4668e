// The cooks and their equipment, and whether a dish can be fitted in among them.
//
// Whether a dish fits depends only on counting, minute by minute. Which burner or cook it gets is
// settled again whenever a dish is booked, so an early choice never stands in a later dish's way.
import ./recipes { Batch, Need, Resource }
import ./schedule { Booking, Job, Minute, Schedule, Unit }

pub type Station = Resource where it.is_cook()

pub data Post { cook: Unit, station: Station }

pub const usual_posts: List<Post> = [
  Post { cook: :ana, station: :stove },
  Post { cook: :bo, station: :stove },
  Post { cook: :cal, station: :counter },
]

pub type Kitchen { pub readonly posts: List<Post>, pub readonly schedule: Schedule }

pub fn Kitchen.new(posts: [Post]) -> Kitchen {
  Kitchen { posts: copy posts, schedule: Schedule.new() }
}

fn Kitchen.provides(self, unit: Unit, resource: Resource) -> Bool {
  unit.gear == resource or @posts.any(post => post.cook == unit and post.station == resource)
}

// How many cooks are at that station, or how much equipment there is of that kind.
pub fn Kitchen.supply(self, resource: Resource) -> Int {
  Unit.all.count(unit => @provides(unit, resource))
}

// How many of them are booked for that minute.
fn Kitchen.load(self, resource: Resource, minute: Minute) -> Int {
  @schedule.bookings.count(booking => {
    booking.resource == resource and booking.from <= minute < booking.to
  })
}

// From this minute on, the kitchen has nothing left to do.
pub fn Kitchen.idle_from(self) -> Minute {
  @schedule.bookings.map(booking => booking.to).max() else 0
}

// A batch, and when to start it.
pub data Slot { batch: Batch, start: Minute }

pub fn Slot.ready(self) -> Minute { @start + @batch.minutes() }

// The batch's needs, in minutes of the night.
pub fn Slot.needs(self) -> List<Need> {
  @batch.needs().map(need => Need { ..need, from: @start + need.from, to: @start + need.to })
}

// In that minute, there isn't enough of that resource.
pub data Shortage { resource: Resource, minute: Minute }

fn Kitchen.is_short(self, needs: [Need], resource: Resource, minute: Minute) -> Bool {
  wanted = needs.count(need => need.resource == resource and need.from <= minute < need.to)
  @load(resource, minute) + wanted > @supply(resource)
}

// Finds something that would run short if all these needs were added to what's booked.
fn Kitchen.shortage_of(self, needs: [Need]) -> Shortage? {
  claim (result is none) == every need in needs {
    every minute in need.from..need.to { not @is_short(needs, need.resource, minute) }
  }

  for need in needs {
    for minute in need.from..need.to {
      if @is_short(needs, need.resource, minute) {
        return Shortage { resource: need.resource, minute }
      }
    }
  }

  none
}

pub fn Kitchen.shortage(self, slots: [Slot]) -> Shortage? {
  @shortage_of(slots.flat_map(slot => slot.needs()))
}

// Work that's yet to be given to a particular cook or piece of equipment.
data Task { job: Job, need: Need }

// Books everything that the slot needs, or fails with a Shortage and books nothing.
pub fn Kitchen.book(edit self, table_number: Int, slot: Slot, now: Minute) {
  require slot.start >= now
  claim fails == ((old self).shortage([slot]) is not none)
  claim if fails { self == old self }

  if @shortage([slot]) is some(shortage) { fail shortage }

  job = Job { table_number, dish: slot.batch.dish }
  var tasks = slot.needs().map(need => Task { job, need })
  for booking in @schedule.take_out(booking => booking.from >= now) {
    need = Need { resource: booking.resource, from: booking.from, to: booking.to }
    tasks.push(Task { job: booking.job, need })
  }

  for task in tasks.sorted_by(task => task.need.from) { @assign(task) }
}

// Tasks have to be assigned in the order that they begin. A unit that's free when one begins is
// then free until it ends, and there is such a unit unless that minute has a shortage.
fn Kitchen.assign(edit self, task: Task) {
  Need { resource, from, to } = task.need
  for unit in Unit.all {
    booking = Booking { job: task.job, unit, resource, from, to }
    if @provides(unit, resource) and @schedule.has_room(booking) { return @schedule.add(booking) }
  }

  panic("with no shortage, some unit is free")
}

pub fn Kitchen.release(edit self, job: Job, now: Minute) { @schedule.release(job, now) }
