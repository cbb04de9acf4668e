// The cooks and their equipment, and the work that's booked on them.
part kitchen/counting, kitchen/booking, kitchen/handover, proofs/kitchen

import ./equipment { Equipment }
import ./recipes { Batch, Need, Resource }
import ./schedule { Booking, Cook, Job, Minute, Schedule, Unit, clash }

pub type Station = Resource where it.is_cook()

// The time that a cook takes to wash up and change stations.
pub const changeover_minutes = 2

// A cook takes work at the station from minute `from`. Any of their bookings that begin before then
// are left over from where they were, and stay theirs until a colleague is free to take them.
pub data Post { cook: Cook, station: Station, from: Minute = 0 }

pub const usual_posts: List<Post> = [
  Post { cook: :ana, station: :stove },
  Post { cook: :bo, station: :stove },
  Post { cook: :cal, station: :counter },
]

pub type Kitchen {
  pub readonly posts: List<Post>,
  pub readonly equipment: Equipment,
  pub readonly schedule: Schedule,
}
  claim is_crew(@posts)
  claim every booking in @schedule.bookings { is_well_placed(booking, @posts) }

  // Nothing is booked on a cook or a piece of equipment that the kitchen doesn't have.
  claim every booking in @schedule.bookings {
    @equipment.has(booking.unit) or any post in @posts { post.cook == booking.unit }
  }

  claim every method { @is_made_of(old @posts, old @equipment) }

// No cook has two posts.
pub spec fn is_crew(posts: [Post]) -> Bool { posts.all_distinct(post => post.cook) }

// The booking has equipment of the right kind, or else a cook. That cook is either at the right
// station by then, or finishes it before taking up a new post.
spec fn is_well_placed(booking: Booking, posts: [Post]) -> Bool {
  booking.from < booking.to
    and (booking.unit.gear == booking.resource
      or (booking.resource.is_cook() and any post in posts {
        post.cook == booking.unit
          and (booking.to <= post.from
            or (post.from <= booking.from and post.station == booking.resource))
      }))
}

pub fn Kitchen.new(posts: [Post], equipment: Equipment) -> Kitchen {
  proved require is_crew(posts)

  Kitchen { posts: copy posts, equipment, schedule: Schedule.new() }
}

// It has just that equipment and those cooks, wherever they're stationed.
pub spec fn Kitchen.is_made_of(self, posts: [Post], equipment: Equipment) -> Bool {
  @equipment == equipment
    and @posts.size == posts.size
    and every i, post in posts { @posts[i].cook == post.cook }
}

// The cooks, and then the equipment, kind by kind.
pub fn Kitchen.units(self) -> List<Unit> {
  Unit.all.filter(unit => @equipment.has(unit) or @posts.any(post => post.cook == unit))
}

// The kitchen as it would be if nothing but that resource were booked.
pub fn Kitchen.with_only(self, resource: Resource) -> Kitchen {
  var schedule = @schedule
  _ = schedule.take_out(booking => booking.resource != resource)
  Kitchen { posts: @posts, equipment: @equipment, schedule }
}

fn Kitchen.provides(self, unit: Unit, resource: Resource, minute: Minute) -> Bool {
  if unit.gear is some(kind) { return kind == resource and @equipment.has(unit) }
  @posts.any(post => post.cook == unit and post.station == resource and post.from <= minute)
}

fn is_left_over(booking: Booking, posts: [Post]) -> Bool {
  posts.any(post => post.cook == booking.unit and booking.from < post.from)
}

// From this minute on, the kitchen has nothing left to do, and every cook is at their station.
pub fn Kitchen.idle_from(self) -> Minute {
  (@schedule.bookings.map(booking => booking.to) + @posts.map(post => post.from)).max() else 0
}

// A batch, and when to start it.
pub data Slot { batch: Batch, start: Minute }

pub fn Slot.ready(self) -> Minute { @start + @batch.minutes() }

fn Slot.job(self, table_number: Int) -> Job {
  Job { table_number, dish: @batch.dish, start: @start }
}

// The batch's needs, in minutes of the night.
pub fn Slot.needs(self) -> List<Need> {
  @batch.needs().map(need => Need { ..need, from: @start + need.from, to: @start + need.to })
}
