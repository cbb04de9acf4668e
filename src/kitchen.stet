// The cooks and their equipment, and whether a dish can be fitted in among them.
//
// Whether a dish fits depends only on counting, minute by minute. Which burner or cook it gets is
// settled again whenever a dish is booked, so an early choice never stands in a later dish's way.
part proofs/kitchen

import ./equipment { Equipment }
import ./recipes { Batch, Need, Resource }
import ./schedule { Booking, Cook, Job, Minute, Schedule, Unit, clash }

pub type Station = Resource where it.is_cook()

// The time that a cook takes to wash up and change stations.
pub const changeover_minutes = 2

// A cook takes work at the station from minute `from`. Any of their bookings that begin before then
// are left over from where they were, and stay theirs until a colleague is free to take them.
pub data Post { cook: Cook, station: Station, from: Minute = 0 }

pub const usual_posts: List<Post> = [
  Post { cook: :ana, station: :stove },
  Post { cook: :bo, station: :stove },
  Post { cook: :cal, station: :counter },
]

pub type Kitchen {
  pub readonly posts: List<Post>,
  pub readonly equipment: Equipment,
  pub readonly schedule: Schedule,
}
  claim is_crew(@posts)
  claim every booking in @schedule.bookings { is_well_placed(booking, @posts) }

  // Nothing is booked on a cook or a piece of equipment that the kitchen doesn't have.
  claim every booking in @schedule.bookings {
    @equipment.has(booking.unit) or any post in @posts { post.cook == booking.unit }
  }

  claim every method { @is_made_of(old @posts, old @equipment) }

// No cook has two posts.
pub spec fn is_crew(posts: [Post]) -> Bool { posts.all_distinct(post => post.cook) }

// The booking has equipment of the right kind, or else a cook. That cook is either at the right
// station by then, or finishes it before taking up a new post.
spec fn is_well_placed(booking: Booking, posts: [Post]) -> Bool {
  booking.from < booking.to
    and (booking.unit.gear == booking.resource
      or (booking.resource.is_cook() and any post in posts {
        post.cook == booking.unit
          and (booking.to <= post.from
            or (post.from <= booking.from and post.station == booking.resource))
      }))
}

pub fn Kitchen.new(posts: [Post], equipment: Equipment) -> Kitchen {
  proved require is_crew(posts)

  Kitchen { posts: copy posts, equipment, schedule: Schedule.new() }
}

// It has just that equipment and those cooks, wherever they're stationed.
pub spec fn Kitchen.is_made_of(self, posts: [Post], equipment: Equipment) -> Bool {
  @equipment == equipment
    and @posts.size == posts.size
    and every i, post in posts { @posts[i].cook == post.cook }
}

// The cooks, and then the equipment, kind by kind.
pub fn Kitchen.units(self) -> List<Unit> {
  Unit.all.filter(unit => @equipment.has(unit) or @posts.any(post => post.cook == unit))
}

// The kitchen as it would be if nothing but that resource were booked.
pub fn Kitchen.with_only(self, resource: Resource) -> Kitchen {
  var schedule = @schedule
  _ = schedule.take_out(booking => booking.resource != resource)
  Kitchen { posts: @posts, equipment: @equipment, schedule }
}

fn Kitchen.provides(self, unit: Unit, resource: Resource, minute: Minute) -> Bool {
  if unit.gear is some(kind) { return kind == resource and @equipment.has(unit) }
  @posts.any(post => post.cook == unit and post.station == resource and post.from <= minute)
}

// How many cooks are at that station in that minute, or how much equipment there is of that kind.
pub fn Kitchen.supply(self, resource: Resource, minute: Minute) -> Int {
  Unit.all.count(unit => @provides(unit, resource, minute))
}

fn is_left_over(booking: Booking, posts: [Post]) -> Bool {
  posts.any(post => post.cook == booking.unit and booking.from < post.from)
}

// How much of that supply is booked.
pub fn Kitchen.load(self, resource: Resource, minute: Minute) -> Int {
  @schedule.bookings.count(booking => {
    booking.resource == resource
      and booking.from <= minute < booking.to
      and not is_left_over(booking, @posts)
  })
}

// The supply, and any cook who is still finishing a step at that station.
pub fn Kitchen.on_hand(self, resource: Resource, minute: Minute) -> Int {
  finishing = @schedule.bookings.count(booking => {
    booking.resource == resource
      and booking.from <= minute < booking.to
      and is_left_over(booking, @posts)
  })

  @supply(resource, minute) + finishing
}

// From this minute on, the kitchen has nothing left to do, and every cook is at their station.
pub fn Kitchen.idle_from(self) -> Minute {
  (@schedule.bookings.map(booking => booking.to) + @posts.map(post => post.from)).max() else 0
}

// A batch, and when to start it.
pub data Slot { batch: Batch, start: Minute }

pub fn Slot.ready(self) -> Minute { @start + @batch.minutes() }

fn Slot.job(self, table_number: Int) -> Job {
  Job { table_number, dish: @batch.dish, start: @start }
}

// The batch's needs, in minutes of the night.
pub fn Slot.needs(self) -> List<Need> {
  @batch.needs().map(need => Need { ..need, from: @start + need.from, to: @start + need.to })
}

// In that minute, there isn't enough of that resource.
pub data Shortage { resource: Resource, minute: Minute }

fn Kitchen.is_short(self, needs: [Need], resource: Resource, minute: Minute) -> Bool {
  extra = needs.count(need => need.resource == resource and need.from <= minute < need.to)
  @load(resource, minute) + extra > @supply(resource, minute)
}

// Finds something that would run short if all these needs were added to what's booked.
fn Kitchen.shortage_of(self, needs: [Need]) -> Shortage? {
  claim (result is none) == every need in needs {
    every minute in need.from..need.to { not @is_short(needs, need.resource, minute) }
  }

  claim (result is none) == @has_room_for(needs)

  proof load_is_within_supply(self)
  for need in needs {
    for minute in need.from..need.to {
      if @is_short(needs, need.resource, minute) {
        return Shortage { resource: need.resource, minute }
      }
    }
  }

  none
}

spec fn wanted(slots: [Slot], resource: Resource, minute: Minute) -> Int {
  slots
    .flat_map(slot => slot.needs())
    .count(need => need.resource == resource and need.from <= minute < need.to)
}

// How much of the supply isn't booked.
pub spec fn Kitchen.spare(self, resource: Resource, minute: Minute) -> Int {
  @supply(resource, minute) - @load(resource, minute)
}

// How many of the needs want that resource in that minute.
spec fn demand(needs: [Need], resource: Resource, minute: Minute) -> Int {
  needs.count(need => need.resource == resource and need.from <= minute < need.to)
}

spec fn Kitchen.has_room_for(self, needs: [Need]) -> Bool {
  every resource: Resource {
    every minute: Minute { demand(needs, resource, minute) <= @spare(resource, minute) }
  }
}

// What the slots need between them. It counts from each recipe's start, so that nothing overflows.
pub spec fn total_demand(slots: [Slot], resource: Resource, minute: Minute) -> Int {
  slots.sum(slot => demand(slot.batch.needs(), resource, minute - slot.start))
}

// All the slots can be added to what's booked.
pub spec fn Kitchen.fits(self, slots: [Slot]) -> Bool {
  every resource: Resource {
    every minute: Minute {
      total_demand(slots, resource, minute) <= @spare(resource, minute)
    }
  }
}

pub fn Kitchen.shortage(self, slots: [Slot]) -> Shortage? {
  claim (result is none) == @fits(slots)

  // With no shortage, at no minute is more of anything wanted than the kitchen has to spare.
  claim if result is none {
    every slot in slots {
      every need in slot.needs() {
        every minute in need.from..need.to {
          @load(need.resource, minute) + wanted(slots, need.resource, minute)
            <= @supply(need.resource, minute)
        }
      }
    }
  }

  needs = slots.flat_map(slot => slot.needs())
  prove every resource: Resource {
    every minute: Minute {
      demand(needs, resource, minute) == total_demand(slots, resource, minute)
    }
  } by {
    demand_adds_up(slots, resource, minute)
  }

  @shortage_of(needs)
}

// Work that's yet to be given to a particular cook or piece of equipment.
data Task { job: Job, need: Need }

fn Task.of(booking: Booking) -> Task {
  Task {
    job: booking.job,
    need: Need { resource: booking.resource, from: booking.from, to: booking.to },
  }
}

// The task carries straight on from that one, as plating scallops does from searing them.
fn Task.follows(self, other: Task) -> Bool {
  @need.from == other.need.to and @need.resource == other.need.resource and @job == other.job
}

// The demand that the tasks make.
spec fn work(tasks: [Task], resource: Resource, minute: Minute) -> Int {
  tasks.count(task => task.need.resource == resource and task.need.from <= minute < task.need.to)
}

spec fn is_booked(schedule: Schedule, task: Task) -> Bool {
  any booking in schedule.bookings { Task.of(booking) == task }
}

// A cook or a piece of equipment is booked for each of the batch's needs, if it begins at `start`.
pub spec fn Kitchen.has_booked(self, table_number: Int, batch: Batch, start: Minute) -> Bool {
  every need in batch.needs() {
    any booking in @schedule.bookings {
      booking.job == Job { table_number, dish: batch.dish, start }
        and booking.resource == need.resource
        and booking.from == start + need.from
        and booking.to == start + need.to
    }
  }
}

// Books everything that the slot needs, or fails with a Shortage and books nothing.
pub fn Kitchen.book(edit self, table_number: Int, slot: Slot, now: Minute) {
  require slot.start >= now
  claim fails == ((old self).shortage([slot]) is not none)
  claim succeeds == (old self).fits([slot])
  claim if fails { self == old self }
  claim if succeeds { @has_booked(table_number, slot.batch, slot.start) }
  claim if succeeds {
    every need in slot.needs() {
      is_booked(@schedule, Task { job: slot.job(table_number), need })
    }
  }

  claim if succeeds {
    every resource: Resource {
      every minute: Minute {
        @spare(resource, minute)
          == (old self).spare(resource, minute) - total_demand([slot], resource, minute)
      }
    }
  }

  // Making room for this dish never takes anything away from another, or moves what has begun.
  claim every booking in old @schedule.bookings { is_booked(@schedule, Task.of(booking)) }
  claim every booking in old @schedule.bookings {
    booking.from >= now or @schedule.bookings.has(booking)
  }

  if @shortage([slot]) is some(shortage) { fail shortage }

  job = slot.job(table_number)
  movable = @schedule.take_out(booking => booking.from >= now and not is_left_over(booking, @posts))
  fresh = slot.needs().map(need => Task { job, need })
  moved = movable.map(booking => Task.of(booking))

  // The kitchen has got back just what the moved tasks will need again.
  prove every resource: Resource {
    every minute: Minute {
      @spare(resource, minute) == (old self).spare(resource, minute) + work(moved, resource, minute)
    }
  }

  prove every resource: Resource {
    every minute: Minute {
      work(fresh + moved, resource, minute)
        == demand(slot.needs(), resource, minute) + work(moved, resource, minute)
    }
  }

  prove every resource: Resource {
    every minute: Minute {
      demand(slot.needs(), resource, minute) == total_demand([slot], resource, minute)
    }
  }

  @assign_all(fresh + moved)
}

// In order of their starts, a unit that's free when a task begins is free until it ends. And as
// long as no minute has a shortage, there is such a unit.
fn Kitchen.assign_all(edit self, tasks: [Task]) {
  proved require every task in tasks {
    task.need.from < task.need.to and @is_clear_after(task.need.from)
  }

  proved require every resource: Resource {
    every minute: Minute { work(tasks, resource, minute) <= @spare(resource, minute) }
  }

  claim never panics
  claim every resource: Resource {
    every minute: Minute {
      @spare(resource, minute) == (old self).spare(resource, minute) - work(tasks, resource, minute)
    }
  }

  claim every task in tasks { is_booked(@schedule, task) }
  claim every booking in old @schedule.bookings { @schedule.bookings.has(booking) }

  // A task that carries straight on from another chooses first, so that it can keep the same cook.
  in_order = tasks.sorted_by(task => {
    carries_on = tasks.any(other => task.follows(other)) or @cook_before(task) is not none
    (task.need.from, not carries_on)
  })

  for at, task in in_order {
    invariant every done in in_order[..at] { is_booked(@schedule, done) }
    invariant every coming in in_order[at..] { @is_clear_after(coming.need.from) }
    invariant every resource: Resource {
      every minute: Minute {
        @spare(resource, minute)
          == (old self).spare(resource, minute) - work(in_order[..at], resource, minute)
      }
    }

    prove work(in_order[..at], task.need.resource, task.need.from)
      < work(tasks, task.need.resource, task.need.from)
    proof some_unit_is_free(self, task)
    @schedule.add(@find_unit(task) else panic("with no shortage, some unit is free"))
  }
}

// Who has the step that the task carries straight on from.
fn Kitchen.cook_before(self, task: Task) -> Cook? {
  before = try @schedule.bookings.first_where(booking => task.follows(Task.of(booking)))
  Cook.of(before.unit)
}

// A dish stays in the same hands from one step to the next, if it can.
fn Kitchen.find_unit(self, task: Task) -> Booking? {
  claim (result is not none) == any unit in Unit.all { @can_take(unit, task) }
  claim if result is some(booking) {
    Task.of(booking) == task and @provides(booking.unit, booking.resource, booking.from)
  }

  claim if result is some(booking) { @schedule.has_room(booking) }

  if @cook_before(task) is some(cook) and @booking_on(cook, task) is some(kept) { return kept }
  for unit in Unit.all {
    if @booking_on(unit, task) is some(booking) { return booking }
  }

  none
}

// The task as that unit's booking, if the unit can take it.
fn Kitchen.booking_on(self, unit: Unit, task: Task) -> Booking? {
  Need { resource, from, to } = task.need
  booking = Booking { job: task.job, unit, resource, from, to }
  if @provides(unit, resource, from) and @schedule.has_room(booking) { booking } else { none }
}

// The cook takes up the post as soon as they can: a changeover after now, or after a step that has
// begun or is at the other station. Only a step that begins during that changeover makes it later.
spec fn arrives_promptly(post: Post, schedule: Schedule, now: Minute) -> Bool {
  follows_changeover(post, schedule, now) or any booking in schedule.bookings {
    booking.unit == post.cook
      and (booking.from < now or booking.resource != post.station)
      and follows_changeover(post, schedule, booking.to)
  }
}

spec fn follows_changeover(post: Post, schedule: Schedule, leaves: Minute) -> Bool {
  post.from <= leaves + changeover_minutes or any booking in schedule.bookings {
    booking.unit == post.cook
      and booking.from < leaves + changeover_minutes
      and post.from <= booking.to
  }
}

// When the cook can take work at the station. One who's sent back may still have steps there, and
// the post can't begin in the middle of one.
fn arrival(schedule: Schedule, cook: Cook, station: Station, now: Minute) -> Minute {
  leaves = schedule.done_at(cook, now, booking => booking.from < now or booking.resource != station)
  arrives = leaves + changeover_minutes
  schedule.done_at(cook, arrives, booking => booking.from < arrives)
}

// Every step is still booked, for the same minutes, and nothing that has begun has changed hands.
spec fn keeps_every_step(before: Schedule, after: Schedule, now: Minute) -> Bool {
  after.bookings.size == before.bookings.size
    and (every booking in before.bookings { is_booked(after, Task.of(booking)) })
    and (every booking in after.bookings { is_booked(before, Task.of(booking)) })
    and every booking in before.bookings { booking.from >= now or after.bookings.has(booking) }
}

// No cook is kept from a new post by a coming step that a colleague at its station is free to do.
spec fn Kitchen.has_handed_on(self, now: Minute) -> Bool {
  every booking in @schedule.bookings {
    if booking.from >= now and is_left_over(booking, @posts) {
      every unit in Unit.all { not @can_take(unit, Task.of(booking)) }
    }
  }
}

// Offers each coming step that keeps a cook from a new post to the colleagues at its station.
fn Kitchen.offer_left_overs(edit self, now: Minute) {
  claim keeps_every_step(old @schedule, @schedule, now) and @has_handed_on(now)

  coming = @schedule.take_out(booking => booking.from >= now and is_left_over(booking, @posts))
  for at, booking in coming {
    // Putting a step back only makes cooks busier, so one that nobody could take stays that way.
    invariant @has_handed_on(now)
    invariant @schedule.bookings.size + coming.size - at == old @schedule.bookings.size
    invariant every done in coming[..at] { is_booked(@schedule, Task.of(done)) }
    invariant every kept in @schedule.bookings { is_booked(old @schedule, Task.of(kept)) }
    invariant every i in at..coming.size {
      every other in @schedule.bookings { not clash(coming[i], other) }
    }

    // allow(slow-guard): a night has only a few hundred bookings.
    @schedule.add(@find_unit(Task.of(booking)) else booking)
  }
}

// Each cook has the same post, and takes it up at the same time or a changeover from now at least.
spec fn keeps_every_post(before: [Post], after: [Post], now: Minute) -> Bool {
  after.size == before.size and every i, post in before {
    after[i].cook == post.cook
      and after[i].station == post.station
      and min(post.from, now + changeover_minutes) <= after[i].from <= post.from
  }
}

// Has each cook take up their post as soon as their steps allow, and returns whether any is sooner.
fn Kitchen.bring_posts_forward(edit self, now: Minute) -> Bool {
  claim result == (@posts != old @posts) and keeps_every_post(old @posts, @posts, now)
  claim every post in @posts { arrives_promptly(post, @schedule, now) }

  posts = @posts.map(post => {
    Post { ..post, from: min(post.from, arrival(@schedule, post.cook, post.station, now)) }
  })

  is_sooner = posts != @posts
  @posts = posts
  is_sooner
}

// Lets each moved cook go as soon as they can. One who then arrives sooner may be in time to take
// another's steps, so this goes on until nobody does.
fn Kitchen.hand_on(edit self, now: Minute) {
  claim keeps_every_step(old @schedule, @schedule, now)
    and keeps_every_post(old @posts, @posts, now)
  claim @has_handed_on(now) and every post in @posts { arrives_promptly(post, @schedule, now) }

  loop {
    @offer_left_overs(now)
    if not @bring_posts_forward(now) { return }
  }
}

// A cook who was staying behind for this job, or for a colleague who was busy with it, can change
// stations sooner.
pub fn Kitchen.release(edit self, job: Job, now: Minute) {
  claim every booking in @schedule.bookings { booking.job != job or booking.to <= now }
  claim every booking in old @schedule.bookings {
    booking.job == job or is_booked(@schedule, Task.of(booking))
  }

  claim every booking in old @schedule.bookings {
    booking.job == job or booking.from >= now or @schedule.bookings.has(booking)
  }

  claim @has_handed_on(now) and every post in @posts { arrives_promptly(post, @schedule, now) }

  @schedule.release(job, now)
  @hand_on(now)
}

// Sends the cook to the station. Their coming steps go to another cook wherever one is free, and
// they finish the rest before they go.
pub fn Kitchen.move_cook(edit self, cook: Cook, station: Station, now: Minute) {
  claim any post in @posts {
    post.cook == cook and post.station == station and post.from >= now + changeover_minutes
  }

  claim @has_handed_on(now) and every post in @posts { arrives_promptly(post, @schedule, now) }
  claim keeps_every_step(old @schedule, @schedule, now)

  index = @posts.find_where(post => post.cook == cook) else panic("only a cook is moved")

  // While they're between stations, all their steps are left over, and they can be given no others.
  @posts[index] = Post { cook, station, from: Minute.max_value() }
  @hand_on(now)
}
