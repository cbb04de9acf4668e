// Gives out the work. Which burner or cook a step gets is settled again whenever a dish is booked,
// so an early choice never stands in a later dish's way.
part of kitchen

// Work that's yet to be given to a particular cook or piece of equipment.
data Task { job: Job, need: Need }

fn Task.of(booking: Booking) -> Task {
  Task {
    job: booking.job,
    need: Need { resource: booking.resource, from: booking.from, to: booking.to },
  }
}

// The task carries straight on from that one, as plating scallops does from searing them.
fn Task.follows(self, other: Task) -> Bool {
  @need.from == other.need.to and @need.resource == other.need.resource and @job == other.job
}

// The demand that the tasks make.
spec fn work(tasks: [Task], resource: Resource, minute: Minute) -> Int {
  tasks.count(task => task.need.resource == resource and task.need.from <= minute < task.need.to)
}

spec fn is_booked(schedule: Schedule, task: Task) -> Bool {
  any booking in schedule.bookings { Task.of(booking) == task }
}

// A cook or a piece of equipment is booked for each of the batch's needs, if it begins at `start`.
pub spec fn Kitchen.has_booked(self, table_number: Int, batch: Batch, start: Minute) -> Bool {
  every need in batch.needs() {
    any booking in @schedule.bookings {
      booking.job == Job { table_number, dish: batch.dish, start }
        and booking.resource == need.resource
        and booking.from == start + need.from
        and booking.to == start + need.to
    }
  }
}

// Books everything that the slot needs, or fails with a Shortage and books nothing.
pub fn Kitchen.book(edit self, table_number: Int, slot: Slot, now: Minute) {
  require slot.start >= now
  claim succeeds == (old self).fits([slot])
  claim if fails { self == old self }
  claim if succeeds { @has_booked(table_number, slot.batch, slot.start) }
  claim if succeeds {
    every resource: Resource {
      every minute: Minute {
        @spare(resource, minute)
          == (old self).spare(resource, minute) - total_demand([slot], resource, minute)
      }
    }
  }

  // Making room for this dish never takes anything away from another, or moves what has begun.
  claim every booking in old @schedule.bookings { is_booked(@schedule, Task.of(booking)) }
  claim every booking in old @schedule.bookings {
    booking.from >= now or @schedule.bookings.has(booking)
  }

  if @shortage([slot]) is some(shortage) { fail shortage }

  job = slot.job(table_number)
  movable = @schedule.take_out(booking => booking.from >= now and not is_left_over(booking, @posts))
  fresh = slot.needs().map(need => Task { job, need })
  moved = movable.map(booking => Task.of(booking))

  // The kitchen has got back just what the moved tasks will need again.
  prove every resource: Resource {
    every minute: Minute {
      @spare(resource, minute) == (old self).spare(resource, minute) + work(moved, resource, minute)
    }
  }

  prove every resource: Resource {
    every minute: Minute {
      work(fresh + moved, resource, minute)
        == demand(slot.needs(), resource, minute) + work(moved, resource, minute)
    }
  }

  prove every resource: Resource {
    every minute: Minute {
      demand(slot.needs(), resource, minute) == total_demand([slot], resource, minute)
    }
  }

  @assign_all(fresh + moved)
}

// In order of their starts, a unit that's free when a task begins is free until it ends. And as
// long as no minute has a shortage, there is such a unit.
fn Kitchen.assign_all(edit self, tasks: [Task]) {
  proved require every task in tasks {
    task.need.from < task.need.to and @is_clear_after(task.need.from)
  }

  proved require every resource: Resource {
    every minute: Minute { work(tasks, resource, minute) <= @spare(resource, minute) }
  }

  claim never panics
  claim every resource: Resource {
    every minute: Minute {
      @spare(resource, minute) == (old self).spare(resource, minute) - work(tasks, resource, minute)
    }
  }

  claim every task in tasks { is_booked(@schedule, task) }
  claim every booking in old @schedule.bookings { @schedule.bookings.has(booking) }

  // A task that carries straight on from another chooses first, so that it can keep the same cook.
  in_order = tasks.sorted_by(task => {
    carries_on = tasks.any(other => task.follows(other)) or @cook_before(task) is not none
    (task.need.from, not carries_on)
  })

  for at, task in in_order {
    invariant every done in in_order[..at] { is_booked(@schedule, done) }
    invariant every coming in in_order[at..] { @is_clear_after(coming.need.from) }
    invariant every resource: Resource {
      every minute: Minute {
        @spare(resource, minute)
          == (old self).spare(resource, minute) - work(in_order[..at], resource, minute)
      }
    }

    prove work(in_order[..at], task.need.resource, task.need.from)
      < work(tasks, task.need.resource, task.need.from)
    proof some_unit_is_free(self, task)
    @schedule.add(@find_unit(task) else panic("with no shortage, some unit is free"))
  }
}

// Who has the step that the task carries straight on from.
fn Kitchen.cook_before(self, task: Task) -> Cook? {
  before = try @schedule.bookings.first_where(booking => task.follows(Task.of(booking)))
  Cook.of(before.unit)
}

// A dish stays in the same hands from one step to the next, if it can.
fn Kitchen.find_unit(self, task: Task) -> Booking? {
  claim (result is not none) == any unit in Unit.all { @can_take(unit, task) }
  claim if result is some(booking) {
    Task.of(booking) == task and @provides(booking.unit, booking.resource, booking.from)
  }

  claim if result is some(booking) { @schedule.has_room(booking) }

  if @cook_before(task) is some(cook) and @booking_on(cook, task) is some(kept) { return kept }
  for unit in Unit.all {
    if @booking_on(unit, task) is some(booking) { return booking }
  }

  none
}

// The task as that unit's booking, if the unit can take it.
fn Kitchen.booking_on(self, unit: Unit, task: Task) -> Booking? {
  Need { resource, from, to } = task.need
  booking = Booking { job: task.job, unit, resource, from, to }
  if @provides(unit, resource, from) and @schedule.has_room(booking) { booking } else { none }
}
