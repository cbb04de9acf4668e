// Who and what is booked at each minute. Nothing can be booked twice over.
import ./recipes { Dish, Resource }

// Minutes since the doors opened.
pub type Minute = Int

// One cook, or one piece of equipment, that a kitchen could have. A cook has no `gear`, since a
// cook can change stations.
pub table Unit | label: Str  | gear: Resource? | number: Size {
  ana          | "Ana"       | none            | 0
  bo           | "Bo"        | none            | 0
  cal          | "Cal"       | none            | 0
  dee          | "Dee"       | none            | 0
  eli          | "Eli"       | none            | 0
  front1       | "front 1"   | :front          | 1
  front2       | "front 2"   | :front          | 2
  front3       | "front 3"   | :front          | 3
  front4       | "front 4"   | :front          | 4
  front5       | "front 5"   | :front          | 5
  back1        | "back 1"    | :back           | 1
  back2        | "back 2"    | :back           | 2
  back3        | "back 3"    | :back           | 3
  back4        | "back 4"    | :back           | 4
  back5        | "back 5"    | :back           | 5
  oven1        | "oven 1"    | :oven           | 1
  oven2        | "oven 2"    | :oven           | 2
  oven3        | "oven 3"    | :oven           | 3
  oven4        | "oven 4"    | :oven           | 4
  skillet1     | "skillet 1" | :skillet        | 1
  skillet2     | "skillet 2" | :skillet        | 2
  skillet3     | "skillet 3" | :skillet        | 3
  skillet4     | "skillet 4" | :skillet        | 4
  skillet5     | "skillet 5" | :skillet        | 5
  pot1         | "pot 1"     | :pot            | 1
  pot2         | "pot 2"     | :pot            | 2
  pot3         | "pot 3"     | :pot            | 3
  pot4         | "pot 4"     | :pot            | 4
  pot5         | "pot 5"     | :pot            | 5
  tray1        | "tray 1"    | :tray           | 1
  tray2        | "tray 2"    | :tray           | 2
  tray3        | "tray 3"    | :tray           | 3
  tray4        | "tray 4"    | :tray           | 4
  tray5        | "tray 5"    | :tray           | 5
}

pub type Cook = Unit where it.gear is none

// A table's batches of one dish never start in the same minute, so this names one batch.
pub data Job { table_number: Int, dish: Dish, start: Minute }

// The unit serves as that resource from minute `from`, and is free again at minute `to`.
pub data Booking { job: Job, unit: Unit, resource: Resource, from: Minute, to: Minute }

pub fn clash(a: Booking, b: Booking) -> Bool {
  a.unit == b.unit and a.from < b.to and b.from < a.to
}

pub type Schedule { pub readonly bookings: List<Booking> = [] }
  claim every i in 0..@bookings.size {
    every j in 0..i { not clash(@bookings[i], @bookings[j]) }
  }

pub fn Schedule.new() -> Schedule { Schedule {} }

// The harm that the claim above is for, said without `clash`: in no minute does a cook, a pan or a
// burner have two things to do.
pub proof fn nothing_is_shared(schedule: Schedule, i: Size, j: Size, minute: Minute) {
  require i < schedule.bookings.size, j < schedule.bookings.size
  require schedule.bookings[i].from <= minute < schedule.bookings[i].to
  require schedule.bookings[j].from <= minute < schedule.bookings[j].to
  claim i == j or schedule.bookings[i].unit != schedule.bookings[j].unit
}

pub fn Schedule.has_room(self, wanted: Booking) -> Bool {
  claim result == every booking in @bookings { not clash(wanted, booking) }

  not @bookings.any(booking => clash(wanted, booking))
}

// When the unit has finished the chosen bookings, which is `now` at the soonest.
pub fn Schedule.done_at(self, unit: Unit, now: Minute, is_chosen: fn(Booking) -> Bool) -> Minute {
  claim result >= now
  claim every booking in @bookings {
    if booking.unit == unit and is_chosen(booking) { booking.to <= result }
  }

  claim result == now or any booking in @bookings {
    booking.unit == unit and is_chosen(booking) and booking.to == result
  }

  var done = now
  for booking in @bookings {
    if booking.unit == unit and is_chosen(booking) { done = max(done, booking.to) }
  }

  done
}

pub fn Schedule.add(edit self, booking: Booking) {
  proved require @has_room(booking)
  claim @bookings == old @bookings + [booking]

  @bookings.push(booking)
}

// Removes the chosen bookings, and returns them.
pub fn Schedule.take_out(edit self, is_chosen: fn(Booking) -> Bool) -> List<Booking> {
  chosen = @bookings.filter(is_chosen)
  @bookings.retain(booking => not is_chosen(booking))
  chosen
}

// Frees all that the job has booked from `now` on. What it has already used stays on record.
pub fn Schedule.release(edit self, job: Job, now: Minute) {
  claim every booking in @bookings { booking.job != job or booking.to <= now }
  claim every booking in old @bookings { booking.job == job or @bookings.has(booking) }

  // What's left was there before, though it may have been cut short.
  claim every booking in @bookings {
    any whole in old @bookings {
      booking == whole or (whole.from < now < whole.to and booking == Booking { ..whole, to: now })
    }
  }

  var kept = List<Booking>()
  for booking in @bookings {
    if booking.job != job {
      kept.push(booking)
    } else if booking.from < now {
      kept.push(Booking { ..booking, to: min(booking.to, now) })
    }
  }

  @bookings = kept
}
