const steak = Job { table_number: 1, dish: :steak, start: 0 }
const duck = Job { table_number: 2, dish: :duck, start: 0 }

fn on_burner(job: Job, from: Minute, to: Minute) -> Booking {
  Booking { job, unit: :front1, resource: :front, from, to }
}

test "a burner is free again in the minute that a booking ends" {
  var schedule = Schedule.new()
  schedule.add(on_burner(steak, 5, 10))
  expect schedule.has_room(on_burner(duck, 0, 5)) and schedule.has_room(on_burner(duck, 10, 12))
  expect not schedule.has_room(on_burner(duck, 9, 12))
  expect not schedule.has_room(on_burner(duck, 0, 20))
  expect schedule.has_room(Booking { ..on_burner(duck, 5, 10), unit: :front2 })
}

test "releasing a job keeps its past, and leaves other jobs alone" {
  var schedule = Schedule.new()
  for booking in [on_burner(steak, 0, 6), on_burner(steak, 8, 9), on_burner(duck, 9, 12)] {
    schedule.add(booking)
  }

  schedule.release(steak, 4)
  expect schedule.bookings == [on_burner(steak, 0, 4), on_burner(duck, 9, 12)]
}

test "releasing a job in the minute that it's due leaves no trace" {
  var schedule = Schedule.new()
  schedule.add(on_burner(steak, 4, 6))
  schedule.release(steak, 4)
  expect schedule.bookings.is_empty()
}
