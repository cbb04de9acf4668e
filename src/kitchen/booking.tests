import /src/fixtures { usual_kitchen }
import /src/recipes { Dish }

test "any dish can be cooked in an idle kitchen" {
  var kitchen = usual_kitchen()
  batch = Batch { dish: each(Dish.all), portions: each(1..=4) }
  kitchen.book(1, Slot { batch, start: 0 }, 0)
  expect kitchen.schedule.bookings.size == batch.needs().size
}

test "dishes that haven't begun change burners to make room" {
  var kitchen = usual_kitchen()
  kitchen.start(1, :stew, 0)
  kitchen.start(2, :stew, 25)
  kitchen.start(3, :stew, 20)
  expect kitchen.start(4, :stew, 10) succeeds
}

test "a dish that has begun keeps its burner" {
  var kitchen = usual_kitchen()
  kitchen.start(1, :stew, 0)
  kitchen.start(2, :stew, 1)
  begun = kitchen.schedule.bookings.filter(booking => booking.from < 14)
  kitchen.book(3, Slot { batch: one(:chowder), start: 14 }, 14)
  expect begun.all(booking => kitchen.schedule.bookings.has(booking))
}

test "starting another dish doesn't take the plating from the cook who sears" {
  var kitchen = usual_kitchen()
  kitchen.start(1, :scallops, 0)
  kitchen.book(2, Slot { batch: one(:stew), start: 8 }, each(0, 6))
  at_stove = kitchen.schedule.bookings.filter(booking => booking.resource == :stove)
  expect at_stove.filter(booking => booking.job.dish == :scallops).map(booking => booking.unit)
    == [:ana, :ana]
}
