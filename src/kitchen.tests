import ./recipes { Dish }

fn one(dish: Dish) -> Batch { Batch { dish, portions: 1 } }

fn Kitchen.start(edit self, table_number: Int, dish: Dish, start: Minute) {
  @book(table_number, Slot { batch: one(dish), start }, 0)
}

test "any dish can be cooked in an idle kitchen" {
  var kitchen = Kitchen.new(usual_posts)
  batch = Batch { dish: each(Dish.all), portions: each(1..=4) }
  kitchen.book(1, Slot { batch, start: 0 }, 0)
  expect kitchen.schedule.bookings.size == batch.needs().size
}

test "a third steak waits for a front burner" {
  var kitchen = Kitchen.new(usual_posts)
  kitchen.start(1, :steak, 0)
  kitchen.start(2, :steak, 1)  // A minute later, since one cook carves both.
  expect kitchen.start(3, :steak, 2) fails Shortage { resource: :front, minute: 2 }
  kitchen.start(3, :steak, 9)
}

test "a dish is refused if its cook would be busy for a later step" {
  var kitchen = Kitchen.new(usual_posts)
  kitchen.start(1, :salad, 10)
  expect kitchen.start(2, :steak, 0) fails Shortage { resource: :counter, minute: 11 }
}

test "a cook does other work while a dish cooks unattended" {
  var kitchen = Kitchen.new(usual_posts)
  kitchen.start(1, :pie, 0)
  kitchen.start(2, :salad, 3)
  expect kitchen.supply(:counter) == 1
}

test "dishes that haven't begun change burners to make room" {
  var kitchen = Kitchen.new(usual_posts)
  kitchen.start(1, :stew, 0)
  kitchen.start(2, :stew, 25)
  kitchen.start(3, :stew, 20)
  expect kitchen.start(4, :stew, 10) succeeds
}

test "a dish that has begun keeps its burner" {
  var kitchen = Kitchen.new(usual_posts)
  kitchen.start(1, :stew, 0)
  kitchen.start(2, :stew, 1)
  begun = kitchen.schedule.bookings.filter(booking => booking.from < 14)
  kitchen.book(3, Slot { batch: one(:chowder), start: 14 }, 14)
  expect begun.all(booking => kitchen.schedule.bookings.has(booking))
}
