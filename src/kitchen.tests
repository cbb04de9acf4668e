import ./recipes { Dish }

fn one(dish: Dish) -> Batch { Batch { dish, portions: 1 } }

fn Kitchen.start(edit self, table_number: Int, dish: Dish, start: Minute) {
  @book(@find_slot(table_number, one(dish), start))
}

test "any dish can be cooked in an idle kitchen" {
  var kitchen = Kitchen.new(usual_posts)
  batch = Batch { dish: each(Dish.all), portions: each(1..=4) }
  kitchen.book(kitchen.find_slot(1, batch, 0))
  expect kitchen.schedule.bookings.size == batch.needs().size
}

test "a third steak waits for a front burner" {
  var kitchen = Kitchen.new(usual_posts)
  kitchen.start(1, :steak, 0)
  kitchen.start(2, :steak, 1)  // A minute later, since one cook carves both.
  expect kitchen.start(3, :steak, 2) fails Shortage { resource: :front, from: 2, to: 10 }
  kitchen.start(3, :steak, 9)
}

test "a dish is refused if its cook would be busy for a later step" {
  var kitchen = Kitchen.new(usual_posts)
  kitchen.start(1, :salad, 10)
  expect kitchen.start(2, :steak, 0) fails Shortage { resource: :counter, from: 11, to: 12 }
}

test "a cook does other work while a dish cooks unattended" {
  var kitchen = Kitchen.new(usual_posts)
  kitchen.start(1, :pie, 0)
  kitchen.start(2, :salad, 3)
  expect kitchen.units(:counter) == [:cal]
}
