import ./equipment { usual_equipment }
import ./fixtures { usual_kitchen }
import ./recipes { Dish }

fn one(dish: Dish) -> Batch { Batch { dish, portions: 1 } }

fn Kitchen.start(edit self, table_number: Int, dish: Dish, start: Minute) {
  @book(table_number, Slot { batch: one(dish), start }, 0)
}

test "any dish can be cooked in an idle kitchen" {
  var kitchen = usual_kitchen()
  batch = Batch { dish: each(Dish.all), portions: each(1..=4) }
  kitchen.book(1, Slot { batch, start: 0 }, 0)
  expect kitchen.schedule.bookings.size == batch.needs().size
}

test "a third steak waits for a front burner" {
  var kitchen = usual_kitchen()
  kitchen.start(1, :steak, 0)
  kitchen.start(2, :steak, 1)  // A minute later, since one cook carves both.
  expect kitchen.start(3, :steak, 2) fails Shortage { resource: :front, minute: 2 }
  kitchen.start(3, :steak, 9)
}

test "as many stews simmer at once as there are back burners" {
  back = each(1..=5)
  var kitchen = Kitchen.new(usual_posts, Equipment { ..usual_equipment, front: 1, back, pot: 5 })
  for number in 1..=back { kitchen.start(number, :stew, number) }
  expect kitchen.start(6, :stew, 6) fails Shortage { resource: :back, minute: 6 }
}

test "a dish is refused if its cook would be busy for a later step" {
  var kitchen = usual_kitchen()
  kitchen.start(1, :salad, 10)
  expect kitchen.start(2, :steak, 0) fails Shortage { resource: :counter, minute: 11 }
}

test "a cook does other work while a dish cooks unattended" {
  var kitchen = usual_kitchen()
  kitchen.start(1, :pie, 0)
  kitchen.start(2, :salad, 3)
  expect kitchen.supply(:counter, 3) == 1
}

test "dishes that haven't begun change burners to make room" {
  var kitchen = usual_kitchen()
  kitchen.start(1, :stew, 0)
  kitchen.start(2, :stew, 25)
  kitchen.start(3, :stew, 20)
  expect kitchen.start(4, :stew, 10) succeeds
}

test "a dish that has begun keeps its burner" {
  var kitchen = usual_kitchen()
  kitchen.start(1, :stew, 0)
  kitchen.start(2, :stew, 1)
  begun = kitchen.schedule.bookings.filter(booking => booking.from < 14)
  kitchen.book(3, Slot { batch: one(:chowder), start: 14 }, 14)
  expect begun.all(booking => kitchen.schedule.bookings.has(booking))
}

test "starting another dish doesn't take the plating from the cook who sears" {
  var kitchen = usual_kitchen()
  kitchen.start(1, :scallops, 0)
  kitchen.book(2, Slot { batch: one(:stew), start: 8 }, each(0, 6))
  at_stove = kitchen.schedule.bookings.filter(booking => booking.resource == :stove)
  expect at_stove.filter(booking => booking.job.dish == :scallops).map(booking => booking.unit)
    == [:ana, :ana]
}

test "a cook who's moved hands coming steps to another, and arrives after the changeover" {
  var kitchen = usual_kitchen()
  kitchen.start(1, :steak, 0)
  kitchen.move_cook(:ana, :counter, 1)
  expect kitchen.posts[0] == Post { cook: :ana, station: :counter, from: 4 }
  expect kitchen.schedule.done_at(:bo, 0, _ => true) == 8
  expect kitchen.supply(:counter, 3) == 1 and kitchen.supply(:counter, 4) == 2
}

test "a cook who's moved first finishes what nobody else can, unless it's called off" {
  var kitchen = usual_kitchen()
  kitchen.start(1, :pie, 0)
  kitchen.move_cook(:cal, :stove, 3)
  expect kitchen.posts[2].from == 19
  expect kitchen.start(2, :salad, 5) fails Shortage { resource: :counter, minute: 5 }
  kitchen.release(Job { table_number: 1, dish: :pie, start: 0 }, 6)
  expect kitchen.posts[2].from == 8
}

test "a cook who's sent straight back loses only the changeover" {
  var kitchen = usual_kitchen()
  kitchen.start(1, :pie, 0)
  kitchen.move_cook(:cal, :stove, 3)
  kitchen.move_cook(:cal, :counter, 3)
  expect kitchen.start(2, :salad, 5) succeeds
}

test "a cook who's moved hands over a step that's due in that very minute" {
  var kitchen = usual_kitchen()
  kitchen.start(1, :stew, 3)
  kitchen.move_cook(:ana, :counter, 3)
  expect kitchen.posts[0].from == 5
  expect kitchen.schedule.bookings.all(booking => booking.unit != :ana)
}

test "a cook who's sent back does the steps that fall in the changeover, and isn't held up by more" {
  start = each(0..=3)
  var kitchen = usual_kitchen()
  kitchen.start(1, :pie, start)
  kitchen.move_cook(:cal, :stove, 0)
  kitchen.move_cook(:cal, :counter, 0)
  expect kitchen.posts[2].from == if start < 2 { start + 3 } else { 2 }
}

test "a step at the new station doesn't keep a cook at the old one" {
  var kitchen = usual_kitchen()
  kitchen.start(1, :pie, 0)
  kitchen.move_cook(:cal, :stove, 3)
  for number in 2..=3 {
    kitchen.book(number, Slot { batch: one(:mussels), start: 19 }, 3)
  }

  kitchen.book(4, Slot { batch: one(:stew), start: 19 }, 3)
  kitchen.release(Job { table_number: 1, dish: :pie, start: 0 }, 6)
  expect kitchen.posts[2].from == 8
}

test "a cook who's sent back isn't kept away once the work elsewhere is called off" {
  var kitchen = usual_kitchen()
  kitchen.start(1, :pie, 0)
  kitchen.move_cook(:cal, :stove, 3)
  for number in 2..=3 {
    kitchen.book(number, Slot { batch: one(:mussels), start: 19 }, 3)
  }

  kitchen.book(4, Slot { batch: one(:stew), start: 19 }, 3)
  kitchen.move_cook(:cal, :counter, 3)
  for (table_number, dish) in [(2, Dish.mussels), (3, Dish.mussels), (4, Dish.stew)] {
    kitchen.release(Job { table_number, dish, start: 19 }, 3)
  }

  // All that Cal has left is to plate the pie, at the counter.
  expect kitchen.posts[2].from == 5
}

test "a cook who's been moved is on hand at the old station just while finishing a step there" {
  var kitchen = usual_kitchen()
  kitchen.start(1, :pie, 0)
  kitchen.move_cook(:cal, :stove, 3)
  minute = each(3..22)
  expect kitchen.on_hand(:counter, minute) == if minute == 16 { 1 } else { 0 }
  expect kitchen.on_hand(:stove, minute) == if minute < 19 { 2 } else { 3 }
  expect kitchen.on_hand(:oven, minute) == 2
}

test "a cook who's let go arrives in time to let another go" {
  var kitchen = usual_kitchen()
  kitchen.start(1, :risotto, 0)
  kitchen.start(2, :stew, 0)
  kitchen.start(3, :pie, 0)

  // Ana and Bo both have a step in minute 14, and Cal plates the pie at 16.
  kitchen.move_cook(:cal, :stove, 3)
  kitchen.move_cook(:ana, :counter, 3)
  expect kitchen.posts.map(post => post.from) == [17, 0, 19]

  // Bo takes over the risotto, and so Ana is at the counter in time to plate the pie.
  kitchen.release(Job { table_number: 2, dish: :stew, start: 0 }, 3)
  expect kitchen.posts.map(post => post.from) == [5, 0, 5]
}
