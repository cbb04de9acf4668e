import /src/fixtures { usual_kitchen }
import /src/recipes { Dish }

test "a cook who's moved hands coming steps to another, and arrives after the changeover" {
  var kitchen = usual_kitchen()
  kitchen.start(1, :steak, 0)
  kitchen.move_cook(:ana, :counter, 1)
  expect kitchen.posts[0] == Post { cook: :ana, station: :counter, from: 4 }
  expect kitchen.schedule.done_at(:bo, 0, _ => true) == 8
  expect kitchen.supply(:counter, 3) == 1 and kitchen.supply(:counter, 4) == 2
}

test "a cook who's moved first finishes what nobody else can, unless it's called off" {
  var kitchen = usual_kitchen()
  kitchen.start(1, :pie, 0)
  kitchen.move_cook(:cal, :stove, 3)
  expect kitchen.posts[2].from == 19
  expect kitchen.start(2, :salad, 5) fails Shortage { resource: :counter, minute: 5 }
  kitchen.release(Job { table_number: 1, dish: :pie, start: 0 }, 6)
  expect kitchen.posts[2].from == 8
}

test "a cook who's sent straight back loses only the changeover" {
  var kitchen = usual_kitchen()
  kitchen.start(1, :pie, 0)
  kitchen.move_cook(:cal, :stove, 3)
  kitchen.move_cook(:cal, :counter, 3)
  expect kitchen.start(2, :salad, 5) succeeds
}

test "a cook who's moved hands over a step that's due in that very minute" {
  var kitchen = usual_kitchen()
  kitchen.start(1, :stew, 3)
  kitchen.move_cook(:ana, :counter, 3)
  expect kitchen.posts[0].from == 5
  expect kitchen.schedule.bookings.all(booking => booking.unit != :ana)
}

test "a cook who's sent back does the steps that fall in the changeover, and isn't held up by more" {
  start = each(0..=3)
  var kitchen = usual_kitchen()
  kitchen.start(1, :pie, start)
  kitchen.move_cook(:cal, :stove, 0)
  kitchen.move_cook(:cal, :counter, 0)
  expect kitchen.posts[2].from == if start < 2 { start + 3 } else { 2 }
}

test "a step at the new station doesn't keep a cook at the old one" {
  var kitchen = usual_kitchen()
  kitchen.start(1, :pie, 0)
  kitchen.move_cook(:cal, :stove, 3)
  for number in 2..=3 {
    kitchen.book(number, Slot { batch: one(:mussels), start: 19 }, 3)
  }

  kitchen.book(4, Slot { batch: one(:stew), start: 19 }, 3)
  kitchen.release(Job { table_number: 1, dish: :pie, start: 0 }, 6)
  expect kitchen.posts[2].from == 8
}

test "a cook who's sent back isn't kept away once the work elsewhere is called off" {
  var kitchen = usual_kitchen()
  kitchen.start(1, :pie, 0)
  kitchen.move_cook(:cal, :stove, 3)
  for number in 2..=3 {
    kitchen.book(number, Slot { batch: one(:mussels), start: 19 }, 3)
  }

  kitchen.book(4, Slot { batch: one(:stew), start: 19 }, 3)
  kitchen.move_cook(:cal, :counter, 3)
  for (table_number, dish) in [(2, Dish.mussels), (3, Dish.mussels), (4, Dish.stew)] {
    kitchen.release(Job { table_number, dish, start: 19 }, 3)
  }

  // All that Cal has left is to plate the pie, at the counter.
  expect kitchen.posts[2].from == 5
}

test "a cook who's let go arrives in time to let another go" {
  var kitchen = usual_kitchen()
  kitchen.start(1, :risotto, 0)
  kitchen.start(2, :stew, 0)
  kitchen.start(3, :pie, 0)

  // Ana and Bo both have a step in minute 14, and Cal plates the pie at 16.
  kitchen.move_cook(:cal, :stove, 3)
  kitchen.move_cook(:ana, :counter, 3)
  expect kitchen.posts.map(post => post.from) == [17, 0, 19]

  // Bo takes over the risotto, and so Ana is at the counter in time to plate the pie.
  kitchen.release(Job { table_number: 2, dish: :stew, start: 0 }, 3)
  expect kitchen.posts.map(post => post.from) == [5, 0, 5]
}
