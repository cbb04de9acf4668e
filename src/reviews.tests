import ./fixtures { night, party, play_until }
import ./guests { Mood, Party }
import ./service { Service }

const perfect = Meal { late: 0, tired_dish: none, let_down: 0 }

test "lateness costs a star for each five minutes, up to three" {
  lateness = [-9, 0, 1, 5, 6, 10, 11, 40]
  expect lateness.map(late => Int(stars(Meal { ..perfect, late }))) == [5, 5, 4, 4, 3, 3, 2, 2]
}

expect stars(Meal { ..perfect, tired_dish: :steak, let_down: 1 }) == 3
expect stars(Meal { ..perfect, let_down: 3 }) == 2
expect stars(Meal { late: 11, tired_dish: :steak, let_down: 1 }) == 1

test "a review tells what happened at the table" {
  parties = [party(0, [:meat, :veg]), party(0, [:fish]), party(3, [:meat])]
  var service = night(parties, portions: 1)
  service.start_dish(1, :steak, 9)
  service.start_dish(1, :risotto, 10)
  play_until(edit service, 39)
  expect service.tables.map(table => review(table).visit)
    == [:ate(Meal { late: 1, tired_dish: :steak, let_down: 0 }), :walked_out, :nothing_to_eat]
}

test "reviews move the crowd, and a critic's counts three times" {
  rave = Review { visit: :ate(perfect), influence: 1 }
  pan = Review { visit: :walked_out, influence: 3 }
  expect next_crowd(20, [rave, rave]) == 22 and next_crowd(20, [rave, pan]) == 12
  expect next_crowd(59, [rave, rave]) == 60 and next_crowd(9, [pan]) == 8
}

// Follows the suggestions for the only table until it has gone, and returns its review.
fn review_of_only_table(take service: Service) -> Review {
  while not service.is_over() {
    if service.tables[0].needs_starting() { service.start_table(1) }
    service.play_turn()
  }

  review(service.tables[0])
}

test "each guest whose kind of dish had sold out when they ordered costs a star" {
  steaks = each(1..=3)
  opinion = review_of_only_table(night([party(0, [:meat, :meat, :meat])], portions: steaks))
  expect opinion.stars() == 5 - (3 - steaks)
}

test "each guest whose dish was lost and couldn't be made again costs a star" {
  spare = each(0, 1)
  var service = night([party(0, [:meat, :meat])], portions: 2 + spare)
  service.start_table(1)
  service.play_turn()
  service.bin(1, :steak)
  expect review_of_only_table(service).stars() == 3 + spare
}

test "a guest who was let down on ordering still counts when another's dish runs out" {
  var service = night([party(0, [:meat, :meat])], portions: 1)
  service.start_dish(1, :steak, 0)
  service.play_turn()
  service.bin(1, :steak)
  expect review_of_only_table(service).stars() == 3
}

test "a dish that's lost and made again in time costs no star" {
  var service = night([party(0, [:meat, :meat])], portions: 4)
  service.start_table(1)
  service.play_turn()
  service.bin(1, :steak)
  expect review_of_only_table(service).stars() == 5
}

test "only a critic's table counts three times, whether it's fed or not" {
  mood = each(Mood.all)
  times = if mood is :critic { 3 } else { 1 }
  var service = night([Party { ..party(0, [:meat]), mood }])
  expect next_crowd(20, [review_of_only_table(service)]) == 20 + times
  play_until(edit service, 48)
  expect next_crowd(20, [review(service.tables[0])]) == 20 - 3 * times
}

test "a plate is tired once it has waited for over half the time that it holds" {
  // The steak is ready at 15, and holds for 6 minutes. The risotto is ready `wait` minutes later.
  wait = each(0..=6)
  var service = night([party(0, [:meat, :veg])])
  service.start_dish(1, :steak, 3)
  service.start_dish(1, :risotto, wait)
  expect review_of_only_table(service).stars() == if wait <= 3 { 5 } else { 4 }
}

// One guest comes for fish, and the only portion of each of the `lost` dishes is binned in turn.
fn after_binning(menu: [Dish], lost: [Dish]) -> Service {
  var service = night([party(0, [:fish])], portions: 1, menu: menu)
  for dish in lost {
    service.start_table(1)
    service.play_turn()
    service.bin(1, dish)
  }

  service
}

test "a guest who's given another dish of the kind that they came for isn't let down" {
  expect review_of_only_table(after_binning([:scallops, :bream], [:scallops])).stars() == 5
}

test "a guest whose fish has run out isn't given meat while there's other fish" {
  service = after_binning([:steak, :scallops, :bream], [:scallops])
  expect service.tables[0].ticket.items[0].batch.dish == :bream
}

test "a guest who has to settle twice costs one star" {
  service = after_binning([:steak, :scallops, :risotto], [:scallops, :steak])
  expect review_of_only_table(service).stars() == 4
}
