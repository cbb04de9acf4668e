import ./fixtures { night, party, play_until }

const perfect = Meal { late: 0, tired_dish: none, let_down: 0 }

test "lateness costs a star for each five minutes, up to three" {
  lateness = [-9, 0, 1, 5, 6, 10, 11, 40]
  expect lateness.map(late => Int(stars(Meal { ..perfect, late }))) == [5, 5, 4, 4, 3, 3, 2, 2]
}

expect stars(Meal { ..perfect, tired_dish: :steak, let_down: 1 }) == 3
expect stars(Meal { ..perfect, let_down: 3 }) == 2
expect stars(Meal { late: 11, tired_dish: :steak, let_down: 1 }) == 1

test "a review tells what happened at the table" {
  parties = [party(0, [:meat, :veg]), party(0, [:fish]), party(3, [:meat])]
  var service = night(parties, portions: 1)
  service.start_dish(1, :steak, 9)
  service.start_dish(1, :risotto, 10)
  play_until(edit service, 39)
  expect service.tables.map(table => review(table).visit)
    == [:ate(Meal { late: 1, tired_dish: :steak, let_down: 0 }), :walked_out, :nothing_to_eat]
}

test "reviews move the crowd, and a critic's counts three times" {
  rave = Review { visit: :ate(perfect), influence: 1 }
  pan = Review { visit: :walked_out, influence: 3 }
  expect next_crowd(20, [rave, rave]) == 22 and next_crowd(20, [rave, pan]) == 12
  expect next_crowd(59, [rave, rave]) == seats and next_crowd(9, [pan]) == regulars
}
