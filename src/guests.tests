import ./recipes { Ingredient }

test "the whole crowd comes, in order, at the start of a turn" (seed: u32, crowd: u8) {
  var rng = random.new(seed)
  parties = reservations(edit rng, crowd)
  expect parties.sum(party => party.guests.size) == crowd
  expect parties.map(party => party.arrives).is_sorted()
  expect parties.count(party => party.mood is :critic) <= 1
  for party in parties {
    expect 1 <= party.guests.size <= max_party
    expect 0 <= party.arrives < 60 and party.arrives % turn_minutes == 0
  }
}

test "a critic comes on some nights, and not on others" {
  with_critic = List.filled_by(100, seed => seed).count(seed => {
    var rng = random.new(seed)
    reservations(edit rng, 18).any(party => party.mood is :critic)
  })

  expect 25 <= with_critic <= 55
}

const meat_eater = Guest { craving: :meat, whim: 0 }

fn stocked(steaks: Int, salads: Int) -> Pantry {
  var pantry = Pantry.new()
  pantry.deposit(Batch { dish: :steak, portions: steaks })
  pantry.deposit(Batch { dish: :salad, portions: salads })
  pantry
}

test "guests who order the same dish share a batch" {
  var pantry = stocked(3, 1)
  expect take_order([meat_eater, meat_eater], [:steak, :salad], edit pantry)
    == [Batch { dish: :steak, portions: 2 }]
  expect pantry.count(:beef) == 1
}

test "a guest whose kind of dish has sold out settles for another" {
  var pantry = stocked(1, 1)
  batches = [Dish.steak, Dish.salad].map(dish => Batch { dish, portions: 1 })
  expect take_order([meat_eater, meat_eater], [:steak, :salad], edit pantry) == batches
}

test "guests with the same craving choose among its dishes by whim" {
  var pantry = stocked(2, 1)
  pantry.deposit(Batch { dish: :duck, portions: 2 })
  batches = [Dish.steak, Dish.duck].map(dish => Batch { dish, portions: 1 })
  expect take_order(
    [meat_eater, Guest { ..meat_eater, whim: 1 }],
    [:steak, :duck, :salad],
    edit pantry,
  ) == batches
}

test "a party that can't all be fed takes nothing" {
  var pantry = stocked(1, 1)
  expect take_order([meat_eater; 3], [:steak, :salad], edit pantry) is none
  expect pantry == stocked(1, 1)
}

test "a guest doesn't take the one dish that would leave a companion with nothing" {
  // A stew would use the steak's potatoes and the pie's braise.
  batches = [Dish.steak, Dish.pie].map(dish => Batch { dish, portions: 1 })
  var pantry = Pantry.new()
  for batch in batches { pantry.deposit(batch) }
  first = Guest { ..meat_eater, whim: each(0..3) }
  expect take_order([first, meat_eater], [:steak, :stew, :pie], edit pantry) == batches
}

// Tries every way to make the plates up to that many from these dishes.
fn has_enough_for(pantry: Pantry, wanted: Int, dishes: [Dish], plates: [Dish] = []) -> Bool {
  for ingredient in Ingredient.all {
    used = plates.count(dish => dish.main == ingredient or dish.side == ingredient)
    if used > pantry.count(ingredient) { return false }
  }

  if plates.size == wanted { return true }
  for index, dish in dishes {
    if has_enough_for(pantry, wanted, dishes[index..], plates + [dish]) { return true }
  }

  false
}

test "a party is turned away just when no choice of dishes would feed it" (seed: u32) {
  var rng = random.new(seed), pantry = Pantry.new()
  for party in reservations(edit rng, 60) {
    menu = rng.sample(Dish.all, rng.between(1, 12))
    for ingredient in Ingredient.all { pantry.set(ingredient, rng.below(party.guests.size + 1)) }
    is_enough = has_enough_for(pantry, party.guests.size, menu)
    expect (take_order(party.guests, menu, edit pantry) is not none) == is_enough
  }
}
