// What it means that guests could be fed, and why trying the dishes in turn misses no way to.
part of replacement

spec fn portions_in(plates: [Dish], ingredient: Ingredient) -> Int {
  plates.count(dish => dish.main == ingredient or dish.side == ingredient)
}

// There are that many plates, all of these dishes, and the pantry has enough for them all.
spec fn would_feed(plates: [Dish], guests: Int, dishes: [Dish], pantry: Pantry) -> Bool {
  plates.size == guests
    and (every plate in plates { dishes.has(plate) })
    and every each: Ingredient { portions_in(plates, each) <= pantry.count(each) }
}

pub spec fn cannot_feed(guests: Int, dishes: [Dish], pantry: Pantry) -> Bool {
  every plates: List<Dish> { not would_feed(plates, guests, dishes, pantry) }
}

// Plates that would feed the guests are some of the first dish, and others that would feed the
// rest.
proof fn split_off_first(plates: [Dish], dishes: [Dish], pantry: Pantry, remaining: Pantry) {
  require dishes.size > 0, would_feed(plates, plates.size, dishes, pantry)
  require every each: Ingredient {
    remaining.count(each)
      == pantry.count(each) - portions_in(plates.filter(plate => plate == dishes[0]), each)
  }

  claim would_feed(
    plates.filter(plate => plate != dishes[0]),
    plates.size - plates.count(plate => plate == dishes[0]),
    dishes[1..],
    remaining,
  )
}
