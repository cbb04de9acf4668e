// Who comes to dinner, when, and what they order.
import random
import ./pantry { Pantry }
import ./recipes { Batch, Craving, Dish, max_party }
import ./schedule { Minute }

pub const turn_minutes = 3

// Parties arrive during this many minutes after opening.
pub const rush_minutes = 60

// A party hopes to eat within `hopes` minutes of ordering, and walks out after `patience`. Its
// review counts `influence` times.
pub table Mood | label: Str   | hopes: Size | patience: Size | influence: u8 {
  hurried      | "in a hurry" | 18          | 30             | 1
  hungry       | "hungry"     | 24          | 38             | 1
  relaxed      | "relaxed"    | 32          | 48             | 1
  critic       | "a critic"   | 22          | 38             | 3
}

// `whim` settles which dish they pick, so that what one table does can't change another's luck.
pub data Guest { craving: Craving, whim: Size }

pub data Party { arrives: Minute, mood: Mood, guests: List<Guest> }

const party_sizes = [1, 2, 2, 2, 3, 3, max_party, max_party]
const moods: List<Mood> = [:hurried, :hungry, :hungry, :relaxed]

fn pick<T: Copy>(edit rng: random.Rng, items: [T]) -> T { items[rng.below(items.size)] }

// Splits the crowd into parties, in order of arrival. The first is at the door when it opens, and
// the rest come thickest in the middle of the rush. There's at most one critic.
pub fn reservations(edit rng: random.Rng, crowd: Size) -> List<Party> {
  var parties = List<Party>(), remaining = crowd
  while remaining > 0 {
    size = min(pick(edit rng, party_sizes), remaining)
    remaining -= size
    half = rush_minutes / turn_minutes / 2
    turn = if parties.is_empty() { 0 } else { rng.between(1, half) + rng.below(half) }
    var guests = List<Guest>()
    for _ in 0..size {
      guests.push(Guest { craving: pick(edit rng, Craving.all), whim: rng.below(60) })
    }

    parties.push(Party { arrives: turn * turn_minutes, mood: pick(edit rng, moods), guests })
  }

  if parties.size > 1 and rng.chance(0.4) {
    parties[rng.between(1, parties.size - 1)].mood = :critic
  }

  parties.sorted_by(party => party.arrives)
}

// How many guests can't have the kind of dish that they came for, if they share out these batches.
pub fn Party.let_down_by(self, batches: [Batch]) -> Size {
  Craving.all.sum(craving => {
    plates = batches.sum(batch => if batch.dish.craving == craving { batch.portions } else { 0 })
    max(@guests.count(guest => guest.craving == craving) - plates, 0)
  })
}

// A guest can have the dish, and that still leaves something on the menu for each of the others.
// Dishes share ingredients, so one portion can use up two other dishes.
fn can_offer(pantry: Pantry, menu: [Dish], dish: Dish, others: Size) -> Bool {
  var remaining = copy pantry
  remaining.withdraw(Batch { dish, portions: 1 })
    and (others == 0 or menu.any(next => can_offer(remaining, menu, next, others - 1)))
}

// Sets aside the ingredients as the party orders, so nobody orders what can't be cooked. If there
// isn't a dish for everyone, returns none and leaves the pantry as it was.
pub fn take_order(guests: [Guest], menu: [Dish], edit pantry: Pantry) -> List<Batch>? {
  proved require menu.all_distinct(dish => dish)
  claim if result is some(order) {
    order.sum(batch => batch.portions) == guests.size and order.all_distinct(batch => batch.dish)
  }

  var remaining = pantry, dishes = List<Dish>()
  for at, guest in guests {
    invariant dishes.size == at and every dish in dishes { menu.has(dish) }

    offered = menu.filter(dish => can_offer(remaining, menu, dish, guests.size - at - 1))
    if offered.is_empty() { return none }
    craved = offered.filter(dish => dish.craving == guest.craving)
    choices = if craved.is_empty() { offered } else { craved }
    dish = choices[guest.whim % choices.size]
    _ = remaining.withdraw(Batch { dish, portions: 1 })
    dishes.push(dish)
  }

  pantry = remaining
  batches = menu
    .filter(dish => dishes.has(dish))
    .map(dish => Batch { dish, portions: dishes.count(other => other == dish) })
  proof tally_misses_nothing(menu.filter(dish => dishes.has(dish)), dishes)
  batches
}

proof fn tally_misses_nothing(kinds: [Dish], dishes: [Dish]) {
  require kinds.all_distinct(dish => dish)
  claim kinds.sum(dish => dishes.count(other => other == dish))
    == dishes.count(dish => kinds.has(dish))

  last = kinds.last() else return
  rest = kinds[..kinds.size - 1]
  tally_misses_nothing(rest, dishes)
  prove not rest.has(last)
  prove dishes.count(dish => kinds.has(dish))
    == dishes.count(dish => rest.has(dish)) + dishes.count(other => other == last)
}
