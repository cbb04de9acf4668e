// Plays whole nights with a careless player, and then checks the rules in NOTES.md against the
// record, one minute at a time. It calls none of the code that enforces them.
import random
import ./accounts
import ./equipment { Equipment, usual_equipment }
import ./fixtures
import ./guests
import ./kitchen { Kitchen, Post, changeover_minutes, usual_posts }
import ./pantry { Pantry }
import ./plain_planner { expect_best_suggestion, expect_fair_blame, units_of }
import ./plain_replacement { expect_best_replacement, guests_let_down, plates_of }
import ./recipes { Batch, Dish, Ingredient, Resource }
import ./reviews { review }
import ./schedule { Booking, Job, Minute, Unit }
import ./service { Service, Table }
import ./views/pass

// The minute at which each table was told it would be served, until the player changes its plan.
type Promises = Map<Int, Minute>

fn act_on_table(
  edit service: Service,
  edit promises: Promises,
  table: Table,
  edit rng: random.Rng,
) {
  dish = rng.choice(table.ticket.items.map(item => item.batch.dish)) else Dish.steak
  match rng.below(12) {
    0 => service.hold(table.number)
    1 => service.cancel(table.number)
    2 => service.bin(table.number, dish)
    3..=6 => service.start_dish(table.number, dish, service.now + rng.between(-1, 12))
    else => {
      landing = service.suggest(table.number).landing
      service.start_table(table.number)
      promises[table.number] = landing
      return
    }
  }

  _ = promises.swap_remove(table.number)
}

fn move_a_cook(edit service: Service, edit rng: random.Rng) {
  station = if rng.below(2) == 0 { Resource.stove } else { Resource.counter }
  posts = service.kitchen.posts
  service.move_cook(posts[rng.below(posts.size)].cook, station)
}

fn act(edit service: Service, edit promises: Promises, edit rng: random.Rng) {
  if rng.below(10) == 0 { return move_a_cook(edit service, edit rng) }

  table = rng.choice(service.tables.filter(table => table.ticket.is_waiting())) else return
  before = service
  act_on_table(edit service, edit promises, table, edit rng) catch _ { expect service == before }
}

// Plays to the end of the night, and calls `check` just before each turn passes.
fn play_carelessly<E>(
  edit service: Service,
  edit rng: random.Rng,
  check: fn(Service, edit random.Rng) fails E,
) -> Promises {
  var promises = Promises()
  while not service.is_over() {
    for _ in 0..rng.below(5) { act(edit service, edit promises, edit rng) }
    check(service, edit rng)
    service.play_turn()
  }

  promises
}

// A batch that was on the go from `start` until `stop`.
data Attempt { job: Job, batch: Batch, start: Minute, stop: Minute }

fn attempts(table: Table) -> List<Attempt> {
  var found = List<Attempt>()
  for loss in table.ticket.losses {
    job = Job { table_number: table.number, dish: loss.batch.dish, start: loss.timing.start }
    found.push(Attempt { job, batch: loss.batch, start: loss.timing.start, stop: loss.at })
  }

  :served(stop) = table.ticket.outcome else return found
  for item in table.ticket.items {
    start = item.timing?.start else panic("a dish was served without being cooked")
    job = Job { table_number: table.number, dish: item.batch.dish, start }
    found.push(Attempt { job, batch: item.batch, start, stop })
  }

  found
}

fn expect_each_step_had_what_it_needed(service: Service) {
  // Fails if a unit is in two places, and is emptied again as the steps are accounted for.
  var in_use = Map<(Job, Resource, Minute), Unit>(), taken = Set<(Unit, Minute)>()
  for booking in service.kitchen.schedule.bookings {
    expect booking.unit.gear == if booking.resource.is_cook() { none } else { booking.resource }
    for minute in booking.from..booking.to {
      expect not taken.has((booking.unit, minute))
      taken.add((booking.unit, minute))
      in_use[(booking.job, booking.resource, minute)] = booking.unit
    }
  }

  expect in_use.size == taken.size
  for attempt in service.tables.flat_map(table => attempts(table)) {
    var minute = attempt.start, last = Map<Resource, (Minute, Unit)>()
    for step in attempt.batch.steps() {
      last.retain((resource, _) => not resource.is_cook())  // Each step may have its own cook.
      for _ in 0..step.minutes {
        for resource in step.resources {
          if minute >= attempt.stop { continue }
          unit = in_use.swap_remove((attempt.job, resource, minute))
            else panic("cooked with no {resource}")
          if last.get(resource) is some((when, same)) and when == minute - 1 { expect unit == same }
          last[resource] = (minute, unit)
        }

        minute += 1
      }
    }
  }

  expect in_use.is_empty()
}

fn expect_cooks_took_time_to_move(service: Service) {
  bookings = service.kitchen.schedule.bookings
  for a in bookings {
    for b in bookings {
      if a.unit == b.unit and a.resource != b.resource and a.from < b.from {
        expect b.from - a.to >= changeover_minutes
      }
    }
  }
}

fn expect_everything_landed_together(table: Table) {
  :served(at) = table.ticket.outcome else return
  expect table.ticket.items.sum(item => item.batch.portions) == table.party.guests.size
  waits = table.ticket.items.map(item => {
    wait = at - (item.timing?.start else at) - item.batch.steps().sum(step => step.minutes)
    expect 0 <= wait <= item.batch.dish.holds
    wait
  })

  expect waits.has(0)
}

// How long a party of each mood hopes to wait, and how long it will.
table hopes_and_patience(mood: guests.Mood) -> (Int, Int) {
  :hurried => (18, 30)
  :hungry  => (24, 38)
  :relaxed => (32, 48)
  :critic  => (22, 38)
}

// How the table's evening ended, what the player was told of it, and the review that it left.
fn expect_a_fair_ending(service: Service, table: Table) {
  story = service.events.filter(event => event.table_number == table.number)
  expect story[0].at == table.party.arrives
  hold = story.first_where(event => event.news is :held)
  expect table.held_at == hold?.at
  waits_from = table.party.arrives + if hold is none { 0 } else { 9 }
  (hopes, patience) = hopes_and_patience(table.party.mood)
  expect table.hopes_by() == waits_from + hopes and table.leaves_at() == waits_from + patience

  last = story[story.size - 1]
  opinion = review(table)
  if table.ticket.outcome is :served(at) {
    expect last.news == :served and last.at == at and at <= waits_from + patience
    late = [0, 5, 10].count(minutes => at > waits_from + hopes + minutes)
    tired = table.ticket.items.any(
      item => 2 * (at - (item.timing?.ready else at)) > item.batch.dish.holds
    )
    let_down = guests_let_down(table, plates_of(table.ticket.items))
    expect opinion.stars() == max(5 - late - Int(tired) - let_down, 1)
  } else {
    expect table.ticket.outcome == :left(last.at) and opinion.stars() == 1
    expect last.at <= waits_from + patience
    is_out_of_patience = last.at == waits_from + patience
    expect last.news == :left(if is_out_of_patience { :walked_out } else { :nothing_to_eat })
    expect opinion.visit == if is_out_of_patience { :walked_out } else { :nothing_to_eat }
  }
}

// A plate is thrown out in the first minute that it's too old, and any sooner only on purpose.
fn expect_losses_have_their_causes(table: Table) {
  for loss in table.ticket.losses {
    spoils_at = loss.timing.ready + loss.batch.dish.holds + 1
    match loss.cause {
      :spoiled => expect loss.at == spoils_at
      :binned => expect loss.at < spoils_at
      :abandoned => expect table.ticket.outcome == :left(loss.at)
    }
  }
}

fn portions_of(ingredient: Ingredient, batch: Batch) -> Int {
  if batch.dish.main == ingredient or batch.dish.side == ingredient { batch.portions } else { 0 }
}

fn expect_every_portion_is_accounted_for(service: Service, stock: Pantry) {
  books = accounts.settle(service, stock.cost())
  served = service.tables.filter(table => table.ticket.outcome is :served(_))
  plates = served.flat_map(table => table.ticket.items)
  var eaten_cost = 0
  for ingredient in Ingredient.all {
    eaten = plates.sum(item => portions_of(ingredient, item.batch))
    wasted = books.waste.sum(waste => match waste {
      :plates(_, loss) => portions_of(ingredient, loss.batch)
      :leftovers(what, portions) => if what == ingredient { portions } else { 0 }
    })

    expect eaten + wasted + books.kept.count(ingredient) == stock.count(ingredient)
    eaten_cost += eaten * ingredient.cost
  }

  expect eaten_cost + books.waste_bill() + books.kept.cost() == stock.cost()
}

// Anything within the limits.
fn random_equipment(edit rng: random.Rng) -> Equipment {
  burners = rng.between(2, 6)
  front = rng.between(1, burners - 1)
  Equipment {
    front,
    back: burners - front,
    oven: rng.between(1, 4),
    skillet: rng.between(1, 5),
    pot: rng.between(1, 5),
    tray: rng.between(1, 5),
  }
}

fn random_crew(edit rng: random.Rng) -> List<Post> {
  var posts = usual_posts
  for cook in [Unit.dee, Unit.eli] {
    if rng.chance(0.5) {
      posts.push(Post { cook, station: if rng.chance(0.5) { :stove } else { :counter } })
    }
  }

  posts
}

// Opens with any menu, crowd and kitchen, and returns what was in stock too.
fn random_night(edit rng: random.Rng) -> (Service, Pantry) {
  var stock = Pantry.new()
  menu = rng.sample(Dish.all, rng.between(1, 8))
  is_lopsided = rng.chance(0.5)  // Some things soon run out, and there's plenty of the rest.
  for ingredient in Ingredient.all {
    portions = if not is_lopsided {
      rng.below(16)
    } else if rng.chance(0.3) {
      rng.below(6)
    } else {
      40
    }

    stock.set(ingredient, portions)
  }

  parties = guests.reservations(edit rng, rng.between(8, 40))
  if rng.chance(0.25) {
    return (Service.open(menu, stock, usual_posts, usual_equipment, parties), stock)
  }

  (Service.open(menu, stock, random_crew(edit rng), random_equipment(edit rng), parties), stock)
}

fn check_each_turn<E>(seed: u32, check: fn(Service, edit random.Rng) fails E) {
  var rng = random.new(seed)
  var service = random_night(edit rng).0
  _ = play_carelessly(edit service, edit rng, check)
}

test "the rules hold however a night is played" (seed: u32) {
  set_time_limit(120s)
  var rng = random.new(seed)
  var (service, stock) = random_night(edit rng)
  owned = units_of(service)
  promises = play_carelessly(edit service, edit rng, (so_far, edit _) => {
    expect so_far.kitchen.schedule.bookings.all(booking => owned.has(booking.unit))
  })

  expect_each_step_had_what_it_needed(service)
  expect_cooks_took_time_to_move(service)
  expect_every_portion_is_accounted_for(service, stock)
  for table in service.tables {
    expect_everything_landed_together(table)
    expect_a_fair_ending(service, table)
    expect_losses_have_their_causes(table)
  }

  for number, landing in promises {
    expect service.tables[number - 1].ticket.outcome == :served(landing)
  }
}

test "every suggestion is the best that a plain search can find" (seed: u32) {
  set_time_limit(120s)
  check_each_turn(seed, (service, edit rng) => {
    if rng.choice(service.tables.filter(table => table.needs_starting())) is some(table) {
      expect_best_suggestion(service, table)
      expect_fair_blame(service, table)
    }
  })
}

// The hands-on steps that haven't begun, as their recipes show them, each with the cook who has it.
fn coming_steps(service: Service) -> List<Booking> {
  var steps = List<Booking>()
  for table in service.tables {
    for item in table.ticket.items {
      var from = item.timing?.start else continue
      job = Job { table_number: table.number, dish: item.batch.dish, start: from }
      for step in item.batch.steps() {
        if from >= service.now and step.is_hands_on() {
          booking = service.kitchen.schedule.bookings.first_where(each => {
            each.job == job and each.resource.is_cook() and each.from <= from < each.to
          }) else panic("a step has no cook")

          steps.push(Booking { ..booking, from, to: from + step.minutes })
        }

        from += step.minutes
      }
    }
  }

  steps
}

// No cook is staying behind for a step that a colleague at its station is free to do.
fn expect_nobody_stays_needlessly(service: Service) {
  Kitchen { posts, schedule, .. } = service.kitchen
  for step in coming_steps(service) {
    if not posts.any(post => post.cook == step.unit and step.from < post.from) { continue }
    for colleague in posts.filter(
      post => post.station == step.resource and post.from <= step.from
    ) {
      expect schedule.bookings.any(other => {
        other.unit == colleague.cook and max(other.from, step.from) < min(other.to, step.to)
      })
    }
  }
}

// What's booked for which minutes, and who has it if it has begun.
fn bookings_by_minute(service: Service) -> Set<(Job, Resource, Minute, Minute, Unit?)> {
  Set.of(service.kitchen.schedule.bookings.map(booking => {
    unit: Unit? = if booking.from < service.now { booking.unit } else { none }
    (booking.job, booking.resource, booking.from, booking.to, unit)
  }))
}

test "steps are handed on after every move, and whenever work is called off" (seed: u32) {
  set_time_limit(120s)
  var rng = random.new(seed), promises = Promises()
  var service = random_night(edit rng).0
  while not service.is_over() {
    before = service
    match rng.below(6) {
      0 => service.play_turn()
      1 => {
        move_a_cook(edit service, edit rng)
        expect_nobody_stays_needlessly(service)
        expect bookings_by_minute(service) == bookings_by_minute(before)
      }
      else => act(edit service, edit promises, edit rng)
    }

    booked = service.kitchen.schedule.bookings.sum(booking => booking.to - booking.from)
    if booked < before.kitchen.schedule.bookings.sum(booking => booking.to - booking.from) {
      expect_nobody_stays_needlessly(service)
    }
  }
}

test "any dish's steps are handed on, whoever is moved, and in whichever of its minutes" {
  dish = each(Dish.all)
  var service = fixtures.night([fixtures.party(0, [dish.craving])], menu: [dish])
  service.start_dish(1, dish, each(0..3))
  while not service.is_over() {
    for post in usual_posts {
      var moved = copy service
      moved.move_cook(post.cook, if post.station is :stove { :counter } else { :stove })
      expect_nobody_stays_needlessly(moved)
      expect bookings_by_minute(moved) == bookings_by_minute(service)
    }

    service.play_turn()
  }
}

// Tries binning each dish that has begun.
fn expect_best_replacements(service: Service) {
  for table in service.tables.filter(table => table.ticket.is_waiting()) {
    for item in table.ticket.items {
      if item.has_begun(service.now) { expect_best_replacement(service, table, item.batch.dish) }
    }
  }
}

test "a lost batch is replaced by the best choice there is, if there is any" (seed: u32) {
  set_time_limit(120s)
  check_each_turn(seed, (service, edit _) => expect_best_replacements(service))
}

test "a table is fed from a nearly bare pantry, if it can be" (seed: u32) {
  set_time_limit(120s)
  var rng = random.new(seed), promises = Promises()
  for party in guests.reservations(edit rng, 60) {
    var stock = Pantry.new()
    for ingredient in Ingredient.all { stock.set(ingredient, rng.below(3)) }
    menu = rng.sample(Dish.all, rng.between(4, 12))
    var service = Service.open(menu, stock, usual_posts, usual_equipment, [
      guests.Party { ..party, arrives: 0 },
    ])
    while not service.is_over() {
      act(edit service, edit promises, edit rng)
      expect_best_replacements(service)
      service.play_turn()
    }

    expect_every_portion_is_accounted_for(service, stock)
  }
}

test "the news is true as a table's dishes are binned, until the pantry is bare" (seed: u32) {
  set_time_limit(120s)
  var rng = random.new(seed)
  for party in guests.reservations(edit rng, 20) {
    var stock = Pantry.new()
    for ingredient in Ingredient.all { stock.set(ingredient, rng.below(8)) }
    menu = rng.sample(Dish.all, rng.between(2, 4))
    parties = [guests.Party { ..party, arrives: 0 }]
    var service = Service.open(menu, stock, usual_posts, usual_equipment, parties)
    while not service.is_over() {
      service.start_table(1) catch _ {}  // It may be started already, or too late to.
      service.play_turn()
      while service.tables[0].ticket.items.first_where(item => item.has_begun(service.now))
          is some(begun) {
        expect_best_replacements(service)
        service.bin(1, begun.batch.dish)
      }
    }
  }
}

// If the table is warned that a dish will spoil, does as the warning says.
fn expect_advice_works(take service: Service, number: Int) {
  _ = service.suggest(number) catch reason {
    :blocked(:spoils_first(dish)) = reason else return
    advice = pass.objection(service, number, reason)
    if advice.ends_with(
      "You could bin {if dish is :scallops | :mussels { "them" } else { "it" }}."
    ) {
      expect service.cancel(number) fails _
      expect service.bin(number, dish) succeeds
    } else {
      expect advice.ends_with("Try 'cancel {number}'.")
      expect service.cancel(number) succeeds
    }
  }
}

test "advice on a dish that will spoil can be followed, and the bin comes last" (seed: u32) {
  set_time_limit(120s)
  check_each_turn(seed, (service, edit rng) => {
    if rng.choice(service.tables.filter(table => table.ticket.is_waiting())) is some(table) {
      expect_advice_works(service, table.number)
    }
  })
}
