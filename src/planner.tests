import random
import ./equipment { Equipment, usual_equipment }
import ./fixtures { usual_kitchen }
import ./kitchen { usual_posts }
import ./schedule { Unit }

fn ticket_for(dishes: [Dish]) -> Ticket {
  groups = Dish.all.filter(dish => dishes.has(dish))
  Ticket.new(groups.map(dish => Batch { dish, portions: dishes.count(other => other == dish) }))
}

fn Plan.starts(self) -> List<(Dish, Minute)> { @slots.map(slot => (slot.batch.dish, slot.start)) }

fn single(dish: Dish, start: Minute) -> Slot { Slot { batch: Batch { dish, portions: 1 }, start } }

fn follow(edit kitchen: Kitchen, edit ticket: Ticket, slot: Slot) {
  kitchen.book(1, slot, 0)
  ticket.start(ticket.find_unbegun(slot.batch.dish, 0) else panic("not on the ticket"), slot.start)
}

test "in an idle kitchen, the quick dish starts later" {
  found = plan(usual_kitchen(), ticket_for([:pie, :scallops]), 0)
  expect found.landing == 17
  expect found.starts() == [(:scallops, 8), (:pie, 0)]
}

test "a suggestion waits for burners that other tables are using" {
  var kitchen = usual_kitchen()
  for table_number in 1..=2 { kitchen.book(table_number, single(:stew, 0), 0) }

  // The back burners are free at 14, but both stove cooks are dishing up stew until 15.
  expect plan(kitchen, ticket_for([:risotto]), 0).starts() == [(:risotto, 15)]
  expect plan(kitchen, ticket_for([:mussels]), 0).starts() == [(:mussels, 1)]
  expect delay(kitchen, ticket_for([:risotto]), 0)?.minutes == 15
  expect delay(kitchen, ticket_for([:risotto]), 1) == Delay { minutes: 14, resource: :back }
  expect delay(kitchen, ticket_for([:pie]), 0) is none
  expect delay(kitchen, ticket_for([:duck]), 0) == Delay { minutes: 13, resource: :back }
}

test "a long wait for the oven isn't blamed on a cook who's busy for a moment" {
  var kitchen = usual_kitchen()
  kitchen.book(1, single(:pie, 0), 0)
  kitchen.book(2, single(:pie, 3), 0)

  // The counter cook is free at 6, and an oven shelf at 16.
  expect delay(kitchen, ticket_for([:bream]), 3) == Delay { minutes: 10, resource: :oven }
}

test "a delay is measured and blamed in the kitchen that there is" {
  var kitchen = Kitchen.new(usual_posts, Equipment { ..usual_equipment, pot: 1 })

  // Taking turns with the only pot isn't a wait for another table's work.
  expect plan(kitchen, ticket_for([:stew, :risotto]), 0).landing == 30
  expect delay(kitchen, ticket_for([:stew, :risotto]), 0) is none
  kitchen.book(1, single(:stew, 0), 0)
  expect delay(kitchen, ticket_for([:risotto]), 0) == Delay { minutes: 15, resource: :pot }
}

test "a table whose dishes only have to start differently isn't said to be delayed" {
  var kitchen = usual_kitchen()
  kitchen.book(1, single(:salad, 8), 0)

  // The counter cook is busy at 8, so the scallops are seasoned a minute sooner.
  ticket = ticket_for([:pie, :scallops])
  expect plan(kitchen, ticket, 0).starts() == [(:scallops, 7), (:pie, 0)]
  expect delay(kitchen, ticket, 0) is none
}

test "a dish that's already cooking sets the landing, or spoils first" {
  var kitchen = usual_kitchen(), ticket = ticket_for([:souffle, :mussels])
  follow(edit kitchen, edit ticket, single(:souffle, 0))
  expect plan(kitchen, ticket, 0).starts() == [(:mussels, 4)]
  expect plan(kitchen, ticket, 6).landing == 16
  expect plan(kitchen, ticket, 7) fails :spoils_first(:souffle)
}

test "a dish starts a little sooner, if that saves another plate from being tired" {
  var kitchen = usual_kitchen()
  kitchen.book(1, single(:pie, 0), 0)
  kitchen.book(2, single(:stew, 0), 0)

  // The risotto could start at 13, but the chowder would then start at 0, and wait for 14 minutes.
  found = plan(kitchen, ticket_for([:risotto, :chowder, :chowder]), 0)
  expect found.landing == 28
  expect found.starts() == [(:risotto, 12), (:chowder, 14)]
}

test "a station with no cook is named" {
  kitchen = Kitchen.new(usual_posts.map(post => Post { ..post, station: :stove }), usual_equipment)
  expect plan(kitchen, ticket_for([:steak]), 0) fails :nobody_at(:counter)
}

test "some orders need a second cook at the stove" {
  var posts = usual_posts
  posts[1].station = :counter
  ticket = ticket_for([:steak, :scallops, :mussels, :risotto])
  expect plan(Kitchen.new(posts, usual_equipment), ticket, 0) fails :too_few_cooks(:stove)
}

// Tries the order, and each larger one that adds some of these dishes.
fn expect_all_land(order: [Dish], dishes: [Dish]) {
  expect plan(usual_kitchen(), ticket_for(order), 0).landing <= 30
  if order.size == max_party { return }
  for index, dish in dishes { expect_all_land(order + [dish], dishes[index..]) }
}

test "every order that a party could place lands within half an hour in an idle kitchen" {
  for index, dish in Dish.all { expect_all_land([dish], Dish.all[index..]) }
}

const least_equipment = Equipment { front: 1, back: 1, oven: 1, skillet: 1, pot: 1, tray: 1 }

test "an order that the equipment can't land isn't blamed on the cooks" {
  kitchen = Kitchen.new(usual_posts, Equipment { ..usual_equipment, pot: 1 })
  expect plan(kitchen, ticket_for([:mussels, :risotto]), 0) fails :too_little([:pot])
}

// Does as the obstacle says, until the table lands.
fn expect_advice_lands_it(take posts: List<Post>, take equipment: Equipment, ticket: Ticket) {
  for _ in 0..=posts.size {
    _ = plan(Kitchen.new(posts, equipment), ticket, 0) catch obstacle {
      match obstacle {
        :nobody_at(station) | :too_few_cooks(station) => {
          edit post =
            posts.first_where(post => post.station != station) else panic("nobody can come")
          post.station = station
        }
        :too_little(kinds) => {
          expect not kinds.is_empty()
          for kind in kinds {
            users =
              ticket.batches().count(batch => batch.needs().any(need => need.resource == kind))
            expect users > equipment.count(kind)
            equipment = equipment.with_count(kind, users)
          }
        }
        :spoils_first(_) => panic("nothing has been started")
      }

      continue
    }

    return
  }

  panic("the advice goes round in circles")
}

test "what an order is said to lack is what it takes to land it" (seed: u32) {
  set_time_limit(120s)
  var rng = random.new(seed), equipment = least_equipment
  for kind in all_gear { equipment = equipment.with_count(kind, rng.between(1, 2)) }
  var posts = Unit.all[..rng.between(3, 5)].map(cook => Post { cook, station: :counter })
  for at in 0..rng.between(1, posts.size - 1) { posts[at].station = :stove }
  for _ in 0..10 {
    order = List.filled_by(max_party, _ => Dish.all[rng.below(Dish.all.size)])
    expect_advice_lands_it(posts, equipment, ticket_for(order))
  }
}

data Order { first: Dish, second: Dish?, third: Dish?, fourth: Dish?, gap: Gap }
type Gap = Int where 0 <= it <= 6

fn Order.ticket(self) -> Ticket {
  ticket_for([@first] + [@second, @third, @fourth].filter_map(dish => dish))
}

fn expect_plans_keep_their_word(orders: [Order], turn: u8) {
  var kitchen = usual_kitchen(), now = 0
  for order in orders {
    now += order.gap
    var ticket = order.ticket()
    landing = plan(kitchen, ticket, now).landing
    while not ticket.unstarted().is_empty() {
      rest = plan(kitchen, ticket, now)
      expect rest.landing == landing
      follow(edit kitchen, edit ticket, rest.slots[Int(turn) % rest.slots.size])
    }

    expect not ticket.serve(landing - 1)
    expect ticket.serve(landing)
  }
}

test "following a plan in any order serves the table at its landing" (
  orders: [Order; 6],
  turn: u8,
) {
  set_time_limit(120s)
  expect_plans_keep_their_word(orders, turn)
}

fn expect_soonest_pair(orders: [Order], one: Dish, other: Dish) {
  var kitchen = usual_kitchen()
  for number, order in orders {
    for slot in plan(kitchen, order.ticket(), order.gap).slots { kitchen.book(number, slot, 0) }
  }

  landing = plan(kitchen, ticket_for([one, other]), 0).landing
  for a in 0..landing - single(one, 0).ready() {
    var busier = copy kitchen
    busier.book(9, single(one, a), 0) catch _ { continue }
    for b in 0..landing - single(other, 0).ready() {
      gap = single(one, a).ready() - single(other, b).ready()
      if -one.holds <= gap <= other.holds { expect busier.book(9, single(other, b), 0) fails _ }
    }
  }
}

test "no two starting times land a pair sooner" (orders: [Order; 3], one: Dish, other: Dish) {
  set_time_limit(120s)
  if one != other { expect_soonest_pair(orders, one, other) }
}

// Both of these failed when each booking kept the first unit that it was given.
test "which cook or oven shelf an earlier dish was given doesn't delay a table" {
  bream = Order { first: :bream, second: none, third: none, fourth: none, gap: 0 }
  steak = Order { ..bream, first: :steak }
  mixed = Order { first: :mussels, second: :bream, third: :souffle, fourth: :pie, gap: 0 }
  expect_plans_keep_their_word([bream, mixed], 126)
  slow = Order { first: :pie, second: :risotto, third: :chowder, fourth: none, gap: 0 }
  expect_soonest_pair([steak, steak, slow], :duck, :risotto)
}
