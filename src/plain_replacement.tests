// A slow, plain way to judge what a table is given for a batch that it has lost. It goes plate by
// plate, and uses none of the code that chooses.
import ./pantry { Pantry }
import ./recipes { Batch, Dish, Ingredient }
import ./schedule { Minute }
import ./service { Service, Table }
import ./ticket { Item }
import ./views/pass

pub fn plates_of(items: [Item]) -> List<Dish> {
  items.flat_map(item => List.filled(item.batch.portions, item.batch.dish))
}

// Hands each plate to a guest who came for its kind, and counts the guests who are left over.
pub fn guests_let_down(table: Table, plates: [Dish]) -> Int {
  var wishes = table.party.guests.map(guest => guest.craving)
  for dish in plates {
    if wishes.find(dish.craving) is some(index) { _ = wishes.remove(index) }
  }

  wishes.size
}

fn portions_in(plates: [Dish], ingredient: Ingredient) -> Int {
  plates.count(dish => dish.main == ingredient or dish.side == ingredient)
}

fn is_in_stock(plates: [Dish], pantry: Pantry) -> Bool {
  Ingredient.all.all(each => portions_in(plates, each) <= pantry.count(each))
}

// Every way to make the plates up to that many from these dishes.
fn ways(wanted: Int, dishes: [Dish], pantry: Pantry, plates: [Dish] = []) -> List<List<Dish>> {
  if not is_in_stock(plates, pantry) { return [] }
  if plates.size == wanted { return [copy plates] }
  var found = List<List<Dish>>()
  for at, dish in dishes { found += ways(wanted, dishes[at..], pantry, plates + [dish]) }
  found
}

fn has_begun(item: Item, now: Minute) -> Bool { (item.timing?.start else now) < now }

// What the ticket minds about a choice of plates, most important first. Less is better.
fn faults(table: Table, others: [Item], plates: [Dish], now: Minute) -> (Int, Bool, Bool) {
  is_one_new_dish = plates.all(dish => dish == plates[0]) and not plates_of(others).has(plates[0])
  needs_second_batch = plates.any(dish => {
    same = others.filter(item => item.batch.dish == dish)
    not same.is_empty() and same.all(item => has_begun(item, now))
  })

  (guests_let_down(table, plates_of(others) + copy plates), not is_one_new_dish, needs_second_batch)
}

// The batch that `bin` should take: the first to spoil, or of those the first that was begun.
fn binned_position(table: Table, dish: Dish, now: Minute) -> Size {
  var order = List<(Minute, Minute, Size)>()
  for at, item in table.ticket.items {
    if item.batch.dish == dish and item.timing is some(timing) and timing.start < now {
      order.push((timing.ready, timing.start, at))
    }
  }

  order.sorted()[0].2
}

// New plates join the batch of their dish that hasn't begun, and no other batch is touched.
fn expect_plates_join(others: [Item], added: [Dish], after: [Item], now: Minute) {
  var expected = others.filter(item => has_begun(item, now) or not added.has(item.batch.dish))
  coming = plates_of(others.filter(item => not has_begun(item, now))) + copy added
  for dish in Dish.all.filter(dish => added.has(dish)) {
    expected.push(Item { batch: Batch { dish, portions: coming.count(each => each == dish) } })
  }

  expect after.size == expected.size and expected.all(item => after.has(item))
}

// The lost dish is said to have run out just if the table gets none, and there's none left to make.
// The news is read a turn later, since nothing that happens meanwhile should change it.
fn expect_true_news(take service: Service, lost: Dish, added: [Dish]) {
  how = if added.has(lost) or is_in_stock([lost], service.pantry) { "low." } else { "out." }
  seen = service.events.size - 1
  service.play_turn()
  news = pass.news_since(service, seen)
  expect news.cut_text(" run").1?.words().first() == how
}

// The table stays just if what hasn't been cooked would feed all who have nothing cooking.
fn expect_fed_if_at_all_possible(
  before: Service,
  after: Service,
  table: Table,
  others: [Item],
  lost: Dish,
) {
  now = before.now
  begun = others.filter(item => has_begun(item, now))
  set_aside = plates_of(others.filter(item => not has_begun(item, now)))
  var uncooked = copy before.pantry
  for each in Ingredient.all {
    uncooked.set(each, uncooked.count(each) + portions_in(set_aside, each))
  }

  possible = ways(table.party.guests.size - plates_of(begun).size, before.menu, uncooked)
  ticket = after.tables[table.number - 1].ticket
  expect ticket.is_waiting() == not possible.is_empty()
  if possible.is_empty() { return }

  added = plates_of(ticket.items.filter(item => not has_begun(item, now)))
  expect_plates_join(begun, added, ticket.items, now)
  expect_true_news(after, lost, added)
  expect faults(table, begun, added, now)
    == possible.map(plates => faults(table, begun, plates, now)).min()
  for each in Ingredient.all {
    expect after.pantry.count(each) == uncooked.count(each) - portions_in(added, each)
  }
}

// Bins a dish that has begun, and compares what the table then has with all that it could have had.
pub fn expect_best_replacement(before: Service, table: Table, dish: Dish) {
  var service = copy before, others = copy table.ticket.items
  now = service.now
  lost = others.remove(binned_position(table, dish, now))
  service.bin(table.number, dish)
  after = service.tables[table.number - 1].ticket
  loss = after.losses[table.ticket.losses.size]
  expect Item { batch: loss.batch, timing: loss.timing } == lost

  possible = ways(lost.batch.portions, before.menu, before.pantry)
  if possible.is_empty() {
    return expect_fed_if_at_all_possible(before, service, table, others, dish)
  }

  expect after.is_waiting()
  var added = plates_of(after.items)
  for plate in plates_of(others) {
    _ = added.remove(added.find(plate) else panic("a companion's plate has gone"))
  }

  expect added.size == lost.batch.portions and added.all(plate => before.menu.has(plate))
  expect_plates_join(others, added, after.items, now)
  for each in Ingredient.all {
    expect service.pantry.count(each) == before.pantry.count(each) - portions_in(added, each)
  }

  if is_in_stock(plates_of([lost]), before.pantry) {
    expect added == plates_of([lost])
  } else {
    expect_true_news(service, dish, added)
    expect faults(table, others, added, now)
      == possible.map(plates => faults(table, others, plates, now)).min()
  }
}
