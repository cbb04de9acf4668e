// What guests have instead, when their batch is lost and can't all be made again.
part proofs/replacement

import ./guests { Party }
import ./pantry { Pantry }
import ./recipes { Batch, Dish, Ingredient }
import ./schedule { Minute }
import ./ticket { Ticket }

// Every way to make that many portions from these dishes. Those with more of an earlier dish come
// first, which is what settles a tie.
fn choices(portions: Size, dishes: [Dish], pantry: Pantry) -> List<List<Batch>> {
  claim every choice in result { choice.sum(batch => batch.portions) == portions }
  claim if result.is_empty() { cannot_feed(portions, dishes, pantry) }

  if portions == 0 { return [[]] }
  dish = dishes.first() else return []
  var found = List<List<Batch>>()
  for count in reverse 1..portions + 1 {
    invariant if found.is_empty() {
      every plates: List<Dish> {
        if would_feed(plates, portions, dishes, pantry) {
          plates.count(plate => plate == dish) < count
        }
      }
    }

    var remaining = copy pantry
    batch = Batch { dish, portions: count }
    if remaining.withdraw(batch) {
      found += choices(portions - count, dishes[1..], remaining).map(rest => [batch] + copy rest)
    }

    prove every plates: List<Dish> {
      if found.is_empty() and would_feed(plates, portions, dishes, pantry) {
        plates.count(plate => plate == dish) != count
      }
    } by {
      if found.is_empty()
          and would_feed(plates, portions, dishes, pantry)
          and plates.count(plate => plate == dish) == count {
        prove portions_in(plates, dish.main) >= count and portions_in(plates, dish.side) >= count
        split_off_first(plates, dishes, pantry, remaining)
      }
    }
  }

  prove every plates: List<Dish> {
    if found.is_empty() and would_feed(plates, portions, dishes, pantry) {
      would_feed(plates, portions, dishes[1..], pantry)
    }
  }

  found + choices(portions, dishes[1..], pantry)
}

// The best choice for the guests who have nothing on the ticket, or none if they can't all be fed.
pub fn choose(
  party: Party,
  ticket: Ticket,
  menu: [Dish],
  pantry: Pantry,
  now: Minute,
) -> List<Batch>? {
  claim if result is some(choice) {
    ticket.portions() + choice.sum(batch => batch.portions) == party.guests.size
  }

  claim if result is none {
    cannot_feed(party.guests.size - ticket.portions(), menu, pantry)
  }

  unfed = party.guests.size - ticket.items.sum(item => item.batch.portions)
  choices(unfed, menu, pantry).min_by(choice => {
    is_one_new_dish = choice.size == 1 and not ticket.has(choice[0].dish)
    needs_second_batch =
      choice.any(batch => ticket.has(batch.dish) and ticket.find_unbegun(batch.dish, now) is none)
    let_down = party.let_down_by(ticket.batches() + choice)
    (let_down, not is_one_new_dish, needs_second_batch, choice.size)
  })
}
