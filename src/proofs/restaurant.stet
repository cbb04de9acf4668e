// Why going round in a circle never pays. Fix any kitchen and crew, and ask what would be in hand
// after dealing for them now. No deal changes that amount, and opening can only lower it.
part of restaurant

spec fn bill_for(price: Int, had: Int, has: Int) -> Int {
  if has >= had { (has - had) * price } else { -(had - has) * (price / 2) }
}

// A trade comes to $100, where its sale and its purchase would come to $200.
spec fn saved_by_trading(gained: Int, lost: Int) -> Int {
  if gained > 0 and lost > 0 { 100 * min(gained, lost) } else { 0 }
}

spec fn burner_bill(had: Equipment, has: Equipment) -> Int {
  bill_for(400, had.front, has.front)
    + bill_for(400, had.back, has.back)
    - saved_by_trading(has.front - had.front, had.back - has.back)
    - saved_by_trading(has.back - had.back, had.front - has.front)
}

proof fn a_stop_on_the_way_saves_nothing(first: Equipment, stop: Equipment, last: Equipment) {
  claim burner_bill(first, last) <= burner_bill(first, stop) + burner_bill(stop, last)
}

spec fn is_in(posts: [Post], cook: Unit) -> Bool {
  any post in posts { post.cook == cook }
}

// What it comes to, to go from this morning's kitchen and crew to those.
spec fn Restaurant.bill(self, equipment: Equipment, posts: [Post]) -> Int {
  burner_bill(@morning_equipment, equipment)
    + bill_for(300, @morning_equipment.oven, equipment.oven)
    + bill_for(60, @morning_equipment.skillet, equipment.skillet)
    + bill_for(60, @morning_equipment.pot, equipment.pot)
    + bill_for(60, @morning_equipment.tray, equipment.tray)
    + (if is_in(posts, :dee) and not is_in(@morning_posts, :dee) { 200 } else { 0 })
    + (if is_in(posts, :eli) and not is_in(@morning_posts, :eli) { 200 } else { 0 })
}

spec fn Restaurant.cash_with(self, equipment: Equipment, posts: [Post]) -> Int {
  @cash + @spent - @bill(equipment, posts)
}

// All that can happen to a restaurant. A deal may be refused.
pub type Happening = deal(Deal, Afternoon) | move_cook(Cook, Station) | open | earn(Dollars)

// Nothing calls this. It's here for its claim, which covers every history from every restaurant.
pub fn a_round_trip_never_pays(start: Restaurant, history: [Happening]) -> ProofOnly<Bool> {
  claim result

  var now = start
  spec var earned = 0
  for at, happening in history {
    invariant now.cash_with(start.equipment, start.posts) - earned <= start.cash
    invariant history[..at].has(:open)
      or now.cash_with(start.equipment, start.posts) - earned == start.cash

    match happening {
      :deal(deal, afternoon) => {
        var today = copy afternoon
        now.make(deal, edit today) catch _ {}
      }
      :move_cook(cook, station) => now.move_cook(cook, station)
      :open => {
        proof a_stop_on_the_way_saves_nothing(now.morning_equipment, now.equipment, start.equipment)
        now.make_final()
      }
      :earn(profit) => {
        now.earn(profit)
        spec earned += profit
      }
    }
  }

  spec is_back = now.equipment == start.equipment
    and every cook: Unit { is_in(now.posts, cook) == is_in(start.posts, cook) }
  spec gain = now.cash - earned - start.cash
  proof_only(not is_back or if history.has(:open) { gain <= 0 } else { gain == 0 })
}
