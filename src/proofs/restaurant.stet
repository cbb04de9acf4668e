// Why going round in a circle never pays. Fix any kitchen and crew, and ask what would be in hand
// after dealing for them now. No deal changes that amount, and opening can only lower it.
part of restaurant

spec fn bill_for(price: Int, had: Int, has: Int) -> Int {
  if has >= had { (has - had) * price } else { -(had - has) * (price / 2) }
}

// A trade comes to $100, where its sale and its purchase would come to $200.
spec fn saved_by_trading(gained: Int, lost: Int) -> Int {
  if gained > 0 and lost > 0 { 100 * min(gained, lost) } else { 0 }
}

spec fn is_in(posts: [Post], cook: Unit) -> Bool {
  any post in posts { post.cook == cook }
}

// What it comes to, to go from this morning's kitchen and crew to those.
spec fn Restaurant.bill(self, equipment: Equipment, posts: [Post]) -> Int {
  had = @morning_equipment
  bill_for(400, had.front, equipment.front)
    + bill_for(400, had.back, equipment.back)
    - saved_by_trading(equipment.front - had.front, had.back - equipment.back)
    - saved_by_trading(equipment.back - had.back, had.front - equipment.front)
    + bill_for(300, had.oven, equipment.oven)
    + bill_for(60, had.skillet, equipment.skillet)
    + bill_for(60, had.pot, equipment.pot)
    + bill_for(60, had.tray, equipment.tray)
    + (if is_in(posts, :dee) and not is_in(@morning_posts, :dee) { 200 } else { 0 })
    + (if is_in(posts, :eli) and not is_in(@morning_posts, :eli) { 200 } else { 0 })
}

spec fn Restaurant.cash_with(self, equipment: Equipment, posts: [Post]) -> Int {
  @cash + @spent - @bill(equipment, posts)
}

// All that can happen to a restaurant. A deal may be refused.
pub type Happening = deal(Deal, Afternoon) | move_cook(Cook, Station) | open | earn(Dollars)

// Nothing calls this. It's here for its claim, which covers every history from every restaurant.
pub fn a_round_trip_never_pays(start: Restaurant, history: [Happening]) -> ProofOnly<Bool> {
  claim result

  var now = start
  spec var earned = 0
  for at, happening in history {
    invariant now.cash_with(start.equipment, start.posts) - earned <= start.cash
    invariant history[..at].has(:open)
      or now.cash_with(start.equipment, start.posts) - earned == start.cash

    match happening {
      :deal(deal, afternoon) => {
        var today = copy afternoon
        now.make(deal, edit today) catch _ {}
      }
      :move_cook(cook, station) => now.move_cook(cook, station)
      :open => now.make_final()
      :earn(profit) => {
        now.earn(profit)
        spec earned += profit
      }
    }
  }

  spec is_back = now.equipment == start.equipment
    and every cook: Unit { is_in(now.posts, cook) == is_in(start.posts, cook) }
  spec gain = now.cash - earned - start.cash
  proof_only(not is_back or if history.has(:open) { gain <= 0 } else { gain == 0 })
}
