// Why going round in a circle never pays. Fix any kitchen and crew, and ask what would be in hand
// after dealing for them now. No deal changes that amount, and opening can only lower it.
part of restaurant

spec fn bill_for(price: Int, had: Int, has: Int) -> Int {
  if has >= had { (has - had) * price } else { -(had - has) * (price / 2) }
}

// A trade comes to $100, where its sale and its purchase would come to $200.
spec fn saved_by_trading(gained: Int, lost: Int) -> Int {
  if gained > 0 and lost > 0 { 100 * min(gained, lost) } else { 0 }
}

spec fn burner_bill(had: Equipment, has: Equipment) -> Int {
  bill_for(400, had.front, has.front)
    + bill_for(400, had.back, has.back)
    - saved_by_trading(has.front - had.front, had.back - has.back)
    - saved_by_trading(has.back - had.back, had.front - has.front)
}

proof fn a_stop_on_the_way_saves_nothing(first: Equipment, stop: Equipment, last: Equipment) {
  claim burner_bill(first, last) <= burner_bill(first, stop) + burner_bill(stop, last)
}

spec fn is_in(posts: [Post], cook: Cook) -> Bool {
  any post in posts { post.cook == cook }
}

// What it comes to, to go from this morning's kitchen and crew to those.
spec fn Restaurant.bill(self, equipment: Equipment, posts: [Post]) -> Int {
  burner_bill(@morning_equipment, equipment)
    + bill_for(300, @morning_equipment.oven, equipment.oven)
    + bill_for(60, @morning_equipment.skillet, equipment.skillet)
    + bill_for(60, @morning_equipment.pot, equipment.pot)
    + bill_for(60, @morning_equipment.tray, equipment.tray)
    + (if is_in(posts, :dee) and not is_in(@morning_posts, :dee) { 200 } else { 0 })
    + (if is_in(posts, :eli) and not is_in(@morning_posts, :eli) { 200 } else { 0 })
}

spec fn Restaurant.cash_with(self, equipment: Equipment, posts: [Post]) -> Int {
  @cash + @spent - @bill(equipment, posts)
}

// All that can happen to a restaurant. A deal may be refused.
pub type Happening = deal(Deal, Afternoon) | move_cook(Cook, Station) | open | earn(Dollars)

// Nothing calls this. It's here for its claim, which covers every history from every restaurant.
pub fn a_round_trip_never_pays(start: Restaurant, history: [Happening]) -> ProofOnly<Bool> {
  claim result

  var now = start
  spec var earned = 0
  for at, happening in history {
    invariant now.cash_with(start.equipment, start.posts) - earned <= start.cash
    invariant history[..at].has(:open)
      or now.cash_with(start.equipment, start.posts) - earned == start.cash

    match happening {
      :deal(deal, afternoon) => {
        var today = copy afternoon
        now.make(deal, edit today) catch _ {}
      }
      :move_cook(cook, station) => now.move_cook(cook, station)
      :open => {
        proof a_stop_on_the_way_saves_nothing(now.morning_equipment, now.equipment, start.equipment)
        now.make_final()
      }
      :earn(profit) => {
        now.earn(profit)
        spec earned += profit
      }
    }
  }

  spec is_back = now.equipment == start.equipment
    and every cook: Cook { is_in(now.posts, cook) == is_in(start.posts, cook) }
  spec gain = now.cash - earned - start.cash
  proof_only(not is_back or if history.has(:open) { gain <= 0 } else { gain == 0 })
}

// The day's deals, taken together, haven't made a debt or deepened one.
pub spec fn Restaurant.is_within_means(self) -> Bool { @cash >= 0 or @spent <= 0 }

spec fn Restaurant.would_overspend(self, cost: Int) -> Bool { cost > @cash and @spent + cost > 0 }

// Nothing calls this either. The deal that's just been made can be undone, for exactly its money,
// unless the prep has since come to need the cook who was hired.
pub fn a_deal_can_be_undone(
  start: Restaurant,
  deal: Deal,
  station: Station,
  take afternoon: Afternoon,
  take later: Afternoon,
) -> ProofOnly<Bool> {
  claim if start.is_within_means() { result }

  undo: Deal = match deal {
    :buy(kind) => :sell(kind)
    :sell(kind) => :buy(kind)
    :trade(given) => :trade(other_burner(given))
    :hire(cook, _) => :dismiss(cook)
    :dismiss(cook) => :hire(cook, station)
  }

  var now = start
  now.make(deal, edit afternoon) catch _ { return proof_only(true) }

  // The undoing leads back to the same kitchen and crew, and so to the same bill.
  prove now.limit_on(undo) is none
  prove if deal is :buy(_) | :sell(_) | :trade(_) {
    now.cost(undo) == now.cost_to_have(start.equipment)
  }

  prove now.bill(start.equipment, start.posts) == start.spent
  prove now.spent + now.cost(undo) == start.spent
  now.make(undo, edit later) catch reason { return proof_only(reason is :needed_for_prep(_, _)) }
  proof_only(now.cash == start.cash and now.equipment == start.equipment)
}
