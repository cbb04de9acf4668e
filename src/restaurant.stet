// What the player has from day to day, which is money, cooks and equipment, and the deals that
// exchange one for another.
part proofs/restaurant

import ./afternoon { Afternoon }
import ./equipment { Burner, Equipment, Gear, all_gear, other_burner, price, usual_equipment }
import ./kitchen { Post, Station, is_crew, usual_posts }
import ./recipes { Dollars }
import ./schedule { Cook }

pub const for_hire: List<Cook> = [:dee, :eli]
pub const hiring_fee: Dollars = 200
const trade_price: Dollars = 100

// What each cook adds to the afternoon.
pub const minutes_per_cook = 100

pub type Deal = buy(Gear) | sell(Gear) | trade(given: Burner) | hire(Cook, Station) | dismiss(Cook)

pub type DealRefusal =
  | at_limit(Gear)
  | last_one(Gear)
  | already_hired(Cook)
  | not_hired(Cook)
  | permanent(Cook)
  | needed_for_prep(cook: Cook, minutes_over: Int)
  | too_dear(Dollars)  // This is what it would cost.

pub type Restaurant {
  pub readonly cash: Dollars,
  pub readonly posts: List<Post> = usual_posts,
  pub readonly equipment: Equipment = usual_equipment,
  pub readonly spent: Dollars = 0,  // on the deals since this morning, less what they brought
  morning_posts: List<Post> = usual_posts,
  morning_equipment: Equipment = usual_equipment,
}
  claim is_crew(@posts)
  claim @equipment.is_within_limits() and @morning_equipment.is_within_limits()
  claim is_in(@posts, :ana) and is_in(@posts, :bo) and is_in(@posts, :cal)

  // The day's deals come to the same, whichever way they got here.
  claim @spent == @bill(@equipment, @posts)

pub fn Restaurant.new(cash: Dollars) -> Restaurant { Restaurant { cash } }

pub fn Restaurant.employs(self, cook: Cook) -> Bool { @posts.any(post => post.cook == cook) }

pub fn Restaurant.afternoon_minutes(self) -> Size { @posts.size * minutes_per_cook }

// What it costs to end the afternoon with that many more than in the morning. Fewer bring half.
fn cost_of_change(kind: Gear, more: Int) -> Dollars {
  claim result == match kind {
    :front | :back => bill_for(400, 0, more)
    :oven => bill_for(300, 0, more)
    else => bill_for(60, 0, more)
  }

  more * if more > 0 { price(kind) } else { price(kind) / 2 }
}

// What it costs to end the afternoon with that equipment. Each burner that has given way to one of
// the other kind is priced as a trade, whichever deals did it, so that no round trip pays.
fn cost_of_refit(morning: Equipment, evening: Equipment) -> Dollars {
  more_front = evening.front - morning.front
  more_back = evening.back - morning.back
  trades = max(min(more_front, -more_back), 0) + max(min(more_back, -more_front), 0)
  saving = cost_of_change(:front, 1) + cost_of_change(:back, -1) - trade_price
  all_gear.sum(kind => cost_of_change(kind, evening.count(kind) - morning.count(kind)))
    - trades * saving
}

// What it would cost to have that equipment in place of what there is now.
fn Restaurant.cost_to_have(self, equipment: Equipment) -> Dollars {
  claim @spent + result == @bill(equipment, @posts)

  cost_of_refit(@morning_equipment, equipment) - cost_of_refit(@morning_equipment, @equipment)
}

// What hiring the cook would cost, or dismissing them would return.
pub fn Restaurant.fee_for(self, cook: Cook) -> Dollars {
  if @morning_posts.any(post => post.cook == cook) { 0 } else { hiring_fee }
}

// What the deal would cost now, which is negative if it would bring money in.
pub fn Restaurant.cost(self, deal: Deal) -> Dollars {
  // A trade costs $100, less $100 for each half of it that undoes one of the day's deals.
  claim if deal is :trade(given) {
    gained = other_burner(given)
    result
      == 100
        - (if @equipment.count(given) > @morning_equipment.count(given) { 100 } else { 0 })
        - (if @equipment.count(gained) < @morning_equipment.count(gained) { 100 } else { 0 })
  }

  match deal {
    :buy(kind) => @cost_to_have(@equipment.with_more(kind, 1))
    :sell(kind) => @cost_to_have(@equipment.with_more(kind, -1))
    :trade(given) => @cost_to_have(@equipment.after_trading(given))
    :hire(cook, _) => @fee_for(cook)
    :dismiss(cook) => -@fee_for(cook)
  }
}

// Why the deal couldn't be made with any amount of money.
pub fn Restaurant.limit_on(self, deal: Deal) -> DealRefusal? {
  match deal {
    :buy(kind) if not @equipment.has_room_for(kind) => :at_limit(kind)
    :sell(kind) if @equipment.count(kind) == 1 => :last_one(kind)
    :trade(given) if @equipment.count(given) == 1 => :last_one(given)
    :hire(cook, _) if @employs(cook) => :already_hired(cook)
    :dismiss(cook) if not for_hire.has(cook) => :permanent(cook)
    :dismiss(cook) if not @employs(cook) => :not_hired(cook)
    else => none
  }
}

// Makes the deal, or fails with a DealRefusal and changes nothing.
pub fn Restaurant.make(edit self, deal: Deal, edit afternoon: Afternoon) {
  claim if fails {
    identical(self, old self) and identical(afternoon, old afternoon)
  }

  claim if succeeds { @cash == old @cash - (old self).cost(deal) }
  claim @cash + @spent == old @cash + old @spent

  // It's refused for money just if it would leave less than nothing, and less than this morning.
  claim (fails DealRefusal.too_dear(_))
    == ((old self).limit_on(deal) is none and (old self).would_overspend((old self).cost(deal)))
  claim afternoon.minutes - 100 * @posts.size == old afternoon.minutes - 100 * old @posts.size

  // A trade is only refused for the last burner of a kind, or for want of money.
  claim if deal is :trade(given) {
    succeeds
      == ((old @equipment).count(given) > 1
        and not (old self).would_overspend((old self).cost(deal)))
  }

  // It gives up one burner of that kind, and never changes how many there are, or anything else.
  claim if deal is :trade(given) {
    @equipment.count(given) == (old @equipment).count(given) - (if succeeds { 1 } else { 0 })
      and @equipment.front + @equipment.back == old @equipment.front + old @equipment.back
      and @equipment
        == Equipment { ..old @equipment, front: @equipment.front, back: @equipment.back }
      and @posts == old @posts
  }

  if @limit_on(deal) is some(reason) { fail reason }
  cost = @cost(deal)
  morning_cash = @cash + @spent
  if @cash - cost < min(morning_cash, 0) { fail DealRefusal.too_dear(cost) }

  match deal {
    :buy(kind) => @equipment = @equipment.with_more(kind, 1)
    :sell(kind) => @equipment = @equipment.with_more(kind, -1)
    :trade(given) => @equipment = @equipment.after_trading(given)
    :hire(cook, station) => {
      afternoon.lengthen(minutes_per_cook)
      @posts.insert(@posts.count(post => Int(post.cook) < Int(cook)), Post { cook, station })
      prove every other: Cook {
        is_in(@posts, other) == (other == cook or is_in(old @posts, other))
      }
    }
    :dismiss(cook) => {
      afternoon.shorten(minutes_per_cook) catch overrun {
        fail DealRefusal.needed_for_prep(cook, overrun.minutes)
      }

      @posts.retain(post => post.cook != cook)
      prove every other: Cook {
        is_in(@posts, other) == (other != cook and is_in(old @posts, other))
      }
    }
  }

  @cash -= cost
  @spent += cost
}

// Today's deals can't be undone after this.
pub fn Restaurant.make_final(edit self) {
  @spent = 0
  @morning_posts = @posts
  @morning_equipment = @equipment
}

pub fn Restaurant.earn(edit self, profit: Dollars) { @cash += profit }

pub fn Restaurant.station_of(self, cook: Cook) -> Station? {
  @posts.first_where(post => post.cook == cook)?.station
}

pub fn Restaurant.move_cook(edit self, cook: Cook, station: Station) {
  edit post = @posts.first_where(post => post.cook == cook) else panic("only the crew is moved")
  post.station = station
}
