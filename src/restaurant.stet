// What the player has from day to day, which is money, cooks and equipment, and the deals that
// trade one for another.
import ./equipment { Equipment, Gear, price, usual_equipment }
import ./kitchen { Post, Station, is_crew, usual_posts }
import ./recipes { Dollars }
import ./schedule { Unit }

pub type Deal = buy(Gear) | sell(Gear)

pub type DealRefusal =
  | at_limit(Gear)
  | last_one(Gear)
  | too_dear(Dollars)  // This is what it would cost.

pub type Restaurant {
  pub readonly cash: Dollars,
  pub readonly posts: List<Post> = usual_posts,
  pub readonly equipment: Equipment = usual_equipment,
  morning_equipment: Equipment = usual_equipment,
}
  claim is_crew(@posts)
  claim @equipment.is_within_limits() and @morning_equipment.is_within_limits()

pub fn Restaurant.new(cash: Dollars) -> Restaurant { Restaurant { cash } }

// What it costs to end the afternoon with that many more than in the morning. Fewer bring half.
fn cost_of_change(kind: Gear, more: Int) -> Dollars {
  more * if more > 0 { price(kind) } else { price(kind) / 2 }
}

// What the deal would cost now, which is negative if it would bring money in.
pub fn Restaurant.cost(self, deal: Deal) -> Dollars {
  :buy(kind) | :sell(kind) = deal
  more = @equipment.count(kind) - @morning_equipment.count(kind)
  cost_of_change(kind, more + if deal is :buy(_) { 1 } else { -1 }) - cost_of_change(kind, more)
}

// Why the deal couldn't be made with any amount of money.
pub fn Restaurant.limit_on(self, deal: Deal) -> DealRefusal? {
  match deal {
    :buy(kind) if not @equipment.has_room_for(kind) => :at_limit(kind)
    :sell(kind) if @equipment.count(kind) == 1 => :last_one(kind)
    else => none
  }
}

// Makes the deal, or fails with a DealRefusal and changes nothing.
pub fn Restaurant.make(edit self, deal: Deal) {
  if @limit_on(deal) is some(reason) { fail reason }
  cost = @cost(deal)
  if cost > 0 and cost > @cash { fail DealRefusal.too_dear(cost) }

  @cash -= cost
  match deal {
    :buy(kind) => @equipment = @equipment.with_count(kind, @equipment.count(kind) + 1)
    :sell(kind) => @equipment = @equipment.with_count(kind, @equipment.count(kind) - 1)
  }
}

// Today's deals can't be undone after this.
pub fn Restaurant.make_final(edit self) { @morning_equipment = @equipment }

pub fn Restaurant.earn(edit self, profit: Dollars) { @cash += profit }

pub fn Restaurant.station_of(self, cook: Unit) -> Station? {
  @posts.first_where(post => post.cook == cook)?.station
}

pub fn Restaurant.move_cook(edit self, cook: Unit, station: Station) {
  edit post = @posts.first_where(post => post.cook == cook) else panic("only the crew is moved")
  post.station = station
}
