// Checks the deals against a plain model, which follows the rules one sentence at a time.
import random
import ./pantry { Pantry }
import ./schedule { Unit }

// How many there are of each thing, by its name. Dee and Eli count 1 while they're hired.
type Counts = Map<Text, Int>

data Model { cash: Int, morning_cash: Int, now: Counts, morning: Counts }

fn count(counts: Counts, name: Str) -> Int { counts.get(name) else panic("no such thing") }

fn is_allowed(counts: Counts) -> Bool {
  count(counts, "front") + count(counts, "back") <= 6 and counts.all((name, number) => match name {
    "dee" | "eli" => 0 <= number <= 1
    "oven" => 1 <= number <= 4
    else => 1 <= number <= 5
  })
}

fn Model.cost(self, name: Str, change: Int) -> Int {
  had = count(@morning, name)
  if name is "dee" | "eli" {
    return if had == 1 { 0 } else { 200 * change }
  }

  if name is "front" | "back" {
    // A deal may complete a trade, or undo half of one.
    other = if name == "front" { "back" } else { "front" }
    ahead = change * (count(@now, name) - had)
    other_behind = change * (count(@morning, other) - count(@now, other))
    if 0 <= ahead < other_behind or other_behind <= ahead < 0 { return 300 * change }
  }

  full = if name is "front" | "back" { 400 } else if name == "oven" { 300 } else { 60 }
  if change == 1 {
    return if count(@now, name) < had { full / 2 } else { full }
  }

  if count(@now, name) > had { -full } else { -full / 2 }
}

// A trade's price goes by how many of its two halves undo one of the day's deals.
fn Model.trade(edit self, given: Str, gained: Str) -> Bool {
  was_bought = count(@now, given) > count(@morning, given)
  was_sold = count(@now, gained) < count(@morning, gained)
  cost = if was_bought and was_sold { -100 } else if was_bought or was_sold { 0 } else { 100 }

  var after = @now
  after[given] = count(@now, given) - 1
  after[gained] = count(@now, gained) + 1
  @change_to(after, cost)
}

// Returns whether the deal is accepted.
fn Model.make(edit self, deal: Deal) -> Bool {
  (name, change) = match deal {
    :buy(kind) => (kind.name, 1)
    :sell(kind) => (kind.name, -1)
    :trade(given) => return @trade(given.name, if given is :front { "back" } else { "front" })
    :hire(cook, _) => (cook.name, 1)
    :dismiss(cook) => (cook.name, -1)
  }

  if not @now.has(name) { return false }
  var after = @now
  after[name] = count(@now, name) + change
  @change_to(after, @cost(name, change))
}

fn Model.change_to(edit self, take after: Counts, cost: Int) -> Bool {
  left = @cash - cost
  if not is_allowed(after) or (left < 0 and left < @morning_cash) { return false }
  @cash = left
  @now = after
  true
}

fn counts_of(restaurant: Restaurant) -> Counts {
  var counts = Counts()
  for kind in all_gear { counts[kind.name] = restaurant.equipment.count(kind) }
  for cook in for_hire {
    counts[cook.name] = restaurant.posts.count(post => post.cook == cook)
  }

  counts
}

fn random_deal(edit rng: random.Rng, kinds: [Gear]) -> Deal {
  kind = kinds[rng.below(kinds.size)]
  cook = Unit.all[rng.below(5)]
  match rng.below(8) {
    0 => :hire(cook, :stove)
    1 => :dismiss(cook)
    2 | 3 => :buy(kind)
    4 | 5 => :sell(kind)
    6 => :trade(:back)
    else => :trade(:front)
  }
}

test "days of deals go as the model says, and going round in a circle never pays" (seed: u32) {
  var rng = random.new(seed)
  var restaurant = Restaurant.new(10 * rng.below(300)), earned = 0
  kinds = rng.sample(all_gear, rng.between(1, 6))  // With few kinds, the same kitchen recurs often.
  var last_seen = Map<List<Int>, (Int, Dollars)>()
  for day in 1..=10 {
    morning = counts_of(restaurant)
    morning_cash = restaurant.cash
    var model = Model { cash: morning_cash, morning_cash, now: morning, morning }
    var afternoon = Afternoon.new(18, restaurant.afternoon_minutes(), [], Pantry.new())
    for _ in 0..rng.below(40) {
      deal = random_deal(edit rng, kinds)
      if model.make(deal) {
        restaurant.make(deal, edit afternoon)
      } else {
        expect restaurant.make(deal, edit afternoon) fails _
      }

      expect counts_of(restaurant) == model.now and restaurant.cash == model.cash
      expect restaurant.spent == morning_cash - model.cash
      expect afternoon.minutes == 300 + 100 * (count(model.now, "dee") + count(model.now, "eli"))

      money = restaurant.cash - earned
      if last_seen.get(model.now.values()) is some((then, had)) {
        expect if then == day { money == had } else { money <= had }
      }

      last_seen[model.now.values()] = (day, money)
    }

    restaurant.make_final()
    profit = 10 * rng.between(-50, 80)
    restaurant.earn(profit)
    earned += profit
  }
}
