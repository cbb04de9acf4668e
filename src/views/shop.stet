// Shows what can be bought and sold, and how a deal went.
import /src/accounts { hired_cook_wages }
import /src/equipment { Burner, Gear, all_gear, most, other_burner }
import /src/recipes { Dollars }
import /src/restaurant { Deal, DealRefusal, Restaurant, for_hire, minutes_per_cook }
import /src/schedule { Cook }
import ./format { indented_table, money, paragraph, plural }

fn gear_row(restaurant: Restaurant, kind: Gear) -> List<Text> {
  var notes = List<Text>()
  if restaurant.limit_on(:buy(kind)) is not none { notes.push("at the limit") }
  if restaurant.limit_on(:sell(kind)) is not none { notes.push("must keep it") }

  [
    kind.name,
    "{restaurant.equipment.count(kind)}",
    limit(kind),
    money(restaurant.cost(:buy(kind))),
    money(-restaurant.cost(:sell(kind))),
    notes.join(", "),
  ]
}

// What the player types to make the deal.
pub fn command_for(deal: Deal) -> Text {
  match deal {
    :buy(kind) => "buy {kind.name}"
    :sell(kind) => "sell {kind.name}"
    :trade(given) => "trade {given.name} {other_burner(given).name}"
    :hire(cook, station) => "hire {cook.name} {station.name}"
    :dismiss(cook) => "dismiss {cook.name}"
  }
}

fn trade_line(restaurant: Restaurant, given: Burner) -> Text {
  cost = restaurant.cost(:trade(given))
  verb = if cost < 0 { "returns" } else { "costs" }
  quote = "'{command_for(:trade(given))}' {verb} {money(cost.abs())}."
  reason = restaurant.limit_on(:trade(given)) else return "{quote}\n"
  "{quote} {objection(restaurant, reason)}\n"
}

fn cook_line(restaurant: Restaurant, cook: Cook) -> Text {
  fee = money(restaurant.fee_for(cook))
  station =
    restaurant.station_of(cook) else return "{cook.label} isn't hired. Hiring costs {fee}.\n"
  "{cook.label} is at the {station.name}. Dismissing returns {fee}.\n"
}

pub fn price_list(restaurant: Restaurant) -> Text {
  rows = all_gear.map(kind => gear_row(restaurant, kind))
  indented_table([["thing", "have", "limit", "buy", "sell"]] + rows, [
    :left,
    :right,
    :left,
    :right,
    :right,
  ])
    + trade_line(restaurant, :back)
    + trade_line(restaurant, :front)
    + for_hire.map(cook => cook_line(restaurant, cook)).join("")
    + "Each adds {money(hired_cook_wages)} to a night's wages, "
    + "and {minutes_per_cook} minutes to the afternoon.\n"
    + "You have {money(restaurant.cash)} in hand.\n"
}

// The deal has just been made, at that cost.
pub fn receipt(restaurant: Restaurant, deal: Deal, cost: Dollars) -> Text {
  what = match deal {
    :buy(kind) => "You buy another {kind.label} for {money(cost)}"
    :sell(kind) => "You sell one {kind.label} for {money(-cost)}"
    :trade(given) => {
      terms = if cost < 0 { "get {money(-cost)} back" } else { "pay {money(cost)}" }
      "You trade a {given.label} for a {other_burner(given).name} one, {terms}"
    }
    :hire(cook, station) => "You hire {cook.label} at the {station.name} for {money(cost)}"
    :dismiss(cook) => "You dismiss {cook.label}, get {money(-cost)} back"
  }

  paragraph("{what}, and have {money(restaurant.cash)} in hand.")
}

fn limit(kind: Gear) -> Text {
  "{most(kind)} {if kind is :front | :back { "burners in all" } else { plural(kind) }}"
}

pub fn objection(restaurant: Restaurant, reason: DealRefusal) -> Text {
  match reason {
    :at_limit(kind) => "You're at the limit of {limit(kind)}."
    :last_one(kind) => "You have to keep at least one {kind.label}."
    :already_hired(cook) => "{cook.label} already works here."
    :not_hired(cook) => "{cook.label} hasn't been hired."
    :permanent(cook) => "{cook.label} can't be dismissed. Only Dee and Eli can."
    :needed_for_prep(cook, over) =>
      "Without {cook.label}, today's prep would be {over.with_noun("minute")} too long."
    :too_dear(cost) => "That costs {money(cost)}, and you have {money(restaurant.cash)} in hand."
  }
}
