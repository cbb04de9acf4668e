// Shows what can be bought and sold, and how a deal went.
import /src/equipment { Gear, most }
import /src/recipes { Dollars }
import /src/restaurant { Deal, DealRefusal, Restaurant }
import ./format { money }

// The deal has just been made, at that cost.
pub fn receipt(restaurant: Restaurant, deal: Deal, cost: Dollars) -> Text {
  what = match deal {
    :buy(kind) => "You buy another {kind.label} for {money(cost)}"
    :sell(kind) => "You sell one {kind.label} for {money(-cost)}"
    :hire(cook, station) => "You hire {cook.label} at the {station.name} for {money(cost)}"
    :dismiss(cook) => "You dismiss {cook.label}, get {money(-cost)} back"
  }

  "{what}, and have {money(restaurant.cash)} in hand.\n"
}

fn limit(kind: Gear) -> Text {
  match kind {
    :front | :back => "{most(kind)} burners in all"
    :oven => "{most(kind)} oven shelves"
    else => most(kind).with_noun(kind.label)
  }
}

pub fn objection(restaurant: Restaurant, reason: DealRefusal) -> Text {
  match reason {
    :at_limit(kind) => "You're at the limit of {limit(kind)}."
    :last_one(kind) => "You have to keep at least one {kind.label}."
    :already_hired(cook) => "{cook.label} already works here."
    :not_hired(cook) => "{cook.label} hasn't been hired."
    :permanent(cook) => "{cook.label} can't be dismissed. Only Dee and Eli can."
    :needed_for_prep(cook, over) =>
      "Without {cook.label}, today's prep would be {over.with_noun("minute")} too long."
    :too_dear(cost) => "That costs {money(cost)}, and you have {money(restaurant.cash)} in hand."
  }
}
