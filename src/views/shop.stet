// Shows what can be bought and sold, and how a deal went.
import /src/equipment { Gear, most }
import /src/recipes { Dollars }
import /src/restaurant { Deal, DealRefusal, Restaurant }
import ./format { money }

// The deal has just been made, at that cost.
pub fn receipt(restaurant: Restaurant, deal: Deal, cost: Dollars) -> Text {
  what = match deal {
    :buy(kind) => "You buy another {kind.label} for {money(cost)}"
    :sell(kind) => "You sell one {kind.label} for {money(-cost)}"
  }

  "{what}, and have {money(restaurant.cash)} in hand.\n"
}

fn limit(kind: Gear) -> Text {
  match kind {
    :front | :back => "{most(kind)} burners in all"
    :oven => "{most(kind)} oven shelves"
    else => most(kind).with_noun(kind.label)
  }
}

pub fn objection(restaurant: Restaurant, reason: DealRefusal) -> Text {
  match reason {
    :at_limit(kind) => "You're at the limit of {limit(kind)}."
    :last_one(kind) => "You have to keep at least one {kind.label}."
    :too_dear(cost) => "That costs {money(cost)}, and you have {money(restaurant.cash)} in hand."
  }
}
