// The money side of a night that has ended: takings, costs and waste.
import ./pantry { Pantry }
import ./recipes { Batch, Dollars, Ingredient }
import ./restaurant { for_hire }
import ./service { Service }
import ./ticket { Loss }

const usual_wages: Dollars = 200
pub const hired_cook_wages: Dollars = 70
pub const bread_per_guest: Dollars = 2

pub type Waste =
  | plates(table_number: Int, loss: Loss)
  | leftovers(ingredient: Ingredient, portions: Size)

fn cost_to_make(batch: Batch) -> Dollars {
  batch.portions * batch.dish.ingredients().sum(ingredient => ingredient.cost)
}

pub fn Waste.cost(self) -> Dollars {
  match self {
    :plates(_, loss) => cost_to_make(loss.batch)
    :leftovers(ingredient, portions) => portions * ingredient.cost
  }
}

// The waste was paid for with the other ingredients, so it isn't taken off the profit again.
pub data Accounts {
  takings: Dollars,
  ingredients: Dollars,
  bread: Dollars,
  wages: Dollars,
  waste: List<Waste>,
  kept: Pantry,
}

pub fn Accounts.profit(self) -> Dollars { @takings - @ingredients - @bread - @wages }

pub fn Accounts.waste_bill(self) -> Dollars { @waste.sum(waste => waste.cost()) }

// `ingredients` is what this afternoon's prep cost.
pub fn settle(service: Service, ingredients: Dollars) -> Accounts {
  require service.is_over()

  var takings = 0, bread = 0, waste = List<Waste>(), kept = Pantry.new()
  for table in service.tables {
    if table.ticket.outcome is :served(_) {
      takings += table.ticket.items.sum(item => item.batch.portions * item.batch.dish.price)
    }

    if table.held_at is not none { bread += table.party.guests.size * bread_per_guest }
    for loss in table.ticket.losses { waste.push(:plates(table.number, loss)) }
  }

  for ingredient in Ingredient.all {
    portions = service.pantry.count(ingredient)
    if portions == 0 { continue }
    if ingredient.keeps {
      kept.set(ingredient, portions)
    } else {
      waste.push(:leftovers(ingredient, portions))
    }
  }

  hired = for_hire.count(cook => service.kitchen.units().has(cook))
  wages = usual_wages + hired * hired_cook_wages
  Accounts { takings, ingredients, bread, wages, waste, kept }
}
