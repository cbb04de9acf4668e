// Kitchens and small nights, set up by hand, that several modules' tests share.
import ./equipment { Equipment, usual_equipment }
import ./guests { Guest, Party }
import ./kitchen { Kitchen, usual_posts }
import ./pantry { Pantry }
import ./recipes { Batch, Craving, Dish }
import ./schedule { Minute }
import ./service { Service }

pub fn usual_kitchen() -> Kitchen { Kitchen.new(usual_posts, usual_equipment) }

// A hungry party hopes to eat within 24 minutes, and leaves after 38. Each guest orders the first
// dish that they crave, or with a whim of 1, the second.
pub fn party(arrives: Minute, cravings: [Craving], whim: Size = 0) -> Party {
  Party { arrives, mood: :hungry, guests: cravings.map(craving => Guest { craving, whim }) }
}

const usual_menu: List<Dish> = [:steak, :scallops, :risotto]

// Opens with the ingredients for that many portions of each dish.
pub fn night(
  parties: [Party],
  portions: Size = 10,
  menu: [Dish] = usual_menu,
  equipment: Equipment = usual_equipment,
) -> Service {
  night_with(menu.map(dish => (dish, portions)), parties, equipment)
}

// Opens with these dishes as the menu, and the ingredients for the portions beside each.
pub fn night_with(
  stock: [(Dish, Size)],
  parties: [Party],
  equipment: Equipment = usual_equipment,
) -> Service {
  var pantry = Pantry.new()
  for (dish, portions) in stock {
    for _ in 0..portions { pantry.deposit(Batch { dish, portions: 1 }) }
  }

  Service.open(stock.map(((dish, _)) => dish), pantry, usual_posts, equipment, parties)
}

pub fn play_until(edit service: Service, minute: Minute) {
  while service.now < minute { service.play_turn() }
}
