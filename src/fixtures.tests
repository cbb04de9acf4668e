// Small nights, set up by hand, that several modules' tests share.
import ./equipment { Equipment, usual_equipment }
import ./guests { Guest, Party }
import ./kitchen { usual_posts }
import ./pantry { Pantry }
import ./recipes { Batch, Craving, Dish }
import ./schedule { Minute }
import ./service { Service }

// A hungry party hopes to eat within 24 minutes, and leaves after 38.
pub fn party(arrives: Minute, cravings: [Craving]) -> Party {
  Party { arrives, mood: :hungry, guests: cravings.map(craving => Guest { craving, whim: 0 }) }
}

const usual_menu: List<Dish> = [:steak, :scallops, :risotto]

// Opens with the ingredients for that many portions of each dish.
pub fn night(
  parties: [Party],
  portions: Size = 10,
  menu: [Dish] = usual_menu,
  equipment: Equipment = usual_equipment,
) -> Service {
  var pantry = Pantry.new()
  for dish in menu {
    for _ in 0..portions { pantry.deposit(Batch { dish, portions: 1 }) }
  }

  Service.open(menu, pantry, usual_posts, equipment, parties)
}

pub fn play_until(edit service: Service, minute: Minute) {
  while service.now < minute { service.play_turn() }
}
