// Turns a line that the player typed into a command.
import printf
import ./clock
import ./equipment { Gear, all_gear }
import ./kitchen { Station }
import ./recipes { Dish, Ingredient, Resource }
import ./restaurant { Deal }
import ./schedule { Cook, Minute, Unit }

pub type Command =
  | help
  | quit
  | look
  | recipes
  | recipe(Dish)
  | shop
  | open
  | move_cook(Cook, Station)
  | deal(Deal)
  | prep(Prep)
  | call(Call)

// The commands for the afternoon's menu and prep.
pub type Prep = menu(List<Dish>) | prep(Ingredient, Size) | prep_auto

// The commands of the service.
pub type Call = next | wait | board | table(Int, TableCall)

// With no time, a dish starts now.
pub type TableCall = start_all | start(Dish, Minute?) | hold | cancel | bin(Dish)

// Why a line can't be read or obeyed, in words for the player.
pub data Refusal { message: Text }

pub fn refusal(message: Str) -> Refusal { Refusal { message } }

fn not_a(what: Str, word: Str) -> Refusal {
  refusal("'{printf.replace_control_chars(word)}' isn't {what}.")
}

fn parse_dish(word: Str) -> Dish { Dish.from_name(word) else fail not_a("a dish", word) }

fn parse_ingredient(word: Str) -> Ingredient {
  Ingredient.from_name(word) else fail not_a("an ingredient", word)
}

fn parse_cook(word: Str) -> Cook {
  Unit.all.first_where(unit => unit.gear is none and unit.name == word)
    else fail not_a("Ana, Bo, Cal, Dee or Eli", word)
}

fn parse_station(word: Str) -> Station {
  Resource.all.first_where(each => each.is_cook() and each.name == word)
    else fail not_a("the stove or the counter", word)
}

fn parse_gear(word: Str) -> Gear {
  all_gear.first_where(kind => kind.name == word)
    else fail not_a("front, back, oven, skillet, pot or tray", word)
}

fn parse_count(what: Str, word: Str) -> Size {
  number = word.to_int() else fail not_a(what, word)
  Size.of(number) else fail not_a(what, word)
}

fn parse_time(word: Str) -> Minute {
  clock.parse(word) else fail not_a("a time such as 19:05", word)
}

fn for_table(word: Str, call: TableCall) -> Command {
  :call(:table(parse_count("a table's number", word), call))
}

pub fn parse(line: Str) -> Command {
  lower = line.lower_ascii().replace(",", " ")
  words = lower.words().list()
  match words {
    ["help" | "?"] => :help
    ["quit"] => :quit
    ["look" | "menu" | "prep"] => :look
    ["recipes"] => :recipes
    ["recipe", dish] => :recipe(parse_dish(dish))
    ["menu", ..] => :prep(:menu(words[1..].map(word => parse_dish(word))))
    ["prep", "auto"] => :prep(:prep_auto)
    ["prep", ingredient, portions] => {
      :prep(:prep(parse_ingredient(ingredient), parse_count("a number of portions", portions)))
    }
    ["move", cook, station] => :move_cook(parse_cook(cook), parse_station(station))
    ["shop"] => :shop
    ["buy", kind] => :deal(:buy(parse_gear(kind)))
    ["sell", kind] => :deal(:sell(parse_gear(kind)))
    ["trade", "back", "front"] => :deal(:trade(:back))
    ["trade", "front", "back"] => :deal(:trade(:front))
    ["trade", ..] => fail refusal("The only trades are 'trade back front' and 'trade front back'.")
    ["hire", cook, station] => :deal(:hire(parse_cook(cook), parse_station(station)))
    ["hire", _] => fail refusal("Name a cook and a station, as in 'hire dee stove'.")
    ["dismiss", cook] => :deal(:dismiss(parse_cook(cook)))
    ["open"] => :open
    [] | ["next" | "n"] => :call(:next)
    ["board" | "b"] => :call(:board)
    ["wait" | "w"] => :call(:wait)
    ["start" | "s", number] => for_table(number, :start_all)
    ["start" | "s", number, dish] => for_table(number, :start(parse_dish(dish), none))
    ["start" | "s", number, dish, time] =>
      for_table(number, :start(parse_dish(dish), parse_time(time)))
    ["hold", number] => for_table(number, :hold)
    ["cancel", number] => for_table(number, :cancel)
    ["bin", number, dish] => for_table(number, :bin(parse_dish(dish)))
    else => fail refusal("I didn't follow that. Type 'help' for the commands.")
  }
}
