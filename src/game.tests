// The helpers for tests that type lines at the game. Those are in play/, with a file for each
// subject.
import ./equipment { Equipment }
import ./recipes { Dish, Ingredient }

// Games to start from.

// With this seed, table 1 orders a steak and a risotto, and table 2 comes at 19:09.
pub fn opened() -> Game {
  var game = Game.new(1)
  _ = play(edit game, ["menu steak bream risotto", "prep auto", "open"])
  game
}

// With this seed, the three guests of table 1 all come for fish.
pub fn fish_night(lines: [Str]) -> Game {
  var game = Game.new(3)
  _ = play(edit game, lines)
  game
}

// Dee is hired, a pot is bought and nothing is cooked, so the first night has ended at -$204.
pub fn closed_in_debt() -> Game {
  var game = Game.new(1)
  _ = play(edit game, [
    "menu steak bream risotto",
    "hire dee counter",
    "buy pot",
    "prep auto",
    "open",
  ])
  _ = wait_for_report(edit game)
  game
}

pub fn with_crowd(seed: Int, crowd: Crowd) -> Game {
  Game { ..Game.new(seed), crowd, phase: :afternoon(Afternoon.new(crowd, 300, [], Pantry.new())) }
}

pub fn on_day(seed: Int, day: Int) -> Game { Game { ..Game.new(seed), day } }

// Playing.

// Types each line, and returns the answer to the last.
pub fn play(edit game: Game, lines: [Str]) -> Text {
  var answer = ""
  for line in lines { answer = game.answer(line) }
  answer
}

pub fn cash_after(edit game: Game, lines: [Str]) -> Dollars {
  _ = play(edit game, lines)
  cash_of(game)
}

pub fn expect_refusal(edit game: Game, line: Str, reason: Str) {
  before = game
  expect game.answer(line) == "{reason}\n"
  expect game == before
}

// Starts each table as soon as it has ordered, and returns the last answer.
pub fn play_night(edit game: Game) -> Text {
  var answer = game.answer("open")
  while game.phase is :service(service, _, _) {
    for number in 1..=service.tables.size { _ = game.answer("start {number}") }
    answer = game.answer("wait")
  }

  answer
}

// Only lets time pass, and returns the night's report.
pub fn wait_for_report(edit game: Game) -> Text {
  while game.phase is :service(_, _, _) { _ = game.answer("wait") }
  game.answer("look")
}

pub fn one_of(edit rng: random.Rng, words: [Text]) -> Text { words[rng.below(words.size)] }

// Mostly lines that make sense at that point in the game, though not always good ones.
pub fn random_line(game: Game, edit rng: random.Rng) -> Text {
  dishes: List<Text> = Dish.all.map(dish => "{dish.name}")
  cook = one_of(edit rng, ["ana", "bo", "cal", "dee", "eli"])
  station = one_of(edit rng, ["stove", "counter"])
  thing = one_of(edit rng, ["front", "back", "oven", "skillet", "pot", "tray"])
  if rng.chance(if game.phase is :afternoon(_) { 0.5 } else { 0.05 }) {
    return one_of(edit rng, [
      "buy {thing}",
      "sell {thing}",
      "trade back front",
      "trade front back",
      "hire {cook} {station}",
      "dismiss {cook}",
      "shop",
    ])
  }

  move = "move {cook} {station}"
  :service(service, _, _) = game.phase else {
    menu = "menu {rng.sample(dishes, rng.between(1, 12)).join(" ")}"
    prep = "prep {Ingredient.all[rng.below(Ingredient.all.size)].name} {rng.below(99)}"
    return one_of(edit rng, [menu, prep, move, "prep auto", "open", "next", "help", "recipes"])
  }

  number = service.tables.size + 1 - rng.below(6)
  dish = one_of(edit rng, service.menu.map(each => "{each.name}"))
  time = "{19 + rng.below(2)}:{rng.below(60).zero_pad(2)}"
  one_of(edit rng, [
    "start {number}",
    "start {number}",
    "start {number} {dish}",
    "start {number} {dish} {time}",
    "hold {number}",
    "cancel {number}",
    "bin {number} {dish}",
    move,
    "board",
    "next",
    "wait",
  ])
}

// Reading a screen.

pub fn bottleneck(screen: Str) -> Text {
  line = screen.lines().first_where(line => line.contains("<- the bottleneck")) else return ""
  line.trim().cut_text("  ").0
}

// The share of the rush that the chart gives for that kind of cook or equipment.
pub fn load_of(screen: Str, label: Str) -> Text {
  row = screen.lines().first_where(line => line.starts_with("  {label}  ")) else return ""
  row.words().first_where(word => word.ends_with("%")) else ""
}

pub fn remedy(screen: Str) -> Text {
  screen.lines().first_where(line => line.contains("ease the bottleneck")) else ""
}

// Reaching into a game, whose fields other tests can't see.

pub fn cash_of(game: Game) -> Dollars { game.restaurant.cash }
pub fn crowd_of(game: Game) -> Crowd { game.crowd }
pub fn equipment_of(game: Game) -> Equipment { game.restaurant.equipment }

pub fn afternoon_of(game: Game) -> read Afternoon? {
  if game.phase is :afternoon(afternoon) { afternoon } else { none }
}

pub fn service_of(game: Game) -> read Service? {
  if game.phase is :service(service, _, _) { service } else { none }
}

pub fn earn(edit game: Game, amount: Dollars) { game.restaurant.earn(amount) }
pub fn make_deals_final(edit game: Game) { game.restaurant.make_final() }

// Random play, which is tested here because it calls the game's private functions.

// What the cash and the ingredients that have been paid for are worth together.
fn worth(game: Game, kept: Pantry) -> Dollars {
  game.restaurant.cash + Ingredient.all.sum(each => kept.count(each) * each.cost)
}

// What a night should add to that, worked out from its record without the game's accounts.
fn gain(service: Service) -> Dollars {
  var total = -200 - 70 * (service.kitchen.posts.size - 3)
  for table in service.tables {
    if table.held_at is not none { total -= 2 * table.party.guests.size }
    for loss in table.ticket.losses {
      total -= loss.batch.portions * (loss.batch.dish.main.cost + loss.batch.dish.side.cost)
    }

    if table.ticket.outcome is not :served(_) { continue }
    for item in table.ticket.items {
      dish = item.batch.dish
      total += item.batch.portions * (dish.price - dish.main.cost - dish.side.cost)
    }
  }

  binned = Ingredient.all.filter(each => each is not (:braise | :cheese | :stock | :dough))
  total - binned.sum(each => service.pantry.count(each) * each.cost)
}

// What the answer says that a deal has cost, if it's about one.
fn quoted_cost(answer: Str) -> Dollars {
  words = answer.words().list()
  ["You", verb, ..] = words else return 0
  if verb is not ("buy" | "sell" | "trade" | "hire" | "dismiss") { return 0 }
  amount = words
      .first_where(word => word.starts_with("$"))
      ?.trim_prefix("$")
      .trim_suffix(",")
      .to_int()
    else panic("a deal has a price")
  if verb is "buy" | "hire" or words.has("pay") { amount } else { -amount }
}

test "any play gets whole lines that fit the screen, and a refusal changes nothing" (
  seed: u32,
  crowd: Crowd,
) {
  set_time_limit(120s)
  var rng = random.new(seed), game = with_crowd(seed, crowd)
  for _ in 0..300 {
    before = game
    answer = game.obey(command.parse(random_line(game, edit rng))) catch Refusal { message } {
      expect game == before
      "{message}\n"
    }

    expect answer.ends_with("\n")
    expect answer.lines().first_where(line => line.size > 80) == none
  }
}

test "over days of any play, every dollar and every portion is accounted for" (seed: u32) {
  set_time_limit(120s)
  var rng = random.new(seed), game = Game.new(seed), expected: Dollars = 500
  while game.day <= 3 {
    line = random_line(game, edit rng)
    before = game.phase
    expected -= quoted_cost(game.answer(line))
    :closed(_, tomorrow) = game.phase else continue

    // The game doesn't keep a night that has closed, so its last move is played again on a copy.
    :service(night, _, _) = before else continue
    :call(last) = command.parse(line) else panic("only a call can end the night")
    var ended = copy night
    _ = obey_in_service(edit ended, last)
    expected += gain(ended)
    expect worth(game, tomorrow.kept) == expected
  }
}
