import ./equipment { Equipment }
import ./recipes { Dish, Ingredient }

// Games to start from.

// With this seed, table 1 orders a steak and a risotto, and table 2 comes at 19:09.
pub fn opened() -> Game {
  var game = Game.new(1)
  _ = play(edit game, ["menu steak bream risotto", "prep auto", "open"])
  game
}

// With this seed, the three guests of table 1 all come for fish.
pub fn fish_night(lines: [Str]) -> Game {
  var game = Game.new(3)
  _ = play(edit game, lines)
  game
}

// Dee is hired, a pot is bought and nothing is cooked, so the first night has ended at -$204.
pub fn closed_in_debt() -> Game {
  var game = Game.new(1)
  _ = play(edit game, [
    "menu steak bream risotto",
    "hire dee counter",
    "buy pot",
    "prep auto",
    "open",
  ])
  _ = wait_for_report(edit game)
  game
}

pub fn with_crowd(seed: Int, crowd: Crowd) -> Game {
  Game { ..Game.new(seed), crowd, phase: :afternoon(Afternoon.new(crowd, 300, [], Pantry.new())) }
}

pub fn on_day(seed: Int, day: Int) -> Game { Game { ..Game.new(seed), day } }

// Playing.

// Types each line, and returns the answer to the last.
pub fn play(edit game: Game, lines: [Str]) -> Text {
  var answer = ""
  for line in lines { answer = game.answer(line) }
  answer
}

pub fn cash_after(edit game: Game, lines: [Str]) -> Dollars {
  _ = play(edit game, lines)
  cash_of(game)
}

pub fn expect_refusal(edit game: Game, line: Str, reason: Str) {
  before = game
  expect game.answer(line) == "{reason}\n"
  expect game == before
}

// Starts each table as soon as it has ordered, and returns the last answer.
pub fn play_night(edit game: Game) -> Text {
  var answer = game.answer("open")
  while game.phase is :service(service, _) {
    for number in 1..=service.tables.size { _ = game.answer("start {number}") }
    answer = game.answer("wait")
  }

  answer
}

// Only lets time pass, and returns the night's report.
pub fn wait_for_report(edit game: Game) -> Text {
  while game.phase is :service(_, _) { _ = game.answer("wait") }
  game.answer("look")
}

pub fn one_of(edit rng: random.Rng, words: [Text]) -> Text { words[rng.below(words.size)] }

// Mostly lines that make sense at that point in the game, though not always good ones.
pub fn random_line(game: Game, edit rng: random.Rng) -> Text {
  dishes: List<Text> = Dish.all.map(dish => "{dish.name}")
  cook = one_of(edit rng, ["ana", "bo", "cal", "dee", "eli"])
  station = one_of(edit rng, ["stove", "counter"])
  thing = one_of(edit rng, ["front", "back", "oven", "skillet", "pot", "tray"])
  if rng.chance(if game.phase is :afternoon(_) { 0.5 } else { 0.05 }) {
    return one_of(edit rng, [
      "buy {thing}",
      "sell {thing}",
      "trade back front",
      "trade front back",
      "hire {cook} {station}",
      "dismiss {cook}",
      "shop",
    ])
  }

  move = "move {cook} {station}"
  :service(service, _) = game.phase else {
    menu = "menu {rng.sample(dishes, rng.between(1, 12)).join(" ")}"
    prep = "prep {Ingredient.all[rng.below(Ingredient.all.size)].name} {rng.below(99)}"
    return one_of(edit rng, [menu, prep, move, "prep auto", "open", "next", "help", "recipes"])
  }

  number = service.tables.size + 1 - rng.below(6)
  dish = one_of(edit rng, service.menu.map(each => "{each.name}"))
  time = "{19 + rng.below(2)}:{rng.below(60).zero_pad(2)}"
  one_of(edit rng, [
    "start {number}",
    "start {number}",
    "start {number} {dish}",
    "start {number} {dish} {time}",
    "hold {number}",
    "cancel {number}",
    "bin {number} {dish}",
    move,
    "board",
    "next",
    "wait",
  ])
}

// Reading a screen.

pub fn bottleneck(screen: Str) -> Text {
  line = screen.lines().first_where(line => line.contains("<- the bottleneck")) else return ""
  line.trim().cut_text("  ").0
}

// The share of the rush that the chart gives for that kind of cook or equipment.
pub fn load_of(screen: Str, label: Str) -> Text {
  row = screen.lines().first_where(line => line.starts_with("  {label}  ")) else return ""
  row.words().first_where(word => word.ends_with("%")) else ""
}

pub fn remedy(screen: Str) -> Text {
  screen.lines().first_where(line => line.contains("ease the bottleneck")) else ""
}

// Reaching into a game, whose fields other tests can't see.

pub fn cash_of(game: Game) -> Dollars { game.restaurant.cash }
pub fn crowd_of(game: Game) -> Crowd { game.crowd }
pub fn equipment_of(game: Game) -> Equipment { game.restaurant.equipment }

pub fn afternoon_of(game: Game) -> read Afternoon? {
  if game.phase is :afternoon(afternoon) { afternoon } else { none }
}

pub fn service_of(game: Game) -> read Service? {
  if game.phase is :service(service, _) { service } else { none }
}

pub fn earn(edit game: Game, amount: Dollars) { game.restaurant.earn(amount) }
pub fn make_deals_final(edit game: Game) { game.restaurant.make_final() }

test "the menu decides what the bottleneck will be" {
  var game = Game.new(1)
  expect bottleneck(game.answer("menu steak mussels ravioli")) == "front burner"
  expect bottleneck(game.answer("menu stew chowder risotto")) == "back burner"
  expect bottleneck(game.answer("menu pie bream souffle")) == "oven shelf"
}

test "any play gets whole lines that fit the screen, and a refusal changes nothing" (
  seed: u32,
  crowd: Crowd,
) {
  set_time_limit(120s)
  var rng = random.new(seed), game = with_crowd(seed, crowd)
  for _ in 0..300 {
    before = game
    answer = game.obey(command.parse(random_line(game, edit rng))) catch Refusal { message } {
      expect game == before
      "{message}\n"
    }

    expect answer.ends_with("\n")
    expect answer.lines().first_where(line => line.size > 80) == none
  }
}

// What the cash and the ingredients that have been paid for are worth together.
fn worth(game: Game, kept: Pantry) -> Dollars {
  game.restaurant.cash + Ingredient.all.sum(each => kept.count(each) * each.cost)
}

// What a night should add to that, worked out from its record without the game's accounts.
fn gain(service: Service) -> Dollars {
  var total = -200 - 70 * (service.kitchen.posts.size - 3)
  for table in service.tables {
    if table.held_at is not none { total -= 2 * table.party.guests.size }
    for loss in table.ticket.losses {
      total -= loss.batch.portions * (loss.batch.dish.main.cost + loss.batch.dish.side.cost)
    }

    if table.ticket.outcome is not :served(_) { continue }
    for item in table.ticket.items {
      dish = item.batch.dish
      total += item.batch.portions * (dish.price - dish.main.cost - dish.side.cost)
    }
  }

  binned = Ingredient.all.filter(each => each is not (:braise | :cheese | :stock | :dough))
  total - binned.sum(each => service.pantry.count(each) * each.cost)
}

// What the answer says that a deal has cost, if it's about one.
fn quoted_cost(answer: Str) -> Dollars {
  words = answer.words().list()
  ["You", verb, ..] = words else return 0
  if verb is not ("buy" | "sell" | "trade" | "hire" | "dismiss") { return 0 }
  amount = words
      .first_where(word => word.starts_with("$"))
      ?.trim_prefix("$")
      .trim_suffix(",")
      .to_int()
    else panic("a deal has a price")
  if verb is "buy" | "hire" or words.has("pay") { amount } else { -amount }
}

test "over days of any play, every dollar and every portion is accounted for" (seed: u32) {
  set_time_limit(120s)
  var rng = random.new(seed), game = Game.new(seed), expected: Dollars = 500
  while game.day <= 3 {
    line = random_line(game, edit rng)
    before = game.phase
    expected -= quoted_cost(game.answer(line))
    :closed(_, tomorrow) = game.phase else continue

    // The game doesn't keep a night that has closed, so its last move is played again on a copy.
    :service(night, _) = before else continue
    :call(last) = command.parse(line) else panic("only a call can end the night")
    var ended = copy night
    _ = obey_in_service(edit ended, last)
    expected += gain(ended)
    expect worth(game, tomorrow.kept) == expected
  }
}

test "a burner that's bought eases the forecast, and selling it that day undoes it all" {
  var game = Game.new(1)
  screen = game.answer("menu steak bream risotto")
  expect bottleneck(screen) == "back burner" and load_of(screen, "back burner") == "65%"
  expect screen.contains("%\n'buy back' would ease the bottleneck, for $400.\n")

  bought = game.answer("buy back")
  expect bought.starts_with("You buy another back burner for $400, and have $100 in hand.\n")
  expect load_of(bought, "back burner") == "43%"
  expect bottleneck(bought) == "counter cook" and load_of(bought, "counter cook") == "60%"
  expect bought.ends_with("%\n'hire dee counter' would ease the bottleneck, for $200.\n")
  expect_refusal(edit game, "buy oven", "That costs $300, and you have $100 in hand.")

  sold = game.answer("sell back")
  expect sold.starts_with("You sell one back burner for $400, and have $500 in hand.\n")
  expect load_of(sold, "back burner") == "65%"
}

test "a third back burner lands three simmering dishes sooner" {
  var game = Game.new(7), usual = Game.new(7)
  expect play(edit usual, ["menu stew chowder risotto", "prep auto", "open"])
    .contains("'start 1' lands it at 19:27")
  expect play(edit game, ["menu stew chowder risotto", "buy back", "prep auto", "open"])
    .contains("'start 1' lands it at 19:15")
  screen = play(edit game, ["start 1", "board"])
  busy = screen.lines().filter(row => row.starts_with("back") and row.ends_with("-"))
  expect busy.map(row => row[..6]) == ["back 1", "back 2", "back 3"]
  expect_refusal(edit game, "buy pot", "That has to wait for the afternoon.")
  expect_refusal(edit game, "hire dee stove", "That has to wait for the afternoon.")
  expect game.answer("shop").contains("  back        3  6 burners in all  $400  $200\n")
  expect wait_for_report(edit game).contains("Came at 19:00, served at 19:15.")
  expect_refusal(edit game, "sell pot", "That has to wait for the afternoon.")
}

test "a burner that's sold is gone for good once the doors open" {
  var game = Game.new(1), usual = Game.new(1)
  expect game.answer("sell back") == "You sell one back burner for $200, and have $700 in hand.\n"
  expect_refusal(edit game, "sell back", "You have to keep at least one back burner.")
  _ = play(edit game, ["menu stew risotto", "prep auto"])
  var undone = copy game
  expect cash_after(edit undone, ["buy back"]) == 500

  expect play(edit usual, ["menu stew risotto", "prep auto", "open"]).contains("lands it at 19:15")
  expect game.answer("open").contains("'start 1' lands it at 19:29")
  expect not game.answer("board").contains("back 2")
  _ = wait_for_report(edit game)
  _ = game.answer("next")
  expect game.answer("shop")
    .contains("  back        1  6 burners in all  $400  $200  must keep it\n")
}

test "there are six burners at most, between the front and the back" {
  var game = Game.new(1)
  _ = play(edit game, ["sell oven", "sell skillet", "sell skillet", "sell tray", "sell tray"])
  expect cash_after(edit game, ["sell pot"]) == 800
  expect cash_after(edit game, ["buy back", "buy back"]) == 0
  expect_refusal(edit game, "buy pot", "That costs $30, and you have $0 in hand.")
  expect cash_after(edit game, ["sell back"]) == 400
  expect cash_after(edit game, ["buy front"]) == 0
  earn(edit game, 400)
  expect_refusal(
    edit game,
    each("buy front", "buy back"),
    "You're at the limit of 6 burners in all.",
  )
}

test "a hired cook lengthens the afternoon, and stays while the prep needs them" {
  var game = Game.new(1)
  hired = play(edit game, ["menu steak bream risotto", "hire dee counter"])
  expect hired.starts_with("You hire Dee at the counter for $200, and have $300 in hand.\n")
  expect load_of(hired, "counter cook") == "30%"
  expect game.answer("prep auto").contains("Prep takes 183 of 400 minutes")
  expect_refusal(edit game, "prep beef 81", "There's only time for 80 portions.")
  _ = game.answer("prep beef 48")
  expect_refusal(edit game, "dismiss dee", "Without Dee, today's prep would be 3 minutes too long.")
  expect play(edit game, ["prep beef 47", "dismiss dee"])
    .starts_with("You dismiss Dee, get $200 back, and have $500 in hand.\n")
  expect game.answer("look").contains("Prep takes 300 of 300 minutes")
}

test "a hired cook is paid, and debt doesn't stop the deals that cost nothing" {
  var game = closed_in_debt()
  screen = game.answer("look")
  expect screen.contains("  wages                        -$270\n")
  expect screen.contains("Profit: -$444\n") and screen.contains("You have -$204.")
  expect screen.contains("\nSpent on the kitchen: $260, which the profit leaves out.\n")
  expect game.answer("next").contains("Prep takes 0 of 400 minutes")
  expect_refusal(edit game, "buy tray", "That costs $60, and you have -$204 in hand.")
  expect cash_after(edit game, ["sell pot"]) == -174
  expect game.answer("dismiss dee").starts_with("You dismiss Dee, get $0 back, and have -$174")
  expect game.answer("hire dee stove")
    .starts_with("You hire Dee at the stove for $0, and have -$174")
}

fn second_day_in_debt() -> Game {
  var game = closed_in_debt()
  expect cash_after(edit game, ["next"]) == -204
  game
}

test "in debt, a sale can be undone" {
  var game = second_day_in_debt()
  expect cash_after(edit game, ["sell oven"]) == -54
  expect cash_after(edit game, ["buy oven"]) == -204
  expect equipment_of(game).oven == 2
  expect_refusal(edit game, "buy pot", "That costs $60, and you have -$204 in hand.")
}

test "in debt, what the day's deals have raised can be spent, and no more" {
  var game = second_day_in_debt()
  expect cash_after(edit game, ["sell oven", "buy tray", "buy tray"]) == -174
  expect_refusal(edit game, "buy skillet", "That costs $60, and you have -$174 in hand.")
  expect_refusal(edit game, "buy oven", "That costs $150, and you have -$174 in hand.")
  expect cash_after(edit game, ["sell tray", "sell tray", "buy oven"]) == -204
}

test "a day that begins with money can't be dealt into debt" {
  var game = Game.new(1)
  _ = game.answer("buy oven")
  expect_refusal(edit game, "buy back", "That costs $400, and you have $200 in hand.")
}

test "only Dee and Eli come and go, in either order" {
  var game = Game.new(1)
  expect_refusal(edit game, "move dee stove", "Dee hasn't been hired.")
  expect_refusal(edit game, "dismiss eli", "Eli hasn't been hired.")
  expect_refusal(edit game, "dismiss ana", "Ana can't be dismissed. Only Dee and Eli can.")
  expect_refusal(edit game, "hire bo stove", "Bo already works here.")
  expect_refusal(edit game, "hire dee", "Name a cook and a station, as in 'hire dee stove'.")
  expect_refusal(edit game, "buy stove", "'stove' isn't front, back, oven, skillet, pot or tray.")
  expect_refusal(edit game, "sell ana", "'ana' isn't front, back, oven, skillet, pot or tray.")
  expect cash_after(edit game, ["hire eli stove"]) == 300
  expect_refusal(edit game, "hire eli counter", "Eli already works here.")
  expect play(edit game, ["menu pie", "prep auto", "open", "board"])
    .contains("\nCal\nEli\nfront 1\n")
  expect_refusal(edit game, "move dee stove", "Dee hasn't been hired.")
}

test "five cooks are listed in order, on lines that fit" {
  var game = Game.new(1)
  expect play(edit game, ["hire eli counter", "hire dee stove", "move dee counter"]).lines() == [
    "You'll open with Ana at the stove, Bo at the stove, Cal at the counter, Dee at",
    "    the counter and Eli at the counter.",
  ]

  expect play(edit game, ["menu pie", "prep auto", "open", "move eli stove"]).lines()[..2] == [
    "Cooks: Ana on stove, Bo on stove, Cal on counter, Dee on counter and Eli on",
    "    stove (19:02).",
  ]
}

test "the shop quotes what each deal would come to now" {
  var game = Game.new(1)
  earn(edit game, 1000)
  _ = play(edit game, [
    "sell front", "buy back", "buy back", "buy back", "sell pot", "hire eli stove",
  ])
  expect game.answer("shop").lines() == [
    "  thing    have  limit              buy  sell",
    "  front       1  6 burners in all  $300  $300  at the limit, must keep it",
    "  back        5  6 burners in all  $400  $400  at the limit",
    "  oven        2  4 oven shelves    $300  $150",
    "  skillet     3  5 skillets         $60   $30",
    "  pot         2  5 pots             $30   $30",
    "  tray        3  5 trays            $60   $30",
    "'trade back front' returns $100.",
    "'trade front back' costs $100. You have to keep at least one front burner.",
    "Dee isn't hired. Hiring costs $200.",
    "Eli is at the stove. Dismissing returns $200.",
    "Each adds $70 to a night's wages, and 100 minutes to the afternoon.",
    "You have $430 in hand.",
  ]
}

test "the forecast prices a deal as the shop does, or names the limit" {
  var game = Game.new(1)
  earn(edit game, 1000)
  expect remedy(play(edit game, ["menu stew", "sell back"]))
    == "'buy back' would ease the bottleneck, for $200."
  expect remedy(play(edit game, ["buy front", "buy front", "buy front"]))
    == "'trade front back' would ease the bottleneck, and return $100."

  // Three back burners are at 60% here, and two front ones would be too.
  expect remedy(play(edit game, [
    "trade front back", "trade front back", "buy pot", "menu steak chowder",
  ])) == "No command would ease the bottleneck. You're at the limit of 6 burners in all."
}

test "the forecast points to the cheaper cook, and with nobody left to hire, to a move" {
  var game = Game.new(1)
  earn(edit game, 1000)
  _ = play(edit game, ["hire eli stove", "menu salad", "prep auto", "open"])
  _ = wait_for_report(edit game)
  expect remedy(play(edit game, ["next", "dismiss eli"]))
    == "'hire eli counter' would ease the bottleneck, for $0."
  expect remedy(play(edit game, [
    "hire eli stove",
    "hire dee stove",
    each("look", "move cal stove"),
  ])) == "'move eli counter' would ease the bottleneck, for $0."
  for cook in ["ana", "bo", "cal", "dee", "eli"] { _ = game.answer("move {cook} counter") }
  expect remedy(game.answer("look"))
    == "No command would ease the bottleneck. You're at the limit of 5 cooks."
}

test "a burner sold and one of the other kind bought come to $100, but only on the same day" {
  var game = Game.new(1)
  expect cash_after(edit game, each(["sell back", "buy front"], ["buy front", "sell back"])) == 400
  expect cash_after(edit game, each(["sell front", "buy back"], ["buy back", "sell front"])) == 500

  _ = play(edit game, ["sell back", "menu steak mussels ravioli", "prep auto"])
  _ = play_night(edit game)
  expect play(edit game, ["next", "buy front"])
    .starts_with("You buy another front burner for $400,")
}

test "a trade costs $100 and eases the forecast, but never takes the last burner of a kind" {
  var game = Game.new(1)
  screen = game.answer("menu steak mussels ravioli")
  expect load_of(screen, "front burner") == "120%"
  expect remedy(screen) == "'buy front' would ease the bottleneck, for $400."

  traded = game.answer("trade back front")
  expect traded.starts_with(
    "You trade a back burner for a front one, pay $100, and have $400 in hand.\n"
  )
  expect load_of(traded, "front burner") == "80%"
  earn(edit game, each(0, -400))
  expect_refusal(edit game, "trade back front", "You have to keep at least one back burner.")
}

test "a trade is left out of the profit, and is final once the doors open" {
  var game = Game.new(1)
  _ = play(edit game, ["menu steak mussels ravioli", "trade back front", "prep auto"])
  screen = play_night(edit game)
  expect screen.contains("Profit: $71\n") and screen.contains("You have $471.")
  expect screen.contains("\nSpent on the kitchen: $100, which the profit leaves out.\n")
  expect_refusal(edit game, "trade front back", "That has to wait for the afternoon.")

  prices = play(edit game, ["next", "shop"])
  expect prices.contains("  front       3  ") and prices.contains("  back        1  ")
  expect cash_after(edit game, ["trade front back"]) == 371
  expect equipment_of(game).front == 2 and equipment_of(game).back == 2
}

test "the night is cooked on the burners that a trade leaves" {
  var game = Game.new(7)
  expect play(edit game, ["menu stew chowder risotto", "trade front back", "prep auto", "open"])
    .contains("'start 1' lands it at 19:15")
  screen = game.answer("board")
  expect screen.contains("back 3") and not screen.contains("front 2")
  expect_refusal(edit game, "trade back front", "That has to wait for the afternoon.")
}

test "only a burner can be traded, and only for the other kind" {
  var game = Game.new(1)
  expect_refusal(
    edit game,
    "trade {each("", "front", "front front", "oven back", "pot tray", "back dee", "back front 2")}",
    "The only trades are 'trade back front' and 'trade front back'.",
  )
}

test "a trade needs its price in hand, and no more" {
  var short = Game.new(1), enough = Game.new(1)
  expect cash_after(edit short, ["buy oven", "buy pot", "buy pot"]) == 80
  expect_refusal(edit short, "trade back front", "That costs $100, and you have $80 in hand.")
  expect cash_after(edit enough, ["hire dee stove", "hire eli counter"]) == 100
  expect cash_after(edit enough, ["trade back front"]) == 0
  expect enough.answer("trade front back")
    == "You trade a front burner for a back one, get $100 back, and have $100 in hand.\n"
}

test "a sale and a purchase undo a trade exactly, and a trade undoes them" {
  var game = Game.new(1)
  expect cash_after(edit game, ["trade back front", "sell front", "buy back"]) == 500
  expect cash_after(edit game, ["sell back", "buy front", "trade front back"]) == 500
}

test "a trade is free if it only changes which burner was bought or sold today" {
  var bought = Game.new(1), sold = Game.new(1)
  expect cash_after(edit bought, ["buy back", "trade back front"]) == 100
  expect cash_after(edit bought, ["sell front"]) == 500
  expect cash_after(edit sold, ["sell front", "trade back front"]) == 700
  expect cash_after(edit sold, ["buy back"]) == 500
}

test "the shop quotes both trades at $100, except while one would undo the other" {
  var game = Game.new(1)
  expect game.answer("shop")
    .contains("'trade back front' costs $100.\n'trade front back' costs $100.\n")
  expect play(edit game, ["trade back front", "shop"])
    .contains("'trade front back' returns $100.\n")
  expect play(edit game, ["menu steak", "prep auto", "open", "shop"])
    .contains("'trade front back' costs $100.\n")
}

fn fifth_day_with_six_burners() -> Game {
  var game = Game.new(1)
  _ = game.answer("menu steak bream risotto")
  for line in ["buy back", "look", "look", "buy front"] {
    _ = play(edit game, [line, "prep auto"])
    _ = play_night(edit game)
    _ = game.answer("next")
  }

  game
}

test "with six burners, the forecast points to trades until the bottleneck moves" {
  var game = fifth_day_with_six_burners()
  expect game.answer("look").contains("Day 5, afternoon: 36 guests booked, $370 in hand")
  for (line, load) in [("menu steak mussels ravioli", "160%"), ("trade back front", "120%")] {
    screen = game.answer(line)
    expect load_of(screen, "front burner") == load
    expect remedy(screen) == "'trade back front' would ease the bottleneck, for $100."
  }

  expect remedy(game.answer("trade back front")) == "'buy pot' would ease the bottleneck, for $60."
  expect equipment_of(game).front == 5 and equipment_of(game).back == 1
  expect cash_of(game) == 170
}

test "no trade is offered if it would make a worse bottleneck" {
  var game = fifth_day_with_six_burners()
  var screen = game.answer("menu duck scallops risotto")
  expect bottleneck(screen) == "back burner" and load_of(screen, "back burner") == "133%"
  expect remedy(screen) == "'trade front back' would ease the bottleneck, for $100."

  screen = play(edit game, ["menu steak chowder ravioli", "buy pot", "buy pot"])
  expect bottleneck(screen) == "front burner" and load_of(screen, "front burner") == "100%"
  expect remedy(screen)
    == "No command would ease the bottleneck. You're at the limit of 6 burners in all."
  expect load_of(game.answer("trade back front"), "back burner") == "120%"
}

// A kind that the menu doesn't use has no bar.
fn percent_of(screen: Str, label: Str) -> Int {
  load_of(screen, label).trim_suffix("%").to_int() else 0
}

test "a trade is offered just when making it shows a lower bar, and costs what was shown" (
  seed: u32,
  crowd: Crowd,
) {
  var rng = random.new(seed), game = with_crowd(seed, crowd)
  earn(edit game, 2000)
  for _ in 0..2 { _ = game.answer(one_of(edit rng, ["buy front", "buy back"])) }

  for _ in 0..30 {
    if rng.chance(0.2) { make_deals_final(edit game) }
    dishes = rng.sample(Dish.all, rng.between(1, 4)).map(dish => "{dish.name}")
    screen = game.answer("menu {dishes.join(" ")}")
    (line, other) = match bottleneck(screen) {
      "front burner" => ("trade back front", "back burner")
      "back burner" => ("trade front back", "front burner")
      else => {
        expect not screen.contains("trade")
        continue
      }
    }

    had = cash_of(game)
    after = game.answer(line)
    paid = had - cash_of(game)
    earn(edit game, paid)  // There's always enough for the next one.
    has_helped = after.starts_with("You trade")
      and percent_of(after, other) < percent_of(screen, bottleneck(screen))
    expect remedy(screen)
      == if not has_helped {
        "No command would ease the bottleneck. You're at the limit of 6 burners in all."
      } else if paid < 0 {
        "'{line}' would ease the bottleneck, and return ${-paid}."
      } else {
        "'{line}' would ease the bottleneck, for ${paid}."
      }
  }
}
