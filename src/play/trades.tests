// Trading one kind of burner for the other.
import /src/game {
  Game, cash_after, earn, equipment_of, expect_refusal, load_of, play, play_night, remedy,
}

test "a trade costs $100 and eases the forecast, but never takes the last burner of a kind" {
  var game = Game.new(1)
  screen = game.answer("menu steak mussels ravioli")
  expect load_of(screen, "front burner") == "120%"
  expect remedy(screen) == "'buy front' would ease the bottleneck, for $400."

  traded = game.answer("trade back front")
  expect traded.starts_with(
    "You trade a back burner for a front one, pay $100, and have $400 in hand.\n"
  )
  expect load_of(traded, "front burner") == "80%"
  earn(edit game, each(0, -400))
  expect_refusal(edit game, "trade back front", "You have to keep at least one back burner.")
}

test "only a burner can be traded, and only for the other kind" {
  var game = Game.new(1)
  expect_refusal(
    edit game,
    "trade {each("", "front", "front front", "oven back", "pot tray", "back dee", "back front 2")}",
    "The only trades are 'trade back front' and 'trade front back'.",
  )
}

test "a trade needs its price in hand, and no more" {
  var short = Game.new(1), enough = Game.new(1)
  expect cash_after(edit short, ["buy oven", "buy pot", "buy pot"]) == 80
  expect_refusal(edit short, "trade back front", "That costs $100, and you have $80 in hand.")
  expect cash_after(edit enough, ["hire dee stove", "hire eli counter"]) == 100
  expect cash_after(edit enough, ["trade back front"]) == 0
  expect enough.answer("trade front back")
    == "You trade a front burner for a back one, get $100 back, and have $100 in hand.\n"
}

test "the night is cooked on the burners that a trade leaves" {
  var game = Game.new(7)
  expect play(edit game, ["menu stew chowder risotto", "trade front back", "prep auto", "open"])
    .contains("'start 1' lands it at 19:15")
  screen = game.answer("board")
  expect screen.contains("back 3") and not screen.contains("front 2")
  expect_refusal(edit game, "trade back front", "That has to wait for the afternoon.")
}

test "a trade is left out of the profit, and is final once the doors open" {
  var game = Game.new(1)
  _ = play(edit game, ["menu steak mussels ravioli", "trade back front", "prep auto"])
  screen = play_night(edit game)
  expect screen.contains("Profit: $71\n") and screen.contains("You have $471.")
  expect screen.contains("\nSpent on the kitchen: $100, which the profit leaves out.\n")
  expect_refusal(edit game, "trade front back", "That has to wait for the afternoon.")

  prices = play(edit game, ["next", "shop"])
  expect prices.contains("  front       3  ") and prices.contains("  back        1  ")
  expect cash_after(edit game, ["trade front back"]) == 371
  expect equipment_of(game).front == 2 and equipment_of(game).back == 2
}

test "a burner sold and one of the other kind bought come to $100, but only on the same day" {
  var game = Game.new(1)
  expect cash_after(edit game, each(["sell back", "buy front"], ["buy front", "sell back"])) == 400
  expect cash_after(edit game, each(["sell front", "buy back"], ["buy back", "sell front"])) == 500

  _ = play(edit game, ["sell back", "menu steak mussels ravioli", "prep auto"])
  _ = play_night(edit game)
  expect play(edit game, ["next", "buy front"])
    .starts_with("You buy another front burner for $400,")
}

test "a sale and a purchase undo a trade exactly, and a trade undoes them" {
  var game = Game.new(1)
  expect cash_after(edit game, ["trade back front", "sell front", "buy back"]) == 500
  expect cash_after(edit game, ["sell back", "buy front", "trade front back"]) == 500
}

test "a trade is free if it only changes which burner was bought or sold today" {
  var bought = Game.new(1), sold = Game.new(1)
  expect cash_after(edit bought, ["buy back", "trade back front"]) == 100
  expect cash_after(edit bought, ["sell front"]) == 500
  expect cash_after(edit sold, ["sell front", "trade back front"]) == 700
  expect cash_after(edit sold, ["buy back"]) == 500
}

test "the shop quotes both trades at $100, except while one would undo the other" {
  var game = Game.new(1)
  expect game.answer("shop")
    .contains("'trade back front' costs $100.\n'trade front back' costs $100.\n")
  expect play(edit game, ["trade back front", "shop"])
    .contains("'trade front back' returns $100.\n")
  expect play(edit game, ["menu steak", "prep auto", "open", "shop"])
    .contains("'trade front back' costs $100.\n")
}
