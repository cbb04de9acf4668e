// Starting, holding and canceling a table's dishes, as the player types it.
import /src/game { Game, opened, play }

test "a table is shown its suggested times, started, and served" {
  var game = opened()
  expect game.answer("look").contains("  steak    suggest 19:03  ready 19:15, holds 6\n")
  expect game.answer("start 1")
    == "Table 1 lands at 19:15.\n  steak (starts 19:03) and risotto (toast)\n"
  expect game.answer("wait").starts_with("19:09  Table 2 sits down and orders.\n")
  expect play(edit game, ["", "next"]).starts_with("19:15  Table 1 is served, after 15 minutes.\n")
}

test "the player is warned when a start will tire or spoil a plate" {
  var game = opened()
  expect game.answer("start 1 steak").contains("risotto  suggest 19:00")
  expect game.answer("next").contains("ready 19:12, holds 6  will be tired\n")
  expect game.answer("next").contains("! The steak will spoil before the rest can be ready.")
}

test "a start that would spoil a plate is met with advice to cancel it, and not to bin one" {
  var game = opened()
  _ = play(edit game, ["start 1 steak 19:01", "start 1 risotto 19:20"])
  expect game.answer(each("look", "next"))
    .contains("! The steak will spoil before the rest can be ready. Try 'cancel 1'.\n")
  expect game.answer("cancel 1").contains("'start 1' lands it at")
}

test "a dish is started at a time, taken back, started at once and binned" {
  var game = opened()
  expect game.answer("start 1 steak 19:05").contains("  steak    starts 19:05   ready 19:17")
  expect game.answer("cancel 1").contains("  steak    suggest 19:03  ready 19:15")
  expect game.answer("start 1 steak").contains("  steak    sear           ready 19:12")
  expect game.answer("board").contains("\nfront 1    1 steak---------\n")
  expect play(edit game, ["next", "bin 1 steak"])
    .starts_with("19:03  Table 1 has its steak thrown away.\n")
}

test "a hold is announced, and puts off the table's suggestions" {
  var game = opened()
  expect game.answer("hold 1").lines() == [
    "19:00  Table 1 is given bread, and held until 19:09.",
    "Table 1: 2 guests, on hold. Hopes to eat by 19:41, and leaves at 19:57.",
    "  steak    suggest 19:12  ready 19:24, holds 6",
    "  risotto  suggest 19:09  ready 19:24, holds 5",
    "  'start 1' lands it at 19:24.",
  ]
}

test "an order that can never land stays as it is, and is warned of spoiling while a dish cooks" {
  var game = Game.new(7)
  stuck = """
      mussels x2  not started
      risotto     not started
      ! These dishes can't land together. They'd need more pots.
    """
  _ = play(edit game, ["sell pot", "sell pot", "menu mussels risotto", "prep auto"])
  expect game.answer("open").contains(stuck)
  expect play(edit game, ["start 1 risotto", "next"])
    .contains("! The risotto will spoil before the rest can be ready. You could bin it.\n")
  expect game.answer("bin 1 risotto").contains(stuck)
}
