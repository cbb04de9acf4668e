// Buying, selling, hiring and dismissing, with money in hand and in debt.
import /src/game {
  Game, cash_after, closed_in_debt, earn, equipment_of, expect_refusal, load_of, play,
  wait_for_report,
}

fn second_day_in_debt() -> Game {
  var game = closed_in_debt()
  expect cash_after(edit game, ["next"]) == -204
  game
}

test "the shop quotes what each deal would come to now" {
  var game = Game.new(1)
  earn(edit game, 1000)
  _ = play(edit game, [
    "sell front", "buy back", "buy back", "buy back", "sell pot", "hire eli stove",
  ])
  expect game.answer("shop").lines() == [
    "  thing    have  limit              buy  sell",
    "  front       1  6 burners in all  $300  $300  at the limit, must keep it",
    "  back        5  6 burners in all  $400  $400  at the limit",
    "  oven        2  4 oven shelves    $300  $150",
    "  skillet     3  5 skillets         $60   $30",
    "  pot         2  5 pots             $30   $30",
    "  tray        3  5 trays            $60   $30",
    "'trade back front' returns $100.",
    "'trade front back' costs $100. You have to keep at least one front burner.",
    "Dee isn't hired. Hiring costs $200.",
    "Eli is at the stove. Dismissing returns $200.",
    "Each adds $70 to a night's wages, and 100 minutes to the afternoon.",
    "You have $430 in hand.",
  ]
}

test "a third back burner lands three simmering dishes sooner" {
  var game = Game.new(7), usual = Game.new(7)
  expect play(edit usual, ["menu stew chowder risotto", "prep auto", "open"])
    .contains("'start 1' lands it at 19:27")
  expect play(edit game, ["menu stew chowder risotto", "buy back", "prep auto", "open"])
    .contains("'start 1' lands it at 19:15")
  screen = play(edit game, ["start 1", "board"])
  busy = screen.lines().filter(row => row.starts_with("back") and row.ends_with("-"))
  expect busy.map(row => row[..6]) == ["back 1", "back 2", "back 3"]
  expect_refusal(edit game, "buy pot", "That has to wait for the afternoon.")
  expect_refusal(edit game, "hire dee stove", "That has to wait for the afternoon.")
  expect game.answer("shop").contains("  back        3  6 burners in all  $400  $200\n")
  expect wait_for_report(edit game).contains("Came at 19:00, served at 19:15.")
  expect_refusal(edit game, "sell pot", "That has to wait for the afternoon.")
}

test "a burner that's sold is gone for good once the doors open" {
  var game = Game.new(1), usual = Game.new(1)
  expect game.answer("sell back") == "You sell one back burner for $200, and have $700 in hand.\n"
  expect_refusal(edit game, "sell back", "You have to keep at least one back burner.")
  _ = play(edit game, ["menu stew risotto", "prep auto"])
  var undone = copy game
  expect cash_after(edit undone, ["buy back"]) == 500

  expect play(edit usual, ["menu stew risotto", "prep auto", "open"]).contains("lands it at 19:15")
  expect game.answer("open").contains("'start 1' lands it at 19:29")
  expect not game.answer("board").contains("back 2")
  _ = wait_for_report(edit game)
  _ = game.answer("next")
  expect game.answer("shop")
    .contains("  back        1  6 burners in all  $400  $200  must keep it\n")
}

test "there are six burners at most, between the front and the back" {
  var game = Game.new(1)
  _ = play(edit game, ["sell oven", "sell skillet", "sell skillet", "sell tray", "sell tray"])
  expect cash_after(edit game, ["sell pot"]) == 800
  expect cash_after(edit game, ["buy back", "buy back"]) == 0
  expect_refusal(edit game, "buy pot", "That costs $30, and you have $0 in hand.")
  expect cash_after(edit game, ["sell back"]) == 400
  expect cash_after(edit game, ["buy front"]) == 0
  earn(edit game, 400)
  expect_refusal(
    edit game,
    each("buy front", "buy back"),
    "You're at the limit of 6 burners in all.",
  )
}

test "a purchase that's both over a limit and too dear is refused for the limit" {
  var game = Game.new(1)
  expect cash_after(edit game, ["buy pot", "buy pot", "buy oven", "buy tray"]) == 20
  expect_refusal(edit game, "buy pot", "You're at the limit of 5 pots.")
  expect_refusal(edit game, "buy tray", "That costs $60, and you have $20 in hand.")
}

test "only Dee and Eli come and go, in either order" {
  var game = Game.new(1)
  expect_refusal(edit game, "move dee stove", "Dee hasn't been hired.")
  expect_refusal(edit game, "dismiss eli", "Eli hasn't been hired.")
  expect_refusal(edit game, "dismiss ana", "Ana can't be dismissed. Only Dee and Eli can.")
  expect_refusal(edit game, "hire bo stove", "Bo already works here.")
  expect_refusal(edit game, "hire dee", "Name a cook and a station, as in 'hire dee stove'.")
  expect_refusal(edit game, "buy stove", "'stove' isn't front, back, oven, skillet, pot or tray.")
  expect_refusal(edit game, "sell ana", "'ana' isn't front, back, oven, skillet, pot or tray.")
  expect cash_after(edit game, ["hire eli stove"]) == 300
  expect_refusal(edit game, "hire eli counter", "Eli already works here.")
  expect play(edit game, ["menu pie", "prep auto", "open", "board"])
    .contains("\nCal\nEli\nfront 1\n")
  expect_refusal(edit game, "move dee stove", "Dee hasn't been hired.")
}

test "five cooks are listed in order, on lines that fit" {
  var game = Game.new(1)
  expect play(edit game, ["hire eli counter", "hire dee stove", "move dee counter"]).lines() == [
    "You'll open with Ana at the stove, Bo at the stove, Cal at the counter, Dee at",
    "    the counter and Eli at the counter.",
  ]

  expect play(edit game, ["menu pie", "prep auto", "open", "move eli stove"]).lines()[..2] == [
    "Cooks: Ana on stove, Bo on stove, Cal on counter, Dee on counter and Eli on",
    "    stove (19:02).",
  ]
}

test "a hired cook lengthens the afternoon, and stays while the prep needs them" {
  var game = Game.new(1)
  hired = play(edit game, ["menu steak bream risotto", "hire dee counter"])
  expect hired.starts_with("You hire Dee at the counter for $200, and have $300 in hand.\n")
  expect load_of(hired, "counter cook") == "30%"
  expect game.answer("prep auto").contains("Prep takes 183 of 400 minutes")
  expect_refusal(edit game, "prep beef 81", "There's only time for 80 portions.")
  _ = game.answer("prep beef 48")
  expect_refusal(edit game, "dismiss dee", "Without Dee, today's prep would be 3 minutes too long.")
  expect play(edit game, ["prep beef 47", "dismiss dee"])
    .starts_with("You dismiss Dee, get $200 back, and have $500 in hand.\n")
  expect game.answer("look").contains("Prep takes 300 of 300 minutes")
}

test "a day that begins with money can't be dealt into debt" {
  var game = Game.new(1)
  _ = game.answer("buy oven")
  expect_refusal(edit game, "buy back", "That costs $400, and you have $200 in hand.")
}

test "a hired cook is paid, and debt doesn't stop the deals that cost nothing" {
  var game = closed_in_debt()
  screen = game.answer("look")
  expect screen.contains("  wages                        -$270\n")
  expect screen.contains("Profit: -$444\n") and screen.contains("You have -$204.")
  expect screen.contains("\nSpent on the kitchen: $260, which the profit leaves out.\n")
  expect game.answer("next").contains("Prep takes 0 of 400 minutes")
  expect_refusal(edit game, "buy tray", "That costs $60, and you have -$204 in hand.")
  expect cash_after(edit game, ["sell pot"]) == -174
  expect game.answer("dismiss dee").starts_with("You dismiss Dee, get $0 back, and have -$174")
  expect game.answer("hire dee stove")
    .starts_with("You hire Dee at the stove for $0, and have -$174")
}

test "in debt, a sale can be undone" {
  var game = second_day_in_debt()
  expect cash_after(edit game, ["sell oven"]) == -54
  expect cash_after(edit game, ["buy oven"]) == -204
  expect equipment_of(game).oven == 2
  expect_refusal(edit game, "buy pot", "That costs $60, and you have -$204 in hand.")
}

test "in debt, what the day's deals have raised can be spent, and no more" {
  var game = second_day_in_debt()
  expect cash_after(edit game, ["sell oven", "buy tray", "buy tray"]) == -174
  expect_refusal(edit game, "buy skillet", "That costs $60, and you have -$174 in hand.")
  expect_refusal(edit game, "buy oven", "That costs $150, and you have -$174 in hand.")
  expect cash_after(edit game, ["sell tray", "sell tray", "buy oven"]) == -204
}
