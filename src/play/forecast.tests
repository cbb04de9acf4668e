// The afternoon's forecast: the bottleneck, and the advice on easing it.
import random
import /src/game {
  Game, bottleneck, cash_of, earn, equipment_of, expect_refusal, load_of, make_deals_final, one_of,
  play, play_night, remedy, wait_for_report, with_crowd,
}
import /src/recipes { Dish }
import /src/reviews { Crowd }

// A kind that the menu doesn't use has no bar.
fn percent_of(screen: Str, label: Str) -> Int {
  load_of(screen, label).trim_suffix("%").to_int() else 0
}

fn fifth_day_with_six_burners() -> Game {
  var game = Game.new(1)
  _ = game.answer("menu steak bream risotto")
  for line in ["buy back", "look", "look", "buy front"] {
    _ = play(edit game, [line, "prep auto"])
    _ = play_night(edit game)
    _ = game.answer("next")
  }

  game
}

test "the menu decides what the bottleneck will be" {
  var game = Game.new(1)
  expect bottleneck(game.answer("menu steak mussels ravioli")) == "front burner"
  expect bottleneck(game.answer("menu stew chowder risotto")) == "back burner"
  expect bottleneck(game.answer("menu pie bream souffle")) == "oven shelf"
}

test "of two that are as busy, the advice is about the one that's marked" {
  var game = Game.new(1)
  earn(edit game, 300)
  _ = play(edit game, ["buy back", "hire dee counter", "hire eli stove"])
  screen = game.answer("menu steak bream risotto")
  expect load_of(screen, "oven shelf") == "50%" and load_of(screen, "pot") == "50%"
  expect bottleneck(screen) == "oven shelf"
  expect remedy(screen) == "'buy oven' would ease the bottleneck, for $300."
}

test "the advice is about an empty station only if there are no bars" {
  var game = Game.new(1)
  warning = "Nobody is at the counter, and this menu needs a cook there."
  expect play(edit game, ["menu salad", "move cal stove"]).lines() == [
    "Likely load with Ana at the stove, Bo at the stove and Cal at the stove:",
    "'hire dee counter' would ease the bottleneck, for $200.",
    warning,
  ]

  screen = game.answer("menu steak bream risotto")
  expect bottleneck(screen) == "back burner" and load_of(screen, "back burner") == "65%"
  expect screen.contains("%\n'buy back' would ease the bottleneck, for $400.\n{warning}\n")
}

test "a burner that's bought eases the forecast, and selling it that day undoes it all" {
  var game = Game.new(1)
  screen = game.answer("menu steak bream risotto")
  expect bottleneck(screen) == "back burner" and load_of(screen, "back burner") == "65%"
  expect screen.contains("%\n'buy back' would ease the bottleneck, for $400.\n")

  bought = game.answer("buy back")
  expect bought.starts_with("You buy another back burner for $400, and have $100 in hand.\n")
  expect load_of(bought, "back burner") == "43%"
  expect bottleneck(bought) == "counter cook" and load_of(bought, "counter cook") == "60%"
  expect bought.ends_with("%\n'hire dee counter' would ease the bottleneck, for $200.\n")
  expect_refusal(edit game, "buy oven", "That costs $300, and you have $100 in hand.")

  sold = game.answer("sell back")
  expect sold.starts_with("You sell one back burner for $400, and have $500 in hand.\n")
  expect load_of(sold, "back burner") == "65%"
}

test "the forecast prices a deal as the shop does, or names the limit" {
  var game = Game.new(1)
  earn(edit game, 1000)
  expect remedy(play(edit game, ["menu stew", "sell back"]))
    == "'buy back' would ease the bottleneck, for $200."
  expect remedy(play(edit game, ["buy front", "buy front", "buy front"]))
    == "'trade front back' would ease the bottleneck, and return $100."

  // Three back burners are at 60% here, and two front ones would be too.
  expect remedy(play(edit game, [
    "trade front back", "trade front back", "buy pot", "menu steak chowder",
  ])) == "No command would ease the bottleneck. You're at the limit of 6 burners in all."
}

test "the forecast points to the cheaper cook, and with nobody left to hire, to a move" {
  var game = Game.new(1)
  earn(edit game, 1000)
  _ = play(edit game, ["hire eli stove", "menu salad", "prep auto", "open"])
  _ = wait_for_report(edit game)
  expect remedy(play(edit game, ["next", "dismiss eli"]))
    == "'hire eli counter' would ease the bottleneck, for $0."
  expect remedy(play(edit game, [
    "hire eli stove",
    "hire dee stove",
    each("look", "move cal stove"),
  ])) == "'move eli counter' would ease the bottleneck, for $0."
  for cook in ["ana", "bo", "cal", "dee", "eli"] { _ = game.answer("move {cook} counter") }
  expect remedy(game.answer("look"))
    == "No command would ease the bottleneck. You're at the limit of 5 cooks."
}

test "with six burners, the forecast points to trades until the bottleneck moves" {
  var game = fifth_day_with_six_burners()
  expect game.answer("look").contains("Day 5, afternoon: 36 guests booked, $370 in hand")
  for (line, load) in [("menu steak mussels ravioli", "160%"), ("trade back front", "120%")] {
    screen = game.answer(line)
    expect load_of(screen, "front burner") == load
    expect remedy(screen) == "'trade back front' would ease the bottleneck, for $100."
  }

  expect remedy(game.answer("trade back front")) == "'buy pot' would ease the bottleneck, for $60."
  expect equipment_of(game).front == 5 and equipment_of(game).back == 1
  expect cash_of(game) == 170
}

test "no trade is offered if it would make a worse bottleneck" {
  var game = fifth_day_with_six_burners()
  var screen = game.answer("menu duck scallops risotto")
  expect bottleneck(screen) == "back burner" and load_of(screen, "back burner") == "133%"
  expect remedy(screen) == "'trade front back' would ease the bottleneck, for $100."

  screen = play(edit game, ["menu steak chowder ravioli", "buy pot", "buy pot"])
  expect bottleneck(screen) == "front burner" and load_of(screen, "front burner") == "100%"
  expect remedy(screen)
    == "No command would ease the bottleneck. You're at the limit of 6 burners in all."
  expect load_of(game.answer("trade back front"), "back burner") == "120%"
}

test "a trade is offered just when making it shows a lower bar, and costs what was shown" (
  seed: u32,
  crowd: Crowd,
) {
  var rng = random.new(seed), game = with_crowd(seed, crowd)
  earn(edit game, 2000)
  for _ in 0..2 { _ = game.answer(one_of(edit rng, ["buy front", "buy back"])) }

  for _ in 0..30 {
    if rng.chance(0.2) { make_deals_final(edit game) }
    dishes = rng.sample(Dish.all, rng.between(1, 4)).map(dish => "{dish.name}")
    screen = game.answer("menu {dishes.join(" ")}")
    (line, other) = match bottleneck(screen) {
      "front burner" => ("trade back front", "back burner")
      "back burner" => ("trade front back", "front burner")
      else => {
        expect not screen.contains("trade")
        continue
      }
    }

    had = cash_of(game)
    after = game.answer(line)
    paid = had - cash_of(game)
    earn(edit game, paid)  // There's always enough for the next one.
    has_helped = after.starts_with("You trade")
      and percent_of(after, other) < percent_of(screen, bottleneck(screen))
    expect remedy(screen)
      == if not has_helped {
        "No command would ease the bottleneck. You're at the limit of 6 burners in all."
      } else if paid < 0 {
        "'{line}' would ease the bottleneck, and return ${-paid}."
      } else {
        "'{line}' would ease the bottleneck, for ${paid}."
      }
  }
}
