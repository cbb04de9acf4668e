// Dishes are spoken of in good English, and sums of money fit the screen.
import random
import /src/game {
  Game, earn, fish_night, play, play_night, random_line, service_of, wait_for_report,
}
import /src/recipes { Dish }

// Checks the verb that follows each dish's name, and the pronouns that stand for a dish.
fn expect_dishes_read_properly(answer: Str) {
  words = answer.words().list()
  var is_plural = false
  for at, word in words {
    next = words.get(at + 1) else ""
    if Dish.from_name(word.trim_suffix(":")) is some(dish) {
      if at > 0 and words[at - 1] is "of" | "and" { continue }  // It may be an ingredient.
      is_plural = dish is :scallops | :mussels
      if next is "is" | "was" | "has" { expect not is_plural }
      if next is "are" | "were" | "have" { expect is_plural }
    }

    if (word, next) is ("bin", "it.") | ("It", "holds") { expect not is_plural }
    if (word, next) is ("bin", "them.") | ("They", "hold") { expect is_plural }
  }
}

test "a review says that the scallops were perfect" {
  var game = fish_night(["menu steak scallops souffle risotto", "prep auto", "open", "start 1"])
  expect wait_for_report(edit game)
    .contains("***** \"It all arrived at once, and the scallops were perfect.\"\n\nTable 2")
}

test "every dish reads properly, on good nights and bad" {
  set_time_limit(120s)
  dish = each(Dish.all)
  for seed in 0..8 {
    var rng = random.new(seed), game = Game.new(seed)
    _ = play(edit game, ["menu {dish.name} {if seed % 2 == 0 { "pie" } else { "" }}", "prep auto"])
    expect_dishes_read_properly(game.answer("recipe {dish.name}"))
    var good = copy game
    expect_dishes_read_properly(play_night(edit good))
    _ = game.answer("open")
    var wasteful = copy game
    for _ in 0..12 {
      _ = play(edit wasteful, ["start 1", "next"])
      expect_dishes_read_properly(wasteful.answer("bin 1 {dish.name}"))
    }

    while service_of(game) is not none {
      expect_dishes_read_properly(game.answer(random_line(game, edit rng)))
    }
  }
}

test "the receipt for trading back is wrapped, once there's $10,000 in hand" {
  set_time_limit(120s)
  var game = Game.new(1)
  _ = game.answer("menu steak bream risotto")
  for _ in 0..44 {
    _ = game.answer("prep auto")
    _ = play_night(edit game)
    _ = game.answer("next")
  }

  expect play(edit game, ["trade back front", "trade front back"]).lines()[..2]
    == ["You trade a front burner for a back one, get $100 back, and have $10,080 in", "    hand."]
}

test "no sum of money pushes a line past the edge of the screen" {
  set_time_limit(120s)
  var game = Game.new(1)
  earn(edit game, each(-9, 9) * 10.pow(each(0..=18)))

  // The sales come first, so that each kind of deal can be made even in debt.
  day = """
    menu steak bream risotto, buy back, sell oven, sell skillet, sell skillet, trade back front,
    shop, trade front back, hire dee counter, dismiss dee, sell front, buy front, prep auto, open
    """
  var screen = day.split(',').map(line => game.answer(line)).join("")
  screen += wait_for_report(edit game)
  screen += game.answer("next")
  expect screen.lines().filter(line => line.size > 80) == []
}
