// The parts of a day, and what one day hands to the next.
import /src/game {
  Game, afternoon_of, bottleneck, cash_of, crowd_of, on_day, opened, play, play_night, service_of,
}
import /src/guests

fn guests_on(seed: Int, day: Int) -> List<guests.Party> {
  var game = on_day(seed, day)
  _ = play(edit game, ["menu steak", "prep auto", "open"])
  service_of(game)?.expected else panic("the doors didn't open")
}

test "each command belongs to its part of the day" {
  var game = Game.new(1)
  expect game.answer("open").starts_with("There's nothing to cook.")
  expect game.answer("start 1").starts_with("The doors are shut.")
  game = opened()
  expect game.answer("menu pie") == "That has to wait for the afternoon.\n"
  expect game.answer("open") == "The doors have already opened today.\n"
}

test "prep is totaled, or refused with the reason" {
  var game = Game.new(1)
  expect game.welcome().ends_with("and then try 'menu steak bream risotto'.\n")
  expect game.answer("prep auto") == "Write a menu first.\n"
  expect play(edit game, ["menu steak", "prep beef 5"])
    == "Prep takes 25 of 300 minutes, and costs $45.\n  You can't cook steak yet.\n"
  expect game.answer("prep potatoes 200") == "There's only time for 132 portions.\n"
  expect game.answer("prep dough 2") == "Nothing on the menu uses dough.\n"
}

test "a night ends with its report, and the next day takes its crowd, cash and menu from it" {
  var game = Game.new(1)
  _ = play(edit game, ["menu steak bream risotto", "prep auto", "prep stock 20"])
  screen = play_night(edit game)
  expect screen.count("***** ") == 7 and screen.contains("  risotto x3  ...####~~~~###~~~~##|\n")
  expect bottleneck(screen) == "back burner" and not screen.contains("Cooks:")
  expect screen.contains("Waste bill: $52\n  beef, 3 portions unused      $27\n")
  expect screen.contains("Profit: $65\n") and screen.contains("Reviews averaged 5.0 stars")
  expect game.answer("wait") == "The night is over. Type 'next' to go on.\n"
  expect game.answer("next").contains("Day 2, afternoon: 25 guests booked, $565 in hand")
  expect afternoon_of(game) is some(today)
    and today.kept.count(:stock) == 12
    and today.menu.size == 3
}

test "what was kept from last night can be cooked, and isn't paid for again" {
  var game = Game.new(1)
  _ = play(edit game, ["menu pie", "prep braise 60", "prep dough 60"])

  // Eighteen pies at $22, less 60 portions at $5 and 60 at $1, less the wages.
  expect play_night(edit game).contains("Profit: -$164\n")
  _ = game.answer("next")
  crowd = crowd_of(game)
  expect play_night(edit game).contains("Waste bill: $0\n")
  expect cash_of(game) == 500 - 164 + crowd * 22 - 200
}

test "tomorrow's crowd grows or shrinks from tonight's" {
  var game = Game.new(1)
  _ = play(edit game, ["menu steak bream risotto", "prep auto"])
  _ = play_night(edit game)
  _ = play(edit game, ["next", "prep auto"])
  screen = play_night(edit game)
  stars = screen.lines().filter(line => line.starts_with("  *")).map(line => line.count("*"))
  expect not screen.contains("a critic")
  expect game.answer("next").contains("afternoon: {25 + stars.sum(each => each - 4)} guests booked")
}

test "a night on which nothing is cooked loses the crowd" {
  var game = opened()
  while service_of(game) is not none { _ = game.answer("next") }
  expect game.answer("look").count("went for chips") == 7
  expect game.answer("next").contains("Day 2, afternoon: 8 guests booked, $126 in hand")
}

test "another seed or another day brings other guests" {
  expect guests_on(1, 1) != guests_on(2, 1) and guests_on(1, 1) != guests_on(1, 2)
}
