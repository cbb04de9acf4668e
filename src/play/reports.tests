// The report at the end of a night.
import random
import /src/game { Game, closed_in_debt, crowd_of, opened, play, play_night, wait_for_report }
import /src/recipes { Dish }

// The stars under each table's timeline, with a critic's listed three times.
fn stars_in(screen: Str) -> List<Int> {
  screen.split_text("\n\n").filter(part => part.starts_with("Table")).flat_map(story => {
    List.filled(if story.contains("a critic") { 3 } else { 1 }, Int(story.count("*")))
  })
}

test "the report says so when nothing was cooked" {
  var game = closed_in_debt()
  screen = game.answer("look")
  expect screen.contains("\n\nNothing was cooked tonight.\n\nWaste bill:")
  expect not screen.contains("How busy the kitchen was:")
}

test "the report totals just that day's deals, unless they come to nothing" {
  var game = Game.new(1)
  _ = play(edit game, ["menu steak bream risotto", "prep auto", "sell oven", "buy pot", "open"])
  screen = wait_for_report(edit game)
  expect screen.contains("Profit: -$374\n") and screen.contains("You have $216.")
  expect screen.contains("\nRaised from the kitchen: $90, which the profit leaves out.\n")

  _ = play(edit game, ["next", "prep auto", "sell front", "hire eli stove", "open"])
  expect wait_for_report(edit game).contains("-$270\n\nYou have")
}

test "the average counts a critic three times, as the crowd does" {
  var game = Game.new(124)
  _ = play(edit game, ["menu steak bream risotto", "prep auto"])
  expect play_night(edit game)
    .contains("Reviews averaged 3.6 stars, and tomorrow's crowd is\n14 guests, after 18 tonight.")
}

test "any report's average is that of its reviews, and the crowd goes the same way" (seed: u32) {
  set_time_limit(120s)
  var rng = random.new(seed), game = Game.new(seed)
  dishes = rng.sample(Dish.all, rng.between(2, 5)).map(dish => "{dish.name}")
  _ = play(edit game, ["menu {dishes.join(" ")}", "prep auto"])
  screen = play_night(edit game)
  stars = stars_in(screen)
  average = F64(stars.sum()) / F64(stars.size)
  expect screen.contains("Reviews averaged {average.to_fixed(1)} stars")
  expect (crowd_of(game) > 18) == (average > 4.0) and (crowd_of(game) < 18) == (average < 4.0)
}

test "a moved cook counts at the old station only while working there" {
  var game = opened()
  _ = play(edit game, ["start 1", "move cal stove"])
  expect wait_for_report(edit game).contains("""
    How busy the kitchen was:
      counter cook  ####################  100%  <- the bottleneck
      back burner   #...................    6%
    """)
}

test "a party that's turned away has a review, but no timeline" {
  var game = Game.new(1)
  _ = play(edit game, ["menu steak", "prep beef 1", "prep potatoes 1", "open"])
  expect wait_for_report(edit game).contains("""
    Table 1: 2 guests, relaxed. Came at 19:00, left at 19:00.
      *---- "A restaurant that has run out of food!"
    """)
}
