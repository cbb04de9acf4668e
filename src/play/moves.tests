// Moving cooks between stations, and who takes over their steps.
import /src/game { Game, opened, play, play_night, service_of, wait_for_report }
import /src/kitchen { Station }
import /src/schedule { Cook }

// Who has table 1's step that begins in that minute at that station.
fn cook_of(game: Game, station: Station, minute: Int) -> Cook? {
  service = service_of(game) else panic("the doors aren't open")
  service.kitchen.schedule.bookings.first_where(booking => {
    booking.job.table_number == 1 and booking.resource == station and booking.from == minute
  })?.unit
}

// Table 1's scallops are seared from 19:05 to 19:09, and plated by 19:10. It's now 19:06.
fn searing_scallops(afternoon: [Str] = []) -> Game {
  var game = Game.new(1)
  _ = play(edit game, afternoon)
  _ = play(edit game, ["menu scallops", "prep auto", "open", "start 1", "next", "next"])
  game
}

test "moving a cook changes the suggestions" {
  var game = opened()
  expect game.answer("move bo stove") == "Bo is already on the stove.\n"
  expect game.answer("move cal stove").contains("! Nobody is at the counter.")
  answer = game.answer("move ana counter")
  expect answer.starts_with("Cooks: Ana on counter (19:02), Bo on stove and Cal")
  expect answer.contains("'start 1' lands it at")
}

test "a cook who's moved is at the new station whenever the doors next open" {
  var game = Game.new(1)
  _ = play(edit game, ["menu steak bream risotto", "prep auto", "move bo counter"])
  expect game.answer("open").contains("Cooks: Ana on stove, Bo on counter and Cal on counter.\n")

  _ = game.answer("move cal stove")
  _ = play_night(edit game)
  expect game.answer("move ana counter")
    == "You'll open with Ana at the counter, Bo at the counter and Cal at the stove.\n"
  expect play(edit game, ["next", "prep auto", "open"])
    .contains("Cooks: Ana on counter, Bo on counter and Cal on stove.\n")
}

test "two cooks swap stations in two minutes, whichever is moved first" {
  var game = opened()
  _ = game.answer("start 1")
  moves = each(["move cal stove", "move bo counter"], ["move bo counter", "move cal stove"])
  expect play(edit game, moves)
    == "Cooks: Ana on stove, Bo on counter (19:02) and Cal on stove (19:02).\n"
  expect cook_of(game, :counter, 14) == :bo
  expect wait_for_report(edit game).contains("Came at 19:00, served at 19:15.")
}

test "a moved cook goes once a cancel frees a colleague" {
  var game = opened()
  expect play(edit game, ["start 1 risotto", "next", "start 1 steak 19:06", "move bo counter"])
    .contains("Bo on counter (19:17)")
  expect play(edit game, ["cancel 1", "look"]).contains("Bo on counter (19:05)")
  expect cook_of(game, :stove, 6) == :ana and cook_of(game, :stove, 13) == :ana
}

test "a hired cook takes over a step from one who's moved" {
  var game = Game.new(1), usual = opened()
  expect play(edit usual, ["start 1", "move cal stove"]).contains("Cal on stove (19:17)")
  _ = play(edit game, ["menu steak bream risotto", "hire dee counter", "prep auto", "open"])
  expect play(edit game, ["start 1", "move cal stove"]).contains("Cal on stove (19:02)")
  expect cook_of(game, :counter, 14) == :dee
  expect wait_for_report(edit game).contains("Came at 19:00, served at 19:15.")
}

test "a cook who's moved while searing scallops hands on the plating" {
  var game = searing_scallops()
  expect game.answer("move ana counter").contains("Ana on counter (19:11)")
  expect game.answer("board").lines()[1..3] == ["Ana        1-----", "Bo               1-"]
  expect wait_for_report(edit game).contains("Came at 19:00, served at 19:10.")
}

test "the plating is handed on even in the minute that it's due" {
  var game = searing_scallops()
  expect play(edit game, ["next", "move ana counter"]).contains("Ana on counter (19:11)")
}

test "a moved cook stays to plate the scallops if nobody else can" {
  var game = searing_scallops(["move bo counter"])
  expect game.answer("move ana counter").contains("Ana on counter (19:12)")
}
