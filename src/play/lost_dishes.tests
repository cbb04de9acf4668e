// What a table is given for a dish that spoils or is binned, and what the news says of it.
import /src/game { Game, fish_night, play, wait_for_report }
import /src/recipes { Dollars }

// Table 1 orders the only steak, and one of that many risottos.
fn short_of_beef(risottos: Int = 20) -> Game {
  var game = Game.new(1)
  _ = play(edit game, ["menu steak risotto", "prep beef 1", "prep potatoes 1"])
  _ = play(edit game, ["prep mushrooms {risottos}", "prep stock {risottos}", "open"])
  game
}

// Table 1 orders two of that many steaks, and they're started. There's plenty of duck.
fn with_two_steaks_started(beef: Int) -> Game {
  var game = Game.new(2)
  _ = play(edit game, ["menu steak duck", "prep beef {beef}", "prep potatoes 3"])
  _ = play(edit game, ["prep duck 20", "prep greens 20", "open", "start 1 steak"])
  game
}

// Tables 1 and 2 order all that there is, and table 2 will walk out at 19:33.
fn with_souffle_started(time: Str) -> Game {
  var game = Game.new(146)
  _ = play(edit game, ["menu souffle salad", "prep cheese 4", "prep greens 4", "open"])
  _ = game.answer("start 1 souffle {time}")
  game
}

// Starts table 1 and lets time pass. Nobody else is served, so the takings are table 1's bill.
fn serve_first_table(edit game: Game, served_at: Str, pays: Dollars) -> Text {
  _ = game.answer("start 1")
  screen = wait_for_report(edit game)
  expect screen.contains("Came at 19:00, served at {served_at}.\n")
  expect screen.lines().first_where(line => line.starts_with("  takings"))?.ends_with(" ${pays}")
    == true
  screen
}

test "a guest whose steak has run out joins a companion's risotto that hasn't begun" {
  var game = short_of_beef()
  expect play(edit game, ["start 1 steak", "start 1 risotto 19:03", "next", "bin 1 steak"]).lines()
    == [
      "19:03  Table 1 has its steak thrown away.",
      "19:03  Table 1 will have risotto, since the steak has run out.",
      "Table 1: 2 guests, relaxed. Hopes to eat by 19:32, and leaves at 19:48.",
      "  risotto x2  suggest 19:03  ready 19:19, holds 5",
      "  'start 1' lands it at 19:19.",
    ]

  expect serve_first_table(edit game, "19:19", 44)
    .contains("****- \"Not what I came for.\"\n\nTable 2")
}

test "a risotto that has begun cooks on, and the table waits for a second batch" {
  var game = short_of_beef()
  expect play(edit game, ["start 1 steak", "start 1 risotto", "next", "bin 1 steak"]).lines()[3..]
    == [
      "  risotto  simmer         ready 19:15, holds 5  will be tired",
      "  risotto  suggest 19:03  ready 19:18, holds 5",
      "  'start 1' lands it at 19:18.",
    ]

  _ = game.answer("start 1")
  rows = game.answer("board").lines().filter(line => line.contains("1 risotto")).map(row => "{row}")
  expect rows.map(row => row[..6]) == ["back 1", "back 2", "pot 1 ", "pot 2 "]
  expect serve_first_table(edit game, "19:18", 44).contains("""
                  19:00     19:10
      steak       ##~x
      risotto     ##~~~~###~~~~##===|
      risotto     ...##~~~~###~~~~##|
      ***-- "The risotto had been sitting. Not what I came for."
    """)
}

test "a first batch that can't wait for the second is binned, and joins it" {
  var game = short_of_beef()
  expect play(edit game, ["start 1", "next", "next", "bin 1 steak"])
    .ends_with("! The risotto will spoil before the rest can be ready. You could bin it.\n")
  expect game.answer("bin 1 risotto").lines()[2..]
    == ["  risotto x2  suggest 19:06  ready 19:22, holds 5", "  'start 1' lands it at 19:22."]
  waste = serve_first_table(edit game, "19:22", 44)
    .lines()
    .filter(line => line.contains("for table"))
    .map(line => "{line.trim().cut_text("  ").0}")
  expect waste == ["steak for table 1, binned", "risotto for table 1, binned"]
}

test "guests split up when no one dish would feed them all" {
  var game = fish_night(["menu steak scallops risotto", "prep scallops 3", "prep greens 3"])
  _ = play(edit game, [
    "prep beef 2", "prep potatoes 2", "prep mushrooms 1", "prep stock 1", "open",
  ])
  expect play(edit game, ["start 1", "next", "bin 1 scallops"])
    .contains("Table 1 will have steak x2 and risotto, since the scallops have run out.\n")
  _ = serve_first_table(edit game, "19:18", 80)
}

test "what's left of a lost dish goes to a guest who came for it" {
  var game = fish_night(["menu steak scallops", "prep scallops 4", "prep greens 4"])
  _ = play(edit game, ["prep beef 3", "prep potatoes 3", "open"])
  expect play(edit game, ["start 1", "next", "bin 1 scallops"])
    .contains("Table 1 will have steak x2 and scallops, since the scallops have run low.\n")
  expect serve_first_table(edit game, "19:16", 87)
    .contains("***-- \"Not what we came for.\"\n\nTable 2")
}

test "a table leaves when there really is nothing left" {
  var game = short_of_beef(risottos: 1)
  expect play(edit game, ["start 1 steak", "start 1 risotto 19:03", "next", "bin 1 steak"])
    .contains("19:03  Table 1 leaves, since there's nothing left for them to eat.\n")
}

test "a dish has only run low while a portion is left" {
  (beef, how) = each((3, "low"), (2, "out"))
  var game = with_two_steaks_started(beef)
  expect play(edit game, ["next", "bin 1 steak"]).lines()[1]
    == "19:03  Table 1 will have duck x2, since the steak has run {how}."
}

test "a dish has only run low, though its last portion is ordered later in the turn" {
  var game = with_two_steaks_started(3)
  screen = play(edit game, ["next"; 7])
  expect screen.lines()[1..3] == [
    "19:20  Table 1 will have duck x2, since the steak has run low.",
    "19:21  Table 3 sits down and orders.",
  ]

  expect screen.cut_text("Table 3:").1?.contains("  steak ") == true
}

test "a dish has run out, though the table has a second batch of it on the way" {
  var game = Game.new(57)
  _ = play(edit game, ["menu steak risotto salad", "prep auto", "prep mushrooms 2"])
  _ = play(edit game, ["prep cheese 1", "open", "start 1 risotto", "start 1 salad", "next"])
  expect game.answer("bin 1 salad").count("\n  risotto  ") == 2
  expect game.answer("bin 1 risotto").lines()[1..] == [
    "19:03  Table 1 will have steak, since the risotto has run out.",
    "Table 1: 2 guests, hungry. Hopes to eat by 19:24, and leaves at 19:38.",
    "  risotto  suggest 19:03  ready 19:18, holds 5",
    "  steak    suggest 19:06  ready 19:18, holds 6",
    "  'start 1' lands it at 19:18.",
  ]
}

test "a table can't use the food that a later one gives back in the same minute" {
  var game = with_souffle_started("19:16")
  expect play(edit game, ["next"; 11]).lines()[..3] == [
    "19:33  Table 1 waited too long for the rest: the souffle spoiled!",
    "19:33  Table 1 leaves, since there's nothing left for them to eat.",
    "19:33  Table 2 gives up and walks out!",
  ]
}

test "a dish is made again from the food that another table gave back a minute before" {
  var game = with_souffle_started("19:17")
  screen = play(edit game, ["next"; 12])
  expect screen.starts_with("19:34  Table 1 waited too long for the rest: the souffle spoiled!\n")
  expect screen.contains("== 19:36 ==")
  expect screen.cut_text("Table 1:").1?.lines().get(1) == "  souffle  not started"
}
