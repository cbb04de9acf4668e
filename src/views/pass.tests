import /src/equipment { Equipment }
import /src/fixtures { night, night_with, party, play_until }
import /src/kitchen { Shortage }
import /src/ticket { Timing }

test "a dish is shown at the step that it has reached, and then with its last good minute" {
  steak = Item {
    batch: Batch { dish: :steak, portions: 1 },
    timing: Timing { start: 3, ready: 15 },
  }

  expect [2, 3, 4, 5, 14, 15].map(now => progress(steak, now))
    == ["starts 19:03", "sear", "sear", "sizzle", "carve", "ready, good until 19:21"]
}

test "a plate is said to be tired just when the guests would find it so" {
  // The steak is ready at 15, and the risotto is ready `wait` minutes later.
  wait = each(0..=6)
  var service = night([party(0, [:meat, :veg])])
  service.start_dish(1, :steak, 3)
  service.start_dish(1, :risotto, wait)
  row = dish_row(service.tables[0].ticket.items[0], service.suggest(1), 0)
  expect row.has("will be tired") == (wait > 3)
}

test "a table that has to wait is told how late it will be, and why" {
  var service = night([party(0, [:veg]), party(0, [:veg]), party(3, [:veg]), party(9, [:meat])])
  service.start_table(1)
  service.start_table(2)
  service.play_turn()
  expect overview(service).lines().last_items(5) == [
    "Table 3: 1 guest, hungry. Hopes to eat by 19:27, and leaves at 19:41.",
    "  risotto  suggest 19:15  ready 19:30, holds 5",
    "  'start 3' lands it at 19:30 (3 min late). It waits 12 min for a free back",
    "    burner.",
    "Next at 19:09: 1 guest, hungry. 1 table still to come.",
  ]
}

test "the news says what spoiled, and what the guest will have instead" {
  var service = night([party(0, [:meat, :fish])], portions: 1)
  service.start_dish(1, :scallops, 0)
  play_until(edit service, 39)
  expect news_since(service, 1).lines() == [
    "19:13  Table 1 waited too long for the rest: the scallops spoiled!",
    "19:13  Table 1 will have risotto, since the scallops have run out.",
    "19:38  Table 1 gives up and walks out!",
  ]
}

test "long news is broken into lines that fit" {
  var service = night([party(0, [:fish, :fish, :fish, :fish])], portions: 4)
  given = [Batch { dish: :steak, portions: 2 }, Batch { dish: :risotto, portions: 2 }]
  expect news(service, Event {
    at: 3,
    table_number: 1,
    news: :replaced(:scallops, given, :out, :lost_batch),
  }).lines()
    == ["19:03  Table 1 will have steak x2 and risotto x2, since the scallops have run", "    out."]
}

test "the news says when a companion's order has changed too" {
  given = [Batch { dish: :steak, portions: 1 }, Batch { dish: :pie, portions: 1 }]
  event = Event { at: 3, table_number: 1, news: :replaced(:risotto, given, :out, :all_unbegun) }
  expect news(night([party(0, [:meat, :veg])]), event).lines() == [
    "19:03  Table 1 takes back what hasn't begun, and will have steak and pie, since",
    "    the risotto has run out.",
  ]
}

test "a dish has only run low if a table that chooses again leaves a portion of it" {
  (risottos, how) = each((3, "low"), (2, "out"))

  // Two order the stew, which has the steaks' potatoes and the pies' braise.
  guests = party(0, [:meat, :meat, :fish, :fish], whim: 1)
  var service = night_with([(:steak, 2), (:stew, 0), (:pie, 2), (:risotto, risottos)], [guests])
  service.start_dish(1, :risotto, 0)
  service.play_turn()
  service.bin(1, :risotto)
  expect news_since(service, 2).lines() == [
    "19:03  Table 1 takes back what hasn't begun, and will have steak x2 and pie x2,",
    "    since the risotto has run {how}.",
  ]
}

test "a table that a small kitchen can't land is told what it would take" {
  equipment = Equipment { front: 1, back: 1, oven: 1, skillet: 1, pot: 1, tray: 1 }
  service = night([party(0, [:fish, :veg])], menu: [:mussels, :risotto], equipment: equipment)
  expect to_start(service)
    .ends_with("  ! These dishes can't land together. They'd need more pots.\n")
}

test "a cook is asked for at the station that has too few" {
  var service = night([party(0, [:meat])])
  service.move_cook(:bo, :counter)
  expect objection(service, 1, :blocked(:too_few_cooks(:stove)))
    == "These dishes can't land together. Put a second cook at the stove."
  expect objection(service, 1, :blocked(:too_few_cooks(:counter)))
    == "These dishes can't land together. Put another cook at the counter."
}

expect objection(night([]), 2, :short_of(Shortage { resource: :front, minute: 7 }))
  == "It needs a free front burner at 19:07."
