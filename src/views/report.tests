import /src/accounts { settle }
import /src/fixtures { night, party, play_until }

// Table 1 eats a minute late, with a tired steak. Table 2 is held, has its scallops binned, and
// walks out. Table 3 finds nothing left but the risotto that it didn't come for.
fn bad_night() -> Service {
  var service =
    night([party(0, [:meat, :meat, :veg]), party(0, [:fish]), party(6, [:meat])], portions: 2)
  service.start_dish(1, :steak, 8)
  service.start_dish(1, :risotto, 10)
  service.start_dish(2, :scallops, 0)
  service.play_turn()
  service.bin(2, :scallops)
  service.hold(2)
  play_until(edit service, 15)
  service.start_table(3)
  play_until(edit service, 48)
  service
}

fn section(screen: Str, first_words: Str) -> List<Text> {
  found =
    screen.split_text("\n\n").first_where(part => part.starts_with(first_words)) else return []
  found.lines().map(line => "{line}")
}

test "each table's story gives how it ended, its stars and a reason for each that it lost" {
  service = bad_night()
  screen = report(2, service, settle(service, 48))
  expect screen.lines().filter(line => line.starts_with("Table") or line.starts_with("  *")) == [
    "Table 1: 3 guests, hungry. Came at 19:00, served at 19:25.",
    `  ***-- "The food was 1 minute late. The steak had been sitting."`,
    "Table 2: 1 guest, hungry. Came at 19:00, held at 19:03, left at 19:47.",
    `  *---- "We never saw our food, and went for chips."`,
    "Table 3: 1 guest, hungry. Came at 19:06, served at 19:32.",
    `  ***-- "The food was 2 minutes late. Not what I came for."`,
  ]
}

test "a meal that comes in the last minute that was hoped for is praised" {
  var service = night([party(0, [:meat])])
  service.start_dish(1, :steak, 12)
  play_until(edit service, 24)
  expect table_story(service.tables[0])
    .ends_with("***** \"It all arrived at once, and the steak was perfect.\"\n")
}

test "the report shows how busy the kitchen was, the waste and the money" {
  service = bad_night()
  screen = report(2, service, settle(service, 48))

  // Two risottos each had one of the two back burners for 13 of the night's 48 minutes.
  expect section(screen, "How busy")[1]
    == "  back burner   #####...............  27%  <- the bottleneck"
  expect section(screen, "Waste") == [
    "Waste bill: $20",
    "  scallops for table 2, binned  $10",
    "  scallops, 1 portion unused     $9",
    "  greens, 1 portion unused       $1",
  ]

  expect section(screen, "Profit") == [
    "Profit: -$148",
    "  takings                       $102",
    "  ingredients, with the waste   -$48",
    "  bread for held tables          -$2",
    "  wages                        -$200",
  ]
}

test "nothing is marked as the bottleneck if every bar is at 0%" {
  var service = night([party(0, [:meat]), party(57, [:meat])])
  service.start_dish(1, :steak, 2)
  service.play_turn()
  service.bin(1, :steak)
  play_until(edit service, 96)
  expect how_busy(service).lines()[1] == "  stove cook    ....................  0%"
}

type Action = start | cancel | hold | bin | next
type Actions = List<Action> where it.size <= 8

test "there's a chart just if some dish began, whatever became of it" (actions: Actions) {
  var service = night([party(0, [:meat, :fish])])
  for action in actions {
    match action {
      :start => service.start_table(1)
      :cancel => service.cancel(1)
      :hold => service.hold(1)
      :bin => service.bin(1, :steak)
      :next => service.play_turn()
    } catch _ {}  // It may be refused.
  }

  while not service.is_over() { service.play_turn() }
  screen = report(1, service, settle(service, 0))
  ticket = service.tables[0].ticket
  if ticket.outcome is :served(_) or not ticket.losses.is_empty() {
    expect section(screen, "How busy").size > 1 and section(screen, "Nothing").is_empty()
  } else {
    expect section(screen, "How busy") == []
    expect section(screen, "Nothing") == ["Nothing was cooked tonight."]
  }
}
