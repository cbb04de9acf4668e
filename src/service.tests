import ./fixtures { night, night_with, party, play_until }
import ./recipes { Craving }

fn Service.story(self) -> List<(Minute, News)> { @events.map(event => (event.at, event.news)) }

const scallops = Batch { dish: :scallops, portions: 1 }

test "a table that's started as suggested is served at the suggested minute" {
  var service = night([party(0, [:meat, :fish, :veg])])
  landing = service.suggest(1).landing
  service.start_table(1)
  play_until(edit service, 30)
  expect service.story() == [(0, :ordered), (landing, :served)]
  expect service.is_over()
}

test "a plate that waits too long spoils, and has to be made again" {
  var service = night([party(0, [:meat, :fish])])
  service.start_dish(1, :scallops, 0)
  service.start_dish(1, :steak, 1)
  play_until(edit service, 15)
  expect service.story() == [(0, :ordered), (13, :lost(scallops, :spoiled))]
  expect service.tables[0].ticket.unstarted() == [scallops]
  expect service.pantry.count(:scallops) == 8
  expect service.suggest(1) fails :blocked(:spoils_first(:steak))
}

test "if a spoiled dish has run out, the guest takes another, and at last the table leaves" {
  var service = night([party(0, [:meat, :fish])], portions: 1)
  service.start_dish(1, :scallops, 0)
  play_until(edit service, 15)
  expect service.story().last()
    == (13, :replaced(:scallops, [Batch { dish: :risotto, portions: 1 }], :out, :lost_batch))
  service.start_dish(1, :risotto, 15)
  play_until(edit service, 36)
  expect service.story().last() == (36, :left(:nothing_to_eat))
  expect service.pantry.count(:beef) == 1 and service.pantry.count(:mushrooms) == 0
}

test "a table waits until the last minute of its patience" {
  var service = night([party(0, [:meat]), party(0, [:meat])])
  service.start_dish(1, :steak, 26)
  service.start_dish(2, :steak, 27)
  play_until(edit service, 39)
  expect service.tables.map(table => table.ticket.outcome) == [:served(38), :left(38)]
  expect service.kitchen.idle_from() == 38
}

test "a table that can't be fed in time isn't started" {
  var service = night([party(0, [:meat])])
  play_until(edit service, 27)
  expect service.start_table(1) fails :too_late(39)
}

test "a landing is suggested for the very minute in which the table would leave" {
  var service = night([party(1, [:meat])])
  play_until(edit service, 27)
  expect service.suggest(1).landing == 39 and service.tables[0].leaves_at() == 39
  service.start_table(1)
  play_until(edit service, 39)
  expect service.tables[0].ticket.outcome == :served(39)
}

test "a party is turned away when the food has run out" {
  var service = night([party(0, [:meat, :meat]), party(3, [:veg, :veg])], portions: 1)
  service.play_turn()
  expect service.story() == [(0, :ordered), (3, :left(:nothing_to_eat))]
}

test "the kitchen says why it won't start a dish" {
  var service = night([party(0, [:meat]), party(0, [:meat])])
  service.play_turn()
  service.start_dish(1, :steak, 3)
  expect service.start_dish(3, :steak, 3) fails :no_such_table
  expect service.start_dish(1, :steak, 9) fails :already_started
  expect service.start_table(1) fails :already_started
  expect service.start_dish(2, :pie, 3) fails :not_ordered(:pie)
  expect service.start_dish(2, :steak, 2) fails :too_soon(3)
  expect service.start_dish(2, :steak, 38) fails :after_leaving(38)
  expect service.start_dish(2, :steak, 3) fails :short_of(Shortage {
    resource: :counter,
    minute: 14,
  })

  play_until(edit service, 15)
  expect service.start_table(1) fails :table_is_gone
}

test "holding a table lets another go first, and adds to its patience" {
  var service = night([party(0, [:veg]), party(0, [:veg]), party(0, [:veg])])
  service.start_table(1)
  service.start_table(2)
  expect service.suggest(3).landing == 30
  service.hold(2)
  expect service.suggest(3).landing == 15
  expect service.tables[1].hopes_by() == 33 and service.tables[1].leaves_at() == 47
  expect service.start_dish(2, :risotto, 8) fails :too_soon(9)
  expect service.hold(2) fails :already_held
  service.start_table(3)
  service.play_until_needed()
  expect service.now == 9
  expect service.hold(1) fails :all_begun
}

test "a held table isn't said to be delayed by work that ends during its hold" {
  var service = night([party(0, [:fish]), party(0, [:fish]), party(0, [:fish])])
  service.start_table(1)
  service.start_table(2)
  expect service.delay(service.tables[2]) is not none
  service.hold(3)
  expect service.delay(service.tables[2]) is none
}

test "a cook who's moved counts as on hand for just the minutes spent at each station" {
  var service = night([party(0, [:meat])])
  service.start_table(1)
  service.move_cook(:cal, :stove)
  play_until(edit service, 18)

  // Cal carves the steak in minute 11, and is at the stove from 14.
  expect service.minutes_on_hand.get(:counter) == 1
  expect service.minutes_on_hand.get(:stove) == 2 * 18 + 4
}

test "canceling leaves alone what has begun, and wastes nothing" {
  var service = night([party(0, [:fish, :veg])])
  expect service.cancel(1) fails :nothing_to_cancel
  service.start_table(1)
  service.play_turn()
  service.cancel(1)
  expect service.tables[0].ticket.unstarted() == [scallops]
  expect service.tables[0].ticket.losses.is_empty()
  expect service.kitchen.schedule.bookings.all(booking => booking.job.dish == :risotto)
}

test "binning a dish frees its burner at once, and costs its ingredients" {
  var service = night([party(0, [:fish])])
  service.start_table(1)
  expect service.bin(1, :scallops) fails :not_begun
  service.play_turn()
  service.bin(1, :scallops)
  expect service.kitchen.idle_from() == 3 and service.pantry.count(:scallops) == 8
  expect service.suggest(1).landing == 12
}

// The party comes for veg and for meat. The steaks are binned at 19:03, when there's only risotto.
fn with_two_batches(risottos: Int, steaks: Int, risotto_at: Minute) -> Service {
  cravings = List.filled(risottos, Craving.veg) + List.filled(steaks, Craving.meat)
  var service = night_with([(:steak, steaks), (:risotto, 8)], [party(0, cravings)])
  service.start_dish(1, :steak, 0)
  service.start_dish(1, :risotto, risotto_at)
  service.play_turn()
  service.bin(1, :steak)
  service
}

test "of two batches, start means the one that hasn't begun, and bin the one that has" {
  var service = with_two_batches(1, 1, 0)
  service.start_dish(1, :risotto, 5)
  expect service.start_dish(1, :risotto, 6) fails :already_started
  expect service.tables[0].ticket.items.map(item => item.timing?.start) == [0, 5]
  service.bin(1, :risotto)
  expect service.tables[0].ticket.items == [Item { batch: Batch { dish: :risotto, portions: 2 } }]
  expect service.kitchen.idle_from() == 3
}

test "of two batches that have begun, the first to spoil is binned, or else the first begun" {
  // Three portions from 19:02 are ready at 19:19. One takes 15 minutes.
  second_at = each(3, 4, 5)
  var service = with_two_batches(3, 1, 2)
  service.start_dish(1, :risotto, second_at)
  service.play_turn()
  service.bin(1, :risotto)
  expect service.tables[0].ticket.losses[1].timing.start == if second_at == 3 { 3 } else { 2 }
}

test "canceling a second batch leaves the first one's bookings alone" {
  var service = with_two_batches(1, 1, 0)
  before = service.kitchen.schedule.bookings.map(booking => (booking.job, booking.from, booking.to))
  service.start_dish(1, :risotto, 5)
  service.cancel(1)
  expect service.kitchen.schedule.bookings
      .map(booking => (booking.job, booking.from, booking.to))
      .sorted_by(step => (step.1, step.2, Int(step.0.dish)))
    == before.sorted_by(step => (step.1, step.2, Int(step.0.dish)))
}

// The first guest orders the stew, which has the steak's potatoes and the pie's braise.
fn with_one_stew() -> Service {
  guests = party(0, [:meat, :veg], whim: 1)
  night_with([(:steak, 1), (:stew, 0), (:pie, 1), (:risotto, 1)], [guests])
}

test "a table doesn't leave while a companion's order is holding what would feed them both" {
  var service = with_one_stew()
  service.start_dish(1, :risotto, 0)
  service.start_dish(1, :stew, 3)
  service.play_turn()
  service.bin(1, :risotto)
  expect service.tables[0].ticket.is_waiting() and service.kitchen.idle_from() == 3
  expect service.tables[0].ticket.unstarted().map(batch => batch.dish) == [:steak, :pie]
  expect service.pantry.cost() == 0
  expect service.story().last()
    == (3, :replaced(:risotto, service.tables[0].ticket.unstarted(), :out, :all_unbegun))
}

test "a batch that's made again doesn't starve another that spoils in the same minute" {
  guests = party(0, [:meat, :veg, :fish], whim: 1)
  var service =
    night_with([(:steak, 1), (:stew, 1), (:pie, 1), (:souffle, 1), (:scallops, 1)], [guests])

  // Both are good until 19:35, and the scallops are good for longer.
  service.start_dish(1, :stew, 0)
  service.start_dish(1, :souffle, 19)
  service.start_dish(1, :scallops, 28)
  play_until(edit service, 36)
  expect service.tables[0].ticket.losses.map(loss => loss.at) == [36, 36]
  expect service.tables[0].ticket.unstarted().map(batch => batch.dish) == [:steak, :pie]
}
