// Shows the service: what has just happened, and where each waiting table stands.
import /src/clock { time }
import /src/planner { Obstacle, Plan }
import /src/recipes { Batch, Dish }
import /src/schedule { Minute }
import /src/service { Event, Objection, Service, Shortfall, Table, hold_minutes }
import /src/ticket { Item }
import ./format {
  agreeing, batch_name, heading, indented, indented_table, paragraph, plural, series, wrapped,
}

fn instead(wanted: Dish, given: [Batch], how: Shortfall) -> Text {
  "will have {series(given.map(batch => batch_name(batch)))}, "
    + "since the {wanted.name} {agreeing(wanted, "has", "have")} run {how.name}."
}

fn news(service: Service, event: Event) -> Text {
  party = service.tables[event.table_number - 1].party
  what = match event.news {
    :ordered => "sits down and orders."
    :held => "is given bread, and held until {time(event.at + hold_minutes)}."
    :served => "is served, after {event.at - party.arrives} minutes."
    :left(:walked_out) => "gives up and walks out!"
    :left(:nothing_to_eat) => "leaves, since there's nothing left for them to eat."
    :lost(batch, :spoiled) => "waited too long for the rest: the {batch_name(batch)} spoiled!"
    :lost(batch, _) => "has its {batch_name(batch)} thrown away."
    :replaced(wanted, given, how, :lost_batch) => instead(wanted, given, how)
    :replaced(wanted, given, how, :all_unbegun) =>
      "takes back what hasn't begun, and {instead(wanted, given, how)}"
  }

  wrapped("{time(event.at)} ", "Table {event.table_number} {what}")
}

// Tells the events from that position on.
pub fn news_since(service: Service, seen: Size) -> Text {
  service.events[seen..].map(event => news(service, event)).join("")
}

pub fn objection(service: Service, table_number: Int, reason: Objection) -> Text {
  match reason {
    :no_such_table => "There's no table {table_number} yet."
    :table_is_gone => "Table {table_number} isn't waiting any more."
    :not_ordered(dish) => "Table {table_number} didn't order {dish.name}."
    :already_started => "That's already been started."
    :already_held => "Table {table_number} has had its bread, and won't be stalled again."
    :all_begun => "All of table {table_number}'s dishes have begun, so it's too late to hold it."
    :nothing_to_cancel => "Table {table_number} has no dish that's due to begin."
    :not_begun => "That hasn't begun, so there's nothing to throw away."
    :too_soon(earliest) => "It can't start before {time(earliest)}."
    :after_leaving(leaves) => "Table {table_number} will have left by then, at {time(leaves)}."
    :too_late(landing) => "It can't land until {time(landing)}, and they'll have left by then."
    :short_of(shortage) => "It needs a free {shortage.resource.label} at {time(shortage.minute)}."
    :blocked(cause) => obstacle(service, service.tables[table_number - 1], cause)
  }
}

fn obstacle(service: Service, table: Table, cause: Obstacle) -> Text {
  match cause {
    :nobody_at(station) => "Nobody is at the {station.name}. Move a cook there."
    :spoils_first(dish) => {
      // Canceling wastes nothing, so it's worth trying first.
      remedy = if table.ticket.can_call_off(service.now) {
        "Try 'cancel {table.number}'"
      } else {
        "You could bin {agreeing(dish, "it", "them")}"
      }

      "The {dish.name} will spoil before the rest can be ready. {remedy}."
    }
    :too_few_cooks(station) => {
      is_alone = service.kitchen.posts.count(post => post.station == station) == 1
      "These dishes can't land together. "
        + "Put {if is_alone { "a second" } else { "another" }} cook at the {station.name}."
    }
    :too_little(kinds) => "These dishes can't land together. They'd need more {series(kinds.map(kind => plural(kind)))}."
  }
}

// Where a dish that has been started has got to.
fn progress(item: Item, now: Minute) -> Text {
  timing = item.timing else return "not started"
  if now < timing.start { return "starts {time(timing.start)}" }

  var end = timing.start
  for step in item.batch.steps() {
    end += step.minutes
    if now < end { return step.verb }
  }

  "ready, good until {time(timing.ready + item.batch.dish.holds)}"
}

fn dish_row(item: Item, plan: Plan?, now: Minute) -> List<Text> {
  dish = item.batch.dish
  slot = (plan?.slots else []).first_where(slot => item == Item { batch: slot.batch })
  state = if slot is some(found) { "suggest {time(found.start)}" } else { progress(item, now) }
  var row: List<Text> = [batch_name(item.batch), state]
  ready = slot.map(found => found.ready()) else item.timing?.ready else return row
  if ready > now { row.push("ready {time(ready)}, holds {dish.holds}") }
  if plan is some(whole) and whole.landing - ready > dish.fresh_for() { row.push("will be tired") }
  row
}

fn lateness(table: Table, landing: Minute) -> Text {
  late = landing - table.hopes_by()
  if late > 0 { " ({late} min late)" } else { "" }
}

fn advice(service: Service, table: Table, plan: Plan) -> Text {
  var text =
    "'start {table.number}' lands it at {time(plan.landing)}{lateness(table, plan.landing)}"
  if service.delay(table) is some(delay) {
    text += ". It waits {delay.minutes} min for a free {delay.resource.label}"
  }

  text + "."
}

fn in_full(service: Service, table: Table, plan: Plan?, last_line: Str) -> Text {
  party = table.party
  mood = if table.earliest_start(service.now) > service.now { "on hold" } else { party.mood.label }
  "Table {table.number}: {party.guests.size.with_noun("guest")}, {mood}. "
    + "Hopes to eat by {time(table.hopes_by())}, and leaves at {time(table.leaves_at())}.\n"
    + indented_table(table.ticket.items.map(item => dish_row(item, plan, service.now)))
    + indented(last_line)
}

// A table that needs nothing more from the player takes up less room.
fn table_status(service: Service, table: Table) -> Text {
  plan = service.suggest(table.number) catch reason {
    return in_full(service, table, none, "! {objection(service, table.number, reason)}")
  }

  if not plan.slots.is_empty() {
    return in_full(service, table, plan, advice(service, table, plan))
  }

  dishes =
    table.ticket.items.map(item => "{batch_name(item.batch)} ({progress(item, service.now)})")
  "Table {table.number} lands at {time(plan.landing)}{lateness(table, plan.landing)}.\n"
    + indented(series(dishes))
}

// Shows the tables that have dishes to start, since any change may alter their suggestions.
pub fn to_start(service: Service) -> Text {
  service.tables
    .filter(table => table.needs_starting())
    .map(table => table_status(service, table))
    .join("")
}

pub fn after_change(service: Service, table_number: Int) -> Text {
  table = service.tables[table_number - 1]
  is_settled = table.ticket.is_waiting() and not table.needs_starting()
  (if is_settled { table_status(service, table) } else { "" }) + to_start(service)
}

pub fn crew(service: Service) -> Text {
  posts = service.kitchen.posts.map(post => {
    when = if post.from > service.now { " ({time(post.from)})" } else { "" }
    "{post.cook.label} on {post.station.name}{when}"
  })

  paragraph("Cooks: {series(posts)}.")
}

pub fn overview(service: Service) -> Text {
  var text = heading(time(service.now)) + crew(service)
  for table in service.tables {
    if table.ticket.is_waiting() { text += table_status(service, table) }
  }

  next = service.expected.first() else return text + "Nobody else is coming.\n"
  text
    + "Next at {time(next.arrives)}: {next.guests.size.with_noun("guest")}, {next.mood.label}. "
    + "{service.expected.size.with_noun("table")} still to come.\n"
}
