// One night's service, minute by minute: tables arrive, dishes cook, and plates go out or spoil.
import ./equipment { Equipment }
import ./guests { Party, take_order, turn_minutes }
import ./kitchen { Kitchen, Post, Shortage, Slot, Station, first_fits, is_crew, total_demand }
import ./pantry { Pantry }
import ./planner { Delay, Obstacle, Plan }
import ./recipes { Batch, Dish, Resource }
import ./replacement { cannot_feed }
import ./schedule { Cook, Job, Minute }
import ./ticket { Cause, Item, Ticket, is_good_at }
import ./workload { Load, Workload }

pub const hold_minutes = 9

// Tables are numbered from 1, in order of arrival.
pub data Table { number: Int, party: Party, ticket: Ticket, held_at: Minute? = none }

// The minutes of a hold don't count as waiting.
fn Table.grace(self) -> Int {
  if @held_at is none { 0 } else { hold_minutes }
}

pub fn Table.hopes_by(self) -> Minute { @party.arrives + @party.mood.hopes + @grace() }
pub fn Table.leaves_at(self) -> Minute { @party.arrives + @party.mood.patience + @grace() }

pub fn Table.earliest_start(self, now: Minute) -> Minute {
  if @held_at is some(held) { max(now, held + hold_minutes) } else { now }
}

pub fn Table.needs_starting(self) -> Bool {
  @ticket.is_waiting() and not @ticket.unstarted().is_empty()
}

pub fn Table.let_down(self) -> Size { @party.let_down_by(@ticket.batches()) }

pub data Event { at: Minute, table_number: Int, news: News }

pub type News =
  | ordered
  | held
  | served
  | left(Departure)
  | lost(Batch, Cause)
  // There's too little of the dish to make it again, so the table will have these.
  | replaced(Dish, List<Batch>, Shortfall, Scope)

// Why a table leaves unfed.
pub type Departure = walked_out | nothing_to_eat

// What's replaced: just the batch that was lost, or also all that the table hadn't begun.
pub type Scope = lost_batch | all_unbegun

// Whether a dish has only run low, or has run out.
pub type Shortfall = low | out

// Why the kitchen won't do as it's told.
pub type Objection =
  | no_such_table
  | table_is_gone
  | not_ordered(Dish)
  | already_started
  | already_held
  | all_begun
  | nothing_to_cancel
  | not_begun
  | too_soon(Minute)       // This is the earliest start.
  | after_leaving(Minute)  // This is when the table will leave.
  | too_late(Minute)       // This is the soonest landing, which is after the table will have left.
  | short_of(Shortage)
  | blocked(Obstacle)

// The ingredients for every dish on a waiting ticket have already been taken out of the pantry.
pub type Service {
  pub readonly now: Minute = 0,
  pub readonly menu: List<Dish>,
  pub readonly kitchen: Kitchen,
  pub readonly pantry: Pantry,
  pub readonly expected: List<Party>,
  pub readonly tables: List<Table> = [],
  pub readonly events: List<Event> = [],
  pub readonly minutes_on_hand: Map<Resource, Int> = Map(),  // to say how busy each one was
}
  claim @menu.all_distinct(dish => dish)

  // No guest is forgotten: unless the whole table has left, its ticket has a portion for each.
  claim every table in @tables {
    table.ticket.outcome is :left(_) or table.ticket.portions() == table.party.guests.size
  }

  claim every index, table in @tables { table.number == index + 1 }

  // Portions of a dish that haven't begun are all in one batch.
  claim every table in @tables { table.ticket.is_merged(@now) }

  // A ticket's plates are ready by the minute that it's served, and that minute has really come.
  claim every table in @tables {
    if table.ticket.outcome is :served(at) { at <= @now }
  }

  // None of a table's dishes begins while it's on hold.
  claim every table in @tables {
    every item in table.ticket.items {
      if table.held_at is some(held) and item.timing is some(timing) {
        timing.start < held or timing.start >= held + hold_minutes
      }
    }
  }

  // A dish only has a starting time, and so only cooks, if all that it needs is booked.
  claim every table in @tables {
    every item in table.ticket.items {
      if item.timing is some(timing) { @kitchen.has_booked(table.number, item.batch, timing.start) }
    }
  }

  // No cook or piece of equipment comes or goes during the night.
  claim every method {
    @kitchen.is_made_of(old @kitchen.posts, old @kitchen.equipment)
  }

// The parties have to be in order of arrival.
pub fn Service.open(
  menu: [Dish],
  take pantry: Pantry,
  posts: [Post],
  equipment: Equipment,
  parties: [Party],
) -> Service {
  proved require menu.all_distinct(dish => dish), is_crew(posts)

  var service = Service {
    menu: copy menu,
    kitchen: Kitchen.new(posts, equipment),
    pantry,
    expected: copy parties,
  }

  service.seat_arrivals()
  service
}

pub fn Service.is_over(self) -> Bool {
  @expected.is_empty() and not @tables.any(table => table.ticket.is_waiting())
}

// How busy each kind of cook and equipment was, of those that were used. The night has to be over.
pub fn Service.workload(self) -> Workload {
  Workload.new(Resource.all.filter_map(resource => {
    bookings = @kitchen.schedule.bookings.filter(booking => booking.resource == resource)
    used = bookings.sum(booking => booking.to - booking.from)
    if used == 0 { return none }
    on_hand = @minutes_on_hand.get(resource) else panic("what was used was on hand")
    Load { resource, percent: 100 * used / on_hand }
  }))
}

fn Service.record(edit self, index: Size, news: News) {
  // A dish is said to have run out just if the table gets none, and it lacks an ingredient.
  proved require if news is :replaced(dish, given, how, _) {
    (how is :out)
      == ((every batch in given { batch.dish != dish })
        and (@pantry.count(dish.main) == 0 or @pantry.count(dish.side) == 0))
  }

  @events.push(Event { at: @now, table_number: @tables[index].number, news })
}

fn Service.find_waiting(self, table_number: Int) -> Size {
  index =
    @tables.find_where(table => table.number == table_number) else fail Objection.no_such_table
  if not @tables[index].ticket.is_waiting() { fail Objection.table_is_gone }
  index
}

// Every other table has the same dishes and starting times, and so still has its bookings.
spec fn leaves_others_alone(before: [Table], after: [Table], table_number: Int) -> Bool {
  after.size == before.size
    and every i, table in before { table.number == table_number or after[i] == table }
}

// When to start each of the table's dishes that hasn't been started.
pub fn Service.suggest(self, table_number: Int) -> Plan {
  table = @tables[@find_waiting(table_number)]
  plan = planner.plan(@kitchen, table.ticket, table.earliest_start(@now)) catch e {
    fail Objection.blocked(e)
  }

  if plan.landing > table.leaves_at() { fail Objection.too_late(plan.landing) }
  plan
}

pub fn Service.delay(self, table: Table) -> Delay? {
  planner.delay(@kitchen, table.ticket, table.earliest_start(@now))
}

// Starts the rest of the table's dishes at the suggested times.
pub fn Service.start_table(edit self, table_number: Int) {
  claim if fails { identical(self, old self) }
  claim leaves_others_alone(old @tables, @tables, table_number)

  // A suggestion can always be taken. Each dish then has the starting time that was shown, and
  // every plate will be ready and good at the landing.
  claim if (old self).suggest(table_number) returns plan { succeeds == not plan.slots.is_empty() }

  claim if succeeds and (old self).suggest(table_number) returns plan {
    every slot in plan.slots { is_started(@tables[table_number - 1].ticket, slot) }
  }

  claim if succeeds and (old self).suggest(table_number) returns plan {
    every item in @tables[table_number - 1].ticket.items { is_good_at(item, plan.landing) }
  }

  index = @find_waiting(table_number)
  if @tables[index].ticket.unstarted().is_empty() { fail Objection.already_started }

  shown = @suggest(table_number)
  spec before = @tables[index]
  for at, slot in shown.slots {
    invariant @tables[index].party == before.party and @tables[index].held_at == before.held_at
    invariant @tables[index].ticket.is_waiting()
    invariant every done in shown.slots[..at] { is_started(@tables[index].ticket, done) }
    invariant every coming in shown.slots[at..] {
      @tables[index].ticket.items.has(Item { batch: coming.batch })
    }

    invariant every item in @tables[index].ticket.items {
      is_good_at(item, shown.landing)
        or (item.timing is none and any coming in shown.slots[at..] { coming.batch == item.batch })
    }

    invariant @kitchen.fits(shown.slots[at..])

    spec earlier = @tables[index].ticket.items
    spec position = earlier.find(Item { batch: slot.batch }) else 0
    prove earlier[position] == Item { batch: slot.batch }
    proof first_fits(@kitchen, shown.slots[at..])
    @start_dish(table_number, slot.batch.dish, slot.start)
    prove every item in earlier {
      item == Item { batch: slot.batch } or @tables[index].ticket.items.has(item)
    }

    prove is_started(@tables[index].ticket, slot)
  }
}

spec fn is_started(ticket: Ticket, slot: Slot) -> Bool {
  any item in ticket.items {
    item.batch == slot.batch and item.timing?.start == slot.start
  }
}

pub fn Service.start_dish(edit self, table_number: Int, dish: Dish, start: Minute) {
  claim if fails { identical(self, old self) }
  claim leaves_others_alone(old @tables, @tables, table_number)

  // It's the dish's batch with no starting time that's started, if there's time and room for it.
  claim if (old @tables).get(table_number - 1) is some(table) and table.ticket.is_waiting() {
    every item in table.ticket.items {
      if item.batch.dish == dish and item.timing is none {
        succeeds
          == (table.earliest_start(@now) <= start < table.leaves_at()
            and (old @kitchen).fits([Slot { batch: item.batch, start }]))
      }
    }
  }

  claim if succeeds {
    every i, item in (old @tables)[table_number - 1].ticket.items {
      if item.batch.dish == dish and item.timing is none {
        @tables[table_number - 1].ticket.items[i].batch == item.batch
          and @tables[table_number - 1].ticket.items[i].timing?.start == start
      } else {
        @tables[table_number - 1].ticket.items[i] == item
      }
    }
  }

  claim if succeeds {
    every item in (old @tables)[table_number - 1].ticket.items {
      if item.batch.dish == dish and item.timing is none {
        every resource: Resource {
          every minute: Minute {
            @kitchen.spare(resource, minute)
              == (old @kitchen).spare(resource, minute)
                - total_demand([Slot { batch: item.batch, start }], resource, minute)
          }
        }
      }
    }
  }

  index = @find_waiting(table_number)
  if not @tables[index].ticket.has(dish) { fail Objection.not_ordered(dish) }
  position = @tables[index].ticket.find_unbegun(dish, @now) else fail Objection.already_started
  item = @tables[index].ticket.items[position]
  if item.timing is not none { fail Objection.already_started }
  earliest = @tables[index].earliest_start(@now)
  if start < earliest { fail Objection.too_soon(earliest) }
  leaves = @tables[index].leaves_at()
  if start >= leaves { fail Objection.after_leaving(leaves) }

  slot = Slot { batch: item.batch, start }
  @kitchen.book(table_number, slot, @now) catch e { fail Objection.short_of(e) }
  @tables[index].ticket.start(position, start)
}

// Takes back the starting times of the table's dishes that haven't begun.
pub fn Service.cancel(edit self, table_number: Int) {
  claim if fails { identical(self, old self) }
  claim leaves_others_alone(old @tables, @tables, table_number)

  index = @find_waiting(table_number)
  if not @tables[index].ticket.can_call_off(@now) { fail Objection.nothing_to_cancel }

  @call_off(index)
}

// Stalls the table with bread, once. Dishes that have begun go on cooking, and may spoil.
pub fn Service.hold(edit self, table_number: Int) {
  claim if fails { identical(self, old self) }
  claim leaves_others_alone(old @tables, @tables, table_number)

  index = @find_waiting(table_number)
  if @tables[index].held_at is not none { fail Objection.already_held }
  if @tables[index].ticket.items.all(item => item.has_begun(@now)) { fail Objection.all_begun }

  @call_off(index)
  @tables[index].held_at = @now
  @record(index, :held)
}

pub fn Service.bin(edit self, table_number: Int, dish: Dish) {
  claim if fails { identical(self, old self) }
  claim leaves_others_alone(old @tables, @tables, table_number)

  index = @find_waiting(table_number)
  if not @tables[index].ticket.has(dish) { fail Objection.not_ordered(dish) }
  position = @tables[index].ticket.find_oldest(dish, @now) else fail Objection.not_begun
  @throw_away(index, position, :binned)
}

pub fn Service.move_cook(edit self, cook: Cook, station: Station) {
  claim @tables == old @tables

  @kitchen.move_cook(cook, station, @now)
}

pub fn Service.play_turn(edit self) {
  for _ in 0..turn_minutes {
    for resource in Resource.all {
      @minutes_on_hand.get_or_insert(resource, 0) += @kitchen.on_hand(resource, @now)
    }

    @now += 1
    for index in 0..@tables.size { @attend(index) }
    @seat_arrivals()
  }
}

// Plays at least one turn, and stops when a dish could be started or the night is over.
pub fn Service.play_until_needed(edit self) {
  loop {
    @play_turn()
    is_needed = @tables.any(table => table.needs_starting() and table.earliest_start(@now) == @now)
    if is_needed or @is_over() { return }
  }
}

fn Service.seat_arrivals(edit self) {
  while @expected.first() is some(next) and next.arrives <= @now {
    party = @expected.remove(0)
    index = @tables.size
    order = take_order(party.guests, @menu, edit @pantry)
    var ticket = Ticket.new(order else [])
    if order is none { ticket.abandon(@now) }
    @tables.push(Table { number: index + 1, party, ticket })
    @record(index, if order is none { :left(:nothing_to_eat) } else { :ordered })
  }
}

// A table whose food lands in the last minute of its patience stays to eat.
fn Service.attend(edit self, index: Size) {
  if not @tables[index].ticket.is_waiting() { return }
  if @tables[index].ticket.serve(@now) { return @record(index, :served) }
  if @now >= @tables[index].leaves_at() {
    return @see_out(index, @tables[index].ticket, :walked_out)
  }

  while @tables[index].ticket.first_spoiled(@now) is some(position) {
    @throw_away(index, position, :spoiled)
  }
}

spec fn Service.could_amend(self, index: Size, ticket: Ticket) -> Bool {
  index < @tables.size
    and ticket.is_merged(@now)
    and ticket.starts_no_more_than(@tables[index].ticket)
}

// Gives the table this version of its ticket, and frees what was booked for any batch that's been
// taken off it or has lost its starting time.
fn Service.amend(edit self, index: Size, take ticket: Ticket) {
  proved require @could_amend(index, ticket)
  proved require ticket.outcome is :left(_)
    or (ticket.is_waiting() and ticket.portions() == @tables[index].party.guests.size)
  claim leaves_others_alone(old @tables, @tables, index + 1)
  claim @tables[index].ticket == old ticket

  for item in @tables[index].ticket.items {
    if item.timing is some(timing) and not ticket.items.has(item) {
      job = Job { table_number: index + 1, dish: item.batch.dish, start: timing.start }
      @kitchen.release(job, @now)
    }
  }

  @tables[index].ticket = ticket
}

fn Service.call_off(edit self, index: Size) {
  claim leaves_others_alone(old @tables, @tables, index + 1)
  claim every item in @tables[index].ticket.items { item.timing is none or item.has_begun(@now) }

  var ticket = @tables[index].ticket
  ticket.call_off(@now)
  @amend(index, ticket)
}

// Throws away a batch that has begun, and feeds its guests in the first way that it can.
fn Service.throw_away(edit self, index: Size, position: Size, cause: Cause) {
  claim leaves_others_alone(old @tables, @tables, index + 1)

  // The table doesn't leave while the pantry could make something for each of the batch's guests.
  claim @tables[index].ticket.is_waiting()
    or cannot_feed((old @tables)[index].ticket.items[position].batch.portions, @menu, old @pantry)

  var ticket = @tables[index].ticket
  lost = ticket.items[position].batch
  ticket.lose(position, @now, cause)
  @record(index, :lost(lost, cause))

  // Only the lost batch's guests are looking for food.
  prove @tables[index].party.guests.size - ticket.portions() == lost.portions

  if @make_again(index, ticket, lost, position) { return }
  if @replace(index, ticket, lost.dish, :lost_batch) { return }
  if @replace(index, ticket, lost.dish, :all_unbegun) { return }
  @see_out(index, ticket, :nothing_to_eat)
}

// Puts the batch back on the ticket, if it's all in stock, and returns whether it was.
fn Service.make_again(
  edit self,
  index: Size,
  take ticket: Ticket,
  lost: Batch,
  position: Size,
) -> Bool {
  proved require @could_amend(index, ticket)
  proved require ticket.portions() + lost.portions == @tables[index].party.guests.size

  if not @pantry.withdraw(lost) { return false }
  ticket.add(lost, position, @now)
  @amend(index, ticket)
  true
}

// Has the guests in that scope choose again. If they can't all be fed, it changes nothing and
// returns false.
fn Service.replace(edit self, index: Size, take ticket: Ticket, lost: Dish, scope: Scope) -> Bool {
  proved require @could_amend(index, ticket) and ticket.is_waiting()

  var pantry = @pantry
  if scope is :all_unbegun {
    // Dishes share ingredients, so one that hasn't begun may be holding the makings of two others.
    for batch in ticket.strike_off_unbegun(@now) { pantry.deposit(batch) }
  }

  choice = replacement.choose(@tables[index].party, ticket, @menu, pantry, @now) else return false
  @pantry = pantry
  @add_to_order(index, ticket, choice)
  @record(index, :replaced(lost, choice, @shortfall(lost, choice), scope))
  true
}

// A table has been given these in place of the dish, and their ingredients are already set aside.
fn Service.shortfall(self, dish: Dish, given: [Batch]) -> Shortfall {
  is_given = given.any(batch => batch.dish == dish)
  if is_given or @pantry.can_make(Batch { dish, portions: 1 }) { :low } else { :out }
}

// Sets aside the ingredients for the batches, and gives the table this ticket with them added.
fn Service.add_to_order(edit self, index: Size, take ticket: Ticket, batches: [Batch]) {
  proved require @could_amend(index, ticket) and ticket.is_waiting()
  proved require ticket.portions() + batches.sum(batch => batch.portions)
    == @tables[index].party.guests.size
  claim leaves_others_alone(old @tables, @tables, index + 1)
  claim @tables[index].ticket.is_waiting()

  for batch in batches {
    if not @pantry.withdraw(batch) { panic("a replacement is in stock") }
    ticket.add(batch, ticket.items.size, @now)
  }

  @amend(index, ticket)
}

// The table leaves, with this as the last version of its ticket.
fn Service.see_out(edit self, index: Size, take ticket: Ticket, why: Departure) {
  proved require @could_amend(index, ticket)
  claim leaves_others_alone(old @tables, @tables, index + 1)

  for item in ticket.items {
    if not item.has_begun(@now) { @pantry.deposit(item.batch) }
  }

  ticket.abandon(@now)
  @amend(index, ticket)
  @record(index, :left(why))
}
