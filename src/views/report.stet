// Shows the end of the night: each table's timeline and review, the waste and the money.
import /src/accounts { Accounts, Waste }
import /src/clock { time }
import /src/recipes { Dollars }
import /src/reviews { Crowd, Meal, Rating, Review, review }
import /src/service { Service, Table }
import ./format {
  agreeing, batch_name, heading, indented, indented_table, load_chart, money, paragraph,
}
import ./timeline

// The table's number picks the wording, so that a good night doesn't read as one line over again.
fn praise(table: Table) -> Text {
  dish = table.ticket.items[table.number % table.ticket.items.size].batch.dish
  match table.number % 5 {
    0 => "I'd cross town for the {dish.name}."
    1 => "It all arrived at once, and the {dish.name} {agreeing(dish, "was", "were")} perfect."
    2 => "Still thinking about the {dish.name}."
    3 => "That kitchen runs like a clock. Have the {dish.name}."
    else => "Best {dish.name} in years. We've booked again."
  }
}

// Gives a sentence for each thing that cost a star.
fn verdict(table: Table, meal: Meal) -> Text {
  var gripes = List<Text>()
  if meal.late > 0 {
    gripes.push("The food was {meal.late.with_noun("minute")} late.")
  }

  if meal.tired_dish is some(dish) { gripes.push("The {dish.name} had been sitting.") }
  if meal.let_down > 0 {
    gripes.push("Not what {if meal.let_down == 1 { "I" } else { "we" }} came for.")
  }

  if gripes.is_empty() { praise(table) } else { gripes.join(" ") }
}

fn quote(table: Table, opinion: Review) -> Text {
  words = match opinion.visit {
    :ate(meal) => verdict(table, meal)
    :walked_out => "We never saw our food, and went for chips."
    :nothing_to_eat => "A restaurant that has run out of food!"
  }

  indented("{"*".repeat(opinion.stars()).pad_end(5, '-')} \"{words}\"")
}

fn table_story(table: Table) -> Text {
  party = table.party
  held = if table.held_at is some(at) { ", held at {time(at)}" } else { "" }
  ending = match table.ticket.outcome {
    :served(at) => "served at {time(at)}"
    :left(at) => "left at {time(at)}"
    :waiting => panic("the night is over")
  }

  "\nTable {table.number}: {party.guests.size.with_noun("guest")}, {party.mood.label}. "
    + "Came at {time(party.arrives)}{held}, {ending}.\n"
    + timeline.timeline(table)
    + quote(table, review(table))
}

fn how_busy(service: Service) -> Text {
  workload = service.workload()
  if workload.loads.is_empty() { return "Nothing was cooked tonight.\n" }
  "How busy the kitchen was:\n{load_chart(workload)}"
}

fn waste_row(waste: Waste) -> List<Text> {
  what = match waste {
    :plates(number, loss) => "{batch_name(loss.batch)} for table {number}, {loss.cause.name}"
    :leftovers(ingredient, portions) => "{ingredient.name}, {portions.with_noun("portion")} unused"
  }

  [what, money(waste.cost())]
}

fn waste_bill(accounts: Accounts) -> Text {
  "Waste bill: {money(accounts.waste_bill())}\n"
    + indented_table(accounts.waste.map(waste => waste_row(waste)), [:left, :right])
}

fn profit(accounts: Accounts) -> Text {
  rows: List<List<Text>> = [
    ["takings", money(accounts.takings)],
    ["ingredients, with the waste", money(-accounts.ingredients)],
    ["bread for held tables", money(-accounts.bread)],
    ["wages", money(-accounts.wages)],
  ]

  "Profit: {money(accounts.profit())}\n" + indented_table(rows, [:left, :right])
}

pub fn report(day: Int, service: Service, accounts: Accounts) -> Text {
  heading("Day {day}, closed at {time(service.now)}")
    + timeline.legend
    + service.tables.map(table => table_story(table)).join("")
    + "\n{how_busy(service)}"
    + "\n{waste_bill(accounts)}\n{profit(accounts)}"
}

// `total` is the day's prices and fees, less its sales.
pub fn deals(total: Dollars) -> Text {
  if total == 0 { return "" }
  what = if total > 0 { "Spent on the kitchen" } else { "Raised from the kitchen" }
  "{what}: {money(total.abs())}, which the profit leaves out.\n"
}

// The report's last paragraph, in which tomorrow's crowd always begins a line.
pub fn outlook(cash: Dollars, rating: Rating, tonight: Crowd, tomorrow: Crowd) -> Text {
  average = rating.average().to_fixed(1)
  "\n"
    + paragraph("You have {money(cash)}. Reviews averaged {average} stars, and tomorrow's crowd is")
    + paragraph("{tomorrow} guests, after {tonight} tonight. Type 'next' to go on.")
}
