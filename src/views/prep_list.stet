// Shows the afternoon: the menu, the prep, and the strain that they'll put on the kitchen.
import /src/afternoon { Afternoon, minutes_for, prep_minutes }
import /src/forecast { Forecast, Remedy }
import /src/kitchen { Post, Station }
import /src/recipes { Batch, Dollars, Ingredient }
import /src/restaurant { Restaurant }
import ./format { indented, indented_table, load_chart, money, paragraph, series }
import ./shop

pub fn menu(afternoon: Afternoon) -> Text {
  if afternoon.menu.is_empty() {
    return "The menu is blank. See 'recipes', and then try 'menu steak bream risotto'.\n"
  }

  dishes = afternoon.menu.map(dish => {
    row: List<Text> = [dish.name, money(dish.price), afternoon.expected_orders(dish).to_fixed(0)]
    row
  })

  var text = indented_table([["menu", "price", "likely orders"]] + dishes, [:left, :right, :right])
  unmet: List<Text> = afternoon.unmet_cravings().map(craving => "{craving.name}")
  if not unmet.is_empty() {
    text += "Guests who came for {series(unmet)} will be let down.\n"
  }

  text
}

pub fn prep(afternoon: Afternoon) -> Text {
  var rows: List<List<Text>> = [
    ["ingredient", "likely", "kept", "prep", "minutes", "cost", "to prepare", "leftovers"],
  ]

  for each in Ingredient.all {
    if not afternoon.uses(each) and afternoon.kept.count(each) == 0 { continue }
    portions = afternoon.prep.count(each)
    rows.push([
      each.name,
      afternoon.expected_portions(each).to_fixed(0),
      "{afternoon.kept.count(each)}",
      "{portions}",
      "{prep_minutes(each, portions)}",
      money(portions * each.cost),
      "{each.setup} min + {each.per_portion} each",
      if each.keeps { "keep" } else { "binned" },
    ])
  }

  indented_table(rows, [:left, :right, :right, :right, :right, :right]) + prep_total(afternoon)
}

pub fn prep_total(afternoon: Afternoon) -> Text {
  stock = afternoon.stock()
  missing = afternoon.menu.filter(dish => not stock.can_make(Batch { dish, portions: 1 }))
  var text = "Prep takes {minutes_for(afternoon.prep)} of {afternoon.minutes} minutes, "
    + "and costs {money(afternoon.prep.cost())}.\n"
  if afternoon.prep.cost() == 0 and not missing.is_empty() {
    text += "Type 'prep auto' to prepare for the crowd, or 'prep INGREDIENT N'.\n"
  } else if not missing.is_empty() {
    text += indented("You can't cook {series(missing.map(dish => "{dish.name}"))} yet.")
  }

  text
}

pub fn crew(posts: [Post]) -> Text {
  series(posts.map(post => "{post.cook.label} at the {post.station.name}"))
}

fn tip(command: Str, cost: Dollars) -> Text {
  terms = if cost < 0 { "and return {money(-cost)}" } else { "for {money(cost)}" }
  "'{command}' would ease the bottleneck, {terms}.\n"
}

fn no_tip(reason: Str) -> Text { "No command would ease the bottleneck. {reason}\n" }

fn advice(restaurant: Restaurant, remedy: Remedy) -> Text {
  match remedy {
    :deal(deal) => tip(shop.command_for(deal), restaurant.cost(deal))
    :move_cook(cook, station) => tip("move {cook.name} {station.name}", 0)
    :cannot_buy(reason) => no_tip(shop.objection(restaurant, reason))
    :cannot_hire => no_tip("You're at the limit of {restaurant.posts.size} cooks.")
  }
}

fn warning(station: Station) -> Text {
  "Nobody is at the {station.name}, and this menu needs a cook there.\n"
}

pub fn forecast(afternoon: Afternoon, restaurant: Restaurant) -> Text {
  Forecast { workload, remedy, empty_stations } = Forecast.of(afternoon, restaurant)
  paragraph("Likely load with {crew(restaurant.posts)}:")
    + load_chart(workload)
    + advice(restaurant, remedy)
    + empty_stations.map(station => warning(station)).join("")
}
