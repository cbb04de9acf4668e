// Shows the afternoon: the menu, the prep, and the strain that they'll put on the kitchen.
import /src/afternoon { Afternoon, minutes_for, prep_minutes }
import /src/guests { rush_minutes }
import /src/kitchen { Kitchen, Post }
import /src/recipes { Batch, Ingredient, Resource }
import /src/restaurant { Restaurant }
import ./format { Load, indented, indented_table, load_chart, money, series, wrapped }

pub fn menu(afternoon: Afternoon) -> Text {
  if afternoon.menu.is_empty() {
    return "The menu is blank. See 'recipes', and then try 'menu steak bream risotto'.\n"
  }

  dishes = afternoon.menu.map(dish => {
    row: List<Text> = [dish.name, money(dish.price), afternoon.expected_orders(dish).to_fixed(0)]
    row
  })

  var text = indented_table([["menu", "price", "likely orders"]] + dishes, [:left, :right, :right])
  unmet: List<Text> = afternoon.unmet_cravings().map(craving => "{craving.name}")
  if not unmet.is_empty() {
    text += "Guests who came for {series(unmet)} will be let down.\n"
  }

  text
}

pub fn prep(afternoon: Afternoon) -> Text {
  var rows: List<List<Text>> = [
    ["ingredient", "likely", "kept", "prep", "minutes", "cost", "to prepare", "leftovers"],
  ]

  for each in Ingredient.all {
    if not afternoon.uses(each) and afternoon.kept.count(each) == 0 { continue }
    portions = afternoon.prep.count(each)
    rows.push([
      each.name,
      afternoon.expected_portions(each).to_fixed(0),
      "{afternoon.kept.count(each)}",
      "{portions}",
      "{prep_minutes(each, portions)}",
      money(portions * each.cost),
      "{each.setup} min + {each.per_portion} each",
      if each.keeps { "keep" } else { "binned" },
    ])
  }

  indented_table(rows, [:left, :right, :right, :right, :right, :right]) + prep_total(afternoon)
}

pub fn prep_total(afternoon: Afternoon) -> Text {
  stock = afternoon.stock()
  missing = afternoon.menu.filter(dish => not stock.can_make(Batch { dish, portions: 1 }))
  var text = "Prep takes {minutes_for(afternoon.prep)} of {afternoon.minutes} minutes, "
    + "and costs {money(afternoon.prep.cost())}.\n"
  if afternoon.prep.cost() == 0 and not missing.is_empty() {
    text += "Type 'prep auto' to prepare for the crowd, or 'prep INGREDIENT N'.\n"
  } else if not missing.is_empty() {
    text += indented("You can't cook {series(missing.map(dish => "{dish.name}"))} yet.")
  }

  text
}

pub fn crew(posts: [Post]) -> Text {
  series(posts.map(post => "{post.cook.label} at the {post.station.name}"))
}

pub fn forecast(afternoon: Afternoon, restaurant: Restaurant) -> Text {
  kitchen = Kitchen.new(restaurant.posts, restaurant.equipment)
  var loads = List<Load>(), warnings = ""
  for resource in Resource.all {
    wanted = afternoon.expected_minutes(resource)
    if wanted == 0.0 { continue }
    if kitchen.supply(resource, 0) == 0 {
      warnings += "Nobody is at the {resource.name}, and this menu needs a cook there.\n"
      continue
    }

    share = wanted / F64(kitchen.supply(resource, 0) * rush_minutes)
    percent = (100.0 * share).round().to_int() else panic("a crowd's work is finite")
    loads.push(Load { label: resource.label, percent })
  }

  wrapped("Likely load with", "{crew(restaurant.posts)}:") + load_chart(loads) + warnings
}
