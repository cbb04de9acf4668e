// Shows the afternoon: the menu, the prep, and the strain that they'll put on the kitchen.
import /src/afternoon { Afternoon, minutes_for, prep_minutes }
import /src/equipment { Burner, other_burner }
import /src/guests { rush_minutes }
import /src/kitchen { Kitchen, Post, Station }
import /src/recipes { Batch, Dollars, Ingredient, Resource }
import /src/restaurant { Restaurant, for_hire }
import /src/schedule { Cook }
import ./format { Load, indented, indented_table, load_chart, money, paragraph, series }
import ./shop

pub fn menu(afternoon: Afternoon) -> Text {
  if afternoon.menu.is_empty() {
    return "The menu is blank. See 'recipes', and then try 'menu steak bream risotto'.\n"
  }

  dishes = afternoon.menu.map(dish => {
    row: List<Text> = [dish.name, money(dish.price), afternoon.expected_orders(dish).to_fixed(0)]
    row
  })

  var text = indented_table([["menu", "price", "likely orders"]] + dishes, [:left, :right, :right])
  unmet: List<Text> = afternoon.unmet_cravings().map(craving => "{craving.name}")
  if not unmet.is_empty() {
    text += "Guests who came for {series(unmet)} will be let down.\n"
  }

  text
}

pub fn prep(afternoon: Afternoon) -> Text {
  var rows: List<List<Text>> = [
    ["ingredient", "likely", "kept", "prep", "minutes", "cost", "to prepare", "leftovers"],
  ]

  for each in Ingredient.all {
    if not afternoon.uses(each) and afternoon.kept.count(each) == 0 { continue }
    portions = afternoon.prep.count(each)
    rows.push([
      each.name,
      afternoon.expected_portions(each).to_fixed(0),
      "{afternoon.kept.count(each)}",
      "{portions}",
      "{prep_minutes(each, portions)}",
      money(portions * each.cost),
      "{each.setup} min + {each.per_portion} each",
      if each.keeps { "keep" } else { "binned" },
    ])
  }

  indented_table(rows, [:left, :right, :right, :right, :right, :right]) + prep_total(afternoon)
}

pub fn prep_total(afternoon: Afternoon) -> Text {
  stock = afternoon.stock()
  missing = afternoon.menu.filter(dish => not stock.can_make(Batch { dish, portions: 1 }))
  var text = "Prep takes {minutes_for(afternoon.prep)} of {afternoon.minutes} minutes, "
    + "and costs {money(afternoon.prep.cost())}.\n"
  if afternoon.prep.cost() == 0 and not missing.is_empty() {
    text += "Type 'prep auto' to prepare for the crowd, or 'prep INGREDIENT N'.\n"
  } else if not missing.is_empty() {
    text += indented("You can't cook {series(missing.map(dish => "{dish.name}"))} yet.")
  }

  text
}

pub fn crew(posts: [Post]) -> Text {
  series(posts.map(post => "{post.cook.label} at the {post.station.name}"))
}

// How busy each of that many cooks or pieces would be through the rush.
fn percent_busy(afternoon: Afternoon, resource: Resource, supply: Int) -> Size {
  share = afternoon.expected_minutes(resource) / F64(supply * rush_minutes)
  (100.0 * share).round().to_int() else panic("a crowd's work is finite")
}

// A cook who could come to the station, and leave the other less busy than this one is now.
fn spare_cook(afternoon: Afternoon, posts: [Post], station: Station) -> Cook? {
  others = posts.filter(post => post.station != station)
  last = try others.last()
  if afternoon.expected_minutes(last.station) == 0.0 { return last.cook }
  if others.size == 1 { return none }

  here = percent_busy(afternoon, station, posts.size - others.size)
  there = percent_busy(afternoon, last.station, others.size - 1)
  if there < here { last.cook } else { none }
}

// The kind of burner to trade in, if there's no room to buy one and that kind would still be less
// busy than the bottleneck is now.
fn spare_burner(afternoon: Afternoon, restaurant: Restaurant, bottleneck: Resource) -> Burner? {
  // It's never the last of its kind, so Restaurant.make could only refuse it for want of money.
  claim if result is some(given) {
    restaurant.equipment.count(given) > 1
      and other_burner(given) == bottleneck
      and restaurant.equipment.front + restaurant.equipment.back == 6
  }

  if bottleneck is not (:front | :back) { return none }
  owned = restaurant.equipment
  other = other_burner(bottleneck)
  if owned.has_room_for(bottleneck) or owned.count(other) == 1 { return none }

  here = percent_busy(afternoon, bottleneck, owned.count(bottleneck))
  there = percent_busy(afternoon, other, owned.count(other) - 1)
  if there < here { other } else { none }
}

fn tip(command: Str, cost: Dollars) -> Text {
  terms = if cost < 0 { "and return {money(-cost)}" } else { "for {money(cost)}" }
  "'{command}' would ease the bottleneck, {terms}.\n"
}

fn remedy(afternoon: Afternoon, restaurant: Restaurant, bottleneck: Resource) -> Text {
  if spare_burner(afternoon, restaurant, bottleneck) is some(given) {
    return tip(shop.trade_command(given), restaurant.cost(:trade(given)))
  }

  if not bottleneck.is_cook() {
    if restaurant.limit_on(:buy(bottleneck)) is some(reason) {
      return "No command would ease the bottleneck. {shop.objection(restaurant, reason)}\n"
    }

    return tip("buy {bottleneck.name}", restaurant.cost(:buy(bottleneck)))
  }

  available = for_hire.filter(cook => not restaurant.employs(cook))
  if available.min_by(cook => restaurant.fee_for(cook)) is some(cook) {
    return tip("hire {cook.name} {bottleneck.name}", restaurant.fee_for(cook))
  }

  spare = spare_cook(afternoon, restaurant.posts, bottleneck)
    else return "No command would ease the bottleneck. You're at the limit of {restaurant.posts.size} cooks.\n"
  tip("move {spare.name} {bottleneck.name}", 0)
}

pub fn forecast(afternoon: Afternoon, restaurant: Restaurant) -> Text {
  require not afternoon.menu.is_empty()

  kitchen = Kitchen.new(restaurant.posts, restaurant.equipment)
  wanted = Resource.all.filter(resource => afternoon.expected_minutes(resource) > 0.0)

  // The bottleneck is the chart's top bar. If there are no bars, it's a station with no cook.
  var loads = List<Load>(), warnings = "", bottleneck = wanted[0]
  for resource in wanted {
    if kitchen.supply(resource, 0) == 0 {
      warnings += "Nobody is at the {resource.name}, and this menu needs a cook there.\n"
      continue
    }

    percent = percent_busy(afternoon, resource, kitchen.supply(resource, 0))
    if loads.all(load => load.percent < percent) { bottleneck = resource }
    loads.push(Load { label: resource.label, percent })
  }

  paragraph("Likely load with {crew(restaurant.posts)}:")
    + load_chart(loads)
    + remedy(afternoon, restaurant, bottleneck)
    + warnings
}
