// Shows the recipe book.
import unicode
import /src/recipes { Batch, Dish, Step }
import ./format { agreeing }

// The mark for one minute of a step, wherever a dish is drawn along a line of time.
fn step_mark(step: Step) -> Str {
  if step.is_hands_on() { "#" } else { "~" }
}

pub fn strip(batch: Batch) -> Text {
  batch.steps().map(step => step_mark(step).repeat(step.minutes)).join("")
}

pub fn all_recipes() -> Text {
  var rows: List<List<Text>> = [["dish", "kind", "price", "holds", "heat", "made of", "steps"]]
  for dish in Dish.all {
    batch = Batch { dish, portions: 1 }
    heat = batch.needs().filter(need => need.resource is :front | :back | :oven)
    rows.push([
      dish.name,
      dish.craving.name,
      "${dish.price}",
      "{dish.holds}",
      heat.map(need => need.resource.name).join("+"),
      "{dish.main.name}, {dish.side.name}",
      strip(batch),
    ])
  }

  unicode.format_table(rows, [:left, :left, :right, :right])
    + "# is a minute hands-on, and ~ a minute unattended. A finished plate holds for\n"
    + "that many minutes before it spoils.\n"
}

pub fn recipe(dish: Dish) -> Text {
  rows = Batch { dish, portions: 1 }.steps().map(step => {
    resources = step.resources.map(resource => resource.label).join(", ")
    row: List<Text> = ["  {step_mark(step)} {step.verb}", "{step.minutes} min", resources]
    row
  })

  "{dish.name}: ${dish.price}, made of {dish.main.name} and {dish.side.name}\n"
    + unicode.format_table(rows, [:left, :right])
    + "{agreeing(dish, "It holds", "They hold")} for {dish.holds} minutes. "
    + "Each extra portion adds a minute to the first step.\n"
}
