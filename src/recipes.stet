// The recipe book: what each dish is made of, and what it needs from the kitchen at each minute.

// Something that the kitchen has only a few of. The first two are a cook at that station.
pub table Resource | label: Str {
  stove            | "stove cook"
  counter          | "counter cook"
  front            | "front burner"
  back             | "back burner"
  oven             | "oven shelf"
  skillet          | "skillet"
  pot              | "pot"
  tray             | "tray"
}

pub fn Resource.is_cook(self) -> Bool { self is :stove | :counter }

pub type Dollars = Int

// Preparing an ingredient takes `setup` minutes once, and `per_portion` more for each portion.
pub table Ingredient | cost: Dollars | setup: Int | per_portion: Int | keeps: Bool {
  beef               | 9             | 10         | 3                | false
  duck               | 8             | 15         | 3                | false
  braise             | 5             | 45         | 1                | true
  scallops           | 9             | 10         | 3                | false
  mussels            | 4             | 15         | 3                | false
  bream              | 7             | 10         | 4                | false
  mushrooms          | 3             | 10         | 2                | false
  cheese             | 3             | 5          | 1                | true
  greens             | 1             | 10         | 1                | false
  potatoes           | 1             | 10         | 2                | false
  stock              | 1             | 35         | 1                | true
  dough              | 1             | 25         | 2                | true
}

// What a guest comes in wanting.
pub type Craving = meat | fish | veg

// `holds` is how many minutes a finished plate can wait before it's spoiled. A portion of a dish
// takes one portion of each of its two ingredients.
pub table Dish | craving: Craving | price: Dollars | holds: Size | main: Ingredient
    | side: Ingredient | is_plural: Bool {
  steak    | :meat | 29 | 6  | :beef      | :potatoes | false
  duck     | :meat | 28 | 8  | :duck      | :greens   | false
  stew     | :meat | 21 | 20 | :braise    | :potatoes | false
  pie      | :meat | 22 | 18 | :braise    | :dough    | false
  scallops | :fish | 29 | 3  | :scallops  | :greens   | true
  mussels  | :fish | 22 | 8  | :mussels   | :stock    | true
  bream    | :fish | 26 | 8  | :bream     | :potatoes | false
  chowder  | :fish | 19 | 18 | :mussels   | :potatoes | false
  risotto  | :veg  | 22 | 5  | :mushrooms | :stock    | false
  ravioli  | :veg  | 21 | 7  | :mushrooms | :dough    | false
  souffle  | :veg  | 24 | 2  | :cheese    | :greens   | false
  salad    | :veg  | 16 | 12 | :cheese    | :greens   | false
}

// A plate that waits longer than this is tired. It can still be served, but the guests notice.
pub fn Dish.fresh_for(self) -> Size { @holds / 2 }

pub fn Dish.ingredients(self) -> List<Ingredient> { [@main, @side] }

pub data Step { verb: Text, minutes: Size, resources: List<Resource> }

pub fn Step.is_hands_on(self) -> Bool { @resources.any(resource => resource.is_cook()) }

fn step(verb: Str, minutes: Size, take resources: List<Resource>) -> Step {
  Step { verb, minutes, resources }
}

// Every recipe begins with a hands-on step, which is the one that extra portions lengthen.
fn steps_for_one(dish: Dish) -> List<Step> {
  claim every each in result { each.minutes > 0 }

  match dish {
    :steak => [
      step("sear", 2, [:stove, :front, :skillet]),
      step("sizzle", 4, [:front, :skillet]),
      step("baste", 2, [:stove, :front, :skillet]),
      step("rest", 3, []),
      step("carve", 1, [:counter]),
    ]
    :duck => [
      step("score", 1, [:counter]),
      step("render", 6, [:back, :skillet]),
      step("turn", 1, [:stove, :back, :skillet]),
      step("roast", 6, [:oven, :skillet]),
      step("rest", 2, []),
      step("carve", 2, [:counter]),
    ]
    :stew => [
      step("ladle", 1, [:stove, :back, :pot]),
      step("simmer", 13, [:back, :pot]),
      step("dish up", 1, [:stove, :pot]),
    ]
    :pie => [
      step("fill", 3, [:counter, :tray]),
      step("bake", 13, [:oven, :tray]),
      step("plate", 1, [:counter]),
    ]
    :scallops => [
      step("season", 1, [:counter]),
      step("heat pan", 3, [:front, :skillet]),
      step("sear", 4, [:stove, :front, :skillet]),
      step("plate", 1, [:stove]),
    ]
    :mussels => [
      step("sweat", 2, [:stove, :front, :pot]),
      step("steam", 7, [:front, :pot]),
      step("dish up", 1, [:stove, :pot]),
    ]
    :bream => [
      step("stuff", 3, [:counter, :tray]),
      step("bake", 10, [:oven, :tray]),
      step("fillet", 2, [:counter]),
    ]
    :chowder => [
      step("sweat", 2, [:stove, :back, :pot]),
      step("simmer", 10, [:back, :pot]),
      step("dish up", 1, [:stove, :pot]),
    ]
    :risotto => [
      step("toast", 2, [:stove, :back, :pot]),
      step("simmer", 4, [:back, :pot]),
      step("stir", 3, [:stove, :back, :pot]),
      step("simmer", 4, [:back, :pot]),
      step("finish", 2, [:stove, :pot]),
    ]
    :ravioli => [
      step("shape", 3, [:counter]),
      step("boil", 6, [:front, :pot]),
      step("toss", 1, [:stove, :front, :pot]),
    ]
    :souffle => [
      step("whisk", 4, [:counter]),
      step("bake", 9, [:oven, :tray]),
      step("dust", 1, [:counter]),
    ]
    :salad => [step("slice", 2, [:counter]), step("marinate", 3, []), step("toss", 2, [:counter])]
  }
}

pub const max_party = 4

pub type Portions = Int where 1 <= it <= max_party

// One table's portions of one dish, which cook together in one pan.
pub data Batch { dish: Dish, portions: Portions }

// The steps follow one another with no pause. Each extra portion adds a minute to the first.
pub fn Batch.steps(self) -> List<Step> {
  var steps = steps_for_one(@dish)
  steps[0].minutes += @portions - 1
  steps
}

pub fn Batch.minutes(self) -> Int {
  claim result > 0

  @steps().sum(step => step.minutes)
}

// One of a resource, from minute `from` up to minute `to`.
pub data Need { resource: Resource, from: Int, to: Int }

// If that step needs a cook, one of the needs is for that cook, in just that step's minutes.
spec fn has_own_cook(steps: [Step], at: Int, needs: [Need]) -> Bool {
  step = steps.get(at) else return false
  from = steps[..at].sum(earlier => earlier.minutes)
  every station in step.resources {
    not station.is_cook() or any need in needs {
      need.resource == station and need.from == from and need.to == from + step.minutes
    }
  }
}

// Minutes count from the start of the recipe. Steps in a row that use the same equipment make one
// need, so that a dish never has to change its pan or its burner halfway.
pub fn Batch.needs(self) -> List<Need> {
  claim every need in result { 0 <= need.from < need.to }

  // A cook is booked and relieved need by need, so each hands-on step has to be a need of its own.
  claim every at in 0..@steps().size { has_own_cook(@steps(), at, result) }

  var needs = List<Need>(), from = 0
  for step in @steps() {
    to = from + step.minutes
    for resource in step.resources {
      match needs.find_where(need => need.resource == resource and need.to == from) {
        some(index) if not resource.is_cook() => needs[index].to = to
        else => needs.push(Need { resource, from, to })
      }
    }

    from = to
  }

  needs
}
