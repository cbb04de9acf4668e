// Before opening: the menu, and the ingredients that there's time to prepare for it.
import ./pantry { Pantry }
import ./recipes { Batch, Craving, Dish, Ingredient, Resource }

pub type Afternoon {
  pub readonly crowd: Size,
  pub readonly minutes: Size,
  pub readonly menu: List<Dish>,
  pub readonly kept: Pantry,  // from last night
  pub readonly prep: Pantry = Pantry.new(),
}
  claim minutes_for(@prep) <= @minutes
  claim @menu.all_distinct(dish => dish)

pub fn Afternoon.new(crowd: Size, minutes: Size, menu: [Dish], take kept: Pantry) -> Afternoon {
  proved require menu.all_distinct(dish => dish)

  Afternoon { crowd, minutes, menu: copy menu, kept }
}

pub fn prep_minutes(ingredient: Ingredient, portions: Size) -> Int {
  if portions == 0 { 0 } else { ingredient.setup + portions * ingredient.per_portion }
}

pub fn minutes_for(prep: Pantry) -> Int {
  Ingredient.all.sum(ingredient => prep_minutes(ingredient, prep.count(ingredient)))
}

pub fn Afternoon.uses(self, ingredient: Ingredient) -> Bool {
  @menu.any(dish => dish.ingredients().has(ingredient))
}

// Nothing is bought until opening, so prep that the new menu has no use for is simply dropped.
pub fn Afternoon.write_menu(edit self, dishes: [Dish]) {
  @menu = Dish.all.filter(dish => dishes.has(dish))
  for ingredient in Ingredient.all {
    if not @uses(ingredient) { _ = @try_prep(ingredient, 0) }
  }
}

// Sets today's portions of the ingredient, unless the afternoon is too short for that.
fn Afternoon.try_prep(edit self, ingredient: Ingredient, portions: Size) -> Bool {
  var prep = @prep
  prep.set(ingredient, portions)
  if minutes_for(prep) > @minutes { return false }
  @prep = prep
  true
}

pub type PrepRefusal = not_on_menu | only_time_for(Int)

pub fn Afternoon.prepare(edit self, ingredient: Ingredient, portions: Size) {
  if not @uses(ingredient) { fail PrepRefusal.not_on_menu }
  if not @try_prep(ingredient, portions) {
    others = minutes_for(@prep) - prep_minutes(ingredient, @prep.count(ingredient))
    spare = @minutes - others - ingredient.setup
    fail PrepRefusal.only_time_for(max(spare / ingredient.per_portion, 0))
  }
}

pub fn Afternoon.lengthen(edit self, minutes: Size) { @minutes += minutes }

// The prep would be too long by that much.
pub data Overrun { minutes: Int }

pub fn Afternoon.shorten(edit self, minutes: Size) {
  over = minutes_for(@prep) - (@minutes - minutes)
  if over > 0 { fail Overrun { minutes: over } }
  @minutes -= minutes
}

// What there will be when the doors open.
pub fn Afternoon.stock(self) -> Pantry {
  var stock = Pantry.new()
  for each in Ingredient.all { stock.set(each, @kept.count(each) + @prep.count(each)) }
  stock
}

// A guest picks evenly among the dishes that they crave, or among them all if there's none.
pub fn Afternoon.expected_orders(self, dish: Dish) -> F64 {
  if not @menu.has(dish) { return 0.0 }
  per_craving = F64(@crowd) / F64(Craving.all.size)
  rivals = @menu.count(other => other.craving == dish.craving)
  per_craving / F64(rivals) + per_craving * F64(@unmet_cravings().size) / F64(@menu.size)
}

pub fn Afternoon.unmet_cravings(self) -> List<Craving> {
  Craving.all.filter(craving => not @menu.any(dish => dish.craving == craving))
}

pub fn Afternoon.expected_portions(self, ingredient: Ingredient) -> F64 {
  @menu.filter(dish => dish.ingredients().has(ingredient)).sum(dish => @expected_orders(dish))
}

// How long the resource would be in use tonight if every order had a pan of its own.
pub fn Afternoon.expected_minutes(self, resource: Resource) -> F64 {
  @menu.sum(dish => {
    needs = Batch { dish, portions: 1 }.needs().filter(need => need.resource == resource)
    @expected_orders(dish) * F64(needs.sum(need => need.to - need.from))
  })
}

// Prepares what's expected and some to spare. It always adds to the ingredient that's furthest
// behind, so that a short afternoon leaves them all about equally short.
pub fn Afternoon.prepare_for_crowd(edit self) {
  @prep = Pantry.new()
  var wanted = Ingredient.all.filter(ingredient => @uses(ingredient))
  while wanted.find_min_by(ingredient => @share_stocked(ingredient)) is some(index) {
    next = wanted[index]
    if @share_stocked(next) >= 1.0 or not @try_prep(next, @prep.count(next) + 1) {
      _ = wanted.remove(index)
    }
  }
}

fn Afternoon.share_stocked(self, ingredient: Ingredient) -> F64 {
  expected = @expected_portions(ingredient)
  F64(@stock().count(ingredient)) / (expected + expected.sqrt() / 2.0)
}
