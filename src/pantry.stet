// Portions of prepared ingredients.
import ./recipes { Batch, Dollars, Ingredient }

pub type Pantry { counts: Map<Ingredient, Size> = Map() }

pub fn Pantry.new() -> Pantry { Pantry {} }

pub fn Pantry.count(self, ingredient: Ingredient) -> Size { @counts.get(ingredient) else 0 }

pub fn Pantry.set(edit self, ingredient: Ingredient, portions: Size) {
  @counts[ingredient] = portions
}

pub fn Pantry.cost(self) -> Dollars { Ingredient.all.sum(each => @count(each) * each.cost) }

pub fn Pantry.can_make(self, batch: Batch) -> Bool {
  batch.dish.ingredients().all(each => @count(each) >= batch.portions)
}

// Takes out the ingredients for the batch, if they're all there, and returns whether they were.
pub fn Pantry.withdraw(edit self, batch: Batch) -> Bool {
  if not @can_make(batch) { return false }
  for each in batch.dish.ingredients() { @set(each, @count(each) - batch.portions) }
  true
}

pub fn Pantry.deposit(edit self, batch: Batch) {
  for each in batch.dish.ingredients() { @set(each, @count(each) + batch.portions) }
}
