// Helpers for the tests of the kitchen's parts, which are beside them in kitchen/.
import ./recipes { Dish }

fn one(dish: Dish) -> Batch { Batch { dish, portions: 1 } }

fn Kitchen.start(edit self, table_number: Int, dish: Dish, start: Minute) {
  @book(table_number, Slot { batch: one(dish), start }, 0)
}
