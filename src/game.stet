// The whole game as one value, which takes the player's lines and answers them. It uses no ports.
import ./command { Command }
import ./views/cookbook

pub type Game { pub readonly is_over: Bool = false }

pub fn Game.new() -> Game { Game {} }

const help = """
  recipes        list every dish
  recipe DISH    show a dish's steps
  quit           leave the game

  """

fn Game.obey(edit self, order: Command) -> Text {
  match order {
    :help => help
    :quit => {
      @is_over = true
      ""
    }
    :recipes => cookbook.all_recipes()
    :recipe(dish) => cookbook.recipe(dish)
  }
}

// Returns the whole lines to print in reply.
pub fn Game.answer(edit self, line: Str) -> Text {
  order = command.parse(line) catch e { return "{e.message}\n" }
  @obey(order)
}
