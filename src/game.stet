// The whole game as one value, which takes the player's lines and answers them. It uses no ports.
import ./afternoon { Afternoon }
import ./command { Command, Refusal, refusal }
import ./kitchen { Post, usual_posts }
import ./pantry { Pantry }
import ./recipes { Dollars }
import ./views/cookbook
import ./views/format { heading, money }
import ./views/prep_list

const first_crowd = 18

pub type Game {
  day: Int = 1,
  cash: Dollars = 500,
  posts: List<Post> = usual_posts,
  afternoon: Afternoon,
  pub readonly is_over: Bool = false,
}

pub fn Game.new() -> Game {
  Game { afternoon: Afternoon.new(first_crowd, [], Pantry.new()) }
}

const help = """
  At any time
    look                     show where things stand
    recipes, recipe DISH     list the dishes, or show one's steps
    help, quit
  In the afternoon
    menu DISH DISH ...       write tonight's menu
    prep INGREDIENT N        prepare N portions in all today
    prep auto                prepare about enough for the crowd

  """

pub fn Game.welcome(self) -> Text {
  "EVERYTHING LANDS TOGETHER\n"
    + "Three cooks, four burners and one rule: a table's dishes all go out at once.\n"
    + "Type 'help' for the commands.\n"
    + @look()
}

fn Game.look(self) -> Text {
  heading("Day {@day}, afternoon: {@afternoon.crowd} guests booked, {money(@cash)} in hand")
    + overview(@afternoon, @posts)
}

fn overview(afternoon: Afternoon, posts: [Post]) -> Text {
  menu = prep_list.menu(afternoon)
  if afternoon.menu.is_empty() { return menu }
  "{menu}\n{prep_list.forecast(afternoon, posts)}\n{prep_list.prep(afternoon)}"
}

fn obey_in_afternoon(edit afternoon: Afternoon, posts: [Post], order: command.Prep) -> Text {
  match order {
    :menu(dishes) => {
      afternoon.write_menu(dishes)
      overview(afternoon, posts)
    }
    :prep(ingredient, portions) => {
      afternoon.prepare(ingredient, portions) catch e {
        fail match e {
          :not_on_menu => refusal("Nothing on the menu uses {ingredient.name}.")
          :only_time_for(most) => refusal("There's only time for {most.with_noun("portion")}.")
        }
      }

      prep_list.prep_total(afternoon)
    }
    :prep_auto => {
      if afternoon.menu.is_empty() { fail refusal("Write a menu first.") }
      afternoon.prepare_for_crowd()
      prep_list.prep(afternoon)
    }
  }
}

fn Game.obey(edit self, order: Command) -> Text {
  match order {
    :help => help
    :quit => {
      @is_over = true
      ""
    }
    :look => @look()
    :recipes => cookbook.all_recipes()
    :recipe(dish) => cookbook.recipe(dish)
    :prep(prep) => obey_in_afternoon(edit @afternoon, @posts, prep)
  }
}

// Returns the whole lines to print in reply.
pub fn Game.answer(edit self, line: Str) -> Text {
  @obey(command.parse(line)) catch Refusal { message } { "{message}\n" }
}
