// The whole game as one value, which takes the player's lines and answers them. It uses no ports.
import random
import ./accounts
import ./afternoon { Afternoon }
import ./command { Call, Command, Prep, Refusal, TableCall, refusal }
import ./guests
import ./kitchen { Station }
import ./pantry { Pantry }
import ./recipes { Batch, Dollars }
import ./restaurant { Deal, Restaurant }
import ./reviews { Crowd, Rating, next_crowd, review }
import ./schedule { Cook }
import ./service { Service }
import ./views/board { board }
import ./views/cookbook
import ./views/format { heading, money, paragraph }
import ./views/pass
import ./views/prep_list
import ./views/report { report }
import ./views/shop

const first_cash = 500
const first_crowd = 18

type Phase =
  | afternoon(Afternoon)
  | service(service: Service, prep_cost: Dollars, deals_cost: Dollars)
  | closed(report: Text, tomorrow: Afternoon)

pub type Game {
  seed: Int,
  day: Int = 1,
  crowd: Crowd = first_crowd,
  restaurant: Restaurant,
  phase: Phase,
  pub readonly is_over: Bool = false,
}
  // The afternoon has 100 minutes for each cook, and the night has just the player's own kitchen.
  claim match @phase {
    :afternoon(day) | :closed(_, day) => day.minutes == 100 * @restaurant.posts.size
    :service(service, _, _) => service.kitchen.is_made_of(@restaurant.posts, @restaurant.equipment)
  }

  // A day's deals never make or deepen a debt, and they're final before the night's profit comes.
  claim @restaurant.is_within_means() and (@phase is :afternoon(_) or @restaurant.spent == 0)

pub fn Game.new(seed: Int) -> Game {
  restaurant = Restaurant.new(first_cash)
  afternoon = Afternoon.new(first_crowd, restaurant.afternoon_minutes(), [], Pantry.new())
  Game { seed, restaurant, phase: :afternoon(afternoon) }
}

const help = """
  At any time
    look                     show where things stand
    recipes, recipe DISH     list the dishes, or show one's steps
    move COOK STATION        send one of your cooks to the stove or the counter
    shop                     list equipment and cooks, with limits and prices
    help, quit
  In the afternoon
    menu DISH DISH ...       write tonight's menu
    prep INGREDIENT N        prepare N portions in all today
    prep auto                prepare about enough for the crowd
    buy THING                add a front, back, oven, skillet, pot or tray
    sell THING               give one up for half its price
    trade back front         swap a back burner for a front one, for $100
    trade front back         or the other way. Selling one kind and buying the
                             other on the same day comes to the same
    hire COOK STATION        take on Dee or Eli, for $200 and $70 a night. Each
                             adds 100 minutes to the afternoon
    dismiss COOK             let Dee or Eli go, with no refund
    open                     buy it all, and open the doors. Until then, undoing
                             one of today's deals undoes its money exactly
  During service
    start TABLE              start its dishes at the suggested times (s)
    start TABLE DISH [TIME]  start one dish now, or at a time such as 19:05
    hold TABLE               stall it with bread, once: for 9 minutes nothing of
                             theirs may begin, and they don't mind the wait
    cancel TABLE             take back its dishes that haven't begun
    bin TABLE DISH           throw a dish away, to make it again. Of two batches
                             that have begun, this takes the first to spoil
    board                    show who and what is booked, by table (b)
    next                     let three minutes pass (n, or an empty line)
    wait                     let turns pass until there's a dish to start (w)
  Reviews start at five stars. They lose one if the meal is late, two if it's
  over five minutes late, and three if over ten. They lose one if a plate is
  tired from waiting over half the time that it holds, and one for each guest
  who can't have the meat, fish or veg they came for. The least is one star,
  which a table that leaves gives too. Five stars bring a guest tomorrow, and
  each star below four loses one. A critic's review counts three times.

  """

pub fn Game.welcome(self) -> Text {
  "EVERYTHING LANDS TOGETHER\n"
    + "Three cooks, four burners and one rule: a table's dishes all go out at once.\n"
    + "Type 'help' for the commands.\n"
    + @look()
}

fn Game.look(self) -> Text {
  match @phase {
    :afternoon(afternoon) => {
      heading(
        "Day {@day}, afternoon: {afternoon.crowd} guests booked, {money(@restaurant.cash)} in hand"
      ) + overview(afternoon, @restaurant)
    }
    :service(service, _, _) => pass.overview(service)
    :closed(text, _) => text
  }
}

fn overview(afternoon: Afternoon, restaurant: Restaurant) -> Text {
  menu = prep_list.menu(afternoon)
  if afternoon.menu.is_empty() { return menu }
  "{menu}\n{prep_list.forecast(afternoon, restaurant)}\n{prep_list.prep(afternoon)}"
}

fn obey_in_afternoon(edit afternoon: Afternoon, restaurant: Restaurant, order: Prep) -> Text {
  match order {
    :menu(dishes) => {
      afternoon.write_menu(dishes)
      overview(afternoon, restaurant)
    }
    :prep(ingredient, portions) => {
      afternoon.prepare(ingredient, portions) catch e {
        fail match e {
          :not_on_menu => refusal("Nothing on the menu uses {ingredient.name}.")
          :only_time_for(most) => refusal("There's only time for {most.with_noun("portion")}.")
        }
      }

      prep_list.prep_total(afternoon)
    }
    :prep_auto => {
      if afternoon.menu.is_empty() { fail refusal("Write a menu first.") }
      afternoon.prepare_for_crowd()
      prep_list.prep(afternoon)
    }
  }
}

fn Game.make_deal(edit self, deal: Deal) -> Text {
  :afternoon(afternoon) = edit @phase else fail refusal("That has to wait for the afternoon.")
  cost = @restaurant.cost(deal)
  @restaurant.make(deal, edit afternoon) catch reason {
    fail refusal(shop.objection(@restaurant, reason))
  }

  receipt = shop.receipt(@restaurant, deal, cost)
  if afternoon.menu.is_empty() { return receipt }
  receipt + prep_list.forecast(afternoon, @restaurant)
}

fn Game.open(edit self) -> Text {
  :afternoon(afternoon) = @phase else fail refusal("The doors have already opened today.")
  stock = afternoon.stock()
  if not afternoon.menu.any(dish => stock.can_make(Batch { dish, portions: 1 })) {
    fail refusal("There's nothing to cook. Write a menu, and prepare its ingredients.")
  }

  var rng = random.stream(@seed, @day)
  parties = guests.reservations(edit rng, afternoon.crowd)
  service = Service.open(afternoon.menu, stock, @restaurant.posts, @restaurant.equipment, parties)
  @phase = :service(service, afternoon.prep.cost(), @restaurant.spent)
  @restaurant.make_final()
  pass.news_since(service, 0) + @look()
}

fn Game.close(edit self, service: Service, prep_cost: Dollars, deals_cost: Dollars) {
  proved require @restaurant.spent == 0

  books = accounts.settle(service, prep_cost)
  opinions = service.tables.map(table => review(table))
  crowd = next_crowd(@crowd, opinions)
  @restaurant.earn(books.profit())

  text = report(@day, service, books)
    + report.deals(deals_cost)
    + report.outlook(@restaurant.cash, Rating.of(opinions), tonight: @crowd, tomorrow: crowd)
  @crowd = crowd
  tomorrow = Afternoon.new(crowd, @restaurant.afternoon_minutes(), service.menu, books.kept)
  @phase = :closed(text, tomorrow)
}

// A cook stays at the new station on later days too.
fn Game.move_cook(edit self, cook: Cook, station: Station) -> Text {
  current =
    @restaurant.station_of(cook) else fail refusal(shop.objection(@restaurant, :not_hired(cook)))
  if current == station {
    fail refusal("{cook.label} is already on the {station.name}.")
  }

  @restaurant.move_cook(cook, station)

  match edit @phase {
    :afternoon(afternoon) if not afternoon.menu.is_empty() =>
      prep_list.forecast(afternoon, @restaurant)
    :afternoon(_) | :closed(_, _) =>
      paragraph("You'll open with {prep_list.crew(@restaurant.posts)}.")
    :service(service, _, _) => {
      service.move_cook(cook, station)
      pass.crew(service) + pass.to_start(service)
    }
  }
}

fn obey_at_table(edit service: Service, number: Int, call: TableCall) {
  match call {
    :start_all => service.start_table(number)
    :start(dish, start) => service.start_dish(number, dish, start else service.now)
    :hold => service.hold(number)
    :cancel => service.cancel(number)
    :bin(dish) => service.bin(number, dish)
  }
}

fn obey_in_service(edit service: Service, call: Call) -> Text {
  claim service.kitchen.is_made_of(old service.kitchen.posts, old service.kitchen.equipment)

  seen = service.events.size
  match call {
    :board => return board(service)
    :next => service.play_turn()
    :wait => service.play_until_needed()
    :table(number, table_call) => obey_at_table(edit service, number, table_call) catch reason {
      fail refusal(paragraph(pass.objection(service, number, reason)).trim_end())
    }
  }

  news = pass.news_since(service, seen)
  if service.is_over() { return news }
  :table(number, _) = call else return news + pass.overview(service)
  news + pass.after_change(service, number)
}

fn Game.obey_call(edit self, call: Call) -> Text {
  match edit @phase {
    :afternoon(_) => fail refusal("The doors are shut. Type 'open' when you're ready.")
    :service(service, prep_cost, deals_cost) => {
      text = obey_in_service(edit service, call)
      if not service.is_over() { return text }
      @close(copy service, prep_cost, deals_cost)
      text + @look()
    }
    :closed(_, tomorrow) => {
      if call is not :next { fail refusal("The night is over. Type 'next' to go on.") }
      @phase = :afternoon(tomorrow)
      @day += 1
      @look()
    }
  }
}

fn Game.obey(edit self, order: Command) -> Text {
  match order {
    :help => help
    :quit => {
      @is_over = true
      ""
    }
    :look => @look()
    :recipes => cookbook.all_recipes()
    :recipe(dish) => cookbook.recipe(dish)
    :move_cook(cook, station) => @move_cook(cook, station)
    :shop => shop.price_list(@restaurant)
    :open => @open()
    :deal(deal) => @make_deal(deal)
    :prep(prep) => {
      :afternoon(afternoon) = edit @phase else fail refusal("That has to wait for the afternoon.")
      obey_in_afternoon(edit afternoon, @restaurant, prep)
    }
    :call(call) => @obey_call(call)
  }
}

// Returns the whole lines to print in reply.
pub fn Game.answer(edit self, line: Str) -> Text {
  @obey(command.parse(line)) catch Refusal { message } { "{message}\n" }
}
