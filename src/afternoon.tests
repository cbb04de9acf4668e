fn with_menu(menu: [Dish], crowd: Size = 18) -> Afternoon {
  var afternoon = Afternoon.new(crowd, 300, [], Pantry.new())
  afternoon.write_menu(menu)
  afternoon
}

test "prep stops at the end of the afternoon" {
  var afternoon = with_menu([:steak])
  afternoon.prepare(:potatoes, 10)
  expect afternoon.prepare(:beef, 87) fails :only_time_for(86)
  expect afternoon.prep.count(:beef) == 0
  afternoon.prepare(:beef, 86)
  expect minutes_for(afternoon.prep) == 298
  expect afternoon.prepare(:beef, Size.max_items()) fails :only_time_for(86)
}

test "prep may fill the afternoon to the last minute" {
  var afternoon = with_menu([:pie])
  afternoon.prepare(:braise, 255)
  expect minutes_for(afternoon.prep) == 300
  expect afternoon.prepare(:dough, 1) fails :only_time_for(0)
}

test "only what the menu uses is prepared" {
  var afternoon = with_menu([:steak])
  expect afternoon.prepare(:dough, 1) fails :not_on_menu
  afternoon.prepare(:beef, 4)
  afternoon.prepare(:potatoes, 4)
  afternoon.write_menu([:stew, :stew])
  expect afternoon.menu == [:stew]
  expect afternoon.prep.count(:beef) == 0 and afternoon.prep.count(:potatoes) == 4
}

test "a craving that the menu misses is spread over every dish" {
  afternoon = with_menu([:steak, :stew, :bream])
  expect afternoon.expected_orders(:steak) == 5.0 and afternoon.expected_orders(:bream) == 8.0
  expect afternoon.expected_portions(:potatoes) == 18.0
  expect afternoon.expected_minutes(:oven) == 80.0
  expect afternoon.expected_orders(:salad) == 0.0
}

test "preparing for the crowd counts what was kept" {
  var kept = Pantry.new()
  kept.set(:stock, 30)
  var afternoon = Afternoon.new(18, 300, [:steak, :mussels, :risotto], kept)
  afternoon.prepare_for_crowd()
  expect afternoon.prep.count(:beef) == 8 and afternoon.prep.count(:stock) == 0
}

test "preparing for a full house uses a longer afternoon" {
  var afternoon = with_menu(Dish.all, crowd: 60)
  afternoon.lengthen(each(100, 200))
  afternoon.prepare_for_crowd()

  // All that this crowd calls for takes 480 minutes.
  expect minutes_for(afternoon.prep) == min(afternoon.minutes, 480)
}

test "preparing for the crowd replaces the prep so far" {
  var afternoon = with_menu([:steak, :bream, :salad], crowd: 12)
  afternoon.prepare(:beef, 80)
  afternoon.prepare_for_crowd()
  expect afternoon.prep.count(:beef) == 5 and afternoon.prep.count(:bream) == 5
}

test "preparing for the crowd leaves no dish without its ingredients" (menu: [Dish], crowd: u8) {
  var afternoon = with_menu(menu, Int(crowd) + 1)
  afternoon.prepare_for_crowd()
  expect afternoon.menu.all(dish => afternoon.stock().can_make(Batch { dish, portions: 1 }))
}
