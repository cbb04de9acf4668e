import /src/equipment { usual_equipment }
import /src/fixtures { usual_kitchen }

test "a third steak waits for a front burner" {
  var kitchen = usual_kitchen()
  kitchen.start(1, :steak, 0)
  kitchen.start(2, :steak, 1)  // A minute later, since one cook carves both.
  expect kitchen.start(3, :steak, 2) fails Shortage { resource: :front, minute: 2 }
  kitchen.start(3, :steak, 9)
}

test "as many stews simmer at once as there are back burners" {
  back = each(1..=5)
  var kitchen = Kitchen.new(usual_posts, Equipment { ..usual_equipment, front: 1, back, pot: 5 })
  for number in 1..=back { kitchen.start(number, :stew, number) }
  expect kitchen.start(6, :stew, 6) fails Shortage { resource: :back, minute: 6 }
}

test "a dish is refused if its cook would be busy for a later step" {
  var kitchen = usual_kitchen()
  kitchen.start(1, :salad, 10)
  expect kitchen.start(2, :steak, 0) fails Shortage { resource: :counter, minute: 11 }
}

test "a cook does other work while a dish cooks unattended" {
  var kitchen = usual_kitchen()
  kitchen.start(1, :pie, 0)
  kitchen.start(2, :salad, 3)
  expect kitchen.supply(:counter, 3) == 1
}

test "a cook who's been moved is on hand at the old station just while finishing a step there" {
  var kitchen = usual_kitchen()
  kitchen.start(1, :pie, 0)
  kitchen.move_cook(:cal, :stove, 3)
  minute = each(3..22)
  expect kitchen.on_hand(:counter, minute) == if minute == 16 { 1 } else { 0 }
  expect kitchen.on_hand(:stove, minute) == if minute < 19 { 2 } else { 3 }
  expect kitchen.on_hand(:oven, minute) == 2
}
