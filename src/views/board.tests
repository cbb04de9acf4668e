import /src/equipment { Equipment }
import /src/fixtures { night, party }

test "the board shows what's left of each booking, under its table's number" {
  var service = night([party(0, [:meat]), party(0, [:veg])])
  service.start_dish(1, :steak, 0)
  service.start_dish(2, :risotto, 23)
  service.play_turn()
  expect board(service).lines()[..7] == [
    "           19:03     19:08     19:13     19:18     19:23     19:28",
    "Ana              1---                              2---        2-----",
    "Bo",
    "Cal                        1-",
    "front 1    1 steak---",
    "front 2",
    "back 1                                             2 risotto-----------",
  ]
}

test "the board has a row for each piece that the kitchen has" {
  equipment = Equipment { front: 1, back: 5, oven: 1, skillet: 1, pot: 4, tray: 2 }
  expect board(night([], equipment: equipment)).lines()[1..].join(",")
    == "Ana,Bo,Cal,front 1,back 1,back 2,back 3,back 4,back 5,oven 1,skillet 1,"
      + "pot 1,pot 2,pot 3,pot 4,tray 1,tray 2"
}

test "a cook who isn't moved sears and plates scallops in one stretch" {
  // Ana is stirring the risotto when the searing begins, and is free again for the plating.
  var service = night([party(0, [:veg]), party(0, [:fish])])
  service.start_dish(1, :risotto, 0)
  service.start_dish(2, :scallops, 3)
  expect board(service).lines()[1..3]
    == ["Ana        1---        1-----        1---", "Bo                       2---------"]
}
