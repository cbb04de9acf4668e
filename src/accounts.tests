import ./fixtures { night, party, play_until }

test "a night's accounts, worked out by hand" {
  var service = night([party(0, [:meat, :meat]), party(0, [:fish, :veg])], portions: 2)
  service.start_table(1)
  service.start_dish(2, :scallops, 0)
  service.play_turn()
  service.hold(2)
  play_until(edit service, 48)

  // Table 1 ate two steaks. Table 2's scallops spoiled, and it left before anything else was begun.
  accounts = settle(service, 48)
  expect accounts.takings == 58 and accounts.bread == 4
  expect accounts.profit() == 58 - 48 - 4 - 200
  expect accounts.waste[0] is :plates(2, Loss { at: 13, cause: :spoiled, .. })
  expect accounts.waste[1..]
    == [:leftovers(:scallops, 1), :leftovers(:mushrooms, 2), :leftovers(:greens, 1)]
  expect accounts.waste_bill() == 10 + 9 + 6 + 1
  expect accounts.kept.count(:stock) == 2 and accounts.kept.cost() == 2
}
