import /src/pantry { Pantry }

test "the prep list prices each ingredient, and says which will keep" {
  var kept = Pantry.new()
  kept.set(:cheese, 4)
  var afternoon = Afternoon.new(18, 300, [:risotto], kept)
  afternoon.prepare(:mushrooms, 5)
  afternoon.prepare(:stock, 3)
  expect prep(afternoon).lines() == [
    "  ingredient  likely  kept  prep  minutes  cost  to prepare       leftovers",
    "  mushrooms       18     0     5       20   $15  10 min + 2 each  binned",
    "  cheese           0     4     0        0    $0  5 min + 1 each   keep",
    "  stock           18     0     3       38    $3  35 min + 1 each  keep",
    "Prep takes 58 of 300 minutes, and costs $18.",
  ]
}

test "the menu warns of a craving that it misses" {
  expect menu(Afternoon.new(18, 300, [:steak, :risotto], Pantry.new()))
    .ends_with("Guests who came for fish will be let down.\n")
}
