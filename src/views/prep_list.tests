import /src/pantry { Pantry }
import /src/schedule { Unit }

test "the prep list prices each ingredient, and says which will keep" {
  var kept = Pantry.new()
  kept.set(:cheese, 4)
  var afternoon = Afternoon.new(18, 300, [:risotto], kept)
  afternoon.prepare(:mushrooms, 5)
  afternoon.prepare(:stock, 3)
  expect prep(afternoon).lines() == [
    "  ingredient  likely  kept  prep  minutes  cost  to prepare       leftovers",
    "  mushrooms       18     0     5       20   $15  10 min + 2 each  binned",
    "  cheese           0     4     0        0    $0  5 min + 1 each   keep",
    "  stock           18     0     3       38    $3  35 min + 1 each  keep",
    "Prep takes 58 of 300 minutes, and costs $18.",
  ]
}

test "the menu warns of a craving that it misses" {
  expect menu(Afternoon.new(18, 300, [:steak, :risotto], Pantry.new()))
    .ends_with("Guests who came for fish will be let down.\n")
}

test "a cook isn't spare if leaving would make a worse bottleneck" {
  // Scallops take five minutes at the stove and one at the counter, and a salad four at the
  // counter.
  afternoon = Afternoon.new(18, 500, [:scallops, :salad], Pantry.new())
  at_stove = each(1..=4)
  posts = Unit.all[..5].map(cook => {
    Post { cook, station: if Int(cook) < at_stove { :stove } else { :counter } }
  })

  expect (spare_cook(afternoon, posts, :stove) is not none) == (at_stove == 1)
}
