import ./pantry { Pantry }
import ./schedule { Unit }

test "a cook isn't spare if leaving would make a worse bottleneck" {
  // Scallops take five minutes at the stove and one at the counter, and a salad four at the
  // counter.
  afternoon = Afternoon.new(18, 500, [:scallops, :salad], Pantry.new())
  at_stove = each(1..=4)
  posts = Unit.all[..5].map(cook => {
    Post { cook, station: if Int(cook) < at_stove { :stove } else { :counter } }
  })

  expect (spare_cook(afternoon, posts, :stove) is not none) == (at_stove == 1)
}
