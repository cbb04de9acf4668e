test "every recipe begins hands-on, and has a step that cooks unattended" {
  steps = steps_for_one(each(Dish.all))
  expect steps[0].is_hands_on()
  expect steps.any(step => not step.is_hands_on())
}

test "a steak keeps its burner and skillet while the cook is away" {
  expect Batch { dish: :steak, portions: 1 }.needs() == [
    Need { resource: :stove, from: 0, to: 2 },
    Need { resource: :front, from: 0, to: 8 },
    Need { resource: :skillet, from: 0, to: 8 },
    Need { resource: :stove, from: 6, to: 8 },
    Need { resource: :counter, from: 11, to: 12 },
  ]
}

test "each extra portion takes a minute" {
  expect Batch { dish: :steak, portions: 1 }.minutes() == 12
  expect Batch { dish: :steak, portions: 4 }.minutes() == 15
}

test "at every minute, the needs are exactly what that minute's step uses" {
  batch = Batch { dish: each(Dish.all), portions: each(1..=4) }
  needs = batch.needs()
  var minute = 0
  for step in batch.steps() {
    for _ in 0..step.minutes {
      needed = needs.filter(need => need.from <= minute < need.to).map(need => need.resource)
      expect needed.sorted_by(resource => Int(resource)) == step.resources
      minute += 1
    }
  }

  expect minute == batch.minutes()
  expect needs.all(need => 0 <= need.from < need.to <= minute)
}
