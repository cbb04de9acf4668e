// What a kitchen has to spare in each minute, counted once, so that a search can try many starting
// times without going through the bookings for each.
import ./kitchen { Kitchen }
import ./recipes { Need, Resource }
import ./schedule { Minute }

// `spare` has a row for each resource, and a column for each minute from `from` on.
pub type Headroom { from: Minute, spare: List<List<Int>> }

pub fn Headroom.new(kitchen: Kitchen, from: Minute, to: Minute) -> Headroom {
  spare = Resource.all.map(resource => {
    List.filled_by(
      to - from,
      at => kitchen.supply(resource, from + at) - kitchen.load(resource, from + at),
    )
  })

  Headroom { from, spare }
}

// The needs are one batch's, so no two want the same thing in the same minute.
pub fn Headroom.allows(self, needs: [Need], start: Minute) -> Bool {
  offset = start - @from
  needs.all(need => {
    @spare[Int(need.resource)][offset + need.from..offset + need.to].all(count => count > 0)
  })
}

pub fn Headroom.set_aside(edit self, needs: [Need], start: Minute) { @add(needs, start, -1) }
pub fn Headroom.give_back(edit self, needs: [Need], start: Minute) { @add(needs, start, 1) }

fn Headroom.add(edit self, needs: [Need], start: Minute, change: Int) {
  offset = start - @from
  for need in needs {
    for at in offset + need.from..offset + need.to { @spare[Int(need.resource)][at] += change }
  }
}
