// How busy each kind of cook and equipment is, and so which is the bottleneck.
import ./recipes { Resource }

pub data Load { resource: Resource, percent: Size }

// The busiest comes first. Those that are as busy keep the order that they were given in.
pub type Workload { pub readonly loads: List<Load> }

pub fn Workload.new(loads: [Load]) -> Workload {
  Workload { loads: loads.sorted_by(load => -load.percent) }
}

// There's none if nothing is busy at all.
pub fn Workload.bottleneck(self) -> Resource? {
  @loads.first_where(load => load.percent > 0)?.resource
}
