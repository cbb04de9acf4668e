// The strain that the menu will put on the kitchen tonight, and what would ease it.
import ./afternoon { Afternoon }
import ./equipment { Burner, other_burner }
import ./guests { rush_minutes }
import ./kitchen { Kitchen, Post, Station }
import ./recipes { Resource }
import ./restaurant { Deal, DealRefusal, Restaurant, for_hire }
import ./schedule { Cook }
import ./workload { Load, Workload }

// A station that the menu needs, but that has no cook, is left out of the workload.
pub data Forecast { workload: Workload, remedy: Remedy, empty_stations: List<Station> }

// What would ease the bottleneck, or else the limit that's in the way.
pub type Remedy = deal(Deal) | move_cook(Cook, Station) | cannot_buy(DealRefusal) | cannot_hire

pub fn Forecast.of(afternoon: Afternoon, restaurant: Restaurant) -> Forecast {
  require not afternoon.menu.is_empty()

  kitchen = Kitchen.new(restaurant.posts, restaurant.equipment)
  wanted = Resource.all.filter(resource => afternoon.expected_minutes(resource) > 0.0)
  var loads = List<Load>(), empty_stations = List<Station>()
  for resource in wanted {
    match kitchen.supply(resource, 0) {
      0 => empty_stations.push(resource)
      supply => loads.push(Load { resource, percent: percent_busy(afternoon, resource, supply) })
    }
  }

  // If nothing would be busy, all that the menu wants is a station with no cook.
  workload = Workload.new(loads)
  bottleneck = workload.bottleneck() else wanted[0]
  Forecast { workload, remedy: remedy_for(afternoon, restaurant, bottleneck), empty_stations }
}

// How busy each of that many cooks or pieces would be through the rush.
fn percent_busy(afternoon: Afternoon, resource: Resource, supply: Int) -> Size {
  share = afternoon.expected_minutes(resource) / F64(supply * rush_minutes)
  (100.0 * share).round().to_int() else panic("a crowd's work is finite")
}

fn remedy_for(afternoon: Afternoon, restaurant: Restaurant, bottleneck: Resource) -> Remedy {
  // A trade never takes the last of a kind, so it could only be refused for want of money.
  claim if result is :deal(:trade(given)) {
    restaurant.equipment.count(given) > 1
      and other_burner(given) == bottleneck
      and restaurant.equipment.front + restaurant.equipment.back == 6
  }

  if spare_burner(afternoon, restaurant, bottleneck) is some(given) { return :deal(:trade(given)) }
  if not bottleneck.is_cook() {
    if restaurant.limit_on(:buy(bottleneck)) is some(reason) { return :cannot_buy(reason) }
    return :deal(:buy(bottleneck))
  }

  available = for_hire.filter(cook => not restaurant.employs(cook))
  if available.min_by(cook => restaurant.fee_for(cook)) is some(cook) {
    return :deal(:hire(cook, bottleneck))
  }

  spare = spare_cook(afternoon, restaurant.posts, bottleneck) else return :cannot_hire
  :move_cook(spare, bottleneck)
}

// A cook who could come to the station, and leave the other less busy than this one is now.
fn spare_cook(afternoon: Afternoon, posts: [Post], station: Station) -> Cook? {
  others = posts.filter(post => post.station != station)
  last = try others.last()
  if afternoon.expected_minutes(last.station) == 0.0 { return last.cook }
  if others.size == 1 { return none }

  here = percent_busy(afternoon, station, posts.size - others.size)
  there = percent_busy(afternoon, last.station, others.size - 1)
  if there < here { last.cook } else { none }
}

// The kind of burner to trade in, if there's no room to buy one and that kind would still be less
// busy than the bottleneck is now.
fn spare_burner(afternoon: Afternoon, restaurant: Restaurant, bottleneck: Resource) -> Burner? {
  if bottleneck is not (:front | :back) { return none }
  owned = restaurant.equipment
  other = other_burner(bottleneck)
  if owned.has_room_for(bottleneck) or owned.count(other) == 1 { return none }

  here = percent_busy(afternoon, bottleneck, owned.count(bottleneck))
  there = percent_busy(afternoon, other, owned.count(other) - 1)
  if there < here { other } else { none }
}
