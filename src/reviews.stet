// What the guests say afterward, and what that does to tomorrow's crowd.
import ./recipes { Craving, Dish }
import ./schedule { Minute }
import ./service { Table }

pub type Stars = Int where 1 <= it <= 5

// `late` is how many minutes after they'd hoped to eat the food came, and is negative if it was
// early.
pub data Meal { late: Int, tired_dish: Dish?, let_down: Size }

// Costs a star for each five minutes late, up to three, one for tired plates, and one for each
// guest who was let down.
pub fn stars(meal: Meal) -> Stars {
  for_lateness = meal.late.clamp(0, 15).ceil_div(5)
  for_plates = if meal.tired_dish is not none { 1 } else { 0 }
  max(5 - for_lateness - for_plates - meal.let_down, 1)
}

pub proof fn waiting_never_helps(meal: Meal, later: Int) {
  require later >= meal.late
  claim stars(Meal { ..meal, late: later }) <= stars(meal)
}

pub type Visit = ate(Meal) | walked_out | nothing_to_eat

pub data Review { visit: Visit, influence: u8 }

pub fn Review.stars(self) -> Stars {
  if @visit is :ate(meal) { stars(meal) } else { 1 }
}

// One of its plates has waited for over half the time that it holds.
spec fn has_tired_plate(table: Table, at: Minute) -> Bool {
  any item in table.ticket.items {
    item.timing is some(timing) and 2 * (at - timing.ready) > item.batch.dish.holds
  }
}

// The table has a plate of meat for each guest who came for meat, and likewise of fish and of veg.
spec fn has_what_it_came_for(table: Table) -> Bool {
  every craving: Craving {
    table.party.guests.count(guest => guest.craving == craving) <= table.ticket.items.sum(item => {
      if item.batch.dish.craving == craving { item.batch.portions } else { 0 }
    })
  }
}

// The table must have been served, or have left.
pub fn review(table: Table) -> Review {
  claim result.influence == if table.party.mood is :critic { 3 } else { 1 }
  claim if table.ticket.outcome is :left(_) { result.stars() == 1 }

  // Five stars go to just those tables that had nothing to complain of.
  claim if table.ticket.outcome is :served(at) {
    (result.stars() == 5)
      == (at <= table.hopes_by() and has_what_it_came_for(table) and not has_tired_plate(table, at))
  }

  visit: Visit = match table.ticket.outcome {
    :waiting => panic("a table is reviewed after it has gone")
    :left(at) => if at >= table.leaves_at() { :walked_out } else { :nothing_to_eat }
    :served(at) => :ate(Meal {
      late: at - table.hopes_by(),
      tired_dish: table.ticket.items.first_where(item => item.is_tired(at))?.batch.dish,
      let_down: table.let_down(),
    })
  }

  Review { visit, influence: table.party.mood.influence }
}

// Two ways that the same party's evening could go. A later meal can only do better by sparing the
// guests something else, which is a tired plate or a dish that they didn't come for.
pub proof fn a_longer_wait_never_brings_a_better_review(sooner: Table, later: Table) {
  require later.party == sooner.party, later.held_at == sooner.held_at
  require later.let_down() >= sooner.let_down()
  claim if sooner.ticket.outcome is :served(first) and later.ticket.outcome is :served(second) {
    if second >= first and (has_tired_plate(later, second) or not has_tired_plate(sooner, first)) {
      if review(sooner) returns prompt and review(later) returns slow {
        slow.stars() <= prompt.stars() and slow.pull() <= prompt.pull()
      }
    }
  }
}

// The regulars come whatever they read, and the dining room has only so many seats.
pub const regulars = 8
pub const seats = 60

pub type Crowd = Int where regulars <= it <= seats

// Five stars bring a guest, and each star below four loses one.
pub fn Review.pull(self) -> Int { (@stars() - 4) * @influence }

pub fn next_crowd(crowd: Crowd, reviews: [Review]) -> Crowd {
  (crowd + reviews.sum(review => review.pull())).clamp(regulars, seats)
}

pub proof fn better_reviews_never_shrink_the_crowd(
  crowd: Crowd,
  worse: [Review],
  better: [Review],
) {
  require worse.size == better.size
  require every i in 0..worse.size {
    worse[i].influence == better[i].influence and worse[i].stars() <= better[i].stars()
  }

  claim next_crowd(crowd, worse) <= next_crowd(crowd, better)
}

pub proof fn a_critic_moves_the_crowd_like_three_tables(
  crowd: Crowd,
  visit: Visit,
  others: [Review],
) {
  require others.size < seats
  claim next_crowd(crowd, others + [Review { visit, influence: 3 }])
    == next_crowd(crowd, others + [Review { visit, influence: 1 }; 3])
}

// How many reviews there are, and their stars in all. Each review counts `influence` times.
pub data Rating { count: Int, stars: Int }

pub fn Rating.of(reviews: [Review]) -> Rating {
  Rating {
    count: reviews.sum(review => Int(review.influence)),
    stars: reviews.sum(review => review.stars() * review.influence),
  }
}

pub fn Rating.average(self) -> F64 { F64(@stars) / F64(@count) }

// The crowd never falls after an average above four stars, or grows after one below four.
pub proof fn the_crowd_follows_the_average(crowd: Crowd, reviews: [Review]) {
  claim if Rating.of(reviews) returns rating {
    (rating.stars < 4 * rating.count or next_crowd(crowd, reviews) >= crowd)
      and (rating.stars > 4 * rating.count or next_crowd(crowd, reviews) <= crowd)
  }

  // The crowd moves by as much as the stars are above or below four apiece.
  prove reviews.sum(review => review.pull())
    == reviews.sum(review => review.stars() * review.influence)
      - 4 * reviews.sum(review => Int(review.influence))
}
