// Hands a moved cook's steps on to colleagues, so that the cook can go as soon as possible.
part of kitchen

// The cook takes up the post as soon as they can: a changeover after now, or after a step that has
// begun or is at the other station. Only a step that begins during that changeover makes it later.
spec fn arrives_promptly(post: Post, schedule: Schedule, now: Minute) -> Bool {
  follows_changeover(post, schedule, now) or any booking in schedule.bookings {
    booking.unit == post.cook
      and (booking.from < now or booking.resource != post.station)
      and follows_changeover(post, schedule, booking.to)
  }
}

spec fn follows_changeover(post: Post, schedule: Schedule, leaves: Minute) -> Bool {
  post.from <= leaves + changeover_minutes or any booking in schedule.bookings {
    booking.unit == post.cook
      and booking.from < leaves + changeover_minutes
      and post.from <= booking.to
  }
}

// When the cook can take work at the station. One who's sent back may still have steps there, and
// the post can't begin in the middle of one.
fn arrival(schedule: Schedule, cook: Cook, station: Station, now: Minute) -> Minute {
  leaves = schedule.done_at(cook, now, booking => booking.from < now or booking.resource != station)
  arrives = leaves + changeover_minutes
  schedule.done_at(cook, arrives, booking => booking.from < arrives)
}

// Every step is still booked, for the same minutes, and nothing that has begun has changed hands.
spec fn keeps_every_step(before: Schedule, after: Schedule, now: Minute) -> Bool {
  after.bookings.size == before.bookings.size
    and (every booking in before.bookings { is_booked(after, Task.of(booking)) })
    and (every booking in after.bookings { is_booked(before, Task.of(booking)) })
    and every booking in before.bookings { booking.from >= now or after.bookings.has(booking) }
}

// No cook is kept from a new post by a coming step that a colleague at its station is free to do.
spec fn Kitchen.has_handed_on(self, now: Minute) -> Bool {
  every booking in @schedule.bookings {
    if booking.from >= now and is_left_over(booking, @posts) {
      every unit in Unit.all { not @can_take(unit, Task.of(booking)) }
    }
  }
}

// Offers each coming step that keeps a cook from a new post to the colleagues at its station.
fn Kitchen.offer_left_overs(edit self, now: Minute) {
  claim keeps_every_step(old @schedule, @schedule, now) and @has_handed_on(now)

  coming = @schedule.take_out(booking => booking.from >= now and is_left_over(booking, @posts))
  for at, booking in coming {
    // Putting a step back only makes cooks busier, so one that nobody could take stays that way.
    invariant @has_handed_on(now)
    invariant @schedule.bookings.size + coming.size - at == old @schedule.bookings.size
    invariant every done in coming[..at] { is_booked(@schedule, Task.of(done)) }
    invariant every kept in @schedule.bookings { is_booked(old @schedule, Task.of(kept)) }
    invariant every i in at..coming.size {
      every other in @schedule.bookings { not clash(coming[i], other) }
    }

    @schedule.add(@find_unit(Task.of(booking)) else booking)
  }
}

// Each cook has the same post, and takes it up at the same time or a changeover from now at least.
spec fn keeps_every_post(before: [Post], after: [Post], now: Minute) -> Bool {
  after.size == before.size and every i, post in before {
    after[i].cook == post.cook
      and after[i].station == post.station
      and min(post.from, now + changeover_minutes) <= after[i].from <= post.from
  }
}

// Has each cook take up their post as soon as their steps allow, and returns whether any is sooner.
fn Kitchen.bring_posts_forward(edit self, now: Minute) -> Bool {
  claim result == (@posts != old @posts) and keeps_every_post(old @posts, @posts, now)
  claim every post in @posts { arrives_promptly(post, @schedule, now) }

  posts = @posts.map(post => {
    Post { ..post, from: min(post.from, arrival(@schedule, post.cook, post.station, now)) }
  })

  is_sooner = posts != @posts
  @posts = posts
  is_sooner
}

// Lets each moved cook go as soon as they can. One who then arrives sooner may be in time to take
// another's steps, so this goes on until nobody does.
fn Kitchen.hand_on(edit self, now: Minute) {
  claim keeps_every_step(old @schedule, @schedule, now)
    and keeps_every_post(old @posts, @posts, now)
  claim @has_handed_on(now) and every post in @posts { arrives_promptly(post, @schedule, now) }

  loop {
    @offer_left_overs(now)
    if not @bring_posts_forward(now) { return }
  }
}

// A cook who was staying behind for this job, or for a colleague who was busy with it, can change
// stations sooner.
pub fn Kitchen.release(edit self, job: Job, now: Minute) {
  claim every booking in @schedule.bookings { booking.job != job or booking.to <= now }
  claim every booking in old @schedule.bookings {
    booking.job == job or is_booked(@schedule, Task.of(booking))
  }

  claim every booking in old @schedule.bookings {
    booking.job == job or booking.from >= now or @schedule.bookings.has(booking)
  }

  claim @has_handed_on(now) and every post in @posts { arrives_promptly(post, @schedule, now) }

  @schedule.release(job, now)
  @hand_on(now)
}

// Sends the cook to the station. Their coming steps go to another cook wherever one is free, and
// they finish the rest before they go.
pub fn Kitchen.move_cook(edit self, cook: Cook, station: Station, now: Minute) {
  claim any post in @posts {
    post.cook == cook and post.station == station and post.from >= now + changeover_minutes
  }

  claim @has_handed_on(now) and every post in @posts { arrives_promptly(post, @schedule, now) }
  claim keeps_every_step(old @schedule, @schedule, now)

  index = @posts.find_where(post => post.cook == cook) else panic("only a cook is moved")

  // While they're between stations, all their steps are left over, and they can be given no others.
  @posts[index] = Post { cook, station, from: Minute.max_value() }
  @hand_on(now)
}
