// A steak takes 12 minutes and holds for 6. A stew takes 15 and holds for 20.
const steak = Batch { dish: :steak, portions: 1 }
const stew = Batch { dish: :stew, portions: 1 }

fn started(steak_at: Minute, stew_at: Minute) -> Ticket {
  var ticket = Ticket.new([steak, stew])
  ticket.start(0, steak_at)
  ticket.start(1, stew_at)
  ticket
}

test "a table is served from when its last dish is ready until its first one spoils" {
  var ticket = started(0, 0)
  now = each(0..40)
  expect ticket.serve(now) == (15 <= now <= 18)
}

test "a table whose dishes never overlap at the pass is never served" {
  var ticket = started(0, 4)
  expect not ticket.serve(each(0..60))
}

test "a dish that was never started holds the table up" {
  var ticket = Ticket.new([steak, stew])
  ticket.start(0, 0)
  expect not ticket.serve(12)
  expect ticket.unstarted() == [stew]
}

test "when a table leaves, only the dishes that had begun are lost" {
  var ticket = started(0, 5)
  ticket.abandon(5)
  timing = Timing { start: 0, ready: 12 }
  expect ticket.losses == [Loss { batch: steak, timing, at: 5, cause: :abandoned }]
  expect ticket.outcome == :left(5)
}
