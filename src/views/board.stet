// Draws the next half hour, with a row for each cook and each piece of equipment.
import /src/clock { time }
import /src/schedule { Booking, Minute }
import /src/service { Service }

const span_minutes = 30
const minute_width = 2  // so that a one-minute step has room for its table's number
const label_width = 11

// Shows as much of the table's number and its dish as fits.
fn block(booking: Booking, minutes: Int) -> Text {
  width = minutes * minute_width
  number = "{booking.job.table_number}"
  label = "{number} {booking.job.dish.name}"
  (if label.size < width { label } else { number }).pad_end(width, '-')
}

// The bookings in order, with those for one batch joined if there's no pause between them.
fn stretches(bookings: [Booking]) -> List<Booking> {
  var joined = List<Booking>()
  for booking in bookings.sorted_by(booking => booking.from) {
    if edit joined.last() is some(last) and last.job == booking.job and last.to == booking.from {
      last.to = booking.to
    } else {
      joined.push(booking)
    }
  }

  joined
}

fn lane(bookings: [Booking], from: Minute) -> Text {
  to = from + span_minutes
  var text = ""
  for booking in stretches(bookings) {
    start = max(booking.from, from)
    end = min(booking.to, to)
    if start < end {
      text = text.pad_end((start - from) * minute_width) + block(booking, end - start)
    }
  }

  text
}

fn row(label: Str, marks: Str) -> Text { "{(label.pad_end(label_width) + marks).trim_end()}\n" }

pub fn board(service: Service) -> Text {
  var ruler = ""
  for offset in 0..span_minutes by 5 {
    ruler += time(service.now + offset).pad_end(5 * minute_width)
  }

  var text = row("", ruler)
  for unit in service.kitchen.units() {
    bookings = service.kitchen.schedule.bookings.filter(booking => booking.unit == unit)
    text += row(unit.label, lane(bookings, service.now))
  }

  text
}
