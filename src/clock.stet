// Converts between minutes of the night and the times on the kitchen's clock.
import ./schedule { Minute }

const opening_hour = 19

pub fn time(minute: Minute) -> Text { "{opening_hour + minute / 60}:{(minute % 60).zero_pad(2)}" }

// Reads a time of day such as 19:05. One from before opening gives a negative minute.
pub fn parse(word: Str) -> Minute? {
  (before, some(after)) = word.cut(':') else return none
  hours = try before.parse_digits(10)
  minutes = try after.parse_digits(10)
  if hours > 23 or minutes > 59 or after.size != 2 { return none }
  (Int(hours) - opening_hour) * 60 + Int(minutes)
}

expect time(0) == "19:00" and time(65) == "20:05"
expect parse("20:05") == 65 and parse("18:59") == -1
expect parse(each("24:00", "19:60", "19:5", "19", ":05", "-1:00")) is none
