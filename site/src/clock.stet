// Times as a stage manager writes them, in minutes and seconds.
import ./rules/show { Seconds }

pub const hint = "Write minutes and seconds, as in 3:30."

pub fn write(seconds: Int) -> Text { "{seconds / 60}:{(seconds % 60).zero_pad(2)}" }

// A bare "45" could be minutes or seconds, so it isn't guessed at.
pub fn read(text: Str) -> Seconds? {
  (before, some(after)) = text.trim().cut(':') else return none
  if before.size > 4 or after.size != 2 { return none }

  minutes = if before.is_empty() { 0 } else { try before.parse_digits(10) }
  seconds = try after.parse_digits(10)
  if seconds >= 60 { none } else { Seconds.of(minutes * 60 + seconds) }
}

expect write(0) == "0:00" and write(185) == "3:05" and write(3600) == "60:00"
expect read(" 3:05 ") == 185 and read(":45") == 45
expect ["", "45", "3:5", "3:60", "-1:00", "1:00:00", "9999:00"].all(text => read(text) is none)

test "a time reads back as it was written" (seconds: Seconds) {
  expect read(write(seconds)) == seconds
}
