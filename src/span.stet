// Lengths of time, as a cue sheet writes them: "4", "0.25", "2:30" or "1:15:00".

pub fn parse(text: Str) -> Duration? {
  (whole, fraction) = text.cut('.')
  parts = whole.split(':').list()
  if parts.size > 3 { return none }

  var seconds = 0
  for index, part in parts {
    if part.size > 5 { return none }
    number = try part.parse_digits(10)
    if index > 0 and (part.size != 2 or number >= 60) { return none }
    seconds = seconds * 60 + Int(number)
  }

  digits = fraction else "0"
  if not 1 <= digits.size <= 3 { return none }
  1s * seconds + 1ms * Int(try digits.pad_end(3, '0').parse_digits(10))
}

// Returns a text such as "4.50s" or "-0.25s".
pub fn seconds(length: Duration) -> Text { "{length.float_seconds().to_fixed(2)}s" }

// Returns a text such as "1:02:05", to the second below.
pub fn clock(length: Duration) -> Text {
  whole = length.abs().seconds()
  sign = if length <= -1s { "-" } else { "" }
  "{sign}{whole / 3600}:{(whole / 60 % 60).zero_pad(2)}:{(whole % 60).zero_pad(2)}"
}

expect clock(3725.9s) == "1:02:05" and clock(-61s) == "-0:01:01" and clock(0s) == "0:00:00"
expect seconds(-250ms) == "-0.25s" and seconds(2m) == "120.00s"
expect parse("4") == 4s and parse("0.25") == 250ms and parse("90") == 90s
expect parse("2:30.5") == 150.5s and parse("1:15:00") == 75m

expect ["", "-1", "1.", ".5", "1:5", "1:60", "1.2345", "1:00:00:00", "1e3", "999999"].all(
  text => parse(text) is none
)
