// Lengths and tape positions, which are both milliseconds of play at normal speed.

// About 31 years. The limit is here only so that a length times a speed can't overflow.
pub const max_millis = 1_000_000_000_000

pub type Millis = Int where 0 <= it <= max_millis

// Reads seconds, as in "4" or "2.35", or minutes and seconds, as in "1:02.5".
pub fn parse(text: Str) -> Millis? {
  (whole, decimals) = text.cut('.')
  seconds = try parse_seconds(whole)
  fraction = if decimals is some(digits) { try parse_fraction(digits) } else { 0 }
  Millis.of(try (try seconds.checked_mul(1000)).checked_add(fraction))
}

fn parse_seconds(text: Str) -> Int? {
  (first, rest) = text.cut(':')
  leading = try first.parse_digits(10)
  digits = rest else return leading
  seconds = try digits.parse_digits(10)
  if digits.size != 2 or seconds >= 60 { return none }
  (try leading.checked_mul(60)).checked_add(seconds)
}

// A fourth decimal is refused, since rounding it away would make a passage overrun its place.
fn parse_fraction(digits: Str) -> Int? {
  number = try digits.parse_digits(10)
  match digits.size {
    1 => number * 100
    2 => number * 10
    3 => number
    else => none
  }
}

// Writes a position, as in "1:02.500".
pub fn clock(ms: Int) -> Text {
  require ms >= 0

  "{ms / 60_000}:{(ms / 1000 % 60).zero_pad(2)}.{(ms % 1000).zero_pad(3)}"
}

// Writes a length, as in "2.35 s".
pub fn seconds(ms: Int) -> Text {
  require ms >= 0

  "{ms / 1000}.{(ms % 1000).zero_pad(3)}".without_trailing_zeros() + " s"
}
