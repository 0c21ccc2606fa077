// Lengths as a shaper writes them, held exactly as a whole number of ticks.
part notation

// With this many, halves down to 1/1024, thirds and nine decimal places are all whole.
pub const ticks_per_inch = 6_000_000_000

// Lengths that are worked out, and not measured, are reported in steps of this.
pub const sixty_fourth = ticks_per_inch / 64

// No board comes near 100 feet, and the limit keeps sums of lengths far from overflow.
const longest = 100 * 12 * ticks_per_inch

// A length that was read from a file. Lengths that are worked out are plain Ints, also in ticks.
pub type Length = Int where -longest <= it <= longest

pub table BadLength | message: Str {
  malformed         | `isn't a length such as 7 3/16, 7.25 or 6'2"`
  inexact           | "can't be held exactly: use halves down to 1/1024, thirds, or up to nine decimals"
  too_long          | "is more than 100 feet"
}

// Reads inches such as `7 3/16`, `7-3/16"`, `-1/8` or `.25`, or feet and inches such as `6'2 1/2"`.
pub fn parse(text: Str) -> Length {
  // A length that's accepted is exactly what was written.
  claim if succeeds { is_length(text, result) }

  size = match text.trim_prefix("-").cut('\'') {
    (inches, none) => parse_inches(inches)
    (feet, some("")) => parse_feet(feet)
    (feet, some(inches)) => parse_feet(feet) + parse_inches(inches.trim_start())
  }

  Length.of(if text.starts_with("-") { -size } else { size }) else fail BadLength.too_long
}

fn parse_feet(text: Str) -> Int { 12 * fraction(parse_whole(text), 1) }

fn parse_inches(text: Str) -> Int {
  claim if succeeds { is_inches(text, result) }

  (before_slash, after_slash) = text.trim_suffix(`"`).cut('/')
  denominator = parse_whole(after_slash else return parse_decimal(before_slash))
  separator: Ascii = if before_slash.has('-') { '-' } else { ' ' }
  (whole, some(top)) =
    before_slash.cut(separator) else return fraction(parse_whole(before_slash), denominator)

  // In a mixed number, something like 7 16/3 is a slip of the hand.
  numerator = parse_whole(top.trim_start())
  if numerator >= denominator { fail BadLength.malformed }
  fraction(parse_whole(whole), 1) + fraction(numerator, denominator)
}

fn parse_decimal(text: Str) -> Int {
  claim if succeeds { is_decimal(text, result) }

  (whole, some(decimals)) = text.cut('.') else return fraction(parse_whole(text), 1)
  if not is_digits(decimals) { fail BadLength.malformed }
  places = decimals.bytes.find_last_where(digit => digit != '0').map(at => at + 1) else 0
  scale = 10.checked_pow(places) else fail BadLength.inexact
  digits = "0{whole}{decimals.first_bytes(places)}"
  ticks = fraction(parse_whole(digits), scale)

  // Neither the zero in front nor those that were dropped from the end change the value.
  spec kept = whole.bytes + decimals.bytes[..places]
  proof leading_zero_adds_nothing(kept)
  proof trailing_zeros_add_nothing(whole, decimals, places, ticks)
  ticks
}

fn is_digits(text: Str) -> Bool {
  not text.is_empty() and text.bytes.all(byte => byte.is_digit())
}

fn parse_whole(text: Str) -> Int {
  claim if succeeds { is_number(text) and result == number(text) }

  if not is_digits(text) { fail BadLength.malformed }
  text.parse_digits(10) else fail BadLength.inexact
}

// Returns numerator / denominator inches. Every number that's read becomes ticks here.
fn fraction(numerator: Int, denominator: Int) -> Length {
  // Nothing is rounded.
  claim if succeeds { result * denominator == numerator * ticks_per_inch }

  // Every mark on a tape measure is accepted, up to 100 feet.
  claim if denominator is 1 | 2 | 4 | 8 | 16 | 32 | 64 and 0 <= numerator <= 1200 * denominator {
    succeeds
  }

  if denominator <= 0 { fail BadLength.malformed }
  scaled = i128(numerator) * ticks_per_inch
  if scaled % denominator != 0 { fail BadLength.inexact }
  Length.of(scaled / denominator) else fail BadLength.too_long
}

// Writes a length exactly, in a form that `parse` reads back.
pub fn show(ticks: Int) -> Text {
  sign = if ticks < 0 { "-" } else { "" }
  whole = ticks.abs() / ticks_per_inch
  rest = ticks.abs() % ticks_per_inch
  if rest == 0 { return "{sign}{whole}\"" }

  common = rest.gcd(ticks_per_inch)
  denominator = ticks_per_inch / common
  billionth = ticks_per_inch / 1_000_000_000
  if not denominator.is_power_of_two() and rest % billionth == 0 {
    var decimals = (rest / billionth).zero_pad(9)
    while decimals.ends_with("0") { _ = decimals.pop() }
    return "{sign}{whole}.{decimals}\""
  }

  lead = if whole == 0 { "" } else { "{whole} " }
  "{sign}{lead}{rest / common}/{denominator}\""
}

// Curves are fitted in inches, as floats.
pub fn to_inches(ticks: Int) -> F64 { F64(ticks) / F64(ticks_per_inch) }

// Rounds to the nearest tick.
pub fn from_inches(inches: F64) -> Int {
  (inches * F64(ticks_per_inch)).round().to_int() else panic("a fitted length is finite")
}

// Compares in ticks, so that a float's last digit can't tip a size that equals the limit.
pub fn exceeds(inches: F64, limit: Length) -> Bool {
  (inches * F64(ticks_per_inch)).round() > F64(limit)
}

pub fn nearest_sixty_fourth(ticks: Int) -> Int {
  (ticks + sixty_fourth / 2).round_down(sixty_fourth)
}
