// What a written length means, for the claims about reading one.
part of lengths

// What it means for a text to stand for exactly this many ticks. Nothing here divides or rounds.
pub spec fn is_length(text: [u8], ticks: Int) -> Bool {
  if text.starts_with("-") { is_size(text[1..], -ticks) } else { is_size(text, ticks) }
}

spec fn is_size(text: [u8], ticks: Int) -> Bool {
  (feet, some(inches)) = text.cut('\'') else return is_inches(text, ticks)
  rest = ticks - number(feet) * 12 * ticks_per_inch
  is_number(feet)
    and if inches.size == 0 { rest == 0 } else { is_inches(inches.trim_start(), rest) }
}

spec fn is_inches(text: [u8], ticks: Int) -> Bool {
  bare = if text.ends_with(`"`) { text[..text.size - 1] } else { text }
  is_decimal(bare, ticks)
    or is_fraction(bare, ticks)
    or is_mixed(bare, ' ', ticks)
    or is_mixed(bare, '-', ticks)
}

spec fn is_mixed(text: [u8], separator: u8, ticks: Int) -> Bool {
  (front, some(bottom)) = text.cut('/') else return false
  (whole, some(top)) = front.cut(separator) else return false
  is_number(whole) and is_ratio(top.trim_start(), bottom, ticks - number(whole) * ticks_per_inch)
}

spec fn is_fraction(text: [u8], ticks: Int) -> Bool {
  text.cut('/') is (top, some(bottom)) and is_ratio(top, bottom, ticks)
}

spec fn is_ratio(top: [u8], bottom: [u8], ticks: Int) -> Bool {
  is_number(top)
    and is_number(bottom)
    and number(bottom) > 0
    and ticks * number(bottom) == number(top) * ticks_per_inch
}

spec fn is_decimal(text: [u8], ticks: Int) -> Bool {
  match text.cut('.') {
    (whole, none) => is_number(whole) and ticks == number(whole) * ticks_per_inch
    (whole, some(decimals)) => is_number(whole + decimals)
      and ticks * 10.power(decimals.size) == number(whole + decimals) * ticks_per_inch
  }
}

spec fn is_number(text: [u8]) -> Bool {
  text.size > 0 and every byte in text { '0' <= byte <= '9' }
}

spec fn number(digits: [u8]) -> Int { value_of_digits(digits, 10) }

proof fn leading_zero_adds_nothing(digits: [u8]) {
  claim number(['0'] + digits) == number(digits)

  if digits.size > 0 { leading_zero_adds_nothing(digits[..digits.size - 1]) }
}

proof fn trailing_zeros_add_nothing(whole: [u8], decimals: [u8], places: Int, ticks: Int) {
  require 0 <= places <= decimals.size, every at in places..decimals.size { decimals[at] == '0' }
  require ticks * 10.power(places) == number(whole + decimals[..places]) * ticks_per_inch
  claim ticks * 10.power(decimals.size) == number(whole + decimals) * ticks_per_inch

  if places < decimals.size {
    trailing_zeros_add_nothing(whole, decimals[..decimals.size - 1], places, ticks)
  }
}
