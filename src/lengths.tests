import ./shapes { inch }

test "each way of writing a length" {
  expect parse("7") == 7 * inch
  expect parse("7 3/16") == 115 * inch / 16
  expect parse(`7-3/16"`) == 115 * inch / 16
  expect parse("11/4") == 11 * inch / 4
  expect parse("-1 1/8") == -9 * inch / 8
  expect parse("1/1024") == inch / 1024
  expect parse(".05") == inch / 20
  expect parse("2.5000000000000000000000") == 5 * inch / 2
  expect parse("9'") == 108 * inch
  expect parse(`6'2"`) == 74 * inch
  expect parse(`6' 2 1/2"`) == 149 * inch / 2
  expect parse("100'") == 1200 * inch
}

test "fractions add up with nothing left over" {
  expect 3 * parse("1/3") == parse("1")
  expect parse("0.1") + parse("0.2") == parse("0.3")
}

test "every sixty-fourth is read exactly, as a fraction or as a decimal" (whole: u8) {
  for part in 0..64 {
    exact = (Int(whole) * 64 + part) * inch
    expect parse("{whole} {part}/64") * 64 == exact
    expect parse("{whole}.{(part * 15_625).zero_pad(6)}") * 64 == exact
  }
}

test "what isn't a length is refused" {
  text = each(
    "",
    "-",
    "--1",
    "+1",
    "1 2",
    "1/0",
    "1/",
    "/2",
    "7 16/3",
    "7 -1/2",
    "1.",
    ".",
    "1.2.3",
    "1.5/2",
    "1e3",
    "'",
    "6'-2",
    `2""`,
    "7mm",
  )
  expect parse(text) fails :malformed
}

test "a length is refused rather than rounded" {
  expect parse(each("1/7", "1/2048", "0.0000000001", "0.33333333333333333333")) fails :inexact
  expect parse(each("1200 1/64", "101'", "-1201", "9223372036854775807")) fails :too_long
}

test "a length is shown as a fraction, or else as a decimal" {
  expect show(0) == `0"`
  expect show(74 * inch) == `74"`
  expect show(115 * inch / 16) == `7 3/16"`
  expect show(-inch / 8) == `-1/8"`
  expect show(41 * inch / 20) == `2.05"`
  expect show(inch / 3) == `1/3"`
}

test "a length that's shown reads back the same" (length: Length) {
  expect parse(show(length)) == length
}

test "a length survives being turned into a float" (length: Length) {
  expect from_inches(to_inches(length)) == length
}

type Feet = Int where 0 <= it <= 99
type Inches = Int where 0 <= it <= 11

test "feet, inches and a fraction are accepted in every spelling, and add up" (
  feet: Feet,
  inches: Inches,
  part: u16,
) {
  bottom = each(3, 16, 1024)
  top = Int(part) % bottom
  exact = ((12 * feet + inches) * bottom + top) * inch
  text = "{feet}'{each("", " ")}{inches}{each(" ", "-")}{top}/{bottom}{each("", `"`)}"
  expect parse(text) * bottom == exact
  expect parse("-{text}") * bottom == -exact
}

test "a number with too many digits is refused" {
  expect parse(each("99999999999999999999", "1/99999999999999999999")) fails :inexact
}

test "every fraction that's made of halves and a third is shown exactly" {
  for part in -3072..=2 * 3072 { expect parse(show(part * inch / 3072)) * 3072 == part * inch }
}
