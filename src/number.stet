// The numbers in a study. They're exact decimals, so that a verdict on balance never turns on
// rounding.

pub type Millionths = Decimal(6)

// The range keeps a sum of squares within an i128 for any file that fits in memory.
pub type Number = Millionths where -1_000_000_000 <= it <= 1_000_000_000

pub const units_in_one = 1e6

pub fn average(numbers: [Number]) -> F64 {
  require numbers.size > 0

  F64(numbers.sum(each => i128(each.units))) / F64(numbers.size) / units_in_one
}

// Reads a number such as 12, -0.5 or 1.5e3, rounded to six places. Returns none for anything else,
// and for a number that's out of range.
pub fn parse(text: Str) -> Number? {
  Number.of(try Millionths.from_float(try text.to_float(), :half_even))
}

expect parse("-12.5") == -12.5
expect parse("1.5e3") == 1500
expect parse("0.3333333333333333") == 0.333333
expect parse("999999999.999999") == 999_999_999.999999
expect parse(each("", "NA", "nan", "inf", "1,5", "1000000000.000001", "-1e10", "1e400")) is none

// Whether a number, as it's written, is anything but 0. This goes by its digits, since 1e-400 is 0
// even as a float.
pub fn is_nonzero(text: Str) -> Bool {
  text.bytes.first_where(byte => byte is '1'..='9' | 'e' | 'E') is some('1'..='9')
}
