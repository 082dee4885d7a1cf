// Reads a size from the command line, such as 1.5TB.

pub type ByteCount = Int where 0 <= it <= 1_000_000_000_000_000_000  // 1000000TB

// Each unit, with its power of ten.
const units: List<(Text, Size)> = [("kB", 3), ("MB", 6), ("GB", 9), ("TB", 12)]

pub fn parse(text: Str) -> ByteCount? {
  for (unit, places) in units {
    if text.strip_suffix(unit) is some(number) { return shift_point(number, places) }
  }

  shift_point(text, 0)
}

// Moves a number's decimal point to the right, and drops the digits that are still after it.
fn shift_point(number: Str, places: Size) -> ByteCount? {
  (whole, after_point) = number.cut('.')
  fraction = after_point else "0"
  if not is_digits(whole) or not is_digits(fraction) { return none }

  digits = whole + fraction.first_bytes(places).pad_end(places, '0')
  ByteCount.of(try digits.parse_digits(10))
}

fn is_digits(text: Str) -> Bool {
  not text.is_empty() and text.bytes.all(byte => byte.is_digit())
}
