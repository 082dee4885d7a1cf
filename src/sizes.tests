test parse {
  "0"                       => 0
  "17"                      => 17
  "0.9"                     => 0
  "1.0059kB"                => 1005
  "100MB"                   => 100_000_000
  "4.35GB"                  => 4_350_000_000
  "15.5TB"                  => 15_500_000_000_000
  "999999.999999999999TB"   => 999_999_999_999_999_999
  "1000000TB"               => 1_000_000_000_000_000_000
  "1000000.0000000000009TB" => 1_000_000_000_000_000_000
  "1000000.000000000001TB"  => none
  "1000000000000000001"     => none
  "18446744073709551617"    => none
}

test "nothing else is a size" {
  expect parse(each("", "kB", ".", ".5kB", "5.", "5.kB", "1.2.3", "1.0x", "1.0000xkB")) is none
  expect parse(each("500G", "5B", "5KB", "5kb", "5GiB", "1PB", "5kBkB", "5 kB", " 5", "5\n"))
    is none
  expect parse(each("+5", "-5", "-0", "1e3", "1,000", "1_000", "0x10", "５")) is none
}

test "a size is exact in any unit, however many digits it has" (bytes: ByteCount) {
  for power, unit in ["", "kB", "MB", "GB", "TB"] {
    digits = bytes.zero_pad(40)
    point = 40 - 3 * power
    expect parse("{digits[..point]}.{digits[point..]}{"9".repeat(40)}{unit}") == bytes
  }
}
