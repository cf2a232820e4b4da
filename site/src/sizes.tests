test "sizes are read with either language's marks" {
  expect parse("4096") == 4096
  expect parse("1,234,567") == 1_234_567
  expect parse("1.234.567 bytes") == 1_234_567
  expect parse(" 7.5 GB ") == 7_500_000_000
  expect parse("7,45gb") == 7_450_000_000
  expect parse("0.125 MB") == 125_000
  expect parse("1.5K") == 1536
  expect parse("2 GiB") == 2_147_483_648
}

test "what isn't plainly a size is refused" {
  expect parse(each("", "GB", "-1", "1.5", "12,34", "1,250 MB", "3 cats", "1.2.3 GB", "é")) is none
  expect parse(each("11 TB", "99999999999999999999", "9999999999999 TB")) is none
}

test "sizes are shown to three figures" {
  sizes = [0, 999, 1000, 1250, 9996, 10_000, 99_960, 999_499, 999_500, 7_450_000_000]
  expect sizes.map(show).join("|")
    == "0 B|999 B|1 kB|1.25 kB|10 kB|10 kB|100 kB|999 kB|1 MB|7.45 GB"
}

test "a size that's shown reads back to within half a percent" (bytes: ByteCount) {
  read_back = parse(show(bytes)) else panic("unreadable")
  expect (read_back - bytes).abs() * 200 <= bytes
}

test "a capacity needs no unit" {
  expect parse_capacity(each("7,5", "7.5 GB", "7500000000", "7.500.000.000")) == 7_500_000_000
  expect parse_capacity(each("0", "", "big")) is none
}

test "a capacity that's shown for editing reads back exactly" (bytes: ByteCount) {
  expect bytes == 0 or parse_capacity(show_exactly(bytes)) == bytes
}

test "a capacity with three decimals isn't taken for bytes" {
  expect parse_capacity("7.450") is none
}

test "a capacity with decimals means the same with GB after it" (whole: u16, decimals: u32) {
  mark = each(".", ",")
  for length in 1..=7 {
    text = "{1 + whole % 999}{mark}{Int(decimals).zero_pad(7)[..length]}"
    expect parse_capacity(text) == parse_capacity("{text} GB")
  }
}
