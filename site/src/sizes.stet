// Reads and writes numbers of bytes.

// Ten terabytes is far beyond any stick, and keeps a whole library's total within an Int.
pub type ByteCount = Int where 0 <= it <= 10_000_000_000_000

// A lone letter is a power of 1,024, since that's what `du -h` means by it.
table unit_bytes(unit: Str) -> Int? {
  "b" or "bytes" => 1
  "kb"           => 1_000
  "mb"           => 1_000_000
  "gb"           => 1_000_000_000
  "tb"           => 1_000_000_000_000
  "k" or "kib"   => 1 << 10
  "m" or "mib"   => 1 << 20
  "g" or "gib"   => 1 << 30
  "t" or "tib"   => 1 << 40
  else           => none
}

pub fn is_unit(text: Str) -> Bool { unit_bytes(text.trim().lower_ascii()) is not none }

const number_characters = ascii_set("0123456789.,")

// Reads a size such as "4096", "1.234.567", "7,5 GB" or "12K".
pub fn parse(text: Str) -> ByteCount? {
  (number, unit) = cut_unit(text)
  scale = if unit.is_empty() { 1 } else { try unit_bytes(unit) }
  ByteCount.of(try if scale == 1 { parse_grouped(number) } else { parse_scaled(number, scale) })
}

pub type Form = bare_number | with_unit | other

// How text is written, which doesn't depend on whether `parse` accepts it.
pub fn form_of(text: Str) -> Form {
  (number, unit) = cut_unit(text)
  if not number.bytes.any(byte => byte.is_digit()) { return :other }
  if unit.is_empty() { return :bare_number }
  if unit_bytes(unit) is none { :other } else { :with_unit }
}

// Whether a size with a unit is refused for its comma or point, as "1,250 MB" is.
pub fn is_unclear(text: Str) -> Bool {
  (number, _) = cut_unit(text)
  has_mark = number.has(',') or number.has('.')
  form_of(text) == :with_unit
    and has_mark
    and parse(text) is none
    and parse_scaled(number, 1) is none
}

fn cut_unit(text: Str) -> (Str, Text) {
  trimmed = text.trim()
  number_end = trimmed.bytes.skip(0, number_characters)
  (trimmed[..number_end], trimmed[number_end..].trim().lower_ascii())
}

// Reads a whole number, whose thousands may be set apart by commas or by points.
fn parse_grouped(number: Str) -> Int? {
  if number.parse_digits(10) is some(plain) { return plain }
  groups = number.split(if number.has(',') { ',' } else { '.' }).list()
  if not 1 <= groups[0].size <= 3 or groups[1..].any(group => group.size != 3) { return none }
  groups.join("").parse_digits(10)
}

// Reads a number with a decimal point or comma, and multiplies it by `scale`.
fn parse_scaled(number: Str, scale: Int) -> Int? {
  (whole, decimals) = number.cut(if number.has(',') { ',' } else { '.' })
  whole_bytes = try (try whole.parse_digits(10)).checked_mul(scale)
  digits = decimals else return whole_bytes

  // "1,250 MB" is a thousand times larger in English than in Spanish, so it isn't guessed at.
  if digits.size > 6 or (digits.size == 3 and whole != "0") { return none }
  whole_bytes.checked_add((try digits.parse_digits(10)) * scale / 10.pow(digits.size))
}

// Writes a size to three figures, in the powers of 1,000 that sticks are sold by.
pub fn show(bytes: Int) -> Text {
  if bytes < 1000 { return "{bytes} B" }
  var amount = F64(bytes) / 1000.0
  for unit in ["kB", "MB", "GB"] {
    if amount < 999.5 { return "{three_figures(amount)} {unit}" }
    amount /= 1000.0
  }

  "{three_figures(amount)} TB"
}

fn three_figures(amount: F64) -> Text {
  if amount >= 99.95 { return amount.to_fixed(0) }
  var digits = amount.to_fixed(if amount >= 9.995 { 1 } else { 2 })
  while digits.ends_with("0") { digits.truncate(digits.size - 1) }
  digits.strip_suffix(".") else digits
}

// Writes a size so that it reads back as the very same number.
pub fn show_exactly(bytes: ByteCount) -> Text {
  if parse(show(bytes)) == bytes { show(bytes) } else { "{bytes.with_commas()} bytes" }
}

// Reads a stick's capacity. A bare number under a thousand is in gigabytes, as on a stick's label.
pub fn parse_capacity(text: Str) -> ByteCount? {
  // "7.450" could be gigabytes or bytes, so it isn't guessed at.
  if is_unclear("{text} GB") and text.bytes.count(byte => byte is '.' | ',') == 1 { return none }

  bytes = if parse("{text} GB") is some(labeled) and labeled < 1_000_000_000_000 {
    labeled
  } else {
    try parse(text)
  }

  if bytes > 0 { bytes } else { none }
}
