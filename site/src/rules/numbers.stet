// Reads numbers as people type them, and writes them for the page.
import unicode

// Thousands may be grouped in the Icelandic way or the English, as in 12.500 or 12,500. Groups have
// to be three digits long, so that a fraction such as 12.5 is refused and not read as 125.
pub fn read_whole(typed: Str) -> Int? {
  text = unicode.trim(typed)
  groups = unicode.split_where(text, c => c is ',' | '.' or is_space(c))
  if groups.size > 1 {
    if not (1 <= groups[0].size <= 3) or groups[0].starts_with("0") { return none }
    if groups[1..].any(group => group.size != 3) { return none }

    // A second kind of mark would be a decimal point.
    has_space = unicode.split_where(text, is_space).size > 1
    if [text.has(','), text.has('.'), has_space].count(has => has) > 1 { return none }
  }

  groups.join("").parse_digits(10)
}

fn is_space(c: Char) -> Bool { c is ' ' | '\u{a0}' | '\u{202f}' }

// Reads 95, 95.5 or 95,25% as hundredths of a percent.
pub fn read_percent(typed: Str) -> Int? {
  trimmed = unicode.trim(typed)
  text = unicode.trim(trimmed.strip_suffix("%") else trimmed).replace(",", ".")
  (whole, rest) = text.cut('.')
  fraction = rest else ""
  if whole.is_empty() or fraction.size > 2 { return none }
  "{whole}{fraction}{"0".repeat(2 - fraction.size)}".parse_digits(10)
}

// Writes hundredths of a percent without trailing zeros, as 95, 95.5 or 95.25.
pub fn percent_digits(hundredths: Int) -> Text {
  (whole, fraction) = (hundredths / 100, hundredths % 100)
  if fraction == 0 { return "{whole}" }
  if fraction % 10 == 0 { "{whole}.{fraction / 10}" } else { "{whole}.{fraction.zero_pad(2)}" }
}

pub fn percent(hundredths: Int) -> Text { "{percent_digits(hundredths)}%" }

// Three significant digits, so that a tiny chance isn't shown as none.
pub fn chance(probability: F64) -> Text {
  if probability == 0.0 { return "0%" }
  percentage = probability * 100.0
  places = (2.0 - percentage.log10().floor()).to_int_clamped(0, 15)
  "{percentage.to_fixed(places)}%"
}
