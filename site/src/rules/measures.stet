// Weights and lengths are whole hundredths, of a carat and of a millimeter, so sums are exact.

type Hundredths = Decimal(2)

pub type Weight = Int where 1 <= it <= 9_999_999
pub type Length = Int where 1 <= it <= 99_999

// Reads a number such as "3.25" or "3,25" as 325. A third decimal place is refused and not rounded,
// which also keeps "1,250" from being taken for one and a quarter.
pub fn read_hundredths(typed: Str) -> Int? {
  text = typed.trim().replace(",", ".")
  if not text.bytes.all(byte => byte.is_digit() or byte == '.') { return none }
  (_, places) = text.cut('.')
  if (places?.size else 0) > 2 { return none }
  (try Hundredths.read(text)).units
}

pub fn read_weight(typed: Str) -> Weight? { Weight.of(try read_hundredths(typed)) }

pub fn read_length(typed: Str) -> Length? { Length.of(try read_hundredths(typed)) }

pub fn two_places(hundredths: Int) -> Text { Hundredths.units(hundredths).text() }

pub fn carats(hundredths: Int) -> Text { "{two_places(hundredths)} ct" }

pub fn millimeters(length: Length) -> Text { two_places(length).without_trailing_zeros() }
