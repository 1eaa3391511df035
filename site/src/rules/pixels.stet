// Lengths are fixed-point numbers, so that the rules about them can be proved exactly. A millionth
// of a pixel is finer than a browser can tell apart.
import ./design { Hundredths }

pub type Pixels = Decimal(6)

// The largest base is 40 px, and the highest step doubles it eight times.
pub type TextSize = Pixels where 0 <= it <= 10_240

// The largest gap is four times its text's size, and snapping adds less than the largest grid unit.
pub type Length = Pixels where 0 <= it <= 40_976

pub inline fn whole(count: Int) -> Pixels { Pixels.units(count * 1_000_000) }

pub inline fn exactly(size: Hundredths) -> Pixels { Pixels.units(size.units * 10_000) }

// Rounds a length to the nearest hundredth of a pixel.
pub fn rounded(length: Length) -> Hundredths { Hundredths.units((length.units + 5000) / 10_000) }

pub fn to_float(length: Pixels) -> F64 { F64(length.units) / 1e6 }

// A length as people are shown it, such as "17" or "27.38".
pub fn text(length: Length) -> Text { trimmed(rounded(length)) }

// A number with no zeros at the end of its fraction.
pub fn trimmed<D: Decimal>(number: D) -> Text {
  var digits = number.text()
  while digits.has('.') and (digits.ends_with("0") or digits.ends_with(".")) {
    digits.truncate(digits.size - 1)
  }

  digits
}

expect text(100) == "100" and text(0) == "0" and text(12.8) == "12.8" and text(35.025) == "35.03"
