// Lengths are fixed-point numbers, so that the rules about them can be proved exactly. A millionth
// of a pixel is finer than a browser can tell apart.
import ./design { Hundredths }

pub type Pixels = Decimal(6)

pub fn whole(count: Int) -> Pixels { Pixels.units(count * 1_000_000) }

pub fn exactly(size: Hundredths) -> Pixels { Pixels.units(size.units * 10_000) }

// Rounds a length to the nearest hundredth of a pixel.
pub fn rounded(length: Pixels) -> Hundredths { Hundredths.units((length.units + 5000) / 10_000) }
