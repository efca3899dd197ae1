// Frame rates, and how people write them.
import ./fraction { Fraction }

pub type Rate = Fraction where not it.is_zero()  // Frames a second.

// What people call the rates that are slowed by 1000/1001.
const nicknames: List<(Fraction, Rate)> = [
  (Fraction(23_976, 1000), Fraction(24_000, 1001)),
  (Fraction(2398, 100), Fraction(24_000, 1001)),
  (Fraction(2997, 100), Fraction(30_000, 1001)),
  (Fraction(4795, 100), Fraction(48_000, 1001)),
  (Fraction(47_952, 1000), Fraction(48_000, 1001)),
  (Fraction(5994, 100), Fraction(60_000, 1001)),
  (Fraction(11_988, 100), Fraction(120_000, 1001)),
]

// Reads a rate as `--rate` takes it. Only a decimal can be a nickname.
pub fn parse(text: Str) -> Rate? {
  written = try Fraction.parse(text)
  for (nickname, rate) in nicknames {
    if not text.has('/') and written.compare(nickname) == 0 { return rate }
  }

  Rate.of(written)
}
