// Turns a pitch into a slope factor, which is the distance up a slope for each unit on the level.
// Every length that's ordered is worked out from this table in whole numbers, so the proofs don't
// depend on floats. They take the table as given, and pitch.tests checks every entry exactly.

pub type Pitch = Int where 0 <= it <= 750  // in tenths of a degree

// A slope factor of 1.
pub const level = 1_000_000_000_000

pub type SlopeFactor = Int where level <= it <= 4 * level

const slope_factors: List<SlopeFactor> = List.filled_by(751, tenths => rounded_up_secant(tenths))

// It's never less than the real one.
pub fn slope_factor(pitch: Pitch) -> SlopeFactor { slope_factors[pitch] }

// Only two pitches have an exact factor. The rest get one part more than the float says, which is
// far more than its error.
fn rounded_up_secant(tenths: Int) -> SlopeFactor {
  if tenths == 0 { return level }
  if tenths == 600 { return 2 * level }
  secant = F64(level) / (F64(tenths) / 10.0).to_radians().cos()
  1 + (secant.ceil().to_int() else panic("a pitch is less than a right angle"))
}
