// Works out a roof's pitch from how far its ridge stands above its walls.
import ./measured { is_steep_enough }
import ./pitch { Pitch }
import ./roof { Roof }

// One of 1 to 99 was probably meant as meters, feet or centimeters.
pub type Rise = Int where it == 0 or 100 <= it <= 30_000

// The tangent of 75 degrees is 2 + √3, so this is exact.
pub fn is_too_steep(rise: Rise, double_run: Int) -> Bool {
  excess = 2 * (rise - double_run)
  excess > 0 and excess * excess > 3 * double_run * double_run
}

pub fn nearest_pitch(rise: Rise, double_run: Int) -> Pitch {
  require not is_too_steep(rise, double_run)

  tenths = F64(2 * rise).atan2(F64(double_run)).to_degrees() * 10.0
  tenths.round().to_int(0, 750) else panic("it's no steeper than 75 degrees")
}

// A pitch that was rounded down may leave the sheets short of the ridge that was measured. Then it
// takes the next tenth, which is steeper than the real roof.
pub fn steepened_to_cover(roof: Roof, rise: Rise) -> Roof {
  claim is_steep_enough(result, result.pitch, rise)
  claim result == Roof { ..roof, pitch: result.pitch }
  claim result.pitch == roof.pitch + if is_steep_enough(roof, roof.pitch, rise) { 0 } else { 1 }

  if reaches_ridge(roof, rise) { return roof }
  steeper = Roof { ..roof, pitch: roof.pitch + 1 }
  if not reaches_ridge(steeper, rise) { panic("the nearest pitch is within a tenth") }
  steeper
}

// The measured slope is the hypotenuse over the walls, carried on out to the eaves. Both sides are
// squared, so nothing is rounded.
fn reaches_ridge(roof: Roof, rise: Rise) -> Bool {
  claim result == is_steep_enough(roof, roof.pitch, rise)

  walls = i128(roof.building.double_run(overhang: 0))
  eaves = i128(roof.building.double_run(roof.overhang))
  needed = eaves * eaves * (walls * walls + 4 * rise * rise)
  roof.faces().all(face => walls * walls * 4 * face.height * face.height >= needed)
}
