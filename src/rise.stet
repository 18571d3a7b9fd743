// Works out a roof's pitch from how far its ridge stands above its walls.
import ./meaning { is_pitch_for_rise }
import ./measured { is_steep_enough }
import ./pitch { Pitch }
import ./roof { Building, Overhang, Roof, slope_length }

// One of 1 to 99 was probably meant as meters, feet or centimeters.
pub type Rise = Int where it == 0 or 100 <= it <= 30_000

// The tangent of 75 degrees is 2 + √3, so this is exact.
pub fn is_too_steep(rise: Rise, double_run: Int) -> Bool {
  excess = 2 * (rise - double_run)
  excess > 0 and excess * excess > 3 * double_run * double_run
}

pub fn nearest_pitch(rise: Rise, double_run: Int) -> Pitch {
  require not is_too_steep(rise, double_run)

  tenths = F64(2 * rise).atan2(F64(double_run)).to_degrees() * 10.0
  tenths.round().to_int(0, 750) else panic("it's no steeper than 75 degrees")
}

// The nearest pitch may leave the sheets short of the ridge that was measured. Then the roof gets
// the next tenth, which is steeper than the real one.
pub fn roof_with_rise(building: Building, rise: Rise, overhang: Overhang) -> Roof {
  require not is_too_steep(rise, building.double_run(overhang: 0))

  claim result.building == building and result.overhang == overhang
  claim is_pitch_for_rise(result, rise)

  nearest = nearest_pitch(rise, building.double_run(overhang: 0))
  for pitch in nearest..=nearest + 1 {
    if reaches_ridge(pitch, building, rise, overhang) { return Roof { building, pitch, overhang } }
  }

  panic("the nearest pitch is within a tenth")
}

// The measured slope is the hypotenuse over the walls, carried on out to the eaves. Both sides are
// squared, so nothing is rounded.
fn reaches_ridge(pitch: Pitch, building: Building, rise: Rise, overhang: Overhang) -> Bool {
  claim result == is_steep_enough(Roof { building, pitch, overhang }, rise)

  walls = i128(building.double_run(overhang: 0))
  eaves = building.double_run(overhang)
  slope = i128(slope_length(eaves, pitch))
  4 * walls * walls * slope * slope >= i128(eaves * eaves) * (walls * walls + 4 * rise * rise)
}
