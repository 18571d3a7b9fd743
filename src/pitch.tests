import big { Integer }

const one = 1_000_000_000_000_000_000

// Pi, rounded down to 18 places.
const pi_below = 3_141_592_653_589_793_238

// Compares a slope factor with the one that the cosine's series gives, when it stops after `terms`.
// Nothing is rounded, and it uses no floats.
fn compare_to_series(factor: Int, pitch: Pitch, pi: Int, terms: Int) -> Int {
  angle_top = Integer.from_int(pi).mul_int(pitch).pow(2)
  angle_bottom = Integer.from_int(one).mul_int(1800).pow(2)

  // The cosine is top / bottom, which is 1 - x²/(1·2) (1 - x²/(3·4) (1 - …)).
  var top = Integer.from_int(1), bottom = Integer.from_int(1)
  for n in reverse 1..terms {
    bottom = bottom.mul(angle_bottom).mul_int((2 * n - 1) * 2 * n)
    top = bottom.sub(top.mul(angle_top))
  }

  top.mul_int(factor).compare(bottom.mul_int(level))
}

// The series is under the cosine after an even number of terms, and over it after an odd number.
// A larger angle has a smaller cosine.
test "every pitch's slope factor is at least the real one, and within three parts of it" {
  for pitch in 1..=750 {
    if pitch == 600 { continue }
    expect compare_to_series(slope_factor(pitch), pitch, pi_below + 1, 12) >= 0
    expect compare_to_series(slope_factor(pitch) - 3, pitch, pi_below, 13) < 0
  }
}

test "a flat roof and one of 60 degrees have exact factors" {
  expect slope_factor(0) == level
  expect slope_factor(600) == 2 * level
}
