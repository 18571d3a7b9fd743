import ./roof { Wall }

test "a rise is reached over a lean-to's width, half a gable's, or half a hip's shorter wall" {
  expect span_of(:mono, 5000, 4000) == 8000 and span_of(:mono, 4000, 5000) == 10_000
  expect span_of(:gable, 8000, 6000) == 6000 and span_of(:gable, 6000, 8000) == 8000
  expect span_of(:hip, 8000, 6000) == 6000 and span_of(:hip, 6000, 8000) == 6000
}

// 1,736 mm is 30.056 degrees, and 1,735 mm is 30.042.
test "a pitch is rounded to the nearest tenth" {
  (rise, pitch) = each((0, 0), (1730, 300), (1735, 300), (1736, 301), (3000, 450), (11_196, 750))
  expect nearest_pitch(rise, 6000) == pitch
}

test "over every span, the last rise that's allowed is the last within 75 degrees" {
  for span in 500..=16_076 {
    most = (F64(span) / 2.0 * 75.0.to_radians().tan()).to_int() else panic("it's under 30 m")
    expect not is_too_steep(most, span) and is_too_steep(most + 1, span)
    expect 749 <= nearest_pitch(most, span)
  }

  for span in 16_077..=200_000 { expect not is_too_steep(30_000, span) }
}

test "a rise lies between those of the pitches half a tenth to either side" (
  rise: Rise,
  span: Wall,
) {
  if is_too_steep(rise, span) { return }
  degrees = F64(nearest_pitch(rise, span)) / 10.0
  expect (degrees - 0.05).to_radians().tan()
    < F64(2 * rise) / F64(span)
    < (degrees + 0.05).to_radians().tan()
}
