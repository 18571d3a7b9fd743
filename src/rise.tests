import ./asking { all_cuts, ask, house, house_with, line_of, list_for, shop }
import ./request
import ./roof { Shape, Wall }

fn house_by_rise(changes: Str) -> Text { house_with(changes, without: "pitch") }

fn roof_of(fields: Str) -> Roof {
  (request.open("LIST a {fields}") else panic("it has a verb and an id")).read().roof
}

// A model in floats, which goes by the triangle that was measured.
fn falls_short(roof: Roof, rise: Rise) -> Bool {
  Building { shape, length, width } = roof.building
  (run, overhang) = match shape {
    :mono => (F64(width), F64(2 * roof.overhang))
    :gable => (F64(width) / 2.0, F64(roof.overhang))
    :hip => (F64(min(length, width)) / 2.0, F64(roof.overhang))
  }

  slope = F64(rise).hypot(run) * (run + overhang) / run
  roof.faces().any(face => F64(face.height) < slope - 1e-9)
}

// Working out the pitch

// 1,736 mm is 30.056 degrees, and 1,735 mm is 30.042.
test "a pitch is rounded to the nearest tenth" {
  (rise, pitch) = each((0, 0), (1730, 300), (1735, 300), (1736, 301), (3000, 450), (11_196, 750))
  expect nearest_pitch(rise, 6000) == pitch
}

test "over every run, the last rise that's allowed is the last within 75 degrees" {
  for double_run in 500..=16_076 {
    most = (F64(double_run) / 2.0 * 75.0.to_radians().tan()).to_int() else panic("it's under 30 m")
    expect not is_too_steep(most, double_run) and is_too_steep(most + 1, double_run)
    expect 749 <= nearest_pitch(most, double_run)
  }

  for double_run in 16_077..=200_000 { expect not is_too_steep(30_000, double_run) }
}

test "a rise lies between those of the pitches half a tenth to either side" (
  rise: Rise,
  double_run: Wall,
) {
  if is_too_steep(rise, double_run) { return }
  degrees = F64(nearest_pitch(rise, double_run)) / 10.0
  expect (degrees - 0.05).to_radians().tan()
    < F64(2 * rise) / F64(double_run)
    < (degrees + 0.05).to_radians().tan()
}

test "a pitch that was rounded down is kept only if its slope reaches the ridge" {
  (rise, pitch) = each(
    (100, 19),      // 1.909 degrees takes 3,601.999 mm, and 1.9 gives 3,602.
    (1732, 300),    // This is rounded up.
    (1733, 301),    // 30.014 degrees takes 4,157.5 mm, and 30.0 gives 4,157.
    (11_157, 750),  // 74.9497 degrees takes 13,864 mm, and 74.9 gives 13,820.
  )

  building = Building { shape: each(Shape.gable, Shape.hip), length: 8000, width: 6000 }
  expect roof_with_rise(building, rise, overhang: 600).pitch == pitch
}

// A run of 1,200 mm and a rise of 500 make 22.62 degrees, and a slope of exactly 1,300 mm.
test "a slope that ends exactly at the ridge reaches it" {
  shed = Building { shape: :mono, length: 500, width: 1200 }
  expect roof_with_rise(shed, rise: 500, overhang: 0).pitch == 226
}

test "every rise is covered, and only one that would fall short leaves the nearest pitch" {
  (length, width) = each((500, 500), (8000, 6001), (4999, 9000), (100_000, 100_000))
  building = Building { shape: each(Shape.all), length, width }
  overhang = each(0, 600, 3000)
  double_run = building.double_run(overhang: 0)
  for rise in 100..=30_000 {
    if is_too_steep(rise, double_run) { break }
    nearest = Roof { building, pitch: nearest_pitch(rise, double_run), overhang }
    roof = roof_with_rise(building, rise, overhang)
    expect not falls_short(roof, rise)
    expect roof.pitch == nearest.pitch + if falls_short(nearest, rise) { 1 } else { 0 }
  }
}

// Asking with a rise

test "a rise gives the roof that its pitch would" {
  (rise, pitch) = each((0, "0"), (100, "1.9"), (1730, "30"), (1735, "30.1"), (11_196, "75"))
  expect roof_of("RISE={rise} {house_by_rise("")}") == roof_of(house_with("pitch={pitch}"))
}

test "a list for a rise shows its pitch, and is otherwise the list for that pitch" {
  list = list_for(house_by_rise("rise=1730"))
  expect list == """
    OK a
    profile corrugated sheet=870 cover=760
    pitch 30.0
    sheets 24x4157
    ridge 5x2000
    m2 roof=76.5 bought=86.8 waste=0.2

    """

  expect list_for(house) == list.replace("pitch 30.0\n", "")
}

test "each page of CUTS for a rise is the page for its pitch" {
  (by_rise, by_pitch) = (house_by_rise("shape=hip rise=1500"), house_with("shape=hip pitch=26.6"))
  for first in 1..=all_cuts(by_pitch).size {
    expect ask("CUTS a {by_rise} from={first}") == ask("CUTS a {by_pitch} from={first}")
  }
}

test "each shape's rise gives its pitch and its sheets" {
  (changes, pitch, sheets) = each(
    ("shape=hip rise=1500", "26.6", "2x5471 10x4375 2x4308 2x4084 4x4027 2x3457 1x3233 1x403"),
    ("length=6000 width=8000 rise=1500", "20.6", "20x4915"),
    ("overhang=0 rise=1500", "26.6", "22x3356"),
    ("shape=mono length=5000 width=4000 overhang=300 rise=900", "12.7", "8x4716"),
    ("rise=0", "0.0", "24x3600"),
    ("rise=3000", "45.0", "24x5092"),
    ("rise=11196", "75.0", "48x4737 24x4736"),
    ("shape=hip rise=1730 profile=box {shop}", "30.0", "8x3000 24x2500 8x2000"),
  )

  lines = list_for(house_by_rise(changes)).lines()
  expect lines[2] == "pitch {pitch}" and lines[3] == "sheets {sheets}"
  expect (lines[4] == "ridge none") == changes.starts_with("shape=mono")
}

test "a hip roof's rise goes by its shorter wall, whichever that is" {
  expect list_for(house_by_rise("shape=hip length=6000 width=8000 rise=1500"))
    == list_for(house_by_rise("shape=hip rise=1500"))
}

test "the highest rise gets its pitch" {
  expect line_of(list_for(house_by_rise("width=60000 rise=30000")), "pitch") == "pitch 45.0"
}

// The slope is 4,158.7 mm, and the sheets for 30.0 degrees are 4,157.
test "a list shows the next tenth if the nearest would leave its sheets short" {
  list = list_for(house_by_rise("rise=1735"))
  expect line_of(list, "pitch") == "pitch 30.1" and line_of(list, "sheets") == "sheets 24x4162"
}
