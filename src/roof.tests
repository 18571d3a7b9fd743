import ./asking { house_with, line_of, list_for }

fn house(shape: Shape, length: Wall = 8000, width: Wall = 6000) -> Roof {
  Roof { building: Building { shape, length, width }, pitch: 300, overhang: 600 }
}

test "a slope crosses a lean-to's width, half a gable's, or half a hip's shorter wall" {
  (shape, length, width, run) = each(
    (Shape.mono, 5000, 4000, 4000),
    (Shape.mono, 4000, 5000, 5000),
    (Shape.gable, 8000, 6000, 3000),
    (Shape.gable, 6000, 8000, 4000),
    (Shape.hip, 8000, 6000, 3000),
    (Shape.hip, 6000, 8000, 3000),
  )

  expect Building { shape, length, width }.double_run(overhang: 0) == 2 * run
}

test "a lean-to is one rectangle that slopes across the width" {
  expect house(:mono).faces() == [Face { side: :front, width: 9200, height: 8314, inset: 0 }]
}

test "a gable is two rectangles" {
  expect house(:gable).faces() == [
    Face { side: :front, width: 9200, height: 4157, inset: 0 },
    Face { side: :back, width: 9200, height: 4157, inset: 0 },
  ]
}

test "a hip roof is two trapezoids and two triangles, whichever wall is called its length" {
  faces = [
    Face { side: :front, width: 9200, height: 4157, inset: 3600 },
    Face { side: :back, width: 9200, height: 4157, inset: 3600 },
    Face { side: :left, width: 7200, height: 4157, inset: 3600 },
    Face { side: :right, width: 7200, height: 4157, inset: 3600 },
  ]
  expect house(:hip).faces() == faces
  expect house(:hip, length: 6000, width: 8000).faces() == faces
}

test "the faces' shadows add up to the plan of the eaves, and a little more" (roof: Roof) {
  along = roof.building.length + 2 * roof.overhang
  across = roof.building.width + 2 * roof.overhang
  shadow = F64(roof.faces().sum(face => face.area())) * (F64(roof.pitch) / 10.0).to_radians().cos()
  expect F64(along * across) - 0.001 <= shadow <= F64((along + 2) * (across + 2))
}

test "a roof has a ridge wherever two faces meet" {
  expect house(:mono).ridges().is_empty()
  expect house(:gable).ridges() == [9200]
  expect house(:hip).ridges() == [5500, 5500, 5500, 5500, 2000]
  expect house(:hip, length: 6000).ridges() == [5500, 5500, 5500, 5500]
}

test "a roof may have no overhang, or one of 100 mm" {
  (overhang, sheets) = each((0, "22x3465"), (100, "22x3580"))
  expect line_of(list_for(house_with("overhang={overhang}")), "sheets") == "sheets {sheets}"
}
