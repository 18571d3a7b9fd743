const house = Roof { shape: :gable, length: 8000, width: 6000, pitch: 300, overhang: 600 }

test "a lean-to is one rectangle that slopes across the width" {
  expect Roof { ..house, shape: :mono }.faces()
    == [Face { side: :front, width: 9200, height: 8314, inset: 0 }]
}

test "a gable is two rectangles" {
  expect house.faces() == [
    Face { side: :front, width: 9200, height: 4157, inset: 0 },
    Face { side: :back, width: 9200, height: 4157, inset: 0 },
  ]
}

test "a hip roof is two trapezoids and two triangles, whichever wall is called its length" {
  faces = [
    Face { side: :front, width: 9200, height: 4157, inset: 3600 },
    Face { side: :back, width: 9200, height: 4157, inset: 3600 },
    Face { side: :left, width: 7200, height: 4157, inset: 3600 },
    Face { side: :right, width: 7200, height: 4157, inset: 3600 },
  ]
  expect Roof { ..house, shape: :hip }.faces() == faces
  expect Roof { ..house, shape: :hip, length: 6000, width: 8000 }.faces() == faces
}

test "the faces' shadows add up to the plan of the eaves, and a little more" (roof: Roof) {
  along = roof.length + 2 * roof.overhang
  across = roof.width + 2 * roof.overhang
  shadow = F64(roof.faces().sum(face => face.area())) * (F64(roof.pitch) / 10.0).to_radians().cos()
  expect F64(along * across) - 0.001 <= shadow <= F64((along + 2) * (across + 2))
}

test "a roof has a ridge wherever two faces meet" {
  expect Roof { ..house, shape: :mono }.ridges().is_empty()
  expect house.ridges() == [9200]
  expect Roof { ..house, shape: :hip }.ridges() == [5500, 5500, 5500, 5500, 2000]
  expect Roof { ..house, shape: :hip, length: 6000 }.ridges() == [5500, 5500, 5500, 5500]
}
