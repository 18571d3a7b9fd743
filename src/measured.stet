// What it means to cover a roof that's given by its rise, and the proof that every such roof is
// covered. Only claims use this. Its definitions go by the triangle that was measured, so the roof
// that has to be covered doesn't depend on any pitch.
import ./cover { Point, are_near, covers, is_on, is_under }
import ./layout { Piece }
import ./meaning { number }
import ./pitch { level, slope_factor }
import ./plan { Plan }
import ./request { Envelope }
import ./roof { Building, Face, Roof, Side }
import ./stock { Stock }

// Twice the level distance to the ridge, from a line that's `out` beyond the walls.
pub spec fn double_run_from(roof: Roof, out: Int) -> Int {
  match roof.building.shape {
    :mono => 2 * (roof.building.width + 2 * out)
    :gable => roof.building.width + 2 * out
    :hip => min(roof.building.length, roof.building.width) + 2 * out
  }
}

// The slope that crosses half of `distance` on the level, squared, is this over
// `4 * walls * walls`. Here and below, `walls` is the double run from the walls, and `eaves` is the
// one from the eaves.
spec fn scaled_slope(walls: Int, rise: Int, distance: Int) -> Int {
  distance * distance * (walls * walls + 4 * rise * rise)
}

spec fn is_at_most_slope(up: Int, walls: Int, rise: Int, distance: Int) -> Bool {
  opaque

  up >= 0 and distance >= 0 and 4 * walls * walls * up * up <= scaled_slope(walls, rise, distance)
}

spec fn is_at_least_slope(up: Int, walls: Int, rise: Int, distance: Int) -> Bool {
  opaque

  4 * walls * walls * up * up >= scaled_slope(walls, rise, distance)
}

// From eave to ridge at the roof's pitch, rounded up to a whole millimeter.
spec fn whole_slope(roof: Roof) -> Int {
  (double_run_from(roof, roof.overhang) * slope_factor(roof.pitch)).ceil_div(2 * level)
}

// Sheets for the roof's pitch reach the ridge that was measured.
pub spec fn is_steep_enough(roof: Roof, rise: Int) -> Bool {
  opaque

  eaves = double_run_from(roof, roof.overhang)
  is_at_least_slope(whole_slope(roof), double_run_from(roof, 0), rise, eaves)
}

// As `cover.is_on_roof`, but for the slope that was measured.
pub spec fn is_on_measured_roof(roof: Roof, rise: Int, side: Side, point: Point) -> Bool {
  along = roof.building.length + 2 * roof.overhang
  across = roof.building.width + 2 * roof.overhang
  walls = double_run_from(roof, 0)
  is_front_or_back = side == :front or side == :back
  is_at_most_slope(point.y, walls, rise, double_run_from(roof, roof.overhang))
    and match roof.building.shape {
      :mono => side == :front and 0 <= point.x <= along
      :gable => is_front_or_back and 0 <= point.x <= along
      :hip => {
        eave = if is_front_or_back { max(along, across) } else { min(along, across) }
        is_at_most_slope(point.y, walls, rise, 2 * point.x)
          and is_at_most_slope(point.y, walls, rise, 2 * (eave - point.x))
      }
    }
}

// As `cover.covers_roof`, but for the slope that was measured.
pub spec fn covers_measured_roof(pieces: [Piece], roof: Roof, rise: Int, stock: Stock) -> Bool {
  opaque

  every side: Side, a: Point, b: Point {
    if is_on_measured_roof(roof, rise, side, a)
        and is_on_measured_roof(roof, rise, side, b)
        and are_near(stock, a, b) {
      any piece in pieces {
        piece.side == side and is_under(piece, stock, a) and is_under(piece, stock, b)
      }
    }
  }
}

// Rounding a rise to a pitch never leaves part of the real roof bare.
pub proof fn a_rise_is_covered(envelope: Envelope) {
  claim if envelope.read() returns asked
      and number(envelope.fields, "rise", none) is some(rise)
      and Plan.new(asked.roof, asked.stock) returns roof_plan {
    covers_measured_roof(roof_plan.pieces, asked.roof, rise, asked.stock)
  }

  if envelope.read() returns asked
      and number(envelope.fields, "rise", none) is some(rise)
      and Plan.new(asked.roof, asked.stock) returns roof_plan {
    faces_stand_for_measured_roof(roof_plan.pieces, asked.roof, rise, asked.stock)
  }
}

// What covers the faces covers the measured roof, if their pitch is steep enough.
pub proof fn faces_stand_for_measured_roof(pieces: [Piece], roof: Roof, rise: Int, stock: Stock) {
  require is_steep_enough(roof, rise)
  require every face in roof.faces() { covers(pieces, face, stock) }

  claim covers_measured_roof(pieces, roof, rise, stock)

  prove every face in roof.faces(), point: Point {
    if is_on_measured_roof(roof, rise, face.side, point) { is_on(face, point) }
  } by {
    on_its_face(roof, rise, face, point)
  }
}

proof fn on_its_face(roof: Roof, rise: Int, face: Face, point: Point) {
  require is_steep_enough(roof, rise), roof.faces().has(face)

  claim if is_on_measured_roof(roof, rise, face.side, point) { is_on(face, point) }

  walls = double_run_from(roof, 0)
  eaves = double_run_from(roof, roof.overhang)
  under_face(walls, rise, eaves, face.height, eaves, point.y)
  under_face(walls, rise, eaves, face.height, 2 * point.x, point.y)
  under_face(walls, rise, eaves, face.height, 2 * (face.width - point.x), point.y)
  if point.y >= 0 { mul_monotonic(2 * face.inset, eaves, point.y) }
}

// A face that's high enough at the ridge is high enough at any level distance from its eave.
proof fn under_face(walls: Int, rise: Int, eaves: Int, height: Int, distance: Int, up: Int) {
  require walls > 0, eaves > 0, height >= 0, is_at_least_slope(height, walls, rise, eaves)

  claim if is_at_most_slope(up, walls, rise, distance) {
    up >= 0 and distance >= 0 and up * eaves <= distance * height
  }

  if is_at_most_slope(up, walls, rise, distance) {
    mul_monotonic(4 * walls * walls * up * up, scaled_slope(walls, rise, distance), eaves * eaves)
    mul_monotonic(
      scaled_slope(walls, rise, eaves),
      4 * walls * walls * height * height,
      distance * distance,
    )
    roots_keep_order(2 * walls * up * eaves, 2 * walls * distance * height)
  }
}

proof fn roots_keep_order(a: Int, b: Int) {
  require b >= 0, a * a <= b * b

  claim a <= b
}

// A roof with no points on it would be covered by anything, so this pins down a real one. With a
// rise of 1,735 mm, each slope is 4,158.7 mm.
pub proof fn a_measured_house_has_its_ridge() {
  claim {
    building = Building { shape: :hip, length: 8000, width: 6000 }
    house = Roof { building, pitch: 0, overhang: 600 }
    is_on_measured_roof(house, 1735, :front, Point { x: 9200, y: 0 })
      and is_on_measured_roof(house, 1735, :right, Point { x: 3600, y: 4158 })
      and not is_on_measured_roof(house, 1735, :right, Point { x: 3600, y: 4159 })
  }
}
