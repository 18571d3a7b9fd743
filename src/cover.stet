// What it means for pieces to cover a roof. Only claims use this. It shares just the table of slope
// factors with the code that unfolds a roof and lays pieces out.
import ./layout { Piece }
import ./pitch { level, slope_factor }
import ./roof { Building, Face, Roof, Shape, Side }
import ./stock { Stock }

// A point on an unfolded face, in millimeters along its eave and up its slope.
pub data Point { x: Int, y: Int }

pub spec fn is_on(face: Face, point: Point) -> Bool {
  0 <= point.x <= face.width
    and 0 <= point.y <= face.height
    and point.y * face.inset <= point.x * face.height
    and point.y * face.inset <= (face.width - point.x) * face.height
}

// Whether a piece, once it's cut, has steel `across` from its left edge and `up` from its lower
// end.
pub spec fn has_steel(piece: Piece, stock: Stock, across: Int, up: Int) -> Bool {
  0 <= across <= stock.width
    and 0 <= up <= piece.length
    and up * stock.width <= piece.left * (stock.width - across) + piece.right * across
}

pub spec fn is_under(piece: Piece, stock: Stock, point: Point) -> Bool {
  has_steel(piece, stock, point.x - piece.x, point.y - piece.y)
}

// At most a side lap and 1 mm apart along the eave, and an end lap and 1 mm apart up the slope.
// Points are whole millimeters, so the two that lie just outside a joint are its overlap and 2 mm
// apart. It takes the extra millimeter to catch a joint that's only 1 mm short.
pub spec fn are_near(stock: Stock, a: Point, b: Point) -> Bool {
  (a.x - b.x).abs() <= stock.side_lap + 1 and (a.y - b.y).abs() <= stock.end_lap + 1
}

pub spec fn are_within_a_lap(face: Face, stock: Stock, a: Point, b: Point) -> Bool {
  is_on(face, a) and is_on(face, b) and are_near(stock, a, b)
}

pub spec fn share_a_piece(pieces: [Piece], face: Face, stock: Stock, a: Point, b: Point) -> Bool {
  any piece in pieces {
    piece.side == face.side and is_under(piece, stock, a) and is_under(piece, stock, b)
  }
}

// Any two points within a lap of each other are under one and the same piece. A gap would break
// this, since the two may be the same point. So would a joint that overlaps by less than a lap,
// since they may be just to either side of it.
pub spec fn covers(pieces: [Piece], face: Face, stock: Stock) -> Bool {
  every a: Point, b: Point {
    if are_within_a_lap(face, stock, a, b) { share_a_piece(pieces, face, stock, a, b) }
  }
}

// Whether a point is on one side of the roof that was asked for. It goes by the roof as it's seen
// from above, where a hip leaves each corner at 45 degrees, and it rounds no length.
pub spec fn is_on_roof(roof: Roof, side: Side, point: Point) -> Bool {
  opaque

  along = roof.building.length + 2 * roof.overhang
  across = roof.building.width + 2 * roof.overhang
  is_front_or_back = side == :front or side == :back
  match roof.building.shape {
    :mono => side == :front and 0 <= point.x <= along and is_within_half(roof, point, 2 * across)
    :gable => is_front_or_back and 0 <= point.x <= along and is_within_half(roof, point, across)
    :hip => {
      eave = if is_front_or_back { max(along, across) } else { min(along, across) }
      is_within_half(roof, point, min(along, across))
        and is_within_half(roof, point, 2 * point.x)
        and is_within_half(roof, point, 2 * (eave - point.x))
    }
  }
}

// Whether a point is at most half of `distance` in from its eave, on the level.
spec fn is_within_half(roof: Roof, point: Point, distance: Int) -> Bool {
  0 <= 2 * point.y * level <= distance * slope_factor(roof.pitch)
}

// The face is no smaller anywhere than its side of the roof.
pub spec fn is_large_enough(face: Face, roof: Roof) -> Bool {
  opaque

  every point: Point {
    if is_on_roof(roof, face.side, point) { is_on(face, point) }
  }
}

// As `covers`, but for the whole roof that was asked for, however it was unfolded.
pub spec fn covers_roof(pieces: [Piece], roof: Roof, stock: Stock) -> Bool {
  every side: Side, a: Point, b: Point {
    if is_on_roof(roof, side, a) and is_on_roof(roof, side, b) and are_near(stock, a, b) {
      any piece in pieces {
        piece.side == side and is_under(piece, stock, a) and is_under(piece, stock, b)
      }
    }
  }
}

// What covers the faces covers the roof, if no face is too small and no side is left out.
pub proof fn faces_stand_for_roof(pieces: [Piece], faces: [Face], roof: Roof, stock: Stock) {
  require every face in faces { is_large_enough(face, roof) and covers(pieces, face, stock) }
  require every side: Side, point: Point {
    if is_on_roof(roof, side, point) {
      any face in faces { face.side == side }
    }
  }

  claim covers_roof(pieces, roof, stock)
}

// A roof with no points on it would be covered by anything, so this pins down a real one. Its eaves
// are 9,200 by 7,200 mm, and each slope is 4,156.9 mm.
pub proof fn a_house_has_its_corners(shape: Shape) {
  claim {
    building = Building { shape, length: 8000, width: 6000 }
    house = Roof { building, pitch: 300, overhang: 600 }
    is_on_roof(house, :front, Point { x: 9200, y: 0 })
      and is_on_roof(house, :front, Point { x: 3600, y: 4156 })
      and is_on_roof(house, :front, Point { x: 3600, y: 8313 }) == (shape == :mono)
      and is_on_roof(house, :back, Point { x: 0, y: 4156 }) == (shape == :gable)
      and is_on_roof(house, :right, Point { x: 3600, y: 4156 }) == (shape == :hip)
      and not is_on_roof(house, :right, Point { x: 3600, y: 4157 })
  }
}
