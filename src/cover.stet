// What it means for pieces to cover a face. Only claims use this, and it calls nothing that lays
// pieces out.
import ./layout { Piece }
import ./roof { Face }
import ./stock { Stock }

// A point on an unfolded face, in millimeters along its eave and up its slope.
pub data Point { x: Int, y: Int }

pub spec fn is_on(face: Face, point: Point) -> Bool {
  0 <= point.x <= face.width
    and 0 <= point.y <= face.height
    and point.y * face.inset <= point.x * face.height
    and point.y * face.inset <= (face.width - point.x) * face.height
}

// Whether a piece, once it's cut, has steel `across` from its left edge and `up` from its lower
// end.
pub spec fn has_steel(piece: Piece, stock: Stock, across: Int, up: Int) -> Bool {
  0 <= across <= stock.width
    and 0 <= up <= piece.length
    and up * stock.width <= piece.left * (stock.width - across) + piece.right * across
}

pub spec fn is_under(piece: Piece, stock: Stock, point: Point) -> Bool {
  has_steel(piece, stock, point.x - piece.x, point.y - piece.y)
}

// Two points of a face that are at most a side lap apart along it, and an end lap apart up it.
pub spec fn are_within_a_lap(face: Face, stock: Stock, a: Point, b: Point) -> Bool {
  is_on(face, a)
    and is_on(face, b)
    and -stock.side_lap <= a.x - b.x <= stock.side_lap
    and -stock.end_lap <= a.y - b.y <= stock.end_lap
}

pub spec fn share_a_piece(pieces: [Piece], face: Face, stock: Stock, a: Point, b: Point) -> Bool {
  any piece in pieces {
    piece.side == face.side and is_under(piece, stock, a) and is_under(piece, stock, b)
  }
}

// Any two points within a lap of each other are under one and the same piece. A gap would break
// this, since the two may be the same point. So would a joint that overlaps by less than a lap,
// since they may be just to either side of it.
pub spec fn covers(pieces: [Piece], face: Face, stock: Stock) -> Bool {
  every a: Point, b: Point {
    if are_within_a_lap(face, stock, a, b) { share_a_piece(pieces, face, stock, a, b) }
  }
}
