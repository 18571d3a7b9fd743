// Measures the steel that ends up on the roof, laps included. The rest of what's bought is waste.
import ./layout { Piece }
import ./roof { Face }
import ./stock { Stock }

// In square millimeters.
pub fn laid_area(faces: [Face], pieces: [Piece], stock: Stock) -> Int {
  var area = 0.0
  for face in faces {
    for piece in pieces {
      if piece.side != face.side { continue }
      right = min(piece.x + stock.width, face.width)
      area += area_left_of(face, piece, right) - area_left_of(face, piece, piece.x)
    }
  }

  area.round().to_int() else panic("an area is finite")
}

// The area of the face that's level with a piece, and to the left of x.
fn area_left_of(face: Face, piece: Piece, x: Int) -> F64 {
  if face.inset == 0 { return F64(x * piece.length) }
  if 2 * x <= face.width { return area_under_hip(face, piece, F64(x)) }

  // A face's right half mirrors its left.
  half = area_under_hip(face, piece, F64(face.width) / 2.0)
  2.0 * half - area_under_hip(face, piece, F64(face.width - x))
}

// The same for an x in the left half. It's the triangle between the hip's line and the piece's
// lower end, less the one above its upper end.
fn area_under_hip(face: Face, piece: Piece, x: F64) -> F64 {
  gradient = F64(face.height) / F64(face.inset)
  above_lower = max(gradient * x - F64(piece.y), 0.0)
  above_upper = max(gradient * x - F64(piece.y + piece.length), 0.0)
  (above_lower.powi(2) - above_upper.powi(2)) / (2.0 * gradient)
}
