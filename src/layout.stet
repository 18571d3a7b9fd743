// Lays overlapping pieces across a face, in columns from its left corner, and in courses from its
// eave.
import ./roof { Face, Side }
import ./stock { Stock }

// A sheet's full width of steel, with a square lower end. Its lower left corner is `x` along the
// eave and `y` up the slope.
//
// Its upper end is cut along the straight line that meets its edges at the heights `left` and
// `right`. That line may run off either end of the piece. If the end is square, both are `length`.
pub data Piece { side: Side, x: Int, y: Int, length: Int, left: Int, right: Int }

pub fn Piece.is_square(self) -> Bool { @left == @right }

pub fn lay(face: Face, stock: Stock) -> List<Piece> {
  var pieces = List<Piece>(), x = 0
  loop {
    pieces.append(lay_column(face, stock, x))
    if x + stock.width >= face.width { return pieces }
    x += stock.cover()
  }
}

fn lay_column(face: Face, stock: Stock, x: Int) -> List<Piece> {
  top = column_top(face, stock, x)
  step = course_step(face, stock)
  var pieces = List<Piece>(), y = 0
  while top - y > stock.truck {
    pieces.push(cut_to_fit(face, stock, x, y, step + stock.end_lap))
    y += step
  }

  pieces.push(cut_to_fit(face, stock, x, y, top - y))
  pieces
}

// The distance from one course's lower end to the next one's. A face has as few courses as the
// truck allows. They're equal, and every column shares them, so that one purlin carries each lap.
fn course_step(face: Face, stock: Stock) -> Int {
  if face.height <= stock.truck { return stock.truck - stock.end_lap }
  climb = face.height - stock.end_lap
  climb.ceil_div(climb.ceil_div(stock.truck - stock.end_lap))
}

// The height of the face's highest point under the column that starts at x.
fn column_top(face: Face, stock: Stock, x: Int) -> Int {
  if face.inset == 0 { return face.height }
  min(face.height, min(hip_height(face, x + stock.width), hip_height(face, face.width - x)))
}

// How high a hip's line is, rounded up, at a distance along the eave from its own corner.
fn hip_height(face: Face, distance: Int) -> Int {
  require face.inset > 0

  (distance * face.height).ceil_div(face.inset)
}

// A piece at a face's peak is crossed by both hips. It's cut here for the one that takes off more,
// and its other corner is trimmed on the roof.
fn cut_to_fit(face: Face, stock: Stock, x: Int, y: Int, length: Int) -> Piece {
  square = Piece { side: face.side, x, y, length, left: length, right: length }
  if face.inset == 0 { return square }

  from_right = face.width - x - stock.width
  (to_left_edge, to_right_edge) = if x <= from_right {
    (x, x + stock.width)
  } else {
    (from_right + stock.width, from_right)
  }

  left = hip_height(face, to_left_edge) - y
  right = hip_height(face, to_right_edge) - y
  if min(left, right) < length { Piece { ..square, left, right } } else { square }
}
