// Lays overlapping pieces across a face, in columns from its left corner, and in courses from its
// eave.
import ./cover { Point, are_within_a_lap, covers, is_on, is_under, share_a_piece }
import ./roof { Face, Side }
import ./stock { Stock, is_sold }

// A sheet's full width of steel, with a square lower end. Its lower left corner is `x` along the
// eave and `y` up the slope.
//
// Its upper end is cut along the straight line that meets its edges at the heights `left` and
// `right`. That line may run off either end of the piece. If the end is square, both are `length`.
pub data Piece { side: Side, x: Int, y: Int, length: Int, left: Int, right: Int }

pub fn Piece.is_square(self) -> Bool { @left == @length and @right == @length }

pub fn lay(face: Face, stock: Stock) -> List<Piece> {
  claim covers(result, face, stock)
  claim every piece in result { 1 <= piece.length <= stock.longest_sheet() }

  // Every column's ribs nest in its neighbors'.
  claim every piece in result { piece.x % stock.rib == 0 }

  var pieces = List<Piece>(), x = 0
  loop {
    invariant 0 <= x < face.width and x % stock.rib == 0
    invariant every a: Point, b: Point {
      if are_within_a_lap(face, stock, a, b) and min(a.x, b.x) < x {
        share_a_piece(pieces, face, stock, a, b)
      }
    }

    pieces.append(lay_column(face, stock, x))
    if x + stock.width >= face.width { return pieces }
    x += stock.cover()
  }
}

// A face's columns times its courses, which is the most pieces that it can take.
pub fn places(face: Face, stock: Stock) -> Int {
  count_to_span(face.width, stock.width, stock.cover()) * course_count(face, stock)
}

fn lay_column(face: Face, stock: Stock, x: Int) -> List<Piece> {
  require 0 <= x < face.width

  claim every piece in result { 1 <= piece.length <= stock.longest_sheet() and piece.x == x }
  claim every a: Point, b: Point {
    if are_within_a_lap(face, stock, a, b)
        and x <= min(a.x, b.x)
        and max(a.x, b.x) <= x + stock.width {
      share_a_piece(result, face, stock, a, b)
    }
  }

  top = column_top(face, stock, x)
  var pieces = List<Piece>(), y = 0
  while top - y > stock.longest_sheet() {
    invariant 0 <= y < top
    invariant every a: Point, b: Point {
      if are_within_a_lap(face, stock, a, b)
          and x <= min(a.x, b.x)
          and max(a.x, b.x) <= x + stock.width
          and min(a.y, b.y) < y {
        share_a_piece(pieces, face, stock, a, b)
      }
    }

    length = course_length(face, stock, pieces.size)
    pieces.push(cut_to_fit(face, stock, x, y, length))
    y += length - stock.end_lap
  }

  pieces.push(cut_to_fit(face, stock, x, y, top - y))
  pieces
}

// Courses are numbered from 0 at the eave. A face has as few as the longest sheet allows, and every
// column shares them, so that one purlin carries each lap. Without a mill, they're equal. With one,
// they take the fewest steps that reach, which are dealt out in turn from the eave.
fn course_length(face: Face, stock: Stock, course: Int) -> Int {
  require face.height > stock.longest_sheet(), course >= 0

  claim stock.end_lap < result <= stock.longest_sheet()
  claim is_sold(result, stock)

  count = course_count(face, stock)
  total = face.height + (count - 1) * stock.end_lap
  mill = stock.mill else return total.ceil_div(count)
  steps = mill.steps_for(total - count * mill.shortest)
  mill.length_at(steps / count + if course < steps % count { 1 } else { 0 })
}

fn course_count(face: Face, stock: Stock) -> Int {
  longest = stock.longest_sheet()
  count_to_span(face.height, longest, longest - stock.end_lap)
}

// The fewest things of one size that reach across `span`, if each starts `step` after the last.
pub fn count_to_span(span: Int, size: Int, step: Int) -> Int {
  require step > 0

  claim result >= 1 and (result - 1) * step + size >= span
  claim result == 1 or (result - 2) * step + size < span

  if span <= size { 1 } else { 1 + (span - size).ceil_div(step) }
}

// The height of the face's highest point under the column that starts at x.
fn column_top(face: Face, stock: Stock, x: Int) -> Int {
  require 0 <= x < face.width

  claim 1 <= result <= face.height
  claim every point: Point {
    if is_on(face, point) and x <= point.x <= x + stock.width { point.y <= result }
  }

  if face.inset == 0 { return face.height }
  min(face.height, min(hip_height(face, x + stock.width), hip_height(face, face.width - x)))
}

// How high a hip's line is, rounded up, at a distance along the eave from its own corner.
fn hip_height(face: Face, distance: Int) -> Int {
  require face.inset > 0

  claim result * face.inset >= distance * face.height

  (distance * face.height).ceil_div(face.inset)
}

// A piece at a face's peak is crossed by both hips. It's cut here for the one that takes off more,
// and its other corner is trimmed on the roof.
fn cut_to_fit(face: Face, stock: Stock, x: Int, y: Int, length: Int) -> Piece {
  claim result.side == face.side and result.x == x and result.y == y and result.length == length

  // The cut takes off nothing that's over the face.
  claim every point: Point {
    if is_on(face, point) and x <= point.x <= x + stock.width and y <= point.y <= y + length {
      is_under(result, stock, point)
    }
  }

  square = Piece { side: face.side, x, y, length, left: length, right: length }
  if face.inset == 0 { return square }

  from_right = face.width - x - stock.width
  (to_left_edge, to_right_edge) = if x <= from_right {
    (x, x + stock.width)
  } else {
    (from_right + stock.width, from_right)
  }

  left = hip_height(face, to_left_edge) - y
  right = hip_height(face, to_right_edge) - y
  prove every point: Point {
    if is_on(face, point) and x <= point.x <= x + stock.width {
      (point.y - y) * stock.width <= left * (stock.width - (point.x - x)) + right * (point.x - x)
    }
  } by {
    spec distance = if x <= from_right { point.x } else { face.width - point.x }
    under_cut(
      face,
      stock.width,
      point.x - x,
      point.y,
      distance,
      to_left_edge,
      to_right_edge,
      left + y,
      right + y,
    )
  }

  if min(left, right) < length { Piece { ..square, left, right } } else { square }
}

// A cut that's on or above a hip at both edges of a sheet is on or above it all the way across.
proof fn under_cut(
  face: Face,
  width: Int,
  across: Int,
  up: Int,
  distance: Int,
  to_left_edge: Int,
  to_right_edge: Int,
  left: Int,
  right: Int,
) {
  require face.inset > 0, 0 <= across <= width
  require distance * width == to_left_edge * (width - across) + to_right_edge * across
  require up * face.inset <= distance * face.height
  require to_left_edge * face.height <= left * face.inset
  require to_right_edge * face.height <= right * face.inset

  claim up * width <= left * (width - across) + right * across

  // Weight each edge by how near the point is to it, and add the two.
  mul_monotonic(to_left_edge * face.height, left * face.inset, width - across)
  mul_monotonic(to_right_edge * face.height, right * face.inset, across)
}
