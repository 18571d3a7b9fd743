// Unfolds a roof into flat faces. Every length is in millimeters.
import ./cover { Point, is_large_enough, is_on, is_on_roof }
import ./pitch { Pitch, level, slope_factor }
import ./ridge { are_ridges_of, reaches_up_hip }

pub type Shape = mono | gable | hip
pub type Wall = Int where 500 <= it <= 100_000

// One of 1 to 99 was probably meant as feet or centimeters.
pub type Overhang = Int where it == 0 or 100 <= it <= 3_000

// The front and back walls are `length` long, except that a hip roof's front is its longer side.
// The overhang is measured level.
pub data Roof { shape: Shape, length: Wall, width: Wall, pitch: Pitch, overhang: Overhang }

pub type Side = front | back | left | right

// The longest slope that a Roof can have is about 410 m.
pub type Extent = Int where 1 <= it <= 500_000

// A face as it's seen from outside, with its eave at the bottom. Each end of its top edge is
// `inset` in from the eave's corner, so it's a rectangle, a trapezoid or a triangle.
pub data Face { side: Side, width: Extent, height: Extent, inset: Int }
  where 0 <= inset <= width / 2

// Every rounding here makes a face larger, so what covers it also covers the real one.
pub fn Roof.faces(self) -> List<Face> {
  claim every face in result { is_large_enough(face, self) }

  // No side is left out.
  claim every side: Side, point: Point {
    if is_on_roof(self, side, point) {
      any face in result { face.side == side }
    }
  }

  (along, across) = @eaves()
  match @shape {
    :mono => [Face { side: :front, width: along, height: @slope_over_half(2 * across), inset: 0 }]
    :gable => {
      height = @slope_over_half(across)
      front = Face { side: :front, width: along, height, inset: 0 }
      [front, Face { ..front, side: :back }]
    }
    :hip => {
      span = min(along, across)
      height = @slope_over_half(span)
      front = Face { side: :front, width: max(along, across), height, inset: span / 2 }
      left = Face { ..front, side: :left, width: span }
      faces: List<Face> = [
        front,
        Face { ..front, side: :back },
        left,
        Face { ..left, side: :right },
      ]
      prove every face in faces, point: Point {
        if is_on_roof(self, face.side, point) { is_on(face, point) }
      } by {
        under_hip(face, slope_factor(@pitch), point.x, point.y)
        under_hip(face, slope_factor(@pitch), face.width - point.x, point.y)
      }

      faces
    }
  }
}

// The length of each line where two faces meet, rounded up.
pub fn Roof.ridges(self) -> List<Int> {
  claim are_ridges_of(self, result)

  (along, across) = @eaves()
  match @shape {
    :mono => []
    :gable => [along]
    :hip => {
      span = min(along, across)
      height = @slope_over_half(span)
      hip = hip_length(span, height)
      proof hip_is_long_enough(hip, span, height, slope_factor(@pitch))
      var ridges = List<Int>.filled(4, hip)
      if along != across { ridges.push((along - across).abs()) }
      ridges
    }
  }
}

// The size of the roof as it's seen from above.
fn Roof.eaves(self) -> (Int, Int) { (@length + 2 * @overhang, @width + 2 * @overhang) }

// The distance up the slope that crosses half of `span` on the level, rounded up.
fn Roof.slope_over_half(self, span: Int) -> Extent {
  claim 2 * (result - 1) * level < span * slope_factor(@pitch) <= 2 * result * level

  (span * slope_factor(@pitch)).ceil_div(2 * level)
}

// The sloping side of a triangular face, rounded up.
fn hip_length(width: Int, height: Int) -> Int {
  claim result >= 0 and 4 * result * result >= width * width + 4 * height * height

  square = (width * width).ceil_div(4) + height * height
  root = square.isqrt()
  if root * root == square { root } else { root + 1 }
}

// In square millimeters.
pub fn Face.area(self) -> Int { (@width - @inset) * @height }

// A face's hip is at least as steep as the roof's, so a point that's under the roof's is under it.
proof fn under_hip(face: Face, factor: Int, from_corner: Int, up: Int) {
  require from_corner >= 0
  require face.inset * factor <= face.height * level
  require up * level <= from_corner * factor

  claim up * face.inset <= from_corner * face.height
}

// A face is at least as high as the roof's slope, so its side is at least as long as the hip.
proof fn hip_is_long_enough(hip: Int, span: Int, height: Int, factor: Int) {
  require hip >= 0, 4 * hip * hip >= span * span + 4 * height * height
  require 0 <= span * factor <= 2 * height * level

  claim reaches_up_hip(hip, span, factor)

  // Square both sides of the slope's bound, a factor at a time.
  mul_monotonic(span * factor, 2 * height * level, span * factor)
  mul_monotonic(span * factor, 2 * height * level, 2 * height * level)  // the second factor
}
