// Unfolds a roof into flat faces. Every length is in millimeters.
import ./cover { Point, is_large_enough, is_on, is_on_roof }
import ./pitch { Pitch, level, slope_factor }
import ./ridge { are_ridges_of, reaches_up_hip }

pub type Shape = mono | gable | hip
pub type Wall = Int where 500 <= it <= 100_000

// One of 1 to 99 was probably meant as feet or centimeters.
pub type Overhang = Int where it == 0 or 100 <= it <= 3_000

// The front and back walls are `length` long, except that a hip roof's front is its longer side.
pub data Building { shape: Shape, length: Wall, width: Wall }

// The overhang is measured level.
pub data Roof { building: Building, pitch: Pitch, overhang: Overhang }

pub type Side = front | back | left | right

// The longest slope that a Roof can have is about 410 m.
pub type Extent = Int where 1 <= it <= 500_000

// A face as it's seen from outside, with its eave at the bottom. Each end of its top edge is
// `inset` in from the eave's corner, so it's a rectangle, a trapezoid or a triangle.
pub data Face { side: Side, width: Extent, height: Extent, inset: Int }
  where 0 <= inset <= width / 2

// A slope's run is the level distance that it crosses. It may end in half a millimeter, so it's
// doubled. With no overhang, it's the run over the walls alone.
pub fn Building.double_run(self, overhang: Overhang) -> Int {
  match @shape {
    :mono => 2 * (@width + 2 * overhang)  // Its one slope overhangs two walls.
    :gable => @width + 2 * overhang
    :hip => min(@length, @width) + 2 * overhang
  }
}

// The distance up a slope that crosses this run, rounded up.
pub fn slope_length(double_run: Int, pitch: Pitch) -> Extent {
  claim 2 * (result - 1) * level < double_run * slope_factor(pitch) <= 2 * result * level

  (double_run * slope_factor(pitch)).ceil_div(2 * level)
}

// Every rounding here makes a face larger, so what covers it also covers the real one.
pub fn Roof.faces(self) -> List<Face> {
  claim every face in result { is_large_enough(face, self) }

  // No side is left out.
  claim every side: Side, point: Point {
    if is_on_roof(self, side, point) {
      any face in result { face.side == side }
    }
  }

  (along, across) = @eaves()
  double_run = @building.double_run(@overhang)
  height = slope_length(double_run, @pitch)
  match @building.shape {
    :mono => [Face { side: :front, width: along, height, inset: 0 }]
    :gable => {
      front = Face { side: :front, width: along, height, inset: 0 }
      [front, Face { ..front, side: :back }]
    }
    :hip => {
      front = Face { side: :front, width: max(along, across), height, inset: double_run / 2 }
      left = Face { ..front, side: :left, width: double_run }
      faces: List<Face> = [
        front,
        Face { ..front, side: :back },
        left,
        Face { ..left, side: :right },
      ]
      prove every face in faces, point: Point {
        if is_on_roof(self, face.side, point) { is_on(face, point) }
      } by {
        under_hip(face, slope_factor(@pitch), point.x, point.y)
        under_hip(face, slope_factor(@pitch), face.width - point.x, point.y)
      }

      faces
    }
  }
}

// The length of each line where two faces meet, rounded up.
pub fn Roof.ridges(self) -> List<Int> {
  claim are_ridges_of(self, result)

  (along, across) = @eaves()
  match @building.shape {
    :mono => []
    :gable => [along]
    :hip => {
      double_run = @building.double_run(@overhang)
      height = slope_length(double_run, @pitch)
      hip = hip_length(double_run, height)
      proof hip_is_long_enough(hip, double_run, height, slope_factor(@pitch))
      var ridges = List<Int>.filled(4, hip)
      if along != across { ridges.push((along - across).abs()) }
      ridges
    }
  }
}

// The size of the roof as it's seen from above.
fn Roof.eaves(self) -> (Int, Int) {
  (@building.length + 2 * @overhang, @building.width + 2 * @overhang)
}

// The sloping side of a triangular face, rounded up.
fn hip_length(width: Int, height: Int) -> Int {
  claim result >= 0 and 4 * result * result >= width * width + 4 * height * height

  square = (width * width).ceil_div(4) + height * height
  root = square.isqrt()
  if root * root == square { root } else { root + 1 }
}

// In square millimeters.
pub fn Face.area(self) -> Int { (@width - @inset) * @height }

// A face's hip is at least as steep as the roof's, so a point that's under the roof's is under it.
proof fn under_hip(face: Face, factor: Int, from_corner: Int, up: Int) {
  require from_corner >= 0
  require face.inset * factor <= face.height * level
  require up * level <= from_corner * factor

  claim up * face.inset <= from_corner * face.height
}

// A face is at least as high as the roof's slope, so its side is at least as long as the hip.
proof fn hip_is_long_enough(hip: Int, width: Int, height: Int, factor: Int) {
  require hip >= 0, 4 * hip * hip >= width * width + 4 * height * height
  require 0 <= width * factor <= 2 * height * level

  claim reaches_up_hip(hip, width, factor)

  // Square both sides of the slope's bound, a factor at a time.
  mul_monotonic(width * factor, 2 * height * level, width * factor)
  mul_monotonic(width * factor, 2 * height * level, 2 * height * level)  // the second factor
}
