// Turns places in the studio into pixels. A camera looks at the heap from the direction of a
// viewpoint on the lamp's rail.
import vectors { Vec2, vec2, vec3 }
import ./cells { poster_height, poster_width }
import ./light { heap_center }
import ./outline { Outline }
import ./pieces { Piece, Point }

pub data Shot {
  viewpoint: Point,
  // At 1 the camera is at the viewpoint, and sees the outline that a lamp there would cast.
  distance: F64,
  // The middle and the size of what has to fit on screen, in centimeters at the heap's center.
  focus: Vec2<F64>,
  span: Vec2<F64>,
}

pub fn Shot.close_up(viewpoint: Point) -> Shot {
  Shot { viewpoint, distance: 1.0, focus: vec2(0.0, -17.0), span: vec2(176.0, 176.0) }
}

// A box of pixels, from its top left corner to its bottom right.
pub data Area { low: Vec2<F64>, high: Vec2<F64> }

pub fn Area.nearest(self, pixel: Vec2<F64>) -> Vec2<F64> { pixel.min(@high).max(@low) }

pub type Camera {
  pub readonly eye: Point,
  right: Point,
  up: Point,
  forward: Point,
  // The pixel that's straight ahead.
  origin: Vec2<F64>,
  focal_length: F64,
}

// This one faces the heap's center.
pub fn Camera.new(shot: Shot, size: Vec2<F64>) -> Camera {
  claim identical(result.eye, heap_center.mix(shot.viewpoint, shot.distance))

  eye = heap_center.mix(shot.viewpoint, shot.distance)
  forward = (heap_center - eye).normalize_or_zero()
  right = forward.cross(vec3(0.0, 1.0, 0.0)).normalize_or_zero()
  scale = min(size.x / shot.span.x, size.y / shot.span.y)
  Camera {
    eye,
    right,
    up: right.cross(forward),
    forward,
    origin: size / 2.0 + vec2(-shot.focus.x, shot.focus.y) * scale,
    focal_length: scale * (heap_center - eye).length(),
  }
}

// This one faces the wall squarely, and slides its picture over to the heap. So the poster keeps
// its shape and its place in `area` wherever the lamp is, and a piece looks just like its shadow.
pub fn Camera.through(lamp: Point, area: Area) -> Camera {
  claim identical(result.eye, lamp)

  // There's more room at the sides, where the pieces spread as the lamp slides.
  size = area.high - area.low
  scale = min(size.x / (poster_width * 1.7), size.y / (poster_height * 1.05))
  offset = lamp - heap_center
  Camera {
    eye: lamp,
    right: vec3(1.0, 0.0, 0.0),
    up: vec3(0.0, 1.0, 0.0),
    forward: vec3(0.0, 0.0, -1.0),
    origin: area.low.mix(area.high, 0.5) + vec2(offset.x, -offset.y) * scale,
    focal_length: scale * offset.z,
  }
}

pub fn Camera.depth_of(self, point: Point) -> F64 { (point - @eye).dot(@forward) }

// How many pixels a centimeter takes up at a point.
pub fn Camera.scale_at(self, point: Point) -> F64 { @focal_length / @depth_of(point) }

pub fn Camera.project(self, point: Point) -> Vec2<F64> {
  offset = point - @eye
  @origin + vec2(offset.dot(@right), -offset.dot(@up)) * @scale_at(point)
}

pub fn Camera.outline_of(self, piece: Piece) -> Outline {
  Outline.around(piece.corners().map(corner => @project(corner)))
}

// The order in which a heap's pieces are painted. The drum is under everything else, however near
// its middle is.
pub fn Camera.back_to_front(self, heap: [Piece]) -> List<Int> {
  claim every i in result { 0 <= i < heap.size }
  claim every i in 0..heap.size { result.has(i) }

  order =
    List.filled_by(heap.size, i => (heap[i].kind != :drum, -(heap[i].center() - @eye).length(), i))
  order.sorted().map(((_, _, i)) => i)
}

// The camera draws nothing that's closer to it than this.
const nearest_depth = 20.0

// The part of a line that's in front of the camera, if any is.
pub fn Camera.project_line(self, from: Point, to: Point) -> (Vec2<F64>, Vec2<F64>)? {
  if max(@depth_of(from), @depth_of(to)) <= nearest_depth { return none }
  (@project(@clip(from, to)), @project(@clip(to, from)))
}

fn Camera.clip(self, end: Point, other: Point) -> Point {
  short_by = nearest_depth - @depth_of(end)
  if short_by <= 0.0 { return end }
  end.mix(other, short_by / (@depth_of(other) - @depth_of(end)))
}
