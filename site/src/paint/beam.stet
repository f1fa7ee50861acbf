// Paints the lamp, its light, and the shadow that the heap casts in it.
import browser
import vectors { Vec2, vec2, vec3 }
import ../angles { polar }
import ../camera { Camera }
import ../framing { pool_radius }
import ../light { Light, heap_center, wall_z }
import ../outline { Outline }
import ../pieces { Piece, Point }
import ./room { unlit_wall }
import ./sheet { Sheet }

// `glow` goes from 0 for an unlit lamp to 1.
pub data Beam { sheet: Sheet, camera: Camera, light: Light, glow: F64 }

// The pixel at which a place on the poster falls on the wall.
fn Beam.on_wall(self, place: Vec2<F64>) -> Vec2<F64> {
  @camera.project(@light.ray_point(place, wall_z))
}

pub fn Beam.paint_pool(self) {
  center = @on_wall(Vec2.zero())
  across = (@on_wall(vec2(pool_radius, 0.0)) - @on_wall(vec2(-pool_radius, 0.0))) / 2.0
  up = @on_wall(vec2(0.0, pool_radius)) - center
  @paint_glow(center, across * 1.9, up * 1.9, [(0.0, "255 170 80", 0.3), (1.0, "255 170 80", 0.0)])
  @paint_glow(center, across, up, [
    (0.0, "255 243 210", 1.0),
    (0.6, "252 220 156", 1.0),
    (0.92, "232 168 88", 0.95),
    (1.0, "200 120 50", 0.0),
  ])
}

// Each piece's shadow is the very outline that its cells are counted from.
fn Beam.shadow_on_wall(self, piece: Piece) -> List<Vec2<F64>> {
  claim identical(result, @light.shadow_of(piece).corners.map(corner => @on_wall(corner)))

  @light.shadow_of(piece).corners.map(corner => @on_wall(corner))
}

pub fn Beam.paint_shadow(self, heap: [Piece]) {
  // The shadow has every piece's outline, and no other shape.
  claim every piece in heap { Sheet.trace(@sheet, @shadow_on_wall(piece)) called }
  claim before Sheet.trace(_, shape) {
    any piece in heap { identical(shape, @shadow_on_wall(piece)) }
  }

  @sheet.fill(unlit_wall, () => {
    for piece in heap { @sheet.trace(@shadow_on_wall(piece)) }
  })
}

fn Beam.pool_edge(self) -> List<Vec2<F64>> {
  List.filled_by(48, step => @on_wall(polar(F64(step) * 7.5, pool_radius)))
}

// The dust in the air shows the beam.
pub fn Beam.paint_haze(self) {
  lens = @camera.project(@light.source)
  center = @on_wall(Vec2.zero())
  gradient =
    @sheet.pen.create_radial_gradient(lens.x, lens.y, 0, lens.x, lens.y, (center - lens).length())
  gradient.add_color_stop(0, "rgb(255 220 150 / {0.42 * @glow})")
  gradient.add_color_stop(0.35, "rgb(255 205 130 / {0.11 * @glow})")
  gradient.add_color_stop(1, "rgb(255 205 130 / 0)")
  @sheet.pen.begin_path()
  @sheet.trace(Outline.around(@pool_edge() + [lens]).corners)
  @sheet.pen.fill_style = gradient
  @sheet.pen.fill()
}

// The floor catches a little of the light that bounces off the wall.
pub fn Beam.paint_bounce(self) {
  on_floor = vec3(@light.ray_point(Vec2.zero(), wall_z).x, 0.0, wall_z + 70.0)
  scale = @camera.scale_at(on_floor)
  stops = [(0.0, "255 180 90", 0.2), (1.0, "255 180 90", 0.0)]
  @paint_glow(@camera.project(on_floor), vec2(230.0 * scale, 0.0), vec2(0.0, 30.0 * scale), stops)
}

pub fn Beam.paint_flare(self) {
  radius = 26.0 * @camera.scale_at(@light.source)
  stops = [(0.0, "255 250 230", 1.0), (0.3, "255 220 150", 0.55), (1.0, "255 200 120", 0.0)]
  @paint_glow(@camera.project(@light.source), vec2(radius, 0.0), vec2(0.0, radius), stops)
}

// An ellipse with two radii. Each stop has its distance from the center, a color and an opacity.
fn Beam.paint_glow(
  self,
  center: Vec2<F64>,
  across: Vec2<F64>,
  up: Vec2<F64>,
  stops: [(F64, Str, F64)],
) {
  pen = @sheet.pen
  pen.save()
  pen.transform(across.x, across.y, up.x, up.y, center.x, center.y)
  gradient = pen.create_radial_gradient(0, 0, 0, 0, 0, 1)
  for (at, color, opacity) in stops {
    gradient.add_color_stop(at, "rgb({color} / {opacity * @glow})")
  }

  pen.fill_style = gradient
  pen.fill_rect(-1, -1, 2, 2)
  pen.restore()
}

// The lamp is made of scrap as well. It's all behind its own light, so it casts no shadow.
pub fn lamp_parts(source: Point) -> List<Piece> {
  back = (source - heap_center).normalize_or_zero()
  pivot = source + back * 13.0
  foot = Point { ..pivot, y: 0.0 }
  [
    Piece.round(:drum, :steel, foot, foot + vec3(0.0, 4.0, 0.0), (17.0, 13.0)),
    Piece.round(:pipe, :steel, foot + vec3(0.0, 4.0, 0.0), pivot, (1.5, 1.5)),
    Piece.round(:drum, :brass, source, source + back * 9.0, (10.5, 6.5)),
    Piece.round(:can, :teal, source + back * 9.0, source + back * 25.0, (6.5, 6.5)),
  ]
}
