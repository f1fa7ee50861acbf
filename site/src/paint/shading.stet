// Works out the color of a surface from its paint and the lights.
import vectors { Vec3, vec3 }
import ../light { heap_center }
import ../pieces { Paint, Point }

pub type Color = Vec3<F64>

pub table color_of(paint: Paint) -> Color {
  :copper  => vec3(200.0, 120.0, 72.0)
  :brass   => vec3(198.0, 162.0, 80.0)
  :steel   => vec3(138.0, 150.0, 162.0)
  :rust    => vec3(134.0, 84.0, 56.0)
  :tin     => vec3(176.0, 182.0, 184.0)
  :teal    => vec3(62.0, 136.0, 134.0)
  :mustard => vec3(212.0, 164.0, 56.0)
  :cream   => vec3(220.0, 208.0, 178.0)
  :pine    => vec3(196.0, 160.0, 110.0)
  :oak     => vec3(140.0, 102.0, 66.0)
  :slate   => vec3(92.0, 112.0, 138.0)
  :red     => vec3(400.0, 52.0, 44.0)  // This is past 255, so that the sights stand out.
}

pub fn css(color: Color) -> Text {
  "rgb({channel(color.x)} {channel(color.y)} {channel(color.z)})"
}

fn channel(value: F64) -> Int { value.to_int_clamped(0, 255) }

// The skylight fades as the lamp's `glow` rises from 0 to 1.
pub data Lighting { eye: Point, lamp: Point, glow: F64 }

const toward_skylight: Point = vec3(-0.42, 0.72, 0.55)
const lamplight: Color = vec3(1.2, 1.0, 0.72)
const haze: Color = vec3(30.0, 36.0, 46.0)

// `gloss` is 0 for wood and 1 for bright metal.
pub fn Lighting.shade(self, color: Color, at: Point, normal: Point, gloss: F64) -> Color {
  toward_eye = (@eye - at).normalize_or_zero()
  by_day = color * 0.36 + reflected(color, normal, toward_skylight, toward_eye, gloss) * 0.78
  toward_lamp = (@lamp - at).normalize_or_zero()
  by_lamp = color * 0.32 + reflected(color, normal, toward_lamp, toward_eye, gloss).times(lamplight)
  lit = by_day.mix(by_lamp, @glow)

  // What's farther off fades a little, which helps the eye to judge depth.
  behind = (heap_center - at).dot(toward_eye)
  lit.mix(haze, ((behind + 15.0) / 170.0).clamp(0.0, 0.5) + gloom_at(at))
}

// The mound is dimmer than the sculpture, so that it doesn't draw the eye.
fn gloom_at(point: Point) -> F64 { ((90.0 - point.y) / 90.0).clamp(0.0, 0.45) }

fn reflected(
  color: Color,
  normal: Point,
  toward_light: Point,
  toward_eye: Point,
  gloss: F64,
) -> Color {
  halfway = (toward_light + toward_eye).normalize_or_zero()
  glint = max(normal.dot(halfway), 0.0).powi(14) * gloss * 110.0
  color * max(normal.dot(toward_light), 0.0) + vec3(glint, glint, glint)
}
