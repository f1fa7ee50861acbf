import vectors { Vec2, vec2 }

// A step of this length, at an angle that goes from the x axis toward the y axis.
pub fn polar(degrees: F64, length: F64) -> Vec2<F64> {
  vec2(degrees.to_radians().cos(), degrees.to_radians().sin()) * length
}
