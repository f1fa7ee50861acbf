// Generates a dancer's silhouette as tapered strokes, in the poster's coordinates.
import random { Rng }
import vectors { Vec2, vec2 }
import ./angles { polar }
import ./cells { Grid }
import ./chance
import ./poses { Costume, Limb, Pose, Prop }

// Every dancer's lowest point is at this height on the poster.
pub const ground = -52.0

const widest = 92.0
const tallest = 103.0

// The sculptor picks a kind of scrap to suit each part.
pub type Part = limb | body | head | cloth

pub data Stroke { part: Part, from: Vec2<F64>, to: Vec2<F64>, from_radius: F64, to_radius: F64 }

pub fn Stroke.center_at(self, fraction: F64) -> Vec2<F64> { @from.mix(@to, fraction) }

pub fn Stroke.radius_at(self, fraction: F64) -> F64 {
  @from_radius + (@to_radius - @from_radius) * fraction
}

pub fn Stroke.covers(self, point: Vec2<F64>) -> Bool {
  line = @to - @from
  fraction = ((point - @from).dot(line) / line.length_squared()).clamp(0.0, 1.0)
  (point - @center_at(fraction)).length() <= @radius_at(fraction)
}

fn Stroke.low(self) -> Vec2<F64> { (@from - both(@from_radius)).min(@to - both(@to_radius)) }

fn Stroke.high(self) -> Vec2<F64> { (@from + both(@from_radius)).max(@to + both(@to_radius)) }

fn both(size: F64) -> Vec2<F64> { vec2(size, size) }

pub data Dancer { name: Text, strokes: List<Stroke> }

pub fn Dancer.generate(pose: Pose, edit rng: Rng) -> Dancer {
  var sketch = Sketch {}
  sketch.add_figure(loosen(pose, edit rng))
  Dancer { name: pose.name, strokes: fit_to_poster(sketch.strokes, rng.chance(0.5)) }
}

pub fn Dancer.cells(self) -> Grid {
  var grid = Grid()
  for stroke in @strokes {
    grid.darken(stroke.low(), stroke.high(), at => stroke.covers(at))
  }

  grid
}

// How far across the poster the foot that bears the weight is.
pub fn Dancer.foothold(self) -> F64 {
  @strokes.min_by(stroke => stroke.low().y)?.to.x else panic("a dancer has strokes")
}

// Nobody strikes a pose in quite the same way twice.
fn loosen(pose: Pose, edit rng: Rng) -> Pose {
  Pose {
    ..pose,
    spine: sway(pose.spine, 4.0, edit rng),
    left_arm: sway(pose.left_arm, 8.0, edit rng),
    right_arm: sway(pose.right_arm, 8.0, edit rng),
    left_leg: sway(pose.left_leg, 4.0, edit rng),
    right_leg: sway(pose.right_leg, 4.0, edit rng),
  }
}

fn sway(limb: Limb, most: F64, edit rng: Rng) -> Limb {
  by = chance.within(most, edit rng)
  (limb.0 + by, limb.1 + by, limb.2 + by * 1.5)
}

fn fit_to_poster(strokes: [Stroke], is_mirrored: Bool) -> List<Stroke> {
  var low = both(0.0), high = both(0.0)
  for stroke in strokes {
    low = low.min(stroke.low())
    high = high.max(stroke.high())
  }

  scale = min(widest / (high.x - low.x), tallest / (high.y - low.y))
  stretch = vec2(if is_mirrored { -scale } else { scale }, scale)
  base = vec2((low.x + high.x) / 2.0, low.y)
  strokes.map(stroke => Stroke {
    part: stroke.part,
    from: (stroke.from - base).times(stretch) + vec2(0.0, ground),
    to: (stroke.to - base).times(stretch) + vec2(0.0, ground),
    from_radius: stroke.from_radius * scale,
    to_radius: stroke.to_radius * scale,
  })
}

// A figure that's being drawn, with its hips at the origin.
type Sketch { strokes: List<Stroke> = [] }

// Returns where the stroke ends, so that the next can start there.
fn Sketch.add(
  edit self,
  part: Part,
  from: Vec2<F64>,
  step: Vec2<F64>,
  radii: (F64, F64),
) -> ignorable Vec2<F64> {
  @strokes.push(Stroke { part, from, to: from + step, from_radius: radii.0, to_radius: radii.1 })
  from + step
}

fn Sketch.add_figure(edit self, pose: Pose) {
  (back, chest, head) = pose.spine
  is_suited = pose.costume is :suit
  waist = @add(:body, both(0.0), polar(back, 9.0), (6.0, if is_suited { 5.2 } else { 4.1 }))
  bust = @add(:body, waist, polar(chest, 10.0), (if is_suited { 5.2 } else { 4.1 }, 6.0))
  collar = bust + polar(chest, 3.6)
  @add_head(collar, head, is_suited)
  @add_leg(polar(back + 90.0, 2.2), pose.left_leg, is_suited)
  @add_leg(polar(back - 90.0, 2.2), pose.right_leg, is_suited)
  left_shoulder = @add(:limb, collar, polar(chest + 100.0, 5.0), (3.2, 2.5))
  right_shoulder = @add(:limb, collar, polar(chest - 100.0, 5.0), (3.2, 2.5))
  @add_arm(left_shoulder, pose.left_arm)
  hand = @add_arm(right_shoulder, pose.right_arm)
  @add_costume(pose.costume, waist, back)
  @add_prop(pose.prop, hand)
}

fn Sketch.add_head(edit self, collar: Vec2<F64>, tilt: F64, has_hat: Bool) {
  chin = @add(:limb, collar, polar(tilt, 9.0), (2.2, 1.8))
  crown = @add(:head, chin, polar(tilt, 2.6), (4.0, 4.7))
  if has_hat {
    brim = crown + polar(tilt, 2.2)
    @add(:cloth, brim + polar(tilt + 98.0, 8.0), polar(tilt - 82.0, 16.0), (1.1, 1.1))
    @add(:body, brim + polar(tilt, 1.5), polar(tilt + 8.0, 2.0), (4.2, 4.2))
  } else {
    @add(:body, crown + polar(tilt + 35.0, 4.6), polar(tilt + 35.0, 1.4), (2.5, 2.5))
  }
}

fn Sketch.add_arm(edit self, shoulder: Vec2<F64>, arm: Limb) -> ignorable Vec2<F64> {
  elbow = @add(:limb, shoulder, polar(arm.0, 14.0), (2.5, 1.9))
  wrist = @add(:limb, elbow, polar(arm.1, 12.5), (2.0, 1.4))
  @add(:limb, wrist, polar(arm.2, 5.5), (1.6, 1.0))
}

fn Sketch.add_leg(edit self, hip: Vec2<F64>, leg: Limb, has_trousers: Bool) {
  (at_knee, at_calf, at_ankle) = if has_trousers { (3.1, 3.0, 2.8) } else { (2.4, 2.8, 1.5) }
  knee = @add(:limb, hip, polar(leg.0, 22.0), (4.2, at_knee))
  calf = @add(:limb, knee, polar(leg.1, 7.0), (at_knee, at_calf))
  ankle = @add(:limb, calf, polar(leg.1, 14.0), (at_calf, at_ankle))
  @add(:limb, ankle, polar(leg.2, 7.5), (2.0, 1.2))
}

fn Sketch.add_costume(edit self, costume: Costume, waist: Vec2<F64>, back: F64) {
  match costume {
    :tutu => {
      @add_pleats(waist * 0.45, back + 88.0, back + 112.0, 19.0, 1.5)
      @add_pleats(waist * 0.45, back - 112.0, back - 88.0, 19.0, 1.5)
    }
    :skirt(from, to, length) => @add_pleats(waist * 0.8, from, to, length, 3.2)
    :suit => {
      @add(:cloth, waist, polar(back + 128.0, 22.0), (4.0, 1.0))
      @add(:cloth, waist, polar(back + 146.0, 24.0), (4.0, 1.0))
    }
  }
}

fn Sketch.add_prop(edit self, prop: Prop, hand: Vec2<F64>) {
  match prop {
    :nothing => return
    :fan => @add_pleats(hand, 5.0, 115.0, 11.0, 1.7)
    :cane => @add(:limb, hand + polar(112.0, 6.0), polar(-68.0, 44.0), (1.3, 1.1))
    :parasol => {
      hub = @add(:limb, hand - polar(78.0, 5.0), polar(78.0, 22.0), (1.2, 1.2))
      @add_pleats(hub, -12.0, 168.0, 13.0, 2.6)
    }
  }
}

// Fans strokes out from a point, close enough together that their ends overlap.
fn Sketch.add_pleats(edit self, center: Vec2<F64>, from: F64, to: F64, length: F64, hem: F64) {
  gaps = ((to - from).to_radians() * length / (hem * 1.7)).ceil().to_int_clamped(1, 20)
  for pleat in 0..=gaps {
    angle = from + (to - from) * F64(pleat) / F64(gaps)
    @add(:cloth, center, polar(angle, length), (min(length / 9.0, 3.0), hem))
  }
}
