// Builds a sculpture by cutting a dancer into short strokes, and sliding a piece of scrap for each
// to a random depth along the rays that pass through it.
import random { Rng }
import ./angles { polar }
import ./chance
import ./dancer { Dancer, Part, Stroke }
import ./light { Light }
import ./pieces { Kind, Piece, Point, paint_for }

// How far in front of the heap's center, or behind it, the middle of a piece may be.
const deepest = 40.0

// The two cans that make the head are this far in front and behind.
const sight_depth = 34.0

// `cut` is about how much of a stroke one piece covers, and `slant` is how much deeper its ends
// may be than its middle.
table Material | kind: Kind | cut: F64 | slant: F64 {
  tubing       | :pipe      | 7.0      | 11.0
  tins         | :can       | 4.5      | 2.5
  timber       | :board     | 11.0     | 8.0
}

table material_for(part: Part) -> Material {
  :limb          => :tubing
  :body or :head => :tins
  :cloth         => :timber
}

pub fn scatter(figure: Dancer, light: Light, has_sights: Bool, edit rng: Rng) -> List<Piece> {
  var heap = List<Piece>()
  for stroke in figure.strokes {
    if stroke.part is :head {
      heap.append(head_cans(stroke, light, has_sights, edit rng))
      continue
    }

    material = material_for(stroke.part)
    for part in cut_up(stroke, material.cut) {
      heap.push(place_anywhere(part, material, light, edit rng))
      heap.push(decoy_pipe(part, light, edit rng))
      if part.to_radius > 2.4 and rng.chance(0.6) { heap.push(decoy_can(part, light, edit rng)) }
    }
  }

  heap
}

// Neighboring cuts overlap a little, so that no light gets through between them.
fn cut_up(stroke: Stroke, length: F64) -> List<Stroke> {
  whole = (stroke.to - stroke.from).length()
  count = (whole / length).round().to_int_clamped(1, 20)
  overlap = (if whole < length { stroke.to_radius * 0.5 } else { 0.6 }) / whole
  List.filled_by(count, i => {
    start = F64(i) / F64(count)
    end = F64(i + 1) / F64(count)
    Stroke {
      part: stroke.part,
      from: stroke.center_at(start - overlap),
      to: stroke.center_at(end + overlap),
      from_radius: stroke.radius_at(start),
      to_radius: stroke.radius_at(end),
    }
  })
}

fn place_anywhere(stroke: Stroke, material: Material, light: Light, edit rng: Rng) -> Piece {
  depth = chance.within(deepest, edit rng)
  slant = chance.within(material.slant, edit rng)
  fit(stroke, material.kind, light, (depth - slant, depth + slant), edit rng)
}

// A decoy hides inside a stroke's shadow, and only adds to the tangle.
fn decoy_can(stroke: Stroke, light: Light, edit rng: Rng) -> Piece {
  center = stroke.center_at(0.5)
  radius = stroke.radius_at(0.5) * 0.85
  half = (stroke.to - stroke.from).normalize_or_zero() * radius
  short = Stroke {
    ..stroke,
    from: center - half,
    to: center + half,
    from_radius: radius,
    to_radius: radius,
  }

  place_anywhere(short, :tins, light, edit rng)
}

fn decoy_pipe(stroke: Stroke, light: Light, edit rng: Rng) -> Piece {
  radius = min(chance.between(0.7, 1.4, edit rng), stroke.to_radius * 0.7)
  thin = Stroke { ..stroke, from_radius: radius, to_radius: radius }
  depth = chance.within(deepest - 10.0, edit rng)
  slant = chance.within(20.0, edit rng)
  fit(thin, :pipe, light, (depth - slant, depth + slant), edit rng)
}

// Three cans cross to make a round head. The first two are the sights, which line up with the lamp.
fn head_cans(head: Stroke, light: Light, has_sights: Bool, edit rng: Rng) -> List<Piece> {
  center = head.center_at(0.55)
  radius = head.to_radius * 0.8
  var cans = List<Piece>()
  for i, depth in [sight_depth, -sight_depth, chance.within(15.0, edit rng)] {
    half = polar([64.0, 116.0, 90.0][i], head.to_radius * 0.85)
    stroke = Stroke {
      ..head,
      from: center - half,
      to: center + half,
      from_radius: radius,
      to_radius: radius,
    }

    var can = fit(stroke, :can, light, (depth - 1.0, depth + 1.0), edit rng)
    if has_sights and i < 2 { can.paint = :red }
    cans.push(can)
  }

  cans
}

// A piece whose ends are at the given depths, and whose shadow is as wide as the stroke.
fn fit(stroke: Stroke, kind: Kind, light: Light, depths: (F64, F64), edit rng: Rng) -> Piece {
  from = light.ray_point(stroke.from, depths.0)
  to = light.ray_point(stroke.to, depths.1)
  axis = (to - from).normalize_or_zero()
  broadside = axis.cross(from - light.source).normalize_or_zero()
  roll = if kind is :board { chance.within(0.8, edit rng) } else { 0.0 }
  across = broadside * roll.cos() + axis.cross(broadside) * roll.sin()
  widths = (
    stroke.from_radius / spread(stroke, light, from, across),
    stroke.to_radius / spread(stroke, light, to, across),
  )
  paint = paint_for(kind, edit rng)
  even = (widths.0 + widths.1) / 2.0
  match kind {
    :board => Piece.board(paint, from, to, across, widths)
    :pipe => Piece.round(kind, paint, from, to, (even, even))
    else => Piece.round(kind, paint, from, to, widths)
  }
}

// How far a shadow moves across a stroke when the point that casts it takes a step.
fn spread(stroke: Stroke, light: Light, point: Point, step: Point) -> F64 {
  along = (stroke.to - stroke.from).normalize_or_zero()
  along.cross(light.cast(point + step) - light.cast(point)).abs()
}
