// Paints the studio around the heap: a brick wall, and a floor of boards.
import browser
import vectors { vec2, vec3 }
import ../camera { Camera }
import ../light { heap_center, rail_z, wall_z }
import ../pieces { Point }
import ../rail
import ./sheet { Sheet }

// The wall wherever the lamp doesn't reach it, which makes this the color of a shadow too.
pub const unlit_wall = "#1a1f2a"

const half_width = 1200.0
const brick_width = 40.0
const brick_height = 15.0

pub data Room { sheet: Sheet, camera: Camera }

pub fn Room.trace_line(self, from: Point, to: Point) {
  (start, end) = @camera.project_line(from, to) else return
  @sheet.trace_line(start, end)
}

pub fn Room.paint_wall(self) {
  @sheet.fill(unlit_wall, () => @sheet.pen.rect(0, 0, @sheet.size.x, @sheet.size.y))
}

pub fn Room.paint_mortar(self) {
  @sheet.stroke("rgb(20 10 0 / 0.16)", @camera.scale_at(vec3(0.0, 130.0, wall_z)) * 0.7, () => {
    for course in 0..36 {
      y = F64(course) * brick_height
      @trace_line(vec3(-half_width, y, wall_z), vec3(half_width, y, wall_z))
      for brick in -16..16 {
        x = (F64(brick) + F64(course % 2) / 2.0) * brick_width
        @trace_line(vec3(x, y, wall_z), vec3(x, y + brick_height, wall_z))
      }
    }
  })
}

pub fn Room.paint_floor(self) {
  skirting = @camera.project_line(vec3(-half_width, 0.0, wall_z), vec3(half_width, 0.0, wall_z))
  (left, right) = skirting else return
  bottom = max(@sheet.size.y, max(left.y, right.y))
  @sheet.fill("#17151a", () => @sheet.trace([
    left,
    right,
    vec2(right.x, bottom),
    vec2(left.x, bottom),
  ]))
  @sheet.stroke("rgb(0 0 0 / 0.4)", 1.0, () => {
    @sheet.trace_line(left, right)
    for board in -36..=36 {
      x = F64(board) * 24.0
      @trace_line(vec3(x, 0.0, wall_z), vec3(x, 0.0, 900.0))
    }
  })

  @sheet.stroke("#4a5160", 2.0, () => {
    end = F64(rail.rail_end) + 16.0
    for z in [rail_z - 8.0, rail_z + 8.0] { @trace_line(vec3(-end, 0.0, z), vec3(end, 0.0, z)) }
  })
}

// A dashed line from the unlit lamp toward the heap's center, between two depths.
pub fn Room.paint_aim(self, lamp: Point, depths: (F64, F64), strength: F64) {
  @sheet.pen.set_line_dash([7, 7])
  @sheet.stroke("rgb(240 178 74 / {strength})", 1.5, () => {
    @trace_line(heap_center.mix(lamp, depths.0 / lamp.z), heap_center.mix(lamp, depths.1 / lamp.z))
  })

  @sheet.pen.set_line_dash([])
}

pub fn Room.darken_corners(self, strength: F64) {
  center = @sheet.size / 2.0
  reach = center.length()
  gradient =
    @sheet.pen.create_radial_gradient(center.x, center.y, reach * 0.55, center.x, center.y, reach)
  gradient.add_color_stop(0, "rgb(4 5 8 / 0)")
  gradient.add_color_stop(1, "rgb(4 5 8 / {strength})")
  @sheet.pen.fill_style = gradient
  @sheet.pen.fill_rect(0, 0, @sheet.size.x, @sheet.size.y)
}
