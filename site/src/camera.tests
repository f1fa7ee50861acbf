import ./light { Light, position_of }
import ./rail { Spot }

const screen: Vec2<F64> = vec2(800.0, 600.0)

test "right is right, up is up, and what's nearer is larger" {
  shot = Shot {
    viewpoint: vec3(0.0, 130.0, 200.0),
    distance: 1.0,
    focus: vec2(0.0, 0.0),
    span: vec2(100.0, 100.0),
  }

  camera = Camera(shot, screen)
  expect camera.project(vec3(10.0, 150.0, 0.0)) == vec2(460.0, 180.0)
  expect camera.project(vec3(10.0, 150.0, 100.0)) == vec2(520.0, 60.0)
}

test "what lines up in a close-up would share a shadow from a lamp there" (spot: Spot) {
  camera = Camera(Shot.close_up(position_of(spot)), screen)
  near = Light.at(spot).ray_point(vec2(12.0, 40.0), 35.0)
  far = Light.at(spot).ray_point(vec2(12.0, 40.0), -35.0)
  expect (camera.project(near) - camera.project(far)).length() < 0.001
}

test "a line is cut off where it passes behind the camera" {
  camera = Camera(Shot.close_up(vec3(0.0, 130.0, 200.0)), screen)
  ends = camera.project_line(heap_center, vec3(100.0, 130.0, 360.0))
  expect ends == (camera.project(heap_center), camera.project(vec3(50.0, 130.0, 180.0)))
  expect camera.project_line(vec3(0.0, 0.0, 300.0), vec3(9.0, 9.0, 190.0)) is none
}
