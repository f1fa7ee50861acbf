// A canvas that's ready to paint on, in CSS pixels and at the screen's own sharpness.
import browser
import math { tau }
import vectors { Vec2, vec2 }

pub data Sheet { pen: CanvasRenderingContext2D, size: Vec2<F64> }

// How often a picture has been spoiled. A task that paints a canvas restarts on this.
pub var spoiled = 0

// A picture is spoiled if its canvas is resized, or wiped as the browser restarts its graphics.
pub fn watch(canvas: HTMLCanvasElement) {
  ResizeObserver(_ => @spoiled += 1).observe(canvas)
  canvas.on_contextrestored(_ => @spoiled += 1)
}

// Wipes the canvas that has this id.
pub fn Sheet.open(id: Str) -> Sheet? {
  canvas = try document.get_element_by_id(id)?.as<HTMLCanvasElement>()
  size = vec2(F64(canvas.client_width), F64(canvas.client_height))
  if size.x == 0.0 or size.y == 0.0 { return none }

  // More than twice as sharp is slow on a phone, and looks no better.
  sharpness = min(window.device_pixel_ratio, 2.0)
  canvas.width = (size.x * sharpness).round().to_int_clamped(1, 8192)
  canvas.height = (size.y * sharpness).round().to_int_clamped(1, 8192)
  pen = try canvas.get_context("2d")
  pen.scale(F64(canvas.width) / size.x, F64(canvas.height) / size.y)
  pen.line_join = :round
  Sheet { pen, size }
}

// Adds a closed shape to the path.
pub fn Sheet.trace(self, corners: [Vec2<F64>]) {
  first = corners.first() else return
  @pen.move_to(first.x, first.y)
  for corner in corners[1..] { @pen.line_to(corner.x, corner.y) }

  // `close_path` gets slower with each shape that the path has, and a shadow has hundreds.
  @pen.line_to(first.x, first.y)
}

pub fn Sheet.trace_line(self, from: Vec2<F64>, to: Vec2<F64>) {
  @pen.move_to(from.x, from.y)
  @pen.line_to(to.x, to.y)
}

pub fn Sheet.trace_circle(self, center: Vec2<F64>, radius: F64) {
  @pen.move_to(center.x + radius, center.y)
  @pen.arc(center.x, center.y, radius, 0, tau)
}

// `shapes` traces what's to be filled or stroked.
pub fn Sheet.fill(self, color: Str, shapes: fn()) {
  @pen.begin_path()
  shapes()
  @pen.fill_style = color
  @pen.fill()
}

pub fn Sheet.stroke(self, color: Str, width: F64, shapes: fn()) {
  @pen.begin_path()
  shapes()
  @pen.stroke_style = color
  @pen.line_width = width
  @pen.stroke()
}
