// The few strokes that the whole picture is made of.
import browser
import math { pi, tau }
import ../rules/plan { Plan, Room }
import ./layout { Camera }
import ./vector { Area, Vector }

pub type Pen = CanvasRenderingContext2D

// Wipes the canvas, and returns a pen that draws in the picture's own units.
pub fn fresh_pen(canvas: HTMLCanvasElement, camera: Camera) -> Pen? {
  sharpness = min(window.device_pixel_ratio, 2.0)
  width = (camera.screen.x * sharpness).round().to_int_clamped(1, 16_000)
  height = (camera.screen.y * sharpness).round().to_int_clamped(1, 16_000)
  if canvas.width != width { canvas.width = width }
  if canvas.height != height { canvas.height = height }

  pen = try canvas.get_context("2d")
  pen.reset_transform()
  pen.clear_rect(0, 0, width, height)
  pen.translate(F64(width) / 2.0, F64(height) / 2.0)
  if camera.is_turned { pen.rotate(pi / 2.0) }
  pen.scale(camera.scale * sharpness, camera.scale * sharpness)
  pen.translate(-camera.focus.x, -camera.focus.y)
  pen.line_cap = :round
  pen.line_join = :round
  pen
}

// Runs `paint` with the origin at this point, and the x axis at this angle.
pub fn placed(pen: Pen, origin: Vector, angle: F64, paint: fn()) {
  pen.save()
  pen.translate(origin.x, origin.y)
  pen.rotate(angle)
  paint()
  pen.restore()
}

// Runs `paint` with the origin at a room's door, and y growing toward its window.
pub fn inside(pen: Pen, house: Plan, room: Room, paint: fn()) {
  placed(pen, layout.in_room(house, room, 0.0), if room.faces == :north { pi } else { 0.0 }, paint)
}

// Runs `paint` with the origin in the middle of a link, and x growing along it.
pub fn along(pen: Pen, house: Plan, link: Int, paint: fn()) {
  angle = if house.links[link].runs_east() { 0.0 } else { pi / 2.0 }
  placed(pen, layout.gap_point(house, link), angle, paint)
}

pub fn fill(pen: Pen, area: Area, color: Str) {
  pen.fill_style = color
  pen.fill_rect(area.left(), area.top(), area.width, area.height)
}

pub fn slab(pen: Pen, x: F64, y: F64, width: F64, height: F64, color: Str, corner: F64 = 2.0) {
  pen.fill_style = color
  pen.begin_path()
  pen.round_rect(x, y, width, height, [corner])
  pen.fill()
}

pub fn oval(pen: Pen, x: F64, y: F64, across: F64, down: F64, color: Str) {
  pen.fill_style = color
  pen.begin_path()
  pen.ellipse(x, y, across, down, 0, 0, tau)
  pen.fill()
}

pub fn dot(pen: Pen, x: F64, y: F64, radius: F64, color: Str) {
  oval(pen, x, y, radius, radius, color)
}

pub fn line(pen: Pen, points: [Vector], width: F64, color: Str) {
  pen.stroke_style = color
  pen.line_width = width
  pen.begin_path()
  for point in points { pen.line_to(point.x, point.y) }
  pen.stroke()
}

// A soft pool of color. `rgb` is three numbers, as in "255 200 120".
pub fn glow(pen: Pen, center: Vector, radius: F64, rgb: Str, strength: F64) {
  light = pen.create_radial_gradient(center.x, center.y, 0, center.x, center.y, radius)
  light.add_color_stop(0, "rgb({rgb} / {strength})")
  light.add_color_stop(0.5, "rgb({rgb} / {strength * 0.4})")
  light.add_color_stop(1, "rgb({rgb} / 0)")
  pen.fill_style = light
  pen.fill_rect(center.x - radius, center.y - radius, radius * 2.0, radius * 2.0)
}
