// Small helpers for drawing on a canvas.
import browser
import math { tau }
import ./lens { Point }

pub type Pen = CanvasRenderingContext2D

pub fn pen_of(canvas: HTMLCanvasElement) -> Pen {
  canvas.get_context("2d") else panic("a canvas has no 2D context")
}

// A square canvas that isn't on the page, for a layer that's drawn once and shown many times.
pub fn new_layer(size: Int) -> HTMLCanvasElement {
  canvas = document.create_element("canvas")
  resize(canvas, size)
  canvas
}

// Makes a canvas a square of this size, and wipes it.
pub fn resize(canvas: HTMLCanvasElement, size: Int) {
  canvas.width = size
  canvas.height = size
}

pub fn fill_layer(layer: HTMLCanvasElement, pixels: [u8], size: Int) {
  resize(layer, size)
  pen_of(layer).put_image_data(ImageData(Uint8ClampedArray(pixels), size), 0, 0)
}

// Wipes a square canvas, and returns a pen that draws in the picture's units.
pub fn start_picture(canvas: HTMLCanvasElement) -> Pen {
  pen = pen_of(canvas)
  size = F64(canvas.width)
  pen.reset_transform()
  pen.clear_rect(0, 0, size, size)
  scale = size / lens.picture_size
  pen.set_transform(scale, 0, 0, scale, size / 2.0, size / 2.0)
  pen.line_cap = :round
  pen.line_join = :round
  pen
}

pub fn show_layer(pen: Pen, layer: HTMLCanvasElement) {
  size = lens.picture_size
  pen.draw_image(layer, -size / 2.0, -size / 2.0, size, size)
}

pub fn trace_circle(pen: Pen, middle: Point, radius: F64) {
  pen.begin_path()
  pen.arc(middle.x, middle.y, radius, 0, tau)
}

pub fn trace_polygon(pen: Pen, corners: [Point]) {
  pen.begin_path()
  for corner in corners { pen.line_to(corner.x, corner.y) }
  pen.close_path()
}

pub fn fill(pen: Pen, color: Str) {
  pen.fill_style = color
  pen.fill()
}

pub fn stroke(pen: Pen, color: Str, width: F64) {
  pen.stroke_style = color
  pen.line_width = width
  pen.stroke()
}

// A soft round light. `rgb` is three numbers, such as "255 220 150".
pub fn glow(pen: Pen, middle: Point, radius: F64, rgb: Str, strength: F64) {
  light = pen.create_radial_gradient(middle.x, middle.y, 0, middle.x, middle.y, radius)
  light.add_color_stop(0, "rgb({rgb} / {strength})")
  light.add_color_stop(0.4, "rgb({rgb} / {strength * 0.35})")
  light.add_color_stop(1, "rgb({rgb} / 0)")
  trace_circle(pen, middle, radius)
  pen.fill_style = light
  pen.fill()
}
