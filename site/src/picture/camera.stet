// Fits the site to the canvas, so that everything else can be drawn in meters.
import browser
import /site/src/rules/site

// The part of the world that always shows is the site's width, and this much of its height.
pub const top = -2.9
pub const height = 13.8

// The edges of what shows, which go past the site on a canvas of another shape.
pub data Bounds { left: F64, right: F64, top: F64, bottom: F64 }

pub fn Bounds.width(self) -> F64 { @right - @left }

// Gives the canvas one pixel for each of the screen's, up to two for each CSS pixel.
pub fn match_screen(canvas: HTMLCanvasElement) {
  ratio = min(window.device_pixel_ratio, 2.0)
  across = (F64(canvas.client_width) * ratio).to_int_clamped(1, 8192)
  down = (F64(canvas.client_height) * ratio).to_int_clamped(1, 8192)
  if canvas.width != across { canvas.width = across }
  if canvas.height != down { canvas.height = down }
}

// Centers the site, as large as it fits. The chart in stage.css is placed in the same way.
pub fn frame_site(pen: CanvasRenderingContext2D) -> Bounds {
  (across, down) = (F64(pen.canvas.width), F64(pen.canvas.height))
  scale = min(across / site.width, down / height)
  left = (site.width - across / scale) / 2.0
  upper = top + (height - down / scale) / 2.0
  pen.set_transform(scale, 0, 0, scale, -left * scale, -upper * scale)
  pen.line_cap = :round
  pen.line_join = :round
  Bounds { left, right: left + across / scale, top: upper, bottom: upper + down / scale }
}
