// A tile seen edge on, with its cutting standing on top.
import browser
import /site/src/rules/flight { Pose }
import /site/src/rules/tile { Shape, Tile }
import /site/src/rules/vector { Vector }
import ./brush { Pen, dot, line, oval, placed, polygon, stroke }
import ./corals { Look }

pub const cutting_size = 0.5

// `side` is 1 or -1, and is the way that a wing's nose points.
pub fn draw(pen: Pen, tile: Tile, pose: Pose, side: F64 = 1.0) {
  placed(pen, pose.position, () => {
    pen.rotate(pose.tilt)
    corals.draw(pen, tile.coral, Vector { y: -0.04 }, cutting_size, Look { maturity: 0.0 })
    pen.scale(side, 1)
    draw_plate(pen, tile.shape)
  })
}

pub fn draw_plate(pen: Pen, shape: Shape) {
  match shape {
    :disc => {
      oval(pen, 0.0, 0.025, 0.38, 0.075, "#c9b48c")
      stroke(pen, 0.025, "#8d7548")
      oval(pen, 0.0, -0.005, 0.37, 0.055, "#fff6de")
    }
    :slab => {
      polygon(pen, [(-0.3, -0.05), (0.3, -0.05), (0.33, 0.15), (-0.33, 0.15)], "#8d99a6")
      line(pen, [(-0.28, -0.03), (0.28, -0.03)], 0.055, "#dbe3ea")
    }
    :slat => {
      line(pen, [(-0.27, 0.0), (0.27, 0.0)], 0.1, "#d9744a")
      line(pen, [(-0.27, -0.025), (0.27, -0.025)], 0.04, "#ffb98f")
    }
    :wing => {
      polygon(
        pen,
        [(-0.5, -0.13), (-0.2, -0.04), (0.34, -0.06), (0.36, 0.08), (-0.22, 0.05)],
        "#d9fff4",
      )
      pen.close_path()
      stroke(pen, 0.025, "#2d9c88")
      dot(pen, 0.35, 0.01, 0.08, "#49c2a8")
    }
  }
}
