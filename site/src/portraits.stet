// Small pictures of tiles, corals and sites.
import browser
import json
import ./picture/corals { Look }
import ./picture/scene
import ./picture/tiles
import ./rules/coral { Coral }
import ./rules/flight { Pose }
import ./rules/site { Site }
import ./rules/tile { Tile }
import ./rules/vector { Vector }
import ./rules/visit { Reef }

const pixels = 160

// Makes the canvas `meters` wide, with the origin in the middle and near the bottom.
fn pen_for(canvas: HTMLCanvasElement, meters: F64) -> CanvasRenderingContext2D? {
  pen = try canvas.get_context("2d")
  scale = F64(pixels) / meters
  pen.set_transform(scale, 0, 0, scale, F64(pixels) / 2.0, F64(pixels) * 0.86)
  pen.line_cap = :round
  pen.line_join = :round
  pen
}

fn paint_tile(canvas: HTMLCanvasElement, tile: Tile) {
  pen = pen_for(canvas, 1.0) else return
  tiles.draw(pen, tile, Pose { position: Vector { y: -0.14 }, tilt: 0.0 })
}

fn paint_coral(canvas: HTMLCanvasElement, coral: Coral) {
  pen = pen_for(canvas, 1.5) else return
  corals.draw(pen, coral, Vector {}, 1.0, Look { maturity: 1.0 })
}

pub view TilePortrait(tile: Tile) {
  <canvas
    class="portrait"
    key={"{tile.coral.name} {tile.shape.name}"}
    width={pixels}
    height={pixels}
    aria-hidden="true"
    on.mount={paint_tile(element, tile)}
  ></canvas>
}

// The coral as it looks when it's fully grown.
pub view CoralPortrait(coral: Coral) {
  <canvas
    class="portrait"
    key={coral.name}
    width={pixels}
    height={pixels}
    aria-hidden="true"
    on.mount={paint_coral(element, coral)}
  ></canvas>
}

pub view SitePortrait(place: Site, reef: Reef?) {
  <canvas
    key={reef.map(kept => json.encode(kept)) else ""}
    width="480"
    height="300"
    aria-hidden="true"
    on.mount={if element.get_context("2d") is some(pen) { scene.draw_site(pen, place, reef) }}
  ></canvas>
}
