// The six corals. Each stands on the origin, and is about one unit high and wide.
import browser
import math { pi, tau }
import /site/src/rules/coral { Coral }
import /site/src/rules/vector { Vector, heading }
import ./brush { Pen, dot, line, oval, placed, polygon, scatter, stroke }

// `maturity` adds branches and lobes, and `health` adds color. Both run from 0 to 1.
pub data Look { seed: Int = 0, maturity: F64, health: F64 = 1.0, sway: F64 = 0.0 }

data Colors { dark: Text, body: Text, tips: Text }

table hue_of(coral: Coral) -> Int {
  :staghorn => 27
  :tabletop => 325
  :scroll   => 88
  :brain    => 48
  :fan      => 278
  :cup      => 2
}

// A coral in the wrong place is pale, as a real one would be.
fn colors_of(coral: Coral, health: F64) -> Colors {
  (hue, strength, paleness) = (hue_of(coral), 12.0 + 66.0 * health, 14.0 * (1.0 - health))
  Colors {
    dark: "hsl({hue} {strength * 0.75}% {44.0 + paleness}%)",
    body: "hsl({hue} {strength}% {66.0 + paleness}%)",
    tips: "hsl({hue + 14} {strength + 10.0}% 85%)",
  }
}

pub fn draw(pen: Pen, coral: Coral, foot: Vector, size: F64, look: Look) {
  colors = colors_of(coral, look.health)
  placed(pen, foot, () => {
    pen.scale(size, size)
    match coral {
      :staghorn => draw_staghorn(pen, look, colors)
      :tabletop => draw_tabletop(pen, look, colors)
      :scroll => draw_scroll(pen, look, colors)
      :brain => draw_brain(pen, look, colors)
      :fan => draw_fan(pen, look, colors)
      :cup => draw_cups(pen, look, colors)
    }
  })
}

// How far the part numbered `part` has come out, when `parts` of them have begun.
fn emerged(part: Int, parts: F64) -> F64 { (parts - F64(part)).clamp(0.0, 1.0) }

data Twig { root: Vector, angle: F64, length: F64 }

fn Twig.tip(self) -> Vector { @root + heading(@angle) * @length }

// Each twig forks in two at its tip.
fn fork(twigs: [Twig], spread: F64, shrink: F64, seed: Int) -> List<Twig> {
  var forks = List<Twig>()
  for twig in twigs {
    for side in [-1.0, 1.0] {
      angle = twig.angle + side * spread * (0.5 + scatter(seed, forks.size))
      length = twig.length * shrink * (0.75 + 0.5 * scatter(seed + 1, forks.size))
      forks.push(Twig { root: twig.tip(), angle, length })
    }
  }

  forks
}

fn trace_twigs(pen: Pen, twigs: [Twig]) {
  pen.begin_path()
  for twig in twigs {
    pen.move_to(twig.root.x, twig.root.y)
    pen.line_to(twig.tip().x, twig.tip().y)
  }
}

fn draw_staghorn(pen: Pen, look: Look, colors: Colors) {
  forkings = 1.0 + 2.0 * look.maturity
  length = 0.5 - 0.14 * look.maturity
  var twigs = [-0.5, 0.0, 0.5].map(lean => Twig { root: Vector {}, angle: lean - pi / 2.0, length })
  for level in 0..4 {
    width = (0.12 - 0.035 * look.maturity) * 0.8.powi(level)
    trace_twigs(pen, twigs)
    stroke(pen, width + 0.02, colors.dark)
    stroke(pen, width - 0.008, colors.body)
    if emerged(level, forkings) == 0.0 { break }
    twigs = fork(twigs, 0.32, 0.72 * emerged(level, forkings), look.seed + level * 7)
  }

  for twig in twigs {
    dot(pen, twig.tip().x, twig.tip().y, 0.034 - 0.012 * look.maturity, colors.tips)
  }
}

fn draw_fan(pen: Pen, look: Look, colors: Colors) {
  pen.transform(1, 0, -0.1 * look.sway, 1, 0, 0)
  line(pen, [(0.0, 0.0), (0.0, -0.2)], 0.07, colors.body)
  var twigs = [-1.0, -0.35, 0.35, 1.0].map(lean => {
    Twig { root: Vector { y: -0.18 }, angle: lean - pi / 2.0, length: 0.34 - 0.11 * lean.abs() }
  })

  for level in 0..5 {
    trace_twigs(pen, twigs)
    stroke(
      pen,
      (0.07 - 0.025 * look.maturity) * 0.7.powi(level),
      if level < 4 { colors.body } else { colors.tips },
    )
    part = emerged(level, 2.0 + 2.0 * look.maturity)
    if level == 4 or part == 0.0 { break }
    twigs = fork(twigs, 0.3, 0.72 * part, look.seed + level * 7)
  }

  // A veil between the tips stands for the mesh that's too fine to draw.
  rim = twigs.map(twig => (twig.tip().x, twig.tip().y)).sorted_by(((x, y)) => x.atan2(-y))
  pen.global_alpha = 0.35
  polygon(pen, rim + [(0.0, -0.16)], colors.body)
}

fn draw_tabletop(pen: Pen, look: Look, colors: Colors) {
  polygon(
    pen,
    [(-0.1, 0.0), (-0.06, -0.35), (-0.4, -0.56), (0.4, -0.56), (0.06, -0.35), (0.1, 0.0)],
    colors.dark,
  )
  side = if look.seed % 2 == 0 { 1.0 } else { -1.0 }
  draw_shelf(
    pen,
    Vector { x: 0.2 * side, y: -0.26 },
    0.34 * emerged(1, 2.5 * look.maturity),
    colors,
  )
  draw_shelf(pen, Vector { y: -0.6 }, 0.58, colors)
  draw_shelf(
    pen,
    Vector { x: -0.16 * side, y: -0.78 },
    0.3 * emerged(2, 3.0 * look.maturity),
    colors,
  )
}

fn draw_shelf(pen: Pen, middle: Vector, half: F64, colors: Colors) {
  oval(pen, middle.x, middle.y + half * 0.1, half * 0.94, half * 0.17, colors.dark)
  oval(pen, middle.x, middle.y, half, half * 0.15, colors.body)
  pen.begin_path()
  for nub in -7..=7 {
    x = middle.x + half * F64(nub) / 7.8
    y = middle.y - half * 0.1 * scatter(nub, 31)
    pen.move_to(x, y)
    pen.line_to(x + half * 0.008 * F64(nub), y - half * 0.13)
  }

  if half > 0.0 { stroke(pen, half * 0.065, colors.tips) }
}

fn draw_scroll(pen: Pen, look: Look, colors: Colors) {
  // The whorls are listed from the back to the front, each with the order that it appears in.
  whorls = [(3, 0.1, 0.95), (0, -0.12, 0.74), (2, 0.34, 0.58), (4, -0.38, 0.46), (1, 0.08, 0.38)]
  for (order, lean, tall) in whorls {
    part = emerged(order, 2.0 + 3.0 * look.maturity)
    if part == 0.0 { continue }
    (x, y, half) = (lean * part, -tall * part, 0.33 * part)
    pen.fill_style = colors.body
    pen.begin_path()
    pen.move_to(-0.06, 0)
    pen.quadratic_curve_to(x - half * 0.3, y * 0.7, x - half, y - lean * 0.2 * part)
    pen.line_to(x + half, y + lean * 0.2 * part)
    pen.quadratic_curve_to(x + half * 0.3, y * 0.7, 0.06, 0)
    pen.fill()
    stroke(pen, 0.014, colors.dark)
    oval(pen, x, y, half, half * 0.27, colors.dark, tilt: lean * 0.6)
    stroke(pen, 0.035, colors.tips)
  }
}

fn draw_brain(pen: Pen, look: Look, colors: Colors) {
  pen.fill_style = colors.body
  pen.begin_path()
  pen.ellipse(0, -0.16, 0.5, 0.5, 0, pi - 0.33, tau + 0.33)
  pen.fill()
  pen.clip()
  oval(pen, -0.14, -0.46, 0.2, 0.12, colors.tips, tilt: -0.5)
  for groove in 1..=4 {
    folds = F64(groove * 4 + 2)
    pen.begin_path()
    for step in 0..=60 {
      turn = pi * (0.95 + 1.1 * F64(step) / 60.0)
      radius = 0.135 * F64(groove) + 0.04 * (turn * folds + F64(look.seed + groove)).sin()
      pen.line_to(radius * turn.cos() * 0.84, radius * turn.sin() * 1.08)
    }

    stroke(pen, 0.045 - 0.015 * look.maturity, colors.dark)
  }
}

fn draw_cups(pen: Pen, look: Look, colors: Colors) {
  // Each cup has the order that it appears in, its lean and its length.
  cups = [
    (5, -0.28, 0.8), (0, 0.08, 0.74), (6, 0.46, 0.76), (1, -0.62, 0.56), (2, 0.78, 0.52),
    (7, -1.15, 0.46), (8, 1.25, 0.42), (3, -0.2, 0.42), (4, 0.36, 0.3),
  ]
  for (order, lean, length) in cups {
    part = emerged(order, 3.0 + 6.0 * look.maturity)
    if part == 0.0 { continue }
    mouth = heading(lean - pi / 2.0) * (length * part)
    line(pen, [(lean * 0.08, -0.06), (mouth.x, mouth.y)], 0.17 * part, colors.dark)
    stroke(pen, 0.13 * part, colors.body)
    tentacles = List.filled_by(11, i => {
      Twig { root: mouth, angle: tau * F64(i) / 11.0 + 0.2 * look.sway, length: 0.14 * part }
    })

    trace_twigs(pen, tentacles)
    stroke(pen, 0.03, "hsl(45 {100.0 * look.health}% 72%)")
    dot(pen, mouth.x, mouth.y, 0.05 * part, colors.dark)
  }
}
