// What each coral prefers, and how much it grows where it's tied.

pub const summers = 5

// These are centimeters of growth in one summer.
pub const best_growth = 10
pub const least_growth = 1
pub const loss_per_meter = 2
pub const loss_per_light_step = 3

// A distance below the surface, in centimeters.
pub type Depth = Int where 0 <= it <= 10_000
pub type Summer = Int where 0 <= it <= summers

pub table Light | label: Str      | darkness: Int {
  sun           | "full sun"      | 0
  dappled       | "dappled light" | 1
  shade         | "full shade"    | 2
}

// The page shows these same columns before a toss, so what it promises is what counts later.
pub table Coral | label: Str     | from_meters: Int | to_meters: Int | light: Light {
  staghorn      | "Staghorn"     | 2                | 4              | :sun
  tabletop      | "Table coral"  | 4                | 7              | :sun
  scroll        | "Scroll coral" | 7                | 10             | :sun
  brain         | "Brain coral"  | 3                | 6              | :dappled
  fan           | "Sea fan"      | 6                | 10             | :dappled
  cup           | "Cup coral"    | 3                | 9              | :shade
}

// How far `depth` is outside the coral's range. Part of a meter counts as a whole one.
pub fn Coral.meters_astray(self, depth: Depth) -> Int {
  claim result >= 0
  claim @from_meters * 100 - result * 100 <= depth <= @to_meters * 100 + result * 100
  claim result == 0
    or not (@from_meters * 100 - (result - 1) * 100
      <= depth
      <= @to_meters * 100 + (result - 1) * 100)

  centimeters = max(0, max(@from_meters * 100 - depth, depth - @to_meters * 100))
  (centimeters + 99) / 100
}

pub fn Coral.light_steps_astray(self, light: Light) -> Int {
  // Dappled light is one step from each of the others.
  claim result
    == if light == @light { 0 } else if light == :dappled or @light == :dappled { 1 } else { 2 }

  (light.darkness - @light.darkness).abs()
}

// The centimeters that a cutting gains each summer, in a slot with this depth and light.
pub fn Coral.growth(self, depth: Depth, light: Light) -> Int {
  claim result == max(1, 10 - 2 * @meters_astray(depth) - 3 * @light_steps_astray(light))

  // A player who follows the preferences gets the best growth, and nobody else does.
  claim 1 <= result <= 10
  claim (result == 10) == (@from_meters * 100 <= depth <= @to_meters * 100 and light == @light)

  depth_loss = loss_per_meter * @meters_astray(depth)
  light_loss = loss_per_light_step * @light_steps_astray(light)
  max(least_growth, best_growth - depth_loss - light_loss)
}

// Moving toward the depth and the light that a coral prefers never costs it any growth.
pub proof fn nearer_is_never_worse(coral: Coral, near: Depth, far: Depth, light: Light) {
  claim if far <= near <= coral.to_meters * 100 or coral.from_meters * 100 <= near <= far {
    coral.growth(near, light) >= coral.growth(far, light)
  }

  claim coral.growth(near, coral.light) >= coral.growth(near, light)
}
