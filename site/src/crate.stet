// The tiles on the boat, and what the chosen one prefers.
import ./chart { LightIcon }
import ./game
import ./portraits { CoralPortrait, TilePortrait }
import ./rules/coral { Coral }
import ./rules/tile { Tile }
import ./wording

pub view Crate() {
  <div class="crate" role="group" aria-label="Crate">
    for number, tile in game.place.crate key number {
      <button
        class="plain"
        aria-label="Tile {number + 1}: {tile.coral.label} on a {tile.shape.name}"
        aria-pressed={game.chosen == number and not game.dive.is_over()}
        disabled={game.dive.nursery.tiles[number] is not :aboard or game.dive.is_over()}
        on.click={game.choose(number)}
      >
        <TilePortrait tile={tile}/>
        <small>{wording.tile_status(game.dive, number)}</small>
      </button>
    }
  </div>
}

pub view Preferences(tile: Tile) {
  coral = tile.coral

  <section class="preferences" aria-label="The tile in hand">
    <CoralPortrait coral={coral}/>
    <div>
      <h3>{coral.label}</h3>
      <Likes coral={coral}/>
    </div>
    <p class="motion">
      <strong>"{tile.shape.label}, {tile.shape.grams} g. "</strong> {tile.shape.motion}
    </p>
  </section>
}

pub view Likes(coral: Coral) {
  <p class="likes">
    <span>"Likes " <strong>"{coral.from_meters}–{coral.to_meters} m deep"</strong> " "</span>
    <span>"in " <strong>{coral.light.label} <LightIcon light={coral.light}/></strong></span>
  </p>
}
