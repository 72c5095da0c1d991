import test_tabs { css }
import ./testing/opening { open_game }

with test_tabs

test "the chosen tile's preferences and motion are shown before it's tossed" {
  tab = open_game()
  expect tab.count(css(".crate button")) == 7
  expect tab.texts(css(".preferences h3")) == ["Table coral"]
  expect tab.texts(css(".likes")) == ["Likes 4–7 m deep in full sun"]

  tab.click("Tile 6: Sea fan on a slab")
  expect tab.texts(css(".preferences h3")) == ["Sea fan"]
  expect tab.texts(css(".likes")) == ["Likes 6–10 m deep in dappled light"]
  expect tab.has_text(css(".motion"), "Slab, 560 g. Heavy.")
  expect tab.texts(css(".crate [aria-pressed=true]")) == ["Slab"]
}

test "each shape is described by its own weight and motion" {
  tab = open_game()
  (tile, words) = each(
    ("Tile 3: Sea fan on a disc", "Disc, 150 g. Rocks"),
    ("Tile 4: Staghorn on a slat", "Slat, 130 g. Tumbles"),
    ("Tile 5: Table coral on a wing", "Wing, 200 g. Glides"),
  )
  tab.click(tile)
  expect tab.has_text(css(".motion"), words)
}
