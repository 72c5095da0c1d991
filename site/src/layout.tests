// What can be seen and read in each window that the game supports.
import test_tabs { BoundingBox, BrowserTab, css }
import ./screen { open_game, pick }

with test_tabs

fn overlapping(boxes: [BoundingBox]) -> List<BoundingBox> {
  boxes.filter(box => boxes.count(other => other.overlaps(box)) > 1)
}

test "on a phone held sideways, the forecasts are apart and clear of the current's arrow" {
  tab = open_game()
  pick(tab, "Harbor Channel")
  tab.resize(568, 320)
  expect tab.texts(css(".forecast")) == ["5", "5", "30", "5", "5", "50", "20", "20"]
  expect tab.texts(css(".currents li"))[1] == "45 cm/s to the left"
  expect overlapping(tab.bounding_boxes(css(".forecast, .currents svg"))) == []
}
