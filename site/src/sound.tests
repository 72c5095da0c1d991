import test_tabs
import ./testing/opening { open_game }

with test_tabs

test "the sound can be turned off, and stays off after a reload" {
  tab = open_game()
  tab.click("Mute")
  tab.reload()
  expect not tab.is_visible("Mute")
  tab.click("Unmute")
  expect tab.is_visible("Mute")
}
